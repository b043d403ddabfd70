// Grow One Perfect Crystal. The rules are in rules/, the drawing is in picture/, and game.stet has
// the state.
import widgets/shortcuts
import widgets/toasts
import ./game
import ./menu { Menu }
import ./readout { Readout }
import ./stage { Stage }
import ./verdict { Verdict }

type Command = pause

live commands: List<shortcuts.Command<Command>> = if game.phase == :playing {
  [
    shortcuts.Command { id: Command.pause, label: "Pause", keys: "p" },
    shortcuts.Command { id: Command.pause, label: "Pause", keys: "escape" },
  ]
} else {
  []
}

view Page() {
  var listener = shortcuts.Listener()

  <main
    class="game dark {game.mineral.name}"
    on.keydown={if @listener.press(event, @commands) == :pause { game.pause() }}
  >
    <header><h1>"Grow One " <em>"Perfect"</em> " Crystal"</h1></header>
    <Stage/>
    match game.phase {
      :menu => <Menu/>
      :playing | :paused => <Readout/>
      :finished => if game.outcome is some(outcome) { <Verdict outcome={outcome}/> }
    }
    <toasts.ToastList/>
  </main>
}
