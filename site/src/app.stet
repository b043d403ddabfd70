// Grow One Perfect Crystal. The rules are in rules/, the drawing is in picture/, and game.stet has
// the state.
import widgets/shortcuts { Command }
import widgets/toasts
import ./game
import ./hand
import ./menu { Menu }
import ./playback
import ./readout { Readout }
import ./sound { SoundButton }
import ./stage { Stage }
import ./verdict { Verdict }
import ./viewer { Viewer }

type Shortcut = pause | mute

const commands: List<Command<Shortcut>> = [
  Command { id: Shortcut.pause, label: "Pause", keys: "p" },
  Command { id: Shortcut.pause, label: "Pause", keys: "escape" },
  Command { id: Shortcut.mute, label: "Turn the sound on or off", keys: "m" },
]

var listener = shortcuts.Listener()

fn hear_key(event: KeyEvent) {
  if event.repeat { return hand.stifle_repeat(event) }
  shortcut = @listener.press(event, commands) else return
  match shortcut {
    :pause => game.pause()
    :mute => sound.toggle()
  }
}

view Page() {
  <main class="game dark {game.mineral.name}" on.keydown={hear_key(event)}>
    <header>
      <h1>"Grow One " <em>"Perfect"</em> " Crystal"</h1>
      <SoundButton/>
    </header>
    <Stage/>
    match game.phase {
      :menu => <Menu/>
      :playing | :paused => <Readout/>
      :finished => if game.outcome is some(outcome) { <Verdict outcome={outcome}/> }
      :watching => if playback.replay is some(replay) { <Viewer replay={replay}/> }
    }
    <toasts.ToastList/>
  </main>
}
