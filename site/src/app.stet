// Grow One Perfect Crystal. The rules are in rules/, the drawing is in picture/, and game.stet has
// the state.
import ./game
import ./menu { Menu }
import ./readout { Readout }
import ./stage { Stage }
import ./verdict { Verdict }

view Page() {
  <main class="game dark {game.mineral.name}">
    <header><h1>"Grow One " <em>"Perfect"</em> " Crystal"</h1></header>
    <Stage/>
    match game.phase {
      :menu => <Menu/>
      :playing | :paused => <Readout/>
      :finished => if game.outcome is some(outcome) { <Verdict outcome={outcome}/> }
    }
  </main>
}
