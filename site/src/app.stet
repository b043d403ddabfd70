// Grow One Perfect Crystal. The rules are in rules/, the drawing is in picture/, and game.stet has
// the state.
import router
import ./game
import ./readout { Readout }
import ./stage { Stage }
import ./verdict { Verdict }

view Page() {
  <main class="game dark">
    <header><h1>"Grow One " <em>"Perfect"</em> " Crystal"</h1></header>
    <Stage/>
    match game.phase {
      :finished => if game.slice is some(slice) { <Verdict slice={slice}/> }
      :menu => <section class="panel">
        <button
          class="primary"
          on.click={game.start(router.query("rain")?.to_int() else game.random_rain())}
        >
          "Start the rain"
        </button>
      </section>
      :playing | :paused => <Readout/>
    }
  </main>
}
