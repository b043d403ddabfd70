// Grow One Perfect Crystal. The rules are in rules/, the drawing is in picture/, and game.stet has
// the state.
import router
import ./game
import ./readout { Readout }
import ./stage { Stage }

view Page() {
  <main class="game dark">
    <header><h1>"Grow One " <em>"Perfect"</em> " Crystal"</h1></header>
    <Stage/>
    match game.phase {
      :menu | :finished => <section class="panel">
        <button
          class="primary"
          on.click={game.start(router.query("rain")?.to_int() else Random.below(1_000_000))}
        >
          "Start the rain"
        </button>
      </section>
      :playing | :paused => <Readout/>
    }
  </main>
}
