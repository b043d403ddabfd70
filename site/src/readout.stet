// The panel beside the chamber while a round is on.
import icons { Icon }
import widgets/dialog
import ./game
import ./hand

pub view Readout() {
  live flaws = game.round.survey.flaws

  <section class="panel" aria-label="This round">
    <div class="figures">
      <p class="figure">
        <strong id="score">{game.round.survey.score()}</strong>"atoms in the largest grain"
      </p>
      <p class="figure second"><strong role="timer">{game.seconds_left}</strong>"seconds left"</p>
    </div>
    <ul class="legend">
      <Tally swatch="mismatch" name="Mismatched atoms" count={@flaws.mismatches.size}/>
      <Tally swatch="impurity" name="Impurities" count={@flaws.impurities.size}/>
      <Tally swatch="hole" name="Holes" count={@flaws.holes.size}/>
      <Tally swatch="frost" name="Boiled away" count={game.round.survey.boiled}/>
    </ul>
    <button on.click={game.pause()}><Icon name={icons.pause}/>"Pause"</button>
    <p class="keys muted">
      "On a keyboard, the arrows move, "
      <kbd>"Space"</kbd>
      " warms, "
      <kbd>"P"</kbd>
      " pauses and "
      <kbd>"M"</kbd>
      " mutes."
    </p>
  </section>
  if game.phase == :paused {
    <dialog.Dialog
      aria-label="Paused"
      on.close={game.resume()}
      on.keydown={hand.stifle_repeat(event)}
    >
      <h2>"Paused"</h2>
      <p>"The rain will wait."</p>
      <footer class="row">
        <button class="primary" autofocus on.click={game.resume()}>"Resume"</button>
        <button on.click={game.give_up()}>"Give up"</button>
      </footer>
    </dialog.Dialog>
  }
}

pub view Tally(swatch: Literal, name: Str, count: Int) {
  <li><span class="swatch {swatch}"></span><span>{name}</span><b class="number">{count}</b></li>
}
