// The panel beside the chamber while a round is on.
import icons { Icon }
import widgets/dialog
import ./game
import ./hand
import ./rules/survey { Survey }

pub view Readout() {
  <section class="panel" aria-label="This round">
    <div class="figures">
      <Score survey={game.round.survey}/>
      <p class="figure second"><strong role="timer">{game.seconds_left}</strong>"seconds left"</p>
    </div>
    <Tallies survey={game.round.survey}/>
    <button on.click={game.pause()}><Icon name={icons.pause}/>"Pause"</button>
    <p class="keys muted">
      "On a keyboard, the arrows move, "
      <kbd>"Space"</kbd>
      " warms, "
      <kbd>"P"</kbd>
      " pauses and "
      <kbd>"M"</kbd>
      " mutes."
    </p>
  </section>
  if game.phase == :paused {
    <dialog.Dialog
      aria-label="Paused"
      on.close={game.resume()}
      on.keydown={hand.stifle_repeat(event)}
    >
      <div class="heading">
        <h2>"Paused"</h2>
        if game.is_practicing { <span class="badge primary">"Practice"</span> }
      </div>
      <p>"The rain will wait."</p>
      <footer class="row">
        <button class="primary" autofocus on.click={game.resume()}>"Resume"</button>
        <button on.click={game.give_up()}>"Give up"</button>
      </footer>
    </dialog.Dialog>
  }
}

pub view Score(survey: Survey) {
  <p class="figure"><strong id="score">{survey.score()}</strong>"atoms in the largest grain"</p>
}

pub view Tallies(survey: Survey) {
  <ul class="legend">
    <Tally swatch="mismatch" name="Mismatched atoms" count={survey.flaws.mismatches.size}/>
    <Tally swatch="impurity" name="Impurities" count={survey.flaws.impurities.size}/>
    <Tally swatch="hole" name="Holes" count={survey.flaws.holes.size}/>
    <Tally swatch="frost" name="Boiled away" count={survey.boiled}/>
  </ul>
}

pub view Tally(swatch: Literal, name: Str, count: Int) {
  <li><span class="swatch {swatch}"></span><span>{name}</span><b class="number">{count}</b></li>
}
