// The panel beside a finished slice.
import ./game
import ./readout { Tally }
import ./rules/slice { Slice }

pub view Verdict(slice: Slice) {
  <section class="panel" aria-label="Your crystal">
    // The heading takes the focus, so that a key that's still held can't press a button.
    <div class="heading">
      <h2 tabindex="-1" autofocus>{slice.grade().title}</h2>
      if game.has_beaten_record { <span class="badge primary">"New best"</span> }
    </div>
    <Measurements slice={slice}/>
    <div class="actions">
      <button class="primary" on.click={game.start(game.random_rain())}>"Grow another"</button>
      <button on.click={game.start(game.rain_number)}>"Same rain again"</button>
      <button class="ghost whole" on.click={game.quit()}>"Choose another mineral"</button>
    </div>
  </section>
}

view Measurements(slice: Slice) {
  live survey = slice.survey

  <div class="figures">
    <p class="figure"><strong id="score">{@survey.score()}</strong>"atoms in the largest grain"</p>
    <p class="figure second">
      <strong id="percent">"{slice.percent()}%"</strong>"of {@survey.pure_atoms} pure atoms"
    </p>
  </div>
  <ul class="legend">
    <Tally
      swatch="grains"
      name="Atoms in other grains"
      count={slice.other_grains.sum(grain => grain.size)}
    />
    <Tally swatch="frost" name="Boiled away" count={@survey.boiled}/>
    <Tally swatch="impurity" name="Impurities left in" count={@survey.flaws.impurities.size}/>
    <Tally swatch="hole" name="Holes" count={@survey.flaws.holes.size}/>
  </ul>
}
