// The panel beside a finished slice.
import icons { Icon }
import widgets/tabs
import ./game { Outcome }
import ./keepsakes
import ./marks { PatchNumber }
import ./readout { Score, Tally }
import ./rules/crystal { Crystal }
import ./rules/tenths { in_seconds }

pub view Verdict(outcome: Outcome) {
  live crystal = outcome.crystal(game.showing)
  live is_practice = game.showing == :practice
  live graded = if @is_practice { @crystal } else { outcome.yours }

  <section class="panel verdict" aria-label="Your crystal">
    // The heading takes the focus, so that a key that's still held can't press a button.
    <div class="heading">
      <h2 tabindex="-1" autofocus>{@graded.slice.grade().title}</h2>
      if outcome.has_beaten_record and not @is_practice {
        <span class="badge primary">"New best"</span>
      }
    </div>
    <p id="comparison" class.steady={outcome.practice is not none}>
      if @is_practice {
        {practice_comparison(@crystal.score(), outcome.yours.score())}
      } else {
        {comparison(outcome.yours.score(), outcome.untouched.score())}
      }
    </p>
    <tabs.Tabs
      id="slices"
      aria-label="Slices"
      items={outcome.tabs()}
      selected={game.showing}
      on.select={game.show(value)}
    >
      view label(which) { {which.title} }
    </tabs.Tabs>
    <tabs.Panel id="slices"><Measurements crystal={@crystal}/></tabs.Panel>
    <div class="actions">
      <button class="primary" on.click={game.start(game.random_rain())}>"Grow another"</button>
      <button on.click={game.start(game.rain_number)}>"Same rain again"</button>
      <button class="ghost" on.click={await keepsakes.save_picture(@crystal)}>
        <Icon name={icons.download}/>"Save picture"
      </button>
      <button class="ghost" on.click={await keepsakes.copy_link(game.mineral, game.rain_number)}>
        <Icon name={icons.link}/>"Challenge a friend"
      </button>
      <button class="ghost whole" on.click={game.open_menu(game.random_rain())}>
        "Choose another mineral"
      </button>
    </div>
  </section>
}

fn comparison(yours: Int, untouched: Int) -> Text {
  if yours == untouched {
    return "That's just what this rain would have grown by itself."
  }

  "Your grain is {difference(yours, untouched)} than this rain would have grown by itself."
}

fn practice_comparison(practice: Int, yours: Int) -> Text {
  if practice == yours {
    return "This practice's grain is the same size as “Your crystal”."
  }

  "This practice's grain is {difference(practice, yours)} than “Your crystal”."
}

fn difference(score: Int, other: Int) -> Text {
  gap = (score - other).abs().with_noun("atom", "atoms")
  direction = if score > other { "larger" } else { "smaller" }
  "{gap} {direction}"
}

view Measurements(crystal: Crystal) {
  live survey = crystal.slice.survey

  <div class="figures">
    <Score survey={@survey}/>
    <p class="figure second">
      <strong id="percent">"{crystal.slice.percent()}%"</strong>"of {@survey.pure_atoms} pure atoms"
    </p>
  </div>
  <Costs crystal={crystal}/>
  <button id="watch" on.click={game.watch("watch")}>
    <Icon name={icons.play}/>"Watch it grow"
  </button>
  <ul class="legend">
    <Tally
      swatch="grains"
      name="Atoms in other grains"
      count={crystal.slice.atoms_in_other_grains()}
    />
    <Tally swatch="frost" name="Boiled away" count={@survey.boiled}/>
    <Tally swatch="impurity" name="Impurities left in" count={@survey.flaws.impurities.size}/>
    <Tally swatch="hole" name="Holes" count={@survey.flaws.holes.size}/>
  </ul>
}

view Costs(crystal: Crystal) {
  <section class="costs" aria-labelledby="costs">
    <h3 id="costs">"What cost the most"</h3>
    if crystal.patches.is_empty() {
      <p class="muted">"No crooked patch of five atoms or more cost you anything."</p>
    }
    for row, patch in crystal.patches key row {
      <button id="patch-{row}" class="ghost" on.click={game.watch("patch-{row}", patch: patch)}>
        <PatchNumber crystal={crystal} row={row}/>
        " "
        <span><b>"{patch.atoms} atoms"</b> ", from {in_seconds(patch.began())} seconds"</span>
        <Icon name={icons.chevron_right}/>
      </button>
    }
  </section>
}
