// The panel that explains the game and starts a round.
import ./game
import ./records
import ./rules/minerals { Mineral }

table weather(mineral: Mineral) -> Str {
  :ice      => "A drizzle"
  :emerald  => "A steady rain"
  :sapphire => "A downpour"
}

pub view Menu() {
  <section class="panel menu" aria-label="New round">
    <p class="lead">
      "Atoms are raining onto a seed. "
      <b>"Press on a flaw"</b>
      " to melt it out before it's buried, and grow the largest single grain that you can."
    </p>
    <fieldset class="minerals">
      <legend class="sr-only">"Mineral"</legend>
      for mineral in Mineral.all { <Choice mineral={mineral}/> }
    </fieldset>
    if game.is_linked_rain {
      <p id="linked-rain"><b>"Rain {game.rain_number}"</b> ", from the link that you opened."</p>
    }
    <button class="primary start" autofocus on.click={game.start(game.rain_number)}>
      "Start the rain"
    </button>
    <ul class="legend guide">
      <Flaw swatch="mismatch" name="Crooked patches">
        "fan out as they climb. Melt them while they're small."
      </Flaw>
      <Flaw swatch="impurity" name="Impurities">
        "turn the atoms above them. A touch floats them out."
      </Flaw>
      <Flaw swatch="hole" name="Holes">"do that too. Warm the roof until it drops in."</Flaw>
      <Flaw swatch="frost" name="Too much heat">"boils good atoms away. Dab, and then lift."</Flaw>
    </ul>
  </section>
}

view Choice(mineral: Mineral) {
  <label class="mineral {mineral.name}">
    <input
      type="radio"
      name="mineral"
      aria-label={mineral.title}
      checked={game.mineral == mineral}
      on.change={game.choose(mineral)}
    />
    <span class="gem"></span>
    <b>{mineral.title}</b>
    <small>
      if records.best(mineral) is some(best) { "Best: {best}" } else { {weather(mineral)} }
    </small>
  </label>
}

view Flaw(swatch: Literal, name: Str, children: view()) {
  <li><span class="swatch {swatch}"></span><span><b>{name}</b> " " children()</span></li>
}
