import test_tabs { css, wait }
import ./helpers/page { number_in, started, tally }
import ./rules/chamber { Chamber }

test "the readout shows the chamber's own figures" with test_tabs {
  set_time_limit(120s)
  tab = started()
  wait(30s)
  tab.click("Pause")
  shown = (
    number_in(tab, css("#score")),
    tally(tab, "Mismatched atoms"),
    tally(tab, "Impurities"),
    tally(tab, "Holes"),
  )

  // The round's first frame comes a moment after the click, so its last survey is one of these.
  var model = Chamber(:ice, 7), surveys = List<(Int, Int, Int, Int)>()
  while model.ticks < 1800 {
    model.tick(none)
    if model.ticks < 1764 or model.ticks % 6 != 0 { continue }
    survey = Survey(model.field)
    surveys.push(
      (
        survey.score(),
        survey.flaws.mismatches.size,
        survey.flaws.impurities.size,
        survey.flaws.holes.size,
      )
    )
  }

  expect surveys.has(shown) and Set.of([shown.0, shown.1, shown.2, shown.3]).size == 4
}
