import test_tabs { TestColor, css, role, wait }
import ./helpers/page {
  color_of, ice_7_verdict, mineral_notes, number_in, press_at, started, tally,
}
import ./helpers/rounds { grown }
import ./rules/geometry { Point, seed_site }
import ./rules/minerals { Mineral }
import ./rules/slice { Slice }

with test_tabs

test "the verdict gives the slice's figures, and they add up" {
  set_time_limit(120s)
  (tab, slice) = (ice_7_verdict(), Slice(grown(:ice, 7)))
  (score, pure) = (slice.survey.score(), slice.atoms.count(atom => atom.kind == :pure))
  expect number_in(tab, css("#score")) == score
  expect tab.texts(css("#percent")) == ["{100 * score / pure}%"]
  expect tab.has_text(css(".figures"), "of {pure} pure atoms")
  expect tally(tab, "Atoms in other grains") == pure - score and tally(tab, "Boiled away") == 0
  expect tally(tab, "Impurities left in") == 690 - pure
  expect tally(tab, "Holes") == slice.survey.flaws.holes.size
  expect tab.is_visible("That's just what this rain would have grown by itself.")
  expect tab.is_focused(role(:heading, slice.grade().title))
}

test "the slice is colored by grain, with the largest in the mineral's color" {
  set_time_limit(120s)
  (tab, slice) = (ice_7_verdict(), Slice(grown(:ice, 7)))
  for id in slice.survey.grain.chunks(20).map(chunk => chunk[0]) {
    color = color_of(tab, slice.atoms[id].at)
    expect color.b > 210 and color.b > color.g > color.r
  }

  // Atoms vary a little within a grain, and much more between grains.
  (first, second) = (slice.other_grains[0], slice.other_grains[1])
  [a, also_a, b] = [first[0], first[first.size - 1], second[0]].map(
    id => color_of(tab, slice.atoms[id].at)
  ) else panic("three colors")
  expect (a.r - also_a.r).abs() + (a.g - also_a.g).abs() + (a.b - also_a.b).abs() < 60
  expect (a.r - b.r).abs() + (a.g - b.g).abs() + (a.b - b.b).abs() > 120
}

test "the slice has a ring on every hole" {
  set_time_limit(120s)
  (tab, holes) = (ice_7_verdict(), Slice(grown(:ice, 7)).survey.flaws.holes)
  expect holes.size >= 10
  for hole in holes {
    expect color_of(tab, hole).r < 20 and color_of(tab, hole.plus(Point { x: 240 })).r > 40
  }
}

// How far apart two pixels are in hue, in degrees, and in lightness, as a percentage.
fn contrast(a: TestColor, b: TestColor) -> (F64, F64) {
  turn = (hue_of(a) - hue_of(b)).abs()
  (min(turn, 360.0 - turn), (lightness_of(a) - lightness_of(b)).abs())
}

fn hue_of(color: TestColor) -> F64 {
  (3.0.sqrt() * F64(color.g - color.b)).atan2(F64(2 * color.r - color.g - color.b)).to_degrees()
}

fn lightness_of(color: TestColor) -> F64 {
  F64(max(color.r, max(color.g, color.b)) + min(color.r, min(color.g, color.b))) / 5.1
}

// These rains grow so many grains that nearly every shade is in use.
test "every atom has its grain's color, and grains that touch never look alike" {
  set_time_limit(180s)
  (mineral, rain_number) = each((Mineral.emerald, 5), (Mineral.emerald, 6), (Mineral.sapphire, 3))
  tab = started("/?mineral={mineral.name}&rain={rain_number}")
  wait(70s)
  slice = Slice(grown(mineral, rain_number))
  expect slice.other_grains.size >= 14

  var seen = List<(Int, Point, TestColor)>()
  for rank, grain in [slice.survey.grain] + slice.other_grains {
    first = seen.size
    for id in grain {
      color = color_of(tab, slice.atoms[id].at)
      seen.push((rank, slice.atoms[id].at, color))

      // A band of light drifts over the largest grain, and leaves only its hue the same.
      (hue, lightness) = contrast(color, seen[first].2)
      expect hue < 4.0 and (rank == 0 or lightness < 7.0)
    }
  }

  for (rank, at, color) in seen {
    for (other_rank, other_at, other_color) in seen {
      if other_rank <= rank or (rank > 0 and not at.is_within(1300, other_at)) { continue }

      // No other grain looks like the largest, even from afar.
      (hue, lightness) = contrast(color, other_color)
      expect hue > 15.0 or (rank > 0 and lightness > 10.0)
    }
  }
}

test "the same rain grows the same crystal again, and new rain doesn't" {
  set_time_limit(180s)
  tab = ice_7_verdict()
  first = tab.texts(css(".panel li"))
  tab.click("Same rain again")
  expect number_in(tab, css("#score")) == 90
  wait(70s)
  expect tab.texts(css(".panel li")) == first
  tab.click("Grow another")
  wait(70s)
  expect tab.texts(css(".panel li")) != first
}

test "the comparison says which grain is larger, and by how much" {
  expect comparison(300, 278).starts_with("Your grain is 22 atoms larger than")
  expect comparison(277, 278).starts_with("Your grain is 1 atom smaller than")
  expect practice_comparison(625, 380).ends_with("is 245 atoms larger than “Your crystal”.")
  expect practice_comparison(379, 380).ends_with("is 1 atom smaller than “Your crystal”.")
}

test "after a round of scorching, the other tab has what the rain would have grown" {
  set_time_limit(120s)
  (tab, alone) = (started(), Slice(grown(:ice, 7)))
  press_at(tab, seed_site(15, 2))
  wait(72s)
  tab.pointer_up()
  yours = number_in(tab, css("#score"))
  expect yours != alone.survey.score() and tally(tab, "Boiled away") > 0
  expect tab.texts(css("#comparison")) == [comparison(yours, alone.survey.score())]
  expect yours + tally(tab, "Atoms in other grains") + tally(tab, "Boiled away")
    == alone.survey.pure_atoms

  tab.click("Left alone")
  wait(500ms)
  expect number_in(tab, css("#score")) == alone.survey.score() and tally(tab, "Boiled away") == 0
  for id in alone.survey.flaws.impurities { expect color_of(tab, alone.atoms[id].at).g > 200 }

  // The record is the player's own score, whichever tab was on show.
  tab.click("Choose another mineral")
  expect mineral_notes(tab)[0] == "Best: {yours}"
}

test "after two gentle dabs, nothing has boiled away and every pure atom is in a grain" {
  set_time_limit(120s)
  tab = started()

  // At this rate, a dab of 0.4 seconds is a whole number of frames.
  tab.set_frame_rate(5)
  wait(10s)
  for _ in 0..2 {
    press_at(tab, Point { x: 10_250, y: 4000 })
    wait(400ms)
    tab.pointer_up()
    wait(600ms)
  }

  wait(5s)
  expect tally(tab, "Boiled away") == 0
  wait(55s)
  expect number_in(tab, css("#score")) != Slice(grown(:ice, 7)).survey.score()
  expect tally(tab, "Boiled away") == 0
  expect number_in(tab, css("#score")) + tally(tab, "Atoms in other grains") == 676
}
