import ./helpers/sketches { sketch }
import ./rules/geometry { seed_site }

test "each kind of change has its own sound, and no change has none" {
  (id, cue) = each((0, Cue.boiled), (2, Cue.mended), (4, Cue.skimmed))
  var field = sketch("o o / o x")
  before = Survey(field)
  field.put(id, seed_site(id, 3), if cue == :mended { :molten } else { :rising })
  expect cue_between(before, Survey(field), true) == cue
  expect cue_between(before, before, true) is none
}

test "boiling is heard before an impurity, and that before a mend, which needs the fingertip" {
  var field = sketch("o o / o x")
  before = Survey(field)
  field.put(2, seed_site(2, 3), :molten)
  expect cue_between(before, Survey(field), true) == :mended
  expect cue_between(before, Survey(field), false) is none

  is_heating = each(true, false)
  field.put(4, seed_site(4, 3), :rising)
  expect cue_between(before, Survey(field), is_heating) == :skimmed
  field.put(0, seed_site(0, 3), :rising)
  expect cue_between(before, Survey(field), is_heating) == :boiled
}
