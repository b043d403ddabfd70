import ./helpers/sketches { sketch }
import ./rules/geometry { seed_site }

test "each kind of change has its own sound, and no change has none" {
  (id, cue) = each((0, Cue.boiled), (2, Cue.mended), (4, Cue.skimmed))
  var field = sketch("o o / o x")
  before = Survey(field)
  field.put(id, seed_site(id, 3), if cue == :mended { :molten } else { :rising })
  expect cue_between(before, Survey(field), true) == cue
  expect cue_between(before, before, true) is none
}
