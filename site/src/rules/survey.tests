import ../helpers/sketches { sketch }
import ./geometry { seed_site }

test "a survey tells boiled atoms from skimmed impurities" {
  var field = sketch("o o o x x x ~ ~ o")
  field.put(3, seed_site(3, 9), :rising)
  field.put(4, seed_site(4, 30), :caught)
  field.put(6, seed_site(6, 30), :caught)
  survey = Survey(field)
  expect (survey.score(), survey.pure_atoms, survey.boiled, survey.skimmed) == (3, 6, 1, 2)
  expect survey.flaws.impurities == [5]
}
