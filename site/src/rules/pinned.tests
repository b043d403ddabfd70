// Particular rounds, with the figures that they come to. Any change to how crystals grow shows
// here.
import ../helpers/rounds { grown }
import ./slice { Slice }

test "ice with rain 41, left alone, has 380 of its 676 pure atoms in one grain" {
  survey = Slice(grown(:ice, 41)).survey
  expect (survey.score(), survey.pure_atoms, survey.boiled) == (380, 676, 0)
  expect (survey.flaws.impurities.size, survey.flaws.holes.size) == (14, 42)
}

test "emerald with rain 5, left alone, has 341 of its 705 pure atoms in one grain" {
  survey = Slice(grown(:emerald, 5)).survey
  expect (survey.score(), survey.pure_atoms, survey.boiled) == (341, 705, 0)
  expect (survey.flaws.impurities.size, survey.flaws.holes.size) == (15, 56)
}
