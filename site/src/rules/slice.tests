import ../helpers/rounds { grown }
import ./chamber { Planted, flawed_seed }

test "only a flawless crystal with every pure atom in it is perfect" {
  expect Slice(Chamber(:ice, 1)).grade() == :perfect
  expect grade_for(100, false) == :gem and grade_for(percent_of(689, 690), true) == :gem
}

test "a crystal with any kind of flaw isn't called perfect" {
  expect Slice(flawed_seed(each(Planted.all), 1)).grade() != :perfect
}

test "each grade begins where it should" {
  expect [95, 94, 85, 84, 70, 69, 50, 49].map(percent => grade_for(percent, false).name).join(" ")
    == "gem clear clear veined veined cloudy cloudy rubble"
}

test "every pure atom of an untouched slice is in exactly one grain, and none beats the score" {
  slice = Slice(grown(each(Mineral.all), 7))
  listed = slice.survey.grain + slice.other_grains.flat_map(grain => grain)
  expect Set.of(listed).size == listed.size and listed.size == slice.survey.pure_atoms
  expect slice.survey.score() >= slice.other_grains[0].size >= slice.other_grains[1].size
}
