import ./flaws { find_flaws }
import ./grains { all_grains, largest_grain }

fn left_alone(mineral: Mineral, rain_number: Int) -> Chamber {
  var chamber = Chamber(mineral, rain_number)
  for _ in 0..mineral.drops * mineral.pace + 200 { chamber.tick() }
  chamber
}

test "the seed is one flawless grain" {
  chamber = Chamber(:ice, 1)
  expect largest_grain(chamber.field).size == 90 and chamber.field.atoms.size == 90
  expect find_flaws(chamber.field) == flaws.Flaws {}
}

test "left alone, all the rain settles, with every kind of flaw and several grains" {
  mineral = each(Mineral.all)
  field = left_alone(mineral, 7).field
  expect field.atoms.count(atom => atom.is_settled()) == 90 + mineral.drops
  found = find_flaws(field)
  expect found.holes.size > 0 and found.impurities.size > 0 and found.mismatches.size > 0
  expect all_grains(field).count(grain => grain.size >= 10) >= 3
}

test "a number always brings the same crystal" {
  expect left_alone(:sapphire, 3).field.atoms == left_alone(:sapphire, 3).field.atoms
  expect left_alone(:sapphire, 3).field.atoms != left_alone(:sapphire, 4).field.atoms
}
