// How drops come down and land, over whole rounds.
import ../helpers/rounds { grown }
import ./chamber { Chamber }
import ./flaws { find_flaws }
import ./geometry { Point }
import ./grains { all_grains }

test "a number always brings the same crystal" {
  expect grown(:sapphire, 3).field.atoms == grown(:sapphire, 3).field.atoms
  expect grown(:sapphire, 3).field.atoms != grown(:sapphire, 4).field.atoms
}

test "left alone, all the rain settles, with every kind of flaw and several grains" {
  mineral = each(Mineral.all)
  field = grown(mineral, 7).field
  expect field.atoms.count(atom => atom.is_settled()) == 90 + mineral.drops
  found = find_flaws(field)
  expect found.holes.size > 0 and found.impurities.size > 0 and found.mismatches.size > 0
  expect all_grains(field).count(grain => grain.size >= 10) >= 3
}

test "left alone, mismatch spreads upward until it has most of the surface" {
  var low = 0, high = 0
  for rain_number in 0..3 {
    for atom in grown(:ice, rain_number).field.atoms {
      if not atom.is_crooked() { continue }
      if 3000 <= atom.at.y < 7000 { low += 1 }
      if 17_000 <= atom.at.y < 21_000 { high += 1 }
    }
  }

  // Three bands that deep have room for about 415 atoms.
  expect high > 250 and low < high / 4
}

test "a cold drop doesn't jump through the solid to fill a covered hole" {
  var chamber = Chamber(:ice, 30)
  for until in [178, 200] {
    while chamber.ticks < until { chamber.tick(none) }
    expect find_flaws(chamber.field).holes.has(Point { x: 22_000, y: 3098 })
  }
}

fn expect_no_jump_and_no_loss(mineral: Mineral, rain_number: Int) {
  var chamber = Chamber(mineral, rain_number)
  while chamber.ticks_left() > 0 {
    before = copy chamber.field.atoms
    chamber.tick(none)
    for id, was in before { expect was.at.is_within(1800, chamber.field.atoms[id].at) }
  }

  expect chamber.field.atoms.all(atom => atom.is_settled())
}

test "in rains where a drop has no site in reach, no atom jumps or leaves for the lid" {
  set_time_limit(120s)
  (mineral, rain_number) =
    each((Mineral.ice, 30), (Mineral.sapphire, 6), (Mineral.sapphire, 24), (Mineral.sapphire, 47))
  expect_no_jump_and_no_loss(mineral, rain_number)
}

test "in any untouched rain, no atom jumps, and every one has settled when the clock ends" (
  mineral: Mineral,
  rain_number: Int,
) {
  set_time_limit(120s)
  expect_no_jump_and_no_loss(mineral, rain_number)
}

test "a tap that melts nothing changes nothing, even on a drop that's traveling" {
  set_time_limit(120s)
  (mineral, rain_number) = each((Mineral.ice, 30), (Mineral.sapphire, 6), (Mineral.sapphire, 47))
  var chamber = Chamber(mineral, rain_number), taps = 0
  while not chamber.is_finished() {
    press = if taps < 2 {
      chamber.field.atoms.first_where(atom => atom.state == :traveling)?.at
    } else {
      none
    }

    if press is not none { taps += 1 }
    chamber.tick(press)
  }

  expect taps > 0 and chamber.field.atoms == grown(mineral, rain_number).field.atoms
}
