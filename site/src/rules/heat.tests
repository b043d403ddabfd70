import ../helpers/rounds { grown }
import ../helpers/sketches { cluster, mid_air, rosette, sketch }
import ./chamber { Chamber, seed_under, set_heat, swap_dice, tick_without_rain, times_freed }
import ./geometry { Tilt, seed_site, steps }
import ./grains { largest_grain }
import ./minerals { Mineral }
import ./pieces { adrift_atoms }
import ./slice { Slice }

// How many of the possible rolls free this atom.
fn odds(field: Field, id: Size, heat: Heat) -> Int {
  var count = 0
  for luck in 0..luck_range {
    if shakes_loose(field, id, heat, luck) { count += 1 }
  }

  count
}

test "an impurity goes first, then a corner, then the surface, and the bulk goes last" {
  block = """
    o o o o x
     o o o o o
    o o o o o
    """
  field = sketch(block)
  (impurity, corner, surface, bulk) = (14, 10, 12, 6)
  expect [impurity, corner, surface, bulk].map(id => odds(field, id, 800)) == [660, 540, 370, 80]
  expect [impurity, corner, surface, bulk].map(id => odds(field, id, 300)) == [160, 40, 0, 0]
}

test "at any angle, a crooked atom with four bonds stands 350, and one that's in line stands 430" {
  tilt: Tilt = each(0..60)
  expect [350, 351, 400, 600].map(heat => odds(cluster(4, tilt), 0, heat))
    == if tilt == 0 { [0, 0, 0, 170] } else { [0, 1, 50, 250] }
}

test "the cap doesn't touch a crooked atom with up to three bonds, or an impurity in a patch" {
  expect [0, 1, 2, 3].map(bonds => odds(cluster(bonds, 25), 0, 400)) == [260, 200, 140, 70]
  expect odds(cluster(6, 25, kind: :impurity), 0, 400) == 260
}

test "a crooked atom with five or six bonds goes just as often as one in line with a bond fewer" {
  (bonds, heat, expected) = each((5, 430, 0), (5, 431, 1), (5, 600, 170), (6, 560, 0), (6, 600, 40))
  expect odds(cluster(bonds, 25), 0, heat) == expected
  expect odds(cluster(bonds - 1, 0), 0, heat) == expected
}

test "each bond from none to six makes an atom come loose less often" {
  (tilt, heat) = (each(0, 25), each(300, 600, 1000))

  // These are the odds in 1,000 at full heat, and each degree less takes one off.
  (in_line, crooked) = ([860, 800, 740, 670, 570, 440, 280], [860, 800, 740, 670, 650, 570, 440])
  for bonds, best_odds in if tilt == 0 { in_line } else { crooked } {
    (freed, odds) = (times_freed(cluster(bonds, tilt), heat), max(0, best_odds - (1000 - heat)))
    expect (freed - 2 * odds).abs() < 60 and (freed == 0) == (odds == 0)
    expect bonds == 0 or freed == 0 or freed < times_freed(cluster(bonds - 1, tilt), heat)
  }
}

// Warms one atom so that it's at heat 400 on the next tick, and tries that tick with many dice. It
// must melt on just the 50 luckiest rolls.
fn expect_odds_of_50_at_400(start: Chamber, id: Size) {
  expect start.field.bonded_to(id).size == 4
  var melts = 0
  for dice in 0..200 {
    var chamber = copy start
    set_heat(edit chamber, id, 412)
    is_lucky = swap_dice(edit chamber, dice) < 50
    chamber.tick(none)
    expect chamber.heats[id] == 400 and (chamber.field.atoms[id].state == :molten) == is_lucky
    if is_lucky { melts += 1 }
  }

  expect melts > 0
}

test "in every mineral, a crooked atom gives way as soon while its piece is falling" {
  chamber = seed_under(rosette(mid_air, each(1, 30, 59))[..5], mineral: each(Mineral.all))
  expect adrift_atoms(chamber.field).has(90)
  expect_odds_of_50_at_400(chamber, 90)
}

test "a crooked atom gives way as soon when its grain is the one that scores" {
  chamber = grown(:sapphire, 5)
  grain = largest_grain(chamber.field)
  id = grain.first_where(id => chamber.field.bonded_to(id).size == 4) else panic("none has four")
  expect grain.size == 324 and chamber.field.atoms[id].is_crooked()
  expect_odds_of_50_at_400(chamber, id)
}

test "a crooked atom with four bonds that melts at heat 400 doesn't boil, and rejoins the solid" {
  var chamber = seed_under(rosette(mid_air, 30)[..5]), ticks_molten = 0
  for tick in 0..900 {
    if tick < 600 { set_heat(edit chamber, 90, 412) }
    tick_without_rain(edit chamber)
    if chamber.field.atoms[90].state == :molten and chamber.heats[90] == 400 { ticks_molten += 1 }
  }

  expect ticks_molten > 100 and chamber.field.atoms[90].is_settled()
  expect Slice(chamber).survey.boiled == 0
}

fn heat_after(ticks: Int, distance: Int, depth: Int) -> Heat {
  var heat: Heat = 0
  for _ in 0..ticks {
    heat = next_heat(heat, Point { x: distance }, depth, Fingertip { at: Point {} })
  }

  heat
}

test "a third of a second loosens the surface but not the bulk, and one second boils it" {
  expect grip(4) < heat_after(20, 0, 0) < grip(6)
  expect heat_after(60, 0, 0) >= boiling_heat
}

test "heat fades toward the fingertip's edge, and with depth" {
  expect heat_after(60, 0, 0) > heat_after(60, 2000, 0) > heat_after(60, fingertip.radius, 0) == 0
  expect heat_after(60, 0, shallow_depth) == heat_after(60, 0, 0)
  expect heat_after(60, 0, 0) > heat_after(60, 0, 4500) > heat_after(60, 0, buried_depth) == 0
}
