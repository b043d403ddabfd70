import ../helpers/rounds {
  Across, Depth, Player, Ticks, atoms_in_grains, boiled, grown, surface_at, undercutting_press,
}
import ../helpers/sketches { is_in_line }
import ./flaws { find_flaws }
import ./grains { largest_grain }

test "the seed is one flawless grain" {
  chamber = Chamber(:ice, 1)
  expect largest_grain(chamber.field).size == 90 and chamber.field.atoms.size == 90
  expect find_flaws(chamber.field) == flaws.Flaws {}
}

test "a tap that's too brief to melt anything doesn't change the score" {
  var chamber = Chamber(:ice, 4)
  while not chamber.is_finished() {
    chamber.tick(if chamber.ticks is 10..=11 { seed_site(15, 2) } else { none })
  }

  expect largest_grain(chamber.field).size == largest_grain(grown(:ice, 4).field).size
}

// Each press is a place and a number of ticks. It may be outside the chamber, as a drag can be.
type Coordinate = Int where -3000 <= it <= 34_000
type Height = Int where -3000 <= it <= 7000

test "heating never changes which atoms there are, or lets one out of the chamber" (
  presses: [(Coordinate, Height, Ticks); 3],
) {
  var heated = Chamber(:sapphire, 2), untouched = Chamber(:sapphire, 2)
  for (x, y, ticks) in presses {
    for _ in 0..ticks {
      heated.tick(Point { x, y })
      untouched.tick(none)
    }
  }

  expect heated.field.atoms.map(atom => atom.kind) == untouched.field.atoms.map(atom => atom.kind)
  expect heated.field.atoms.all(atom => atom.at.is_inside())
}

// One row of the solid keeps the melt out of a band that's 1.2 spacings thick at its thinnest.
test "however crowded the melt is, no step is long enough to cross a row" (
  rain_number: Int,
  presses: [(Coordinate, Height, Ticks); 3],
) {
  set_time_limit(120s)
  var chamber = Chamber(:sapphire, rain_number)
  for _ in 0..30 { chamber.tick(seed_site(15, 2)) }
  for (x, y, ticks) in presses {
    for _ in 0..ticks {
      before = copy chamber.field.atoms
      chamber.tick(Point { x, y })
      for id, was in before {
        now = chamber.field.atoms[id]
        if was.state == :molten and now.state == :molten {
          expect was.at.is_within(spacing, now.at)
        }
      }
    }
  }
}

fn pressed_for(ticks: Int) -> Chamber {
  var chamber = Chamber(:ice, 1)
  for tick in 0..ticks + 200 {
    chamber.tick(if tick < ticks { seed_site(15, 2) } else { none })
  }

  chamber
}

test "a dab costs nothing, but a long press boils good atoms away" {
  expect boiled(pressed_for(30)) == 0 and boiled(pressed_for(190)) >= 8
}

test "the bottom row survives any heat" {
  expect pressed_for(600).field.atoms[..30] == Chamber(:ice, 1).field.atoms[..30]
}

test "one dab mends each kind of flaw, and boils nothing" {
  planted = each(Planted.all)
  var chamber = flawed_seed(planted, each(0..5))
  expect find_flaws(chamber.field) != flaws.Flaws {}

  // The first drop hasn't landed by the end of this.
  for tick in 0..130 {
    chamber.tick(if tick < 33 { seed_site(planted.column, 2) } else { none })
  }

  expect find_flaws(chamber.field) == flaws.Flaws {} and boiled(chamber) == 0
}

test "two gentle dabs lose nothing" {
  var chamber = Chamber(:ice, 7)
  while not chamber.is_finished() {
    is_pressed = chamber.ticks is 600..=623 | 660..=683
    chamber.tick(if is_pressed { Point { x: 10_250, y: 4000 } } else { none })
    expect boiled(chamber) == 0
  }

  expect atoms_in_grains(chamber) == 676
}

type Wait = Int where 0 <= it <= 200

test "until heat melts an atom, every atom is just where it would have been if left alone" (
  mineral: Mineral,
  rain_number: Int,
  taps: [(Across, Depth, Wait); 4],
) {
  set_time_limit(120s)
  var touched = Chamber(mineral, rain_number), alone = Chamber(mineral, rain_number)
  for (x, depth, wait) in taps {
    press = surface_at(touched, x, depth: depth)
    for tick in 0..100 + wait {
      touched.tick(if tick < 2 { press } else { none })
      alone.tick(none)
      if touched.field.atoms.any(atom => atom.state == :molten) { return }
      expect touched.field.atoms == alone.field.atoms
    }
  }
}

test "however a round is played, each pure atom that isn't turned ends on one of the seed's sites" {
  set_time_limit(120s)
  player = each(Player.idle, :careful, :sweeping(55), :eventful)
  atoms = grown(each(Mineral.all), 63, player: player).field.atoms
  unturned = atoms.filter(atom => atom.lattice_tilt() == 0)
  expect unturned.size > seed_size and unturned.all(is_in_line)
}

test "an atom's settling is the latest time that it joined the solid, wherever it has fallen since" {
  var chamber = Chamber(:sapphire, 63), history: List<List<Atom>> = [chamber.field.atoms]
  while chamber.ticks < 600 {
    chamber.tick(undercutting_press(chamber.ticks))
    history.push(chamber.field.atoms)
  }

  var fallen = 0, resettled = 0
  for id, atom in chamber.field.atoms {
    last_loose = history.find_last_where(atoms => atoms.get(id)?.is_settled() != true)
    tick = (last_loose else -1) + 1
    if not atom.is_settled() {
      expect chamber.settlings[id] is none
      continue
    }

    expect chamber.settlings[id] == Settling { tick, at: history[tick][id].at }
    if atom.at != history[tick][id].at { fallen += 1 }
    if history[..tick].any(atoms => atoms.get(id)?.is_settled() == true) { resettled += 1 }
  }

  expect fallen > 0 and resettled > 0
}
