// Rigs chambers for tests, in ways that no play could. These helpers are here, and not in helpers/,
// since only a file with the chamber's name may write its fields.
import ./atom { State }
import ./heat { Luck }
import ./motion { next_luck }

// A new chamber that has these atoms as well as its seed.
pub fn seed_under(atoms: [Atom], mineral: Mineral = :ice) -> Chamber {
  var chamber = Chamber(mineral, 1)
  for atom in atoms {
    chamber.field.add(atom)
    chamber.heats.push(0)
    chamber.settlings.push(none)
  }

  chamber
}

// Ice with no time left. It's a flawless crystal of 23 rows, but for its last atom, which is cold.
pub fn ice_with_last_atom(at: Point, state: State) -> Chamber {
  var field = Field()
  for id in 0..689 {
    field.add(Atom { at: seed_site(id % row_length, id / row_length), state: :settled(0) })
  }

  field.add(Atom { at, state })
  (heats, settlings) = (List<Heat>.filled(690, 0), List<Settling?>.filled(690, none))
  Chamber { ..Chamber(:ice, 1), field, heats, settlings, ticks: 66 * ticks_per_second }
}

// The clock is held at the start, so no drop is ever due.
pub fn tick_without_rain(edit chamber: Chamber) {
  chamber.tick(none)
  chamber.ticks = 0
}

// Moves the clock on as if no piece had been left falling, and leaves every atom as it is.
pub fn skip_a_quiet_minute(edit chamber: Chamber) {
  chamber.may_have_adrift = false
  chamber.ticks += 60 * ticks_per_second
}

pub fn set_heat(edit chamber: Chamber, id: Size, heat: Heat) { chamber.heats[id] = heat }

// Gives a chamber other dice for its warm atoms, and returns their first roll.
pub fn swap_dice(edit chamber: Chamber, seed: Int) -> Luck {
  chamber.dice.heat = random.new(seed)
  next_luck(chamber.dice.heat)
}

// How many times in 2,000 turns the field's first atom comes loose, if only it is warm. Each call
// starts from the same dice.
pub fn times_freed(take start: Field, heat: Heat) -> Int {
  var field = start, freed = 0
  var dice = Dice { landing: random.new(2), heat: random.new(1) }
  first = copy field.atoms[0]
  heats: List<Heat> = List.filled_by(field.atoms.size, id => if id == 0 { heat } else { 0 })
  for _ in 0..2000 {
    _ = move_atoms(edit field, heats, [], edit dice)
    if field.atoms[0].is_settled() { continue }
    freed += 1
    field.put(0, first.at, first.state)
  }

  freed
}

pub table Planted | column: Int {
  hole            | 15
  wall_hole       | 29
  impurity        | 15
  crooked_patch   | 15
}

// A seed with one flaw, near that column.
pub fn flawed_seed(planted: Planted, rain_number: Int) -> Chamber {
  var chamber = Chamber(:ice, rain_number)
  (middle, top) = (row_length + planted.column, 2 * row_length + planted.column)
  match planted {
    :hole | :wall_hole => chamber.field.put(middle, seed_site(25, 3), :settled(0))
    :crooked_patch => for id in top - 1..=top + 1 {
      at = chamber.field.atoms[id].at
      chamber.field.put(id, at, :molten)
      chamber.field.put(id, at, :settled(20))
    }
    :impurity => {
      var field = Field()
      for id, atom in chamber.field.atoms {
        field.add(if id == middle { Atom { ..atom, kind: :impurity } } else { atom })
      }

      chamber.field = field
    }
  }

  chamber
}
