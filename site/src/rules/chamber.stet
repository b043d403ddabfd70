// The whole simulation: a seed on the floor, the rain, and time passing in ticks.
import random { Rng }
import ./atom { Atom }
import ./field { Field }
import ./fingertip { Fingertip }
import ./geometry { Point, row_length, seed_site, side, spacing }
import ./heat { Heat, boiling_heat, buried_depth, grip, next_heat }
import ./minerals { Mineral }
import ./motion { next_move }
import ./pieces { adrift_atoms, is_anchored, let_pieces_fall, stays_anchored }
import ./rain { Drop, falling_speed, forecast }
import ./skyline { Skyline }

pub const ticks_per_second = 60

const seed_rows = 3
pub const seed_size: Int = seed_rows * row_length

// How long the fingertip still works after the last drop is let go.
const last_call: Int = 6 * ticks_per_second

// Drops land by dice of their own. If warm atoms rolled those too, then a touch that melted nothing
// would still change how every later drop lands.
data Dice { landing: Rng, heat: Rng }

// When an atom joined the solid, and where. It may have fallen with its piece since.
pub data Settling { tick: Size, at: Point }

pub type Chamber {
  pub readonly mineral: Mineral,
  pub readonly field: Field,
  pub readonly heats: List<Heat>,
  // When each atom last settled, which is none while it's loose.
  pub readonly settlings: List<Settling?>,
  pub readonly tip: Fingertip = Fingertip {},
  pub readonly ticks: Size = 0,
  rain: List<Drop>,
  dice: Dice,
  // Only melting can cut a piece off, so most ticks needn't look for one.
  may_have_adrift: Bool = true,
}
  claim @may_have_adrift or is_anchored(@field.atoms)
  claim @heats.size == @field.atoms.size and @rain.size == @mineral.drops
  claim @settlings.size == @field.atoms.size
  claim every id, atom in @field.atoms { (@settlings[id] is not none) == atom.is_settled() }
  // The number of atoms depends on the clock alone, so no heating adds or removes one.
  claim @field.atoms.size == seed_size + drops_by(@mineral, @ticks)
  // The atoms are the seed's pure ones and then the rain's, in order, and none is outside the
  // walls.
  claim every id, atom in @field.atoms {
    atom.kind == if id < seed_size { :pure } else { @rain[id - seed_size].kind }
  }
  claim every atom in @field.atoms { atom.at.is_inside() }
  // The bottom row is always cold, and just as it began.
  claim every id in 0..row_length {
    @heats[id] == 0 and @field.atoms[id] == Atom { at: seed_site(id, 0), state: :settled(0) }
  }

fn drops_by(mineral: Mineral, ticks: Size) -> Size { min(ticks / mineral.pace, mineral.drops) }

// The same mineral and number always bring the same rain.
pub fn Chamber.new(mineral: Mineral, rain_number: Int) -> Chamber {
  var rng = random.new(rain_number), field = Field()
  for id in 0..seed_size {
    // allow(slow-guard): This checks once, for each of the seed's atoms, that it has room.
    field.add(Atom { at: seed_site(id % row_length, id / row_length), state: :settled(0) })
  }

  rain = forecast(mineral, edit rng)
  dice = Dice { landing: rng, heat: random.stream(rain_number, 1) }
  settlings = field.atoms.map(atom => some(Settling { tick: 0, at: atom.at }))
  Chamber { mineral, field, heats: List.filled(seed_size, 0), settlings, rain, dice }
}

pub fn Chamber.ticks_left(self) -> Size {
  max(0, @mineral.drops * @mineral.pace + last_call - @ticks)
}

pub fn Chamber.is_finished(self) -> Bool {
  // Nothing is loose at the end, so each pure atom is in a grain or has boiled away.
  claim if result {
    every atom in @field.atoms { atom.is_settled() or atom.state == :caught }
  }

  // Nor is any piece left with nothing to hold it up.
  claim if result { is_anchored(@field.atoms) }

  @ticks_left() == 0 and not @may_have_adrift and not @field.atoms.any(atom => atom.is_moving())
}

// `press` is where the fingertip is pressed, and none while it's lifted.
pub fn Chamber.tick(edit self, press: Point?) {
  // Every atom that was here still is, and is the same kind of atom.
  claim every id, before in old @field.atoms { @field.atoms.get(id)?.kind == before.kind }
  claim @ticks == old @ticks + 1 and @mineral == old @mineral and @rain == old @rain

  // A single atom moves only by taking its turn, once a tick, at the heat that the chamber keeps.
  claim move_atoms.calls.size == 1
  claim every move_atoms(_, heats, _, _) returned _ { @heats[..heats.size] == heats }
  claim never uses Field.put except [move_atoms]

  // Each piece with no anchor falls straight down, whole, at the rain's speed. The rest stay put.
  claim every id, before in old @field.atoms {
    if before.is_settled() {
      @field.atoms[id].at.x == before.at.x
        and before.at.y - @field.atoms[id].at.y
          == if adrift_atoms(old @field).has(id) { falling_speed } else { 0 }
    }
  }

  // Falling or not, a settled atom never turns, and it takes heat to melt it.
  claim every id, before in old @field.atoms {
    if before.is_settled() and @field.atoms[id].state != before.state {
      @field.atoms[id].state == :molten and @heats[id] > grip(0)
    }
  }

  // An atom's heat depends on its place, and never on its bonds, its kind or its tilt.
  spec surface = Skyline(old @field.atoms)
  claim every id, before in old @field.atoms {
    id < row_length
      or @heats[id] == next_heat((old @heats)[id], before.at, surface.depth_of(before.at), @tip)
  }

  // It arrives cold, and cools unless it's under the press and not yet buried.
  claim every id in (old @heats).size..@heats.size { @heats[id] == 0 }
  claim every id, before in old @field.atoms {
    if @heats[id] > 0 and @heats[id] >= (old @heats)[id] { is_exposed(before.at, press, surface) }
  }

  // A pure atom leaves for the lid only while it's above boiling heat.
  claim every id, atom in @field.atoms {
    if atom.kind == :pure and atom.has_departed() {
      (old @field.atoms).get(id)?.has_departed() == true or @heats[id] > boiling_heat
    }
  }

  // An atom that has left never comes back, and the fingertip stops working with the clock.
  claim every id, before in old @field.atoms {
    if before.has_departed() { @field.atoms[id].has_departed() }
  }

  claim if (old self).ticks_left() == 0 { @tip.at is none }

  // An atom's settling is noted as it happens, and stands for as long as the atom stays settled.
  claim every id, atom in @field.atoms {
    if atom.is_settled() {
      @settlings[id]
        == if (old @field.atoms).get(id)?.is_settled() == true {
          (old @settlings)[id]
        } else {
          Settling { tick: @ticks, at: atom.at }
        }
    }
  }

  skyline = Skyline(@field.atoms)
  @tip = @tip.next(if @ticks_left() > 0 { press } else { none })
  warm(edit @heats, @field, skyline, @tip)
  has_fallen = @may_have_adrift and let_pieces_fall(edit @field)
  has_melted = move_atoms(edit @field, @heats, @rain, edit @dice)
  @may_have_adrift = has_fallen or has_melted

  fallen = @field.atoms.size - seed_size
  @ticks += 1
  note_settlings(edit @settlings, @field.atoms, @ticks)
  if fallen < drops_by(@mineral, @ticks) {
    spec before = @field.atoms
    @field.add(released(@rain[fallen], skyline))
    prove if is_anchored(before) { is_anchored(@field.atoms) } by {
      if is_anchored(before) { stays_anchored(before, @field.atoms, before.size) }
    }

    @heats.push(0)
    @settlings.push(none)
  }
}

// An atom has one turn a tick, so none can melt and settle again unseen.
fn note_settlings(edit settlings: List<Settling?>, atoms: [Atom], tick: Size) {
  claim settlings.size == old settlings.size
  claim every id, atom in atoms {
    settlings[id]
      == if atom.is_settled() {
        some((old settlings)[id] else Settling { tick, at: atom.at })
      } else {
        none
      }
  }

  for id, atom in atoms {
    if not atom.is_settled() {
      settlings[id] = none
    } else if settlings[id] is none {
      settlings[id] = Settling { tick, at: atom.at }
    }
  }
}

spec fn is_exposed(at: Point, press: Point?, skyline: Skyline) -> Bool {
  press is some(center)
    and center.is_within(fingertip.radius, at)
    and skyline.depth_of(at) < buried_depth
}

// The bottom row lies on the cold plate and never warms, so there's always a seed to grow from.
fn warm(edit heats: List<Heat>, field: Field, skyline: Skyline, tip: Fingertip) {
  claim heats.size == old heats.size
  claim every id, atom in field.atoms {
    if id < row_length {
      id >= heats.size or heats[id] == (old heats)[id]
    } else {
      heats[id] == next_heat((old heats)[id], atom.at, skyline.depth_of(atom.at), tip)
    }
  }

  claim every id, atom in field.atoms {
    if id >= row_length and heats[id] > 0 and heats[id] >= (old heats)[id] {
      is_exposed(atom.at, tip.at, skyline)
    }
  }

  for id in row_length..field.atoms.size {
    at = field.atoms[id].at
    heats[id] = next_heat(heats[id], at, skyline.depth_of(at), tip)
  }
}

// Returns whether a settled atom melted.
fn move_atoms(edit field: Field, heats: [Heat], rain: [Drop], edit dice: Dice) -> Bool {
  claim field.atoms.size == old field.atoms.size
  claim every id, before in old field.atoms { field.atoms[id].kind == before.kind }
  claim every id, before in old field.atoms {
    if before.kind == :pure and field.atoms[id].has_departed() {
      before.has_departed() or heats[id] > boiling_heat
    }
  }

  claim every id, before in old field.atoms {
    if before.is_settled() and field.atoms[id] != before {
      field.atoms[id] == Atom { ..before, state: :molten } and heats[id] > grip(0)
    }
  }

  claim every id, before in old field.atoms {
    if before.at.is_inside() { field.atoms[id].at.is_inside() }
  }

  claim every id, before in old field.atoms {
    if before.has_departed() { field.atoms[id].has_departed() }
  }

  claim if is_anchored(old field.atoms) { result or is_anchored(field.atoms) }

  // Each atom has one turn, at its own heat, and the moves that are made are just those proposed.
  claim next_move.calls.size == field.atoms.size
  claim before next_move(_, id, heat, _, _) { id == next_move.calls.size and heat == heats[id] }
  claim before Field.put(_, id, at, state) {
    last next_move(id: id) returned some(move) and move.to == at and move.state == state
  }

  claim after next_move(_, id, _, _, _) returned some(_) { Field.put(id: id) called }

  var has_melted = false
  for id in 0..field.atoms.size {
    // An atom is untouched until its turn comes.
    invariant every later in id..field.atoms.size { field.atoms[later] == (old field.atoms)[later] }
    invariant if is_anchored(old field.atoms) { has_melted or is_anchored(field.atoms) }

    edit rng = if field.atoms[id].is_drop() { dice.landing } else { dice.heat }
    move = next_move(field, id, heats[id], rain.get(id - seed_size), edit rng) else continue
    if field.atoms[id].is_settled() { has_melted = true }
    spec before = field.atoms
    field.put(id, move.to, move.state)
    prove if is_anchored(before) { has_melted or is_anchored(field.atoms) } by {
      if is_anchored(before) and not has_melted { stays_anchored(before, field.atoms, id) }
    }
  }

  has_melted
}

fn released(drop: Drop, skyline: Skyline) -> Atom {
  (first, second) = drop.aims
  x = if skyline.height_at(first) <= skyline.height_at(second) { first } else { second }
  Atom { kind: drop.kind, at: Point { x, y: side - spacing / 2 }, state: :falling }
}
