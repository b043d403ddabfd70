// The whole simulation: a seed on the floor, the rain, and time passing in ticks.
import random { Rng }
import ./atom { Atom, Kind }
import ./field { Field }
import ./geometry { Point, row_length, seed_site, side, spacing }
import ./minerals { Mineral }
import ./motion { Move }
import ./rain { Drop, forecast }
import ./skyline { Skyline }

pub const ticks_per_second = 60

const seed_rows = 3
pub const seed_size: Int = seed_rows * row_length

pub type Chamber {
  pub readonly mineral: Mineral,
  pub readonly field: Field,
  pub readonly ticks: Size = 0,
  rain: List<Drop>,
  rng: Rng,
}

// The same mineral and number always bring the same rain.
pub fn Chamber.new(mineral: Mineral, rain_number: Int) -> Chamber {
  var rng = random.new(rain_number), field = Field()
  for id in 0..seed_size {
    field.add(Atom { at: seed_site(id % row_length, id / row_length), state: :settled(0) })
  }

  rain = forecast(mineral, edit rng)
  Chamber { mineral, field, rain, rng }
}

pub fn Chamber.tick(edit self) {
  skyline = Skyline(@field.atoms)
  for id in 0..@field.atoms.size {
    atom = @field.atoms[id]
    if atom.state != :falling { continue }
    move = motion.fall(@field, atom.at, @rain[id - seed_size], edit @rng)
    @field.put(id, move.to, move.state)
  }

  @ticks += 1
  fallen = @field.atoms.size - seed_size
  if fallen < min(@ticks / @mineral.pace, @rain.size) {
    @field.add(released(@rain[fallen], skyline))
  }
}

fn released(drop: Drop, skyline: Skyline) -> Atom {
  (first, second) = drop.aims
  x = if skyline.height_at(first) <= skyline.height_at(second) { first } else { second }
  Atom { kind: drop.kind, at: Point { x, y: side - spacing / 2 }, state: :falling }
}
