// These check the game's balance: that care pays, and that idling and scrubbing don't.
import ../helpers/rounds { Player, grown }
import ../helpers/sketches { afloat }
import ./grains { largest_grain }
import ./minerals { Mineral }
import ./slice { Slice }

// The percentage of the pure atoms that end in the largest grain, over several rains.
fn typical_share(mineral: Mineral, player: Player, rains: Int = 3) -> Int {
  var total = 0
  for rain_number in 0..rains {
    field = grown(mineral, rain_number, player: player).field
    total += 100 * largest_grain(field).size / field.atoms.count(atom => atom.kind == :pure)
  }

  total / rains
}

test "careful play grows nearly perfect ice" {
  set_time_limit(120s)
  expect typical_share(:ice, :careful) >= 95
}

test "ice that's left alone, or scrubbed at blindly, is far from perfect" {
  set_time_limit(300s)
  expect typical_share(:ice, :idle) <= 50

  // Scrubbing gets anything from half of the atoms to nearly all, so it takes many rains to judge.
  expect typical_share(:ice, :sweeping(55), rains: 100) <= 80
}

// This was 70% while a crooked patch was as tough as sound crystal.
test "a player who looks away from 10 to 20 seconds wins back a good part of an emerald" {
  set_time_limit(300s)
  expect typical_share(:emerald, :lapsing, rains: 60) >= 74
}

test "each mineral is harder than the last" {
  set_time_limit(120s)
  expect typical_share(:ice, :careful, rains: 12)
    > typical_share(:emerald, :careful, rains: 12)
    > typical_share(:sapphire, :careful, rains: 12)
}

test "careful play loses only atoms that are boiling, and ends with nothing loose" {
  set_time_limit(120s)
  var chamber = Chamber(:ice, each(100..=111)), pilot = Autopilot(), lost = Set<Size>()
  while not chamber.is_finished() {
    chamber.tick(pilot.steer(chamber))
    for id, atom in chamber.field.atoms {
      if atom.kind == :impurity or atom.state is not (:rising | :caught) or lost.has(id) {
        continue
      }

      expect chamber.heats[id] > boiling_heat
      lost.add(id)
    }
  }

  expect not chamber.field.atoms.any(atom => atom.is_moving())
}

test "careful play ends on time, and leaves no crooked piece in the air" {
  set_time_limit(120s)
  chamber = grown(each(Mineral.all), each(100..=111), player: :careful)
  expect chamber.is_finished()
  expect afloat(chamber.field.atoms) == []
}

test "careful play can grow perfect ice" {
  set_time_limit(120s)
  expect List.filled_by(12, i => 100 + i).any(rain_number => {
    Slice(grown(:ice, rain_number, player: :careful)).grade() == :perfect
  })
}
