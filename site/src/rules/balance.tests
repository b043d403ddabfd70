// The game's balance: care pays, and idling and a quick blind sweep don't. Slower blind play does
// far better, as README.md's figures show.
import ../helpers/rounds { Player, grown }
import ./grains { largest_grain }
import ./minerals { Mineral }
import ./slice { Slice }

// The percentage of the pure atoms that end in the largest grain, over several rains.
fn typical_share(mineral: Mineral, player: Player, rains: Int = 3) -> Int {
  var total = 0
  for rain_number in 0..rains {
    field = grown(mineral, rain_number, player: player).field
    total += 100 * largest_grain(field).size / field.atoms.count(atom => atom.kind == :pure)
  }

  total / rains
}

test "careful play grows nearly perfect ice" {
  set_time_limit(120s)
  expect typical_share(:ice, :careful) >= 95
}

test "ice that's left alone, or swept quickly and blindly, is far from perfect" {
  set_time_limit(300s)
  expect typical_share(:ice, :idle) <= 50

  // The sweep gets anything from half of the atoms to nearly all, so it takes many rains to judge.
  expect typical_share(:ice, :sweeping(55), rains: 100) <= 80
}

// This relies on a crooked patch giving way sooner than sound crystal.
test "a player who looks away from 10 to 20 seconds wins back a good part of an emerald" {
  set_time_limit(300s)
  expect typical_share(:emerald, :lapsing, rains: 60) >= 74
}

test "each mineral is harder than the last" {
  set_time_limit(120s)
  expect typical_share(:ice, :careful, rains: 12)
    > typical_share(:emerald, :careful, rains: 12)
    > typical_share(:sapphire, :careful, rains: 12)
}

test "careful play can grow perfect ice" {
  set_time_limit(120s)
  expect List.filled_by(12, i => 100 + i).any(rain_number => {
    Slice(grown(:ice, rain_number, player: :careful)).grade() == :perfect
  })
}
