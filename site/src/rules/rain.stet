// The rain for one round. The drops are drawn in advance, so nothing that the player does can
// change them. Only whether one lands askew on a flaw is rolled later.
import random { Rng }
import ./atom { Kind }
import ./geometry { Tilt, side, spacing }
import ./minerals { Mineral }

// This is in lengths a tick. A piece that has been cut off falls just as fast.
pub const falling_speed = 190

// How a drop will behave if it lands cold.
pub type Temper = careful | hasty | twisted

// A drop falls over whichever of its two `aims` is lower, which keeps the surface roughly level.
// `tilt` is the angle that it takes if it lands askew.
pub data Drop { kind: Kind, temper: Temper, aims: (Aim, Aim), tilt: Tilt }

// A whole atom fits between the walls there.
pub type Aim = Int where spacing / 2 <= it <= side - spacing / 2

pub fn forecast(mineral: Mineral, edit rng: Rng) -> List<Drop> {
  claim result.size == mineral.drops

  var drops = List<Drop>()
  for _ in 0..mineral.drops { drops.push(random_drop(mineral, edit rng)) }
  drops
}

fn random_drop(mineral: Mineral, edit rng: Rng) -> Drop {
  kind: Kind = if rng.below(100) < mineral.impure { :impurity } else { :pure }
  roll = rng.below(100)
  temper: Temper = if roll < mineral.twisted {
    :twisted
  } else if roll < mineral.twisted + mineral.hasty {
    :hasty
  } else {
    :careful
  }

  // A tilt of just a few degrees would look like a mistake in the drawing.
  Drop {
    kind,
    temper,
    aims: (random_aim(edit rng), random_aim(edit rng)),
    tilt: rng.between(10, 50),
  }
}

fn random_aim(edit rng: Rng) -> Aim { rng.between(spacing / 2, side - spacing / 2) }
