// When the player is warned of too much heat, and the proof that it's in time.
import ./chamber { Chamber }
import ./heat { boiling_heat }
import ./recording { Recording, ticked }

const warning_heat = 700

pub fn is_too_hot(chamber: Chamber) -> Bool {
  claim result == is_warning_due(chamber)

  if chamber.tip.at is none { return false }
  for id, atom in chamber.field.atoms {
    if chamber.heats[id] > warning_heat and atom.kind == :pure and not atom.has_departed() {
      return true
    }
  }

  chamber.tip.is_scorching()
}

// The rule in README.md.
pub spec fn is_warning_due(chamber: Chamber) -> Bool {
  chamber.tip.at is not none
    and (chamber.tip.fever > 650 or any id in 0..chamber.heats.size { is_at_risk(chamber, id) })
}

spec fn is_at_risk(chamber: Chamber, id: Int) -> Bool {
  could_boil(chamber, id) and heat_of(chamber, id) > 700
}

spec fn could_boil(chamber: Chamber, id: Int) -> Bool {
  chamber.field.atoms.get(id) is some(atom)
    and atom.kind == :pure
    and atom.state is not (:rising | :caught)
}

// An atom that's yet to fall has no heat.
spec fn heat_of(chamber: Chamber, id: Int) -> Int { chamber.heats.get(id) else 0 }

// This is so of any recording that was really made, but the prover won't assume it.
spec fn has_no_panic(round: Recording) -> Bool {
  every tick, press in round.presses { ticked(round.moments[tick], press) returns _ }
}

// However a round is played, an atom never goes from cold to hot enough to boil without a warning
// on some tick in between.
pub proof fn warns_before_boiling(round: Recording, id: Size, cold: Size, hot: Size) {
  require has_no_panic(round)
  require cold < hot <= round.presses.size and heat_of(round.moments[cold], id) == 0
  require could_boil(round.moments[hot - 1], id) and heat_of(round.moments[hot], id) > boiling_heat
  claim any tick in cold + 1..hot { is_warning_due(round.moments[tick]) }

  warns_of_a_risk(round, id, cold, hot - 1)
}

// It takes the fingertip to put an atom at risk, so the warning is due on the tick that does.
proof fn warns_of_a_risk(round: Recording, id: Size, cold: Size, now: Int) {
  require cold <= now <= round.presses.size and heat_of(round.moments[cold], id) == 0
  require has_no_panic(round) and is_at_risk(round.moments[now], id)
  claim any tick in cold + 1..=now { is_warning_due(round.moments[tick]) }

  if is_at_risk(round.moments[now - 1], id) {
    warns_of_a_risk(round, id, cold, now - 1)
  } else {
    prove is_warning_due(round.moments[now])
  }
}
