// A chamber, with all that it takes to bring back any moment of its past. The dice are part of a
// chamber, so the same presses always take it through the same moments.
import ./chamber { Chamber }
import ./geometry { Point }
import ./minerals { Mineral }

// A copy of the chamber is kept this often, so that no moment is far from one.
const ticks_per_checkpoint = 60

pub type Recording {
  pub readonly chamber: Chamber,
  // Where the fingertip was pressed on each tick so far, even if it gave no heat.
  pub readonly presses: List<Point?> = [],
  pub readonly is_practice: Bool = false,
  // The whole chamber as it began, and after each tick. Only the proofs have this.
  pub readonly moments: ProofOnly<List<Chamber>>,
  checkpoints: List<Frozen<Chamber>>,
}
  claim @moments.size == @presses.size + 1 and identical(@moments[@presses.size], @chamber)
  claim every ticks, moment in @moments { moment.ticks == ticks }
  // Each moment follows from the one before by an ordinary tick, and the first that's finished is
  // the last.
  claim every ticks, press in @presses {
    identical(@moments[ticks + 1], ticked(@moments[ticks], press))
      and not @moments[ticks].is_finished()
  }
  claim @checkpoints.size == @presses.size / ticks_per_checkpoint + 1
  claim every number, checkpoint in @checkpoints {
    identical(checkpoint.value, @moments[number * ticks_per_checkpoint])
  }

// This is only for claims.
pub fn ticked(chamber: Chamber, press: Point?) -> Chamber {
  var next = copy chamber
  next.tick(press)
  next
}

pub fn Recording.new(mineral: Mineral, rain_number: Int) -> Recording {
  claim identical(result.chamber, Chamber(mineral, rain_number))
  claim result.presses.is_empty() and not result.is_practice

  chamber = Chamber(mineral, rain_number)
  Recording { moments: proof_only([chamber]), checkpoints: [Frozen.of(chamber)], chamber }
}

// This does nothing once the round is over. An atom that's still warm could yet melt, so the
// crystal would otherwise depend on how many ticks the last frame ran.
pub fn Recording.tick(edit self, press: Point?) {
  claim @is_practice == old @is_practice
  claim if (old @chamber).is_finished() {
    identical(self, old self)
  } else {
    @presses == old @presses + [press] and identical(@moments, old @moments + [@chamber])
  }

  if @chamber.is_finished() { return }
  @chamber.tick(press)
  @presses.push(press)
  @moments = proof_only(@moments + [@chamber])
  if @presses.size % ticks_per_checkpoint == 0 { @checkpoints.push(Frozen.of(@chamber)) }
}

// The chamber as it was after this many ticks.
pub fn Recording.at(self, ticks: Size) -> Chamber {
  require ticks <= @presses.size
  claim identical(result, @moments[ticks])

  var chamber = copy @checkpoints[ticks / ticks_per_checkpoint].value
  while chamber.ticks < ticks {
    // The same press on the same chamber gives the moment that really came next.
    invariant chamber.ticks <= ticks and identical(chamber, @moments[chamber.ticks])

    chamber.tick(@presses[chamber.ticks])
  }

  chamber
}

pub fn Recording.latest_press(self) -> Point? {
  try @presses.last_where(press => press is not none)
}

// A practice that has the same past up to this moment, and has forgotten the rest.
pub fn Recording.taken_over(self, ticks: Size) -> Recording {
  require ticks <= @presses.size
  claim result.is_practice and result.presses == @presses[..ticks]
  claim identical(result.chamber, @moments[ticks])
  claim every earlier in 0..=ticks { identical(result.moments[earlier], @moments[earlier]) }

  Recording {
    chamber: @at(ticks),
    presses: @presses[..ticks],
    is_practice: true,
    moments: proof_only(@moments[..ticks + 1]),
    checkpoints: @checkpoints[..ticks / ticks_per_checkpoint + 1],
  }
}

// Two finished rounds that share a moment, and from then on are pressed alike for as long as both
// last, end on the same tick with the same chamber.
pub proof fn same_presses_grow_the_same_crystal(a: Recording, b: Recording, from: Size) {
  require a.chamber.is_finished() and b.chamber.is_finished()
  require from <= a.presses.size and from <= b.presses.size
  require identical(a.moments[from], b.moments[from])
  require every ticks in from..min(a.presses.size, b.presses.size) {
    a.presses[ticks] == b.presses[ticks]
  }

  claim identical(a.chamber, b.chamber)

  stay_alike(a, b, from, min(a.presses.size, b.presses.size))
}

proof fn stay_alike(a: Recording, b: Recording, from: Int, to: Int) {
  require 0 <= from <= to and to <= a.presses.size and to <= b.presses.size
  require identical(a.moments[from], b.moments[from])
  require every ticks in from..to { a.presses[ticks] == b.presses[ticks] }
  claim identical(a.moments[to], b.moments[to])

  if from < to { stay_alike(a, b, from, to - 1) }
}
