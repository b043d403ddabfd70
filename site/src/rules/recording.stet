// A chamber, with all that it takes to bring back any moment of its past. The dice are part of a
// chamber, so the same presses always take it through the same moments.
import ./chamber { Chamber }
import ./geometry { Point }
import ./minerals { Mineral }

// A copy of the chamber is kept this often, so that no moment is far from one.
const ticks_per_checkpoint = 60

pub type Recording {
  pub readonly chamber: Chamber,
  // Where the fingertip was pressed on each tick so far, even if it gave no heat.
  pub readonly presses: List<Point?> = [],
  pub readonly is_practice: Bool = false,
  checkpoints: List<Frozen<Chamber>>,
}

pub fn Recording.new(mineral: Mineral, rain_number: Int) -> Recording {
  chamber = Chamber(mineral, rain_number)
  Recording { checkpoints: [Frozen.of(chamber)], chamber }
}

// This does nothing once the round is over. An atom that's still warm could yet melt, so the
// crystal would otherwise depend on how many ticks the last frame ran.
pub fn Recording.tick(edit self, press: Point?) {
  if @chamber.is_finished() { return }
  @chamber.tick(press)
  @presses.push(press)
  if @presses.size % ticks_per_checkpoint == 0 { @checkpoints.push(Frozen.of(@chamber)) }
}

// The chamber as it was after this many ticks.
pub fn Recording.at(self, ticks: Size) -> Chamber {
  require ticks <= @presses.size

  var chamber = copy @checkpoints[ticks / ticks_per_checkpoint].value
  while chamber.ticks < ticks { chamber.tick(@presses[chamber.ticks]) }
  chamber
}

// A practice that has the same past up to this moment, and has forgotten the rest.
pub fn Recording.taken_over(self, ticks: Size) -> Recording {
  require ticks <= @presses.size

  Recording {
    chamber: @at(ticks),
    presses: @presses[..ticks],
    is_practice: true,
    checkpoints: @checkpoints[..ticks / ticks_per_checkpoint + 1],
  }
}
