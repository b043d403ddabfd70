// The crooked patches that cost a slice the most, and the moments at which they began.
import ./atom { Atom }
import ./chamber { Settling }
import ./geometry { Point }
import ./slice { Slice }
import ./tenths { tenth_after }

const most_listed = 3
const fewest_atoms = 5

// How long before its root settles a patch's replay opens, in tenths of a second.
const lead_in = 20

// `rank` is its place among the slice's other grains.
pub data Patch { rank: Size, atoms: Size, root: Settling }

spec fn is_candidate(slice: Slice, rank: Int) -> Bool {
  0 <= rank < slice.other_grains.size
    and slice.other_grains[rank].size >= 5
    and slice.atoms.get(slice.other_grains[rank][0])?.lattice_tilt() != 0
}

// Whether the first is earlier, or on the same tick and no further right.
spec fn is_no_later(a: Settling, b: Settling) -> Bool {
  a.tick < b.tick or (a.tick == b.tick and a.at.x <= b.at.x)
}

spec fn is_root(root: Settling, grain: [Size], settlings: [Settling?]) -> Bool {
  (any id in grain { id < settlings.size and settlings[id] == root }) and every id in grain {
    if id < settlings.size and settlings[id] is some(other) { is_no_later(root, other) }
  }
}

spec fn ranks_with_or_above(a: Patch, b: Patch) -> Bool {
  a.atoms > b.atoms or (a.atoms == b.atoms and is_no_later(a.root, b.root))
}

pub fn costliest_patches(slice: Slice, settlings: [Settling?]) -> List<Patch> {
  // There are up to three different crooked grains of five atoms or more, in order.
  claim result.size <= 3 and result.all_distinct(patch => patch.rank)
  claim every patch in result {
    is_candidate(slice, patch.rank)
      and patch.atoms == slice.other_grains[patch.rank].size
      and is_root(patch.root, slice.other_grains[patch.rank], settlings)
  }

  claim every row in 1..result.size { ranks_with_or_above(result[row - 1], result[row]) }

  // One is left out only for three that come before it.
  claim every rank, grain in slice.other_grains {
    if is_candidate(slice, rank) and not result.any(patch => patch.rank == rank) {
      result.size == 3
        and result[2].atoms >= grain.size
        and (result[2].atoms > grain.size or is_no_later(result[2].root, root_of(grain, settlings)))
    }
  }

  var patches = List<Patch>()
  for rank, grain in slice.other_grains {
    invariant every done in 0..rank {
      if is_candidate(slice, done) {
        any patch in patches { patch.rank == done }
      }
    }

    invariant every patch in patches {
      patch.rank < rank
        and patch.atoms == slice.other_grains[patch.rank].size
        and patch.root == root_of(slice.other_grains[patch.rank], settlings)
    }

    if grain.size < fewest_atoms or slice.atoms[grain[0]].lattice_tilt() == 0 { continue }
    patches.push(Patch { rank, atoms: grain.size, root: root_of(grain, settlings) })
  }

  patches.sort_by(patch => (-patch.atoms, patch.root.tick, patch.root.at.x, patch.root.at.y))
  patches.truncate(most_listed)
  patches
}

// The settling of the atom that has stayed settled longest.
fn root_of(grain: [Size], settlings: [Settling?]) -> Settling {
  claim is_root(result, grain, settlings)

  grain.filter_map(id => settlings[id]).min_by(root => (root.tick, root.at.x, root.at.y))
    else panic("a grain has a settled atom")
}

// These two are in tenths of a second.
pub fn Patch.began(self) -> Size { tenth_after(@root.tick) }

pub fn Patch.replay_start(self) -> Size {
  // It's two seconds before the root settles, less up to a tenth, or else the very start.
  claim if @root.tick > 120 { 114 < @root.tick - 6 * result <= 120 } else { result == 0 }

  max(0, @began() - lead_in)
}

// The patch's atom that's nearest its center. The center of a bent patch may be outside it.
pub fn Patch.middle(self, slice: Slice) -> Point {
  places = slice.other_grains[@rank].map(id => slice.atoms[id].at)
  center = Point { x: places.sum(at => at.x) / @atoms, y: places.sum(at => at.y) / @atoms }
  places.min_by(at => at.squared_distance(center)) else panic("a grain has an atom")
}
