// The crooked patches that cost a slice the most, and the moments at which they began.
import ./atom { Atom }
import ./chamber { Settling }
import ./geometry { Point }
import ./slice { Slice }
import ./tenths { tenth_after }

const most_listed = 3
const fewest_atoms = 5

// How long before its root settles a patch's replay opens, in tenths of a second.
const lead_in = 20

// `rank` is its place among the slice's other grains.
pub data Patch { rank: Size, atoms: Size, root: Settling }

pub fn costliest_patches(slice: Slice, settlings: [Settling?]) -> List<Patch> {
  var patches = List<Patch>()
  for rank, grain in slice.other_grains {
    if grain.size < fewest_atoms or slice.atoms[grain[0]].lattice_tilt() == 0 { continue }
    patches.push(Patch { rank, atoms: grain.size, root: root_of(grain, settlings) })
  }

  patches.sort_by(patch => (-patch.atoms, patch.root.tick, patch.root.at.x, patch.root.at.y))
  patches.truncate(most_listed)
  patches
}

// The settling of the atom that has stayed settled longest.
fn root_of(grain: [Size], settlings: [Settling?]) -> Settling {
  grain.filter_map(id => settlings[id]).min_by(root => (root.tick, root.at.x, root.at.y))
    else panic("a grain has a settled atom")
}

// These two are in tenths of a second.
pub fn Patch.began(self) -> Size { tenth_after(@root.tick) }
pub fn Patch.replay_start(self) -> Size { max(0, @began() - lead_in) }

// The patch's atom that's nearest its center. The center of a bent patch may be outside it.
pub fn Patch.middle(self, slice: Slice) -> Point {
  places = slice.other_grains[@rank].map(id => slice.atoms[id].at)
  center = Point { x: places.sum(at => at.x) / @atoms, y: places.sum(at => at.y) / @atoms }
  places.min_by(at => at.squared_distance(center)) else panic("a grain has an atom")
}
