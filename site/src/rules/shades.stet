// Gives each of a slice's other grains a shade, so that grains which touch can be told apart.
import ./atom { Atom, touching_distance }

pub const shade_count = 15
pub type Shade = Int where 0 <= it < shade_count

spec fn share_a_seam(atoms: [Atom], first: [Size], second: [Size]) -> Bool {
  any a in first {
    any b in second {
      a < atoms.size and b < atoms.size and atoms[a].at.lies_within(1300, atoms[b].at)
    }
  }
}

// Whether a grain that comes before this one, and touches it, has this shade.
spec fn is_taken(
  atoms: [Atom],
  grains: [List<Size>],
  shades: [Shade],
  rank: Int,
  shade: Int,
) -> Bool {
  any earlier in 0..rank {
    shades[earlier] == shade and share_a_seam(atoms, grains[earlier], grains[rank])
  }
}

// Whether the first fifteen grains all differ, and each other one differs from the earlier ones
// that it touches, unless those have taken every shade.
pub spec fn tells_apart(atoms: [Atom], grains: [List<Size>], shades: [Shade]) -> Bool {
  every rank, shade in shades {
    if rank < 15 {
      shade == rank
    } else {
      not is_taken(atoms, grains, shades, rank, shade)
        or every other in 0..15 { is_taken(atoms, grains, shades, rank, other) }
    }
  }
}

pub fn shades_for(atoms: [Atom], grains: [List<Size>]) -> List<Shade> {
  claim result.size == grains.size and tells_apart(atoms, grains, result)

  var shades = List<Shade>()
  for rank in 0..grains.size {
    shades.push(if rank < shade_count { rank } else { free_shade(atoms, grains, shades) })
  }

  shades
}

// A shade for the first grain that has none yet.
fn free_shade(atoms: [Atom], grains: [List<Size>], shades: [Shade]) -> Shade {
  require shades.size < grains.size
  claim not is_taken(atoms, grains, shades, shades.size, result)
    or every other in 0..15 { is_taken(atoms, grains, shades, shades.size, other) }

  var is_near = List.filled(shade_count, false)
  for earlier, shade in shades {
    invariant every other, near in is_near {
      near == any done in 0..earlier {
        shades[done] == other and share_a_seam(atoms, grains[done], grains[shades.size])
      }
    }

    if do_touch(atoms, grains[earlier], grains[shades.size]) { is_near[shade] = true }
  }

  is_near.find(false) else 0
}

fn do_touch(atoms: [Atom], first: [Size], second: [Size]) -> Bool {
  claim result == share_a_seam(atoms, first, second)

  first.any(a => second.any(b => atoms[a].at.is_within(touching_distance, atoms[b].at)))
}
