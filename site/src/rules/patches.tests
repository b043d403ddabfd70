import ../helpers/rounds { grown }
import ./chamber { Chamber, seed_under }
import ./geometry { Tilt, seed_site, steps }
import ./tenths { in_seconds }

fn patches_of(chamber: Chamber) -> List<Patch> {
  costliest_patches(Slice(chamber), chamber.settlings)
}

fn rows(patches: [Patch]) -> Text {
  patches.map(patch => "{patch.atoms} at {in_seconds(patch.began())}").join(", ")
}

test "a slice lists its three largest crooked patches, with the times that they began" {
  ice = patches_of(grown(:ice, 41))
  expect rows(ice) == "79 at 13.3, 55 at 35.3, 53 at 14.0"
  expect ice[0].replay_start() == 113 and ice[0].root.at == Point { x: 7500, y: 7428 }
  expect rows(patches_of(grown(:emerald, 5))) == "172 at 6.9, 66 at 27.7, 46 at 19.3"
}

test "neither a crooked grain that scores nor the seed's grain is listed" {
  chamber = grown(:sapphire, 5)
  slice = Slice(chamber)
  expect slice.survey.score() == 324 and slice.atoms[slice.survey.grain[0]].is_crooked()
  expect slice.other_grains[0].size == 232 and slice.other_grains[0].has(0)
  expect rows(patches_of(chamber)) == "101 at 10.9, 62 at 11.3, 5 at 15.7"
}

test "careful play leaves one small patch, or none" {
  (rain_number, score, listed) = each((41, 666, "9 at 53.1"), (100, 682, ""))
  chamber = grown(:ice, rain_number, player: :careful)
  expect Slice(chamber).survey.score() == score and rows(patches_of(chamber)) == listed
}

test "a patch's replay opens two seconds before it began, but not before the start" {
  for (tick, start) in [(1, 0), (120, 0), (121, 1), (126, 1), (127, 2)] {
    expect Patch { rank: 0, atoms: 5, root: Settling { tick, at: Point {} } }.replay_start()
      == start
  }
}

// A straight line of bonded atoms that climbs from `x`, and the tick on which each of them settled.
data Line { x: Int, tilt: Tilt = 10, ticks: List<Size> }

// Each listed patch's atoms, and its root's tick and x, for a chamber with these above its seed.
fn listed_of(lines: [Line]) -> List<(Size, Size, Int)> {
  var atoms = List<Atom>(), settlings = copy Chamber(:ice, 1).settlings
  for line in lines {
    var at = Point { x: line.x, y: seed_site(0, 6).y }
    for tick in line.ticks {
      atoms.push(Atom { at, state: :settled(line.tilt) })
      settlings.push(Settling { tick, at })
      at = at.plus(steps(line.tilt)[1])
    }
  }

  costliest_patches(Slice(seed_under(atoms)), settlings)
    .map(patch => (patch.atoms, patch.root.tick, patch.root.at.x))
}

test "a patch needs five atoms and a tilt" {
  expect listed_of([]) == []
  expect listed_of([
    Line { x: 2000, ticks: [1, 2, 3, 4] },
    Line { x: 8000, tilt: 0, ticks: [1, 2, 3, 4, 5, 6] },
    Line { x: 16_000, ticks: [9, 10, 11, 12, 13] },
  ]) == [(5, 9, 16_000)]
}

test "the larger patch comes first, then the earlier, and then the leftmost" {
  expect listed_of([
    Line { x: 2000, ticks: List.filled(5, 12) },
    Line { x: 14_000, ticks: List.filled(5, 11) },
    Line { x: 8000, ticks: List.filled(5, 11) },
    Line { x: 20_000, ticks: List.filled(6, 99) },
  ]) == [(6, 99, 20_000), (5, 11, 8000), (5, 11, 14_000)]
}

// At a tilt of 40, each atom of a line is 174 to the left of the last.
test "the root is the atom that has been settled longest, and of two that tie the leftmost" {
  expect listed_of([Line { x: 9000, tilt: 40, ticks: [8, 7, 9, 7, 8] }]) == [(5, 7, 9000 - 3 * 174)]
}

test "the last tie goes to the lowest, both for a patch's root and between patches" {
  // These are two upright columns, whose higher atoms came first in the rain.
  atoms = [20, 19, 18, 17, 16, 10, 9, 8, 7, 6].map(height => {
    Atom { at: Point { x: 9000, y: 1000 * height }, state: :settled(30) }
  })

  settlings =
    Chamber(:ice, 1).settlings + atoms.map(atom => some(Settling { tick: 7, at: atom.at }))
  patches = costliest_patches(Slice(seed_under(atoms)), settlings)
  expect patches.map(patch => (patch.atoms, patch.root.at))
    == [(5, Point { x: 9000, y: 6000 }), (5, Point { x: 9000, y: 16_000 })]
}
