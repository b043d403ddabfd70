import ../helpers/sketches { cluster, sketch }
import ./geometry { Tilt, seed_site, steps }

// How many of the possible rolls free this atom.
fn odds(field: Field, id: Size, heat: Heat) -> Int {
  var count = 0
  for luck in 0..luck_range {
    if shakes_loose(field, id, heat, luck) { count += 1 }
  }

  count
}

test "an impurity goes first, then a corner, then the surface, and the bulk goes last" {
  block = """
    o o o o x
     o o o o o
    o o o o o
    """
  field = sketch(block)
  (impurity, corner, surface, bulk) = (14, 10, 12, 6)
  expect [impurity, corner, surface, bulk].map(id => odds(field, id, 800)) == [660, 540, 370, 80]
  expect [impurity, corner, surface, bulk].map(id => odds(field, id, 300)) == [160, 40, 0, 0]
}

test "at any angle, a crooked atom with four bonds stands 350, and one that's in line stands 430" {
  tilt: Tilt = each(0..60)
  expect [350, 351, 400, 600].map(heat => odds(cluster(4, tilt), 0, heat))
    == if tilt == 0 { [0, 0, 0, 170] } else { [0, 1, 50, 250] }
}

test "the cap doesn't touch a crooked atom with up to three bonds, or an impurity in a patch" {
  expect [0, 1, 2, 3].map(bonds => odds(cluster(bonds, 25), 0, 400)) == [260, 200, 140, 70]
  expect odds(cluster(6, 25, kind: :impurity), 0, 400) == 260
}

test "a crooked atom with five or six bonds goes just as often as one in line with a bond fewer" {
  (bonds, heat, expected) = each((5, 430, 0), (5, 431, 1), (5, 600, 170), (6, 560, 0), (6, 600, 40))
  expect odds(cluster(bonds, 25), 0, heat) == expected
  expect odds(cluster(bonds - 1, 0), 0, heat) == expected
}

fn heat_after(ticks: Int, distance: Int, depth: Int) -> Heat {
  var heat: Heat = 0
  for _ in 0..ticks {
    heat = next_heat(heat, Point { x: distance }, depth, Fingertip { at: Point {} })
  }

  heat
}

test "a third of a second loosens the surface but not the bulk, and one second boils it" {
  expect grip(4) < heat_after(20, 0, 0) < grip(6)
  expect heat_after(60, 0, 0) >= boiling_heat
}

test "heat fades toward the fingertip's edge, and with depth" {
  expect heat_after(60, 0, 0) > heat_after(60, 2000, 0) > heat_after(60, fingertip.radius, 0) == 0
  expect heat_after(60, 0, shallow_depth) == heat_after(60, 0, 0)
  expect heat_after(60, 0, 0) > heat_after(60, 0, 4500) > heat_after(60, 0, buried_depth) == 0
}
