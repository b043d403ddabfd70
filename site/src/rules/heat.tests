import ./sketches { sketch }

// How many of the possible rolls free this atom.
fn odds(field: Field, id: Size, heat: Heat) -> Int {
  var count = 0
  for luck in 0..luck_range {
    if shakes_loose(field, id, heat, luck) { count += 1 }
  }

  count
}

test "an impurity goes first, then a corner, then the surface, and the bulk goes last" {
  block = """
    o o o o x
     o o o o o
    o o o o o
    """
  field = sketch(block)
  (impurity, corner, surface, bulk) = (14, 10, 12, 6)
  expect [impurity, corner, surface, bulk].map(id => odds(field, id, 800)) == [660, 540, 370, 80]
  expect [impurity, corner, surface, bulk].map(id => odds(field, id, 300)) == [160, 40, 0, 0]
}

fn heat_after(ticks: Int, distance: Int, depth: Int) -> Heat {
  var heat: Heat = 0
  for _ in 0..ticks {
    heat = next_heat(heat, Point { x: distance }, depth, Fingertip { at: Point {} })
  }

  heat
}

test "a third of a second loosens the surface but not the bulk, and one second boils it" {
  expect grip(4) < heat_after(20, 0, 0) < grip(6)
  expect heat_after(60, 0, 0) >= boiling_heat
}

test "heat fades toward the fingertip's edge, and with depth" {
  expect heat_after(60, 0, 0) > heat_after(60, 2000, 0) > heat_after(60, fingertip.radius, 0) == 0
  expect heat_after(60, 0, shallow_depth) == heat_after(60, 0, 0)
  expect heat_after(60, 0, 0) > heat_after(60, 0, 4500) > heat_after(60, 0, buried_depth) == 0
}
