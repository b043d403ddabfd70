test "ten seconds are 600 ticks at any frame rate" {
  rate = each(4, 30, 60, 75, 144)
  var pacer = Pacer { ticked_until: 0.0 }, ticks = 0
  for frame in 1..=10 * rate { ticks += pacer.ticks_due(F64(frame) * 1000.0 / F64(rate)) }
  expect ticks == 600
}

test "a long stall counts as a quarter of a second" {
  var pacer = Pacer { ticked_until: 0.0 }
  expect pacer.ticks_due(60_000.0) == 15
}
