fn after(take tip: Fingertip, ticks: Int, press: Point?) -> Fingertip {
  var now = tip
  for _ in 0..ticks { now = now.next(press) }
  now
}

test "it scorches after about two seconds, and a short rest puts that right" {
  expect not after(Fingertip {}, 130, Point {}).is_scorching()
  hot = after(Fingertip {}, 160, Point {})
  expect hot.is_scorching() and hot.warmth_at(Point {}) > usual_power
  expect after(after(hot, 30, none), 1, Point {}).warmth_at(Point {}) == usual_power
}

test "held to the limit, it gives no heat until it has cooled right down" {
  spent = after(Fingertip {}, 201, Point {})
  expect spent.has_cut_out and spent.warmth_at(Point {}) == 0
  expect after(spent, 249, Point {}).warmth_at(Point {}) == 0
  expect after(spent, 250, Point {}).warmth_at(Point {}) == usual_power
}
