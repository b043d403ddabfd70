import ../helpers/rounds { are_alike, eventful, eventful_press }

test "every moment of a recording is the chamber just as it was" {
  set_time_limit(120s)
  recording = eventful()
  var model = Chamber(:sapphire, 63), has_cut_out = false
  while not model.is_finished() {
    expect are_alike(recording.at(model.ticks), model)
    expect recording.presses[model.ticks] == eventful_press(model.ticks)
    model.tick(eventful_press(model.ticks))
    if model.tip.has_cut_out { has_cut_out = true }
  }

  expect are_alike(recording.at(model.ticks), model) and are_alike(recording.chamber, model)
  expect recording.presses.size == model.ticks and model.ticks % 6 != 0
  expect has_cut_out and model.field.atoms.any(atom => atom.kind == :pure and atom.has_departed())
}

test "ticks that come after the end change nothing, though a warm atom would have melted" {
  var recording = Recording(:sapphire, 0)
  while not recording.chamber.is_finished() {
    is_pressed = recording.chamber.ticks_left() <= 14
    recording.tick(if is_pressed { Point { x: 15_000, y: 24_748 } } else { none })
  }

  ended = copy recording
  var overrun = copy recording.chamber
  for _ in 0..2 {
    recording.tick(none)
    overrun.tick(none)
  }

  expect are_alike(recording.chamber, ended.chamber) and recording.presses == ended.presses
  expect overrun.field.atoms != ended.chamber.field.atoms
}
