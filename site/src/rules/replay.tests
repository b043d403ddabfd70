import ../helpers/rounds { are_alike, eventful, eventful_press, recorded }

// The score, and the mismatched atoms, impurities, holes and atoms that have boiled away.
fn figures(replay: Replay) -> (Int, Int, Int, Int, Int) {
  (survey, flaws) = (replay.survey, replay.survey.flaws)
  (survey.score(), flaws.mismatches.size, flaws.impurities.size, flaws.holes.size, survey.boiled)
}

test "a moment has the same figures, whether it's reached from the start or from the end" {
  var replay = Replay(recorded(:ice, 41), 0)
  expect figures(replay) == (90, 0, 0, 0, 0)
  replay.go_to(200)
  expect figures(replay) == (252, 22, 4, 11, 0)
  replay.go_to(replay.length())
  expect replay.is_over() and replay.tenths() == 660 and replay.survey.score() == 380
  replay.go_to(200)
  expect figures(replay) == (252, 22, 4, 11, 0)
}

test "a played round's replay has its own figures" {
  (score, mismatched, impurities, _, _) = figures(Replay(recorded(:ice, 41, player: :careful), 200))
  expect (score, mismatched, impurities) == (264, 9, 1)
}

test "playing passes through just the moments that the slider goes to, and stops on the last" {
  set_time_limit(120s)
  recording = eventful()
  var played = Replay(recording, 0), sought = Replay(recording, 0)
  expect played.press() is none
  for ticks in 1..=recording.presses.size {
    expect not played.is_over()
    played.tick()
    expect played.press() == eventful_press(ticks - 1)
    if sought.tenths() != played.tenths() {
      sought.go_to(played.tenths())
      expect are_alike(played.chamber, sought.chamber)
    }

    expect played.survey == sought.survey
  }

  played.tick()
  expect played.is_over() and are_alike(played.chamber, recording.chamber)
  expect played.survey == Survey(recording.chamber.field)
}
