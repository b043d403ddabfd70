import ../helpers/rounds { are_alike, eventful, eventful_press, grown, recorded }
import ./autopilot { Autopilot }
import ./crystal { Crystal }
import ./geometry { seed_site }
import ./pieces { adrift_atoms }
import ./replay { Replay }
import ./tenths { in_seconds }

test "ten seconds are 600 ticks at any frame rate" {
  rate = each(4, 30, 60, 75, 144)
  var pacer = Pacer { ticked_until: 0.0 }, ticks = 0
  for frame in 1..=10 * rate { ticks += pacer.ticks_due(F64(frame) * 1000.0 / F64(rate)) }
  expect ticks == 600
}

test "a long stall counts as a quarter of a second" {
  var pacer = Pacer { ticked_until: 0.0 }
  expect pacer.ticks_due(60_000.0) == 15
}

// A practice whose countdown is over.
fn after_countdown(earlier: Recording, ticks: Size) -> Round {
  var round = Round.practice(earlier, ticks)
  while round.countdown_ticks > 0 { round.tick(none) }
  round
}

test "for a countdown of three seconds nothing moves, warms or cools, and then a held press works" {
  recording = eventful()
  var round = Round.practice(recording, 400)
  expect round.chamber().heats.any(heat => heat > 0)
  for _ in 0..180 {
    round.tick(seed_site(5, 3))
    expect are_alike(round.chamber(), recording.at(400))
  }

  round.tick(seed_site(5, 3))
  expect round.chamber().ticks == 401 and round.chamber().tip.at == seed_site(5, 3)
}

test "taking over at 20 seconds grows the same 380 hands off, and 585 with the demo's player" {
  var idle = after_countdown(recorded(:ice, 41), 1200)
  expect idle.chamber().ticks_left() == 46 * 60
  while not idle.chamber().is_finished() { idle.tick(none) }
  expect are_alike(idle.chamber(), grown(:ice, 41)) and idle.survey.score() == 380

  var played = after_countdown(idle.recording, 1200), pilot = Autopilot()
  while not played.chamber().is_finished() { played.tick(pilot.steer(played.chamber())) }
  crystal = Crystal(played.recording)
  expect crystal.score() == 585 and crystal.slice.grade().title == "Fine and clear"
  expect crystal.patches.map(patch => "{patch.atoms} at {in_seconds(patch.began())}")
    == ["74 at 14.9", "11 at 38.7"]
  expect Replay(crystal.recording, 100).survey.score() == 167
}

test "a fingertip that had cut out is still overheated when it's taken over" {
  var recording = Recording(:ice, 41)
  while not recording.chamber.is_finished() {
    recording.tick(if recording.chamber.ticks < 240 { seed_site(15, 1) } else { none })
  }

  var round = after_countdown(recording, 240)
  while round.chamber().ticks < 450 {
    round.tick(seed_site(15, 1))
    expect round.chamber().tip.has_cut_out and round.chamber().tip.at is none
  }

  round.tick(seed_site(15, 1))
  expect round.chamber().tip.at is not none
}

fn repeated_from(earlier: Recording, ticks: Size) -> Recording {
  var round = after_countdown(earlier, ticks)
  while not round.chamber().is_finished() { round.tick(eventful_press(round.chamber().ticks)) }
  round.recording
}

test "repeating the presses grows the same crystal, from a falling patch and then from earlier" {
  real = eventful()
  falling = List
      .filled_by(10, i => 360 + 6 * i)
      .first_where(ticks => { not adrift_atoms(real.at(ticks).field).is_empty() })
    else panic("nothing fell")
  practice = repeated_from(real, falling)
  expect are_alike(practice.chamber, real.chamber) and practice.presses == real.presses
  expect are_alike(repeated_from(practice, 366).chamber, real.chamber)
  expect falling > 366 and practice.is_practice and not real.is_practice
}

// Each turn takes over some way back, and then presses in one place for a while.
type Ticks = Size where it <= 150
type Column = Int where 0 <= it < 30

test "however often it's taken over, each moment is what its own presses grow from the start" (
  turns: [(Ticks, Column, Ticks); 4],
) {
  set_time_limit(120s)
  var recording = Recording(:sapphire, 63), presses = List<Point?>()
  for (back, column, ticks) in turns {
    presses.truncate(max(0, presses.size - back / 2))
    recording = recording.taken_over(presses.size)
    for _ in 0..ticks + 30 {
      presses.push(seed_site(column, 2))
      recording.tick(seed_site(column, 2))
    }
  }

  var model = Chamber(:sapphire, 63)
  for press in presses {
    if model.ticks % 20 == 0 { expect are_alike(recording.at(model.ticks), model) }
    model.tick(press)
  }

  expect are_alike(recording.chamber, model) and recording.presses == presses
}
