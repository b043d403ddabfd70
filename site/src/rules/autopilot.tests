import ../helpers/rounds { grown }
import ../helpers/sketches { afloat }
import ./minerals { Mineral }

test "careful play loses only atoms that are boiling, and ends with nothing loose" {
  set_time_limit(120s)
  var chamber = Chamber(:ice, each(100..=111)), pilot = Autopilot(), lost = Set<Size>()
  while not chamber.is_finished() {
    chamber.tick(pilot.steer(chamber))
    for id, atom in chamber.field.atoms {
      if atom.kind == :impurity or atom.state is not (:rising | :caught) or lost.has(id) {
        continue
      }

      expect chamber.heats[id] > boiling_heat
      lost.add(id)
    }
  }

  expect not chamber.field.atoms.any(atom => atom.is_moving())
}

test "careful play ends on time, and leaves no crooked piece in the air" {
  set_time_limit(120s)
  chamber = grown(each(Mineral.all), each(100..=111), player: :careful)
  expect chamber.is_finished()
  expect afloat(chamber.field.atoms) == []
}
