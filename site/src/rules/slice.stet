// A finished crystal, and the verdict on it.
import ./atom { Atom }
import ./chamber { Chamber }
import ./flaws { Flaws }
import ./grains { all_grains, is_connected }
import ./minerals { Mineral }
import ./survey { Survey }

pub table Grade | title: Str {
  perfect       | "One perfect crystal"
  gem           | "Gem grade"
  clear         | "Fine and clear"
  veined        | "Lightly veined"
  cloudy        | "Cloudy"
  rubble        | "A heap of grains"
}

pub type Slice {
  pub readonly mineral: Mineral,
  pub readonly atoms: List<Atom>,
  pub readonly survey: Survey,
  // Every grain but the one that scores, largest first.
  pub readonly other_grains: List<List<Size>>,
}

pub fn Slice.new(chamber: Chamber) -> Slice {
  // The score is exact for the very atoms that the slice shows.
  claim result.atoms == chamber.field.atoms and is_connected(result.atoms, result.survey.grain)
  claim every patch: List<Size> {
    if is_connected(result.atoms, patch) { patch.size <= result.survey.score() }
  }

  survey = Survey(chamber.field)
  other_grains = all_grains(chamber.field)
    .filter(grain => not survey.grain.has(grain[0]))
    .sorted_by(grain => -grain.size)
  Slice { mineral: chamber.mineral, atoms: chamber.field.atoms, survey, other_grains }
}

// How much of the pure material is in the largest grain.
pub fn Slice.percent(self) -> Int { percent_of(@survey.score(), @survey.pure_atoms) }

pub fn Slice.grade(self) -> Grade { grade_for(@percent(), @survey.flaws == Flaws {}) }

fn percent_of(part: Size, whole: Size) -> Int {
  require part <= whole and whole > 0

  // It's rounded down, so a crystal that has lost one atom is never called 100%.
  claim (result == 100) == (part == whole)

  100 * part / whole
}

table grade_for(percent: Int, is_flawless: Bool) -> Grade {
  100      | true => :perfect
  95..=100 | _    => :gem
  85..=94  | _    => :clear
  70..=84  | _    => :veined
  50..=69  | _    => :cloudy
  _        | _    => :rubble
}
