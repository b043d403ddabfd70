// A finished crystal, and the verdict on it.
import ./atom { Atom }
import ./chamber { Chamber }
import ./flaws { Flaws }
import ./grains { is_connected, is_whole, other_grains, times_listed }
import ./minerals { Mineral }
import ./shades { Shade, shades_for, tells_apart }
import ./survey { Survey }

pub table Grade | title: Str {
  perfect       | "One perfect crystal"
  gem           | "Gem grade"
  clear         | "Fine and clear"
  veined        | "Lightly veined"
  cloudy        | "Cloudy"
  rubble        | "A heap of grains"
}

pub type Slice {
  pub readonly mineral: Mineral,
  pub readonly atoms: List<Atom>,
  pub readonly survey: Survey,
  // Every grain but the one that scores, largest first.
  pub readonly other_grains: List<List<Size>>,
  pub readonly shades: List<Shade>,
}
  // Each of the other grains has a shade that sets it off from its neighbors.
  claim @shades.size == @other_grains.size and tells_apart(@atoms, @other_grains, @shades)

pub fn Slice.new(chamber: Chamber) -> Slice {
  // The score is exact for the very atoms that the slice shows.
  claim result.atoms == chamber.field.atoms and is_connected(result.atoms, result.survey.grain)
  claim every patch: List<Size> {
    if is_connected(result.atoms, patch) { patch.size <= result.survey.score() }
  }

  claim result.survey == Survey(chamber.field) and result.mineral == chamber.mineral

  // Each of the others is a whole grain, and each atom of a lattice is in exactly one.
  claim every grain in result.other_grains {
    grain.size > 0 and is_connected(result.atoms, grain) and is_whole(result.atoms, grain)
  }

  claim every id, atom in result.atoms {
    Int(result.survey.grain.has(id)) + times_listed(result.other_grains, id)
      == if atom.lattice_tilt() is none { 0 } else { 1 }
  }

  // At the end of a round, the verdict's figures count each pure atom once.
  claim if chamber.is_finished() {
    result.survey.score() + result.atoms_in_other_grains() + result.survey.boiled
      == result.survey.pure_atoms
  }

  survey = Survey(chamber.field)
  others = other_grains(chamber.field, survey.grain)
  proof pure_atoms_add_up(chamber.field.atoms)
  shades = shades_for(chamber.field.atoms, others)
  Slice {
    mineral: chamber.mineral,
    atoms: chamber.field.atoms,
    survey,
    other_grains: others,
    shades,
  }
}

proof fn pure_atoms_add_up(atoms: [Atom]) {
  claim if every atom in atoms { atom.is_settled() or atom.state == :caught } {
    atoms.count(atom => atom.lattice_tilt() is not none)
        + atoms.count(atom => atom.kind == :pure and atom.state is :rising | :caught)
      == atoms.count(atom => atom.kind == :pure)
  }
}

pub fn Slice.atoms_in_other_grains(self) -> Int { @other_grains.sum(grain => grain.size) }

// How much of the pure material is in the largest grain.
pub fn Slice.percent(self) -> Int { percent_of(@survey.score(), @survey.pure_atoms) }

pub fn Slice.grade(self) -> Grade {
  claim (result == :perfect)
    == (@survey.score() == @survey.pure_atoms and @survey.flaws == Flaws {})

  grade_for(@percent(), @survey.flaws == Flaws {})
}

fn percent_of(part: Size, whole: Size) -> Int {
  require part <= whole and whole > 0

  // It's rounded down, so a crystal that has lost one atom is never called 100%.
  claim (result == 100) == (part == whole)

  100 * part / whole
}

table grade_for(percent: Int, is_flawless: Bool) -> Grade {
  100      | true => :perfect
  95..=100 | _    => :gem
  85..=94  | _    => :clear
  70..=84  | _    => :veined
  50..=69  | _    => :cloudy
  _        | _    => :rubble
}
