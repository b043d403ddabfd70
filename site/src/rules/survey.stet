// The figures that the page reports about a chamber at one moment.
import ./atom { Kind }
import ./field { Field }
import ./flaws { Flaws, find_flaws }
import ./grains { is_connected, largest_grain }

pub type Survey {
  // The atoms of the largest grain, spreading outward from its oldest.
  pub readonly grain: List<Size>,
  pub readonly flaws: Flaws,
  pub readonly pure_atoms: Size,
  // These count the pure atoms and the impurities that have left for the lid.
  pub readonly boiled: Size,
  pub readonly skimmed: Size,
}

pub fn Survey.new(field: Field) -> Survey {
  // The score is the size of some connected patch, and no connected patch is larger.
  claim result.score() == result.grain.size and is_connected(field.atoms, result.grain)
  claim every patch: List<Size> {
    if is_connected(field.atoms, patch) { patch.size <= result.score() }
  }

  claim result.grain == largest_grain(field) and result.flaws == find_flaws(field)
  claim result.pure_atoms == field.atoms.count(atom => atom.kind == :pure)
  claim result.boiled
    == field.atoms.count(atom => atom.kind == :pure and atom.state is :rising | :caught)
  claim result.skimmed
    == field.atoms.count(atom => atom.kind == :impurity and atom.state is :rising | :caught)

  Survey {
    grain: largest_grain(field),
    flaws: find_flaws(field),
    pure_atoms: field.atoms.count(atom => atom.kind == :pure),
    boiled: count_departed(field, :pure),
    skimmed: count_departed(field, :impurity),
  }
}

fn count_departed(field: Field, kind: Kind) -> Size {
  field.atoms.count(atom => atom.kind == kind and atom.has_departed())
}

pub fn Survey.score(self) -> Size { @grain.size }
