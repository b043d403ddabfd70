import ../rules/shades { shade_count }

fn hue_gap(a: Color, b: Color) -> Int { min((a.hue - b.hue).abs(), 360 - (a.hue - b.hue).abs()) }

// Every lightness that an atom of this color can have.
fn lightnesses(color: Color) -> List<Int> { List.filled_by(11, id => color.mottled(id).lightness) }

test "any two shades differ in hue or in lightness, however their atoms are mottled" {
  for first in 0..shade_count {
    for second in 0..first {
      (a, b) = (of_grain(first), of_grain(second))
      expect hue_gap(a, b) >= 20
        or lightnesses(a).all(one => lightnesses(b).all(other => (one - other).abs() >= 12))
    }
  }
}

test "no shade could be taken for the largest grain, or for an impurity" {
  shade = of_grain(each(0..shade_count))
  expect Mineral.all.all(mineral => hue_gap(shade, of_mineral(mineral)) >= 50)
  expect hue_gap(shade, impurity) >= 40
}
