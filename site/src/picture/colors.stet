// What color each thing is. Hues are in degrees. Cool ones are kept for the seed's lattice, and
// orange for heat.
import ../rules/geometry { Tilt }
import ../rules/minerals { Mineral }
import ../rules/shades { Shade }

pub data Color { hue: Int, saturation: Int, lightness: Int }

pub fn Color.css(self, lighter: Int = 0, opacity: F64 = 1.0) -> Text {
  "hsl({@hue} {@saturation}% {(@lightness + lighter).clamp(0, 100)}% / {opacity})"
}

// Atoms vary a little, as the facets of a real stone do.
pub fn Color.mottled(self, id: Size) -> Color {
  Color { ..self, lightness: @lightness + (id * id * 31 + id * 7) % 11 % 3 * 3 - 3 }
}

pub const white = Color { hue: 0, saturation: 0, lightness: 100 }
pub const gauge = Color { hue: 40, saturation: 100, lightness: 66 }
pub const danger = Color { hue: 2, saturation: 100, lightness: 60 }
pub const impurity = Color { hue: 76, saturation: 95, lightness: 56 }
pub const warm = Color { hue: 22, saturation: 100, lightness: 56 }
pub const scorched = Color { hue: 45, saturation: 100, lightness: 88 }
pub const frost = Color { hue: 215, saturation: 18, lightness: 66 }

pub table of_mineral(mineral: Mineral) -> Color {
  :ice      => Color { hue: 192, saturation: 78, lightness: 60 }
  :emerald  => Color { hue: 156, saturation: 72, lightness: 46 }
  :sapphire => Color { hue: 219, saturation: 88, lightness: 59 }
}

// While the crystal grows, a crooked patch is somewhere from violet to rose, by its angle.
pub fn of_tilt(mineral: Mineral, tilt: Tilt) -> Color {
  if tilt == 0 { return of_mineral(mineral) }
  Color { hue: 262 + tilt * 8 / 5, saturation: 74, lightness: 58 }
}

// The melt runs from dull red at 0 to bright orange at 1, in a few steps that can share stamps.
pub fn of_melt(hotness: F64) -> Color {
  step = (hotness * 6.0).to_int_clamped(0, 6)
  Color { hue: 4 + 3 * step, saturation: 100, lightness: 48 + 3 * step }
}

// In a finished slice, the other grains run from violet to amber, well clear of the largest. There
// are five hues, ordered so that the first few differ most, and then each again paler and darker.
pub fn of_grain(shade: Shade) -> Color {
  (hue, lightness) = [(276, 54), (3, 50), (309, 46), (36, 54), (342, 50)][shade % 5]
  Color { hue, saturation: 62, lightness: lightness + [0, 20, -18][shade / 5] }
}
