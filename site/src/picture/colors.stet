// What color each thing is. Hues are in degrees. Cool ones are kept for the seed's lattice, and
// orange for heat.
import ../rules/geometry { Tilt }
import ../rules/minerals { Mineral }

pub data Color { hue: Int, saturation: Int, lightness: Int }

pub fn Color.css(self, lighter: Int = 0) -> Text {
  "hsl({@hue} {@saturation}% {(@lightness + lighter).clamp(0, 100)}%)"
}

pub const impurity = Color { hue: 66, saturation: 95, lightness: 56 }
pub const warm = Color { hue: 22, saturation: 100, lightness: 56 }
pub const scorched = Color { hue: 45, saturation: 100, lightness: 88 }
pub const frost = Color { hue: 215, saturation: 18, lightness: 66 }

pub table of_mineral(mineral: Mineral) -> Color {
  :ice      => Color { hue: 192, saturation: 78, lightness: 60 }
  :emerald  => Color { hue: 156, saturation: 72, lightness: 46 }
  :sapphire => Color { hue: 219, saturation: 88, lightness: 59 }
}

// While the crystal grows, a stray patch is somewhere from violet to rose, by its angle.
pub fn of_tilt(mineral: Mineral, tilt: Tilt) -> Color {
  if tilt == 0 { return of_mineral(mineral) }
  Color { hue: 262 + tilt * 8 / 5, saturation: 74, lightness: 58 }
}
