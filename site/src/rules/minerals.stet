// The crystals that there are to grow, from the gentlest rain to the hardest. `pace` is the number
// of ticks between drops. The last three columns are the percentages of drops that are impure, that
// stick out over a gap, and that land at a wrong angle for no reason.
pub table Mineral | title: Str | drops: Size | pace: Size | impure: Int | hasty: Int
    | twisted: Int {
  ice      | "Ice"      | 600 | 6 | 2 | 2 | 1
  emerald  | "Emerald"  | 630 | 5 | 2 | 3 | 1
  sapphire | "Sapphire" | 660 | 4 | 3 | 3 | 1
}
