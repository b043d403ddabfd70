import ../rules/recording { Recording }

test "only a practice's caption says practice" {
  real = Recording(:ice, 41)
  expect caption_of(Crystal(real), 90) == "90 atoms of ice in one grain"
  expect caption_of(Crystal(real.taken_over(0)), 90) == "90 atoms of ice in one grain (practice)"
}
