# Reviews

## 2027-01-09, at 4f3b8d6

Two small bugs, in each of which README.md rules out where an atom settles. I found no wrong score,
lost atom, lost record or panic. Places are in spacings, from the left wall and then from the floor.

### Bugs

**1. A cold drop takes a covered site when it has open ones.**

- Input: open `?mineral=ice&rain=2052`, leave it alone, and step its replay from 32.0 to 32.1
  seconds. On tick 1,922 a cold drop lands from (5.835, 12.710).
- Right: it takes one of the six uncovered sites within 1.8 spacings, such as (6.326, 12.647).
  README.md says that a cold drop settles "in a covered site only if it has no other".
- Seen: it goes under an overhanging impurity, and fills the ringed hole at (4.653, 12.199).
- Emerald with rain 32 takes a covered site too, on tick 672. It happened 132 times in 12,000
  untouched rounds, so a change to the rule would change about one such round in 90.

**2. A melted atom rejoins a crooked patch with the seed's lattice in reach.**

- Input: the demo's player plays Sapphire with rain 36. On tick 2,293, melted atom 583 settles from
  (11.967, 16.237).
- Right: it joins the seed's lattice, which has a free site 0.72 away, at (12.000, 16.954).
  README.md says "Melted atoms return to the seed's lattice if they can reach it."
- Seen: it settles at (12.110, 16.188), turned 44 degrees.
- It's rare: 84 of about 111,000 settlings that I checked. The last ticket keeps where melted atoms
  settle, so the owner may rather change the sentence.

### For the owner to decide

- Clicking the sound button during a round takes the keys from the chamber, and the rain goes on.
  Space then switches the sound and warms nothing, until the chamber has the focus again.
- M doesn't mute while the round is paused.
- A double click on the replay's "Back" can land on a row of "What cost the most", which opens a
  replay again. At 360 by 640, that row is right under the button. Nothing is lost.
- README.md's open question, about crooked atoms with five or six bonds, still stands.

Two gaps that README.md names need nothing. A piece with an anchor was left in the air in 24 of the
demo player's 450 rounds, with up to 19 atoms, as the owner has ruled. The jump that's allowed when
a crystal meets the lid from wall to wall never came up in the 900 rounds that I checked for jumps.

### What I tried

- **The rules, built natively.** 13,860 rounds in seven styles of play, such as undercutting,
  digging at a wall and warming the lid, and 108,000 last presses over a dug shaft. All ended, the
  slowest 3.9 seconds after the clock. In 900 more, a recount of bonds by trigonometry gave the same
  score, and no atom overlapped another at the end, jumped over 1.8 spacings or boiled while cool.
- **The built page, in Chromium.** Negative, huge and garbled rains in links. Garbled records, full
  storage, and two tabs that each set a record. Pausing over and over, the keys with the focus in
  various places, and what a second click would hit at ten window sizes. A practice with boiling
  and presses let go outside the chamber, whose replay ended on its verdict's figures both by the
  slider and at four times. I didn't listen to the sound or use a touch screen.
- **The claims.** In a scratch copy, every claim was still proved with all of these slips: dice of
  2,000 rolls, boiling at heat 100, heat reaching 60 spacings deep, and rain that falls through the
  solid. I didn't run the tests on it. README.md now says that these aren't proved.
