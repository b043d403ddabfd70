# Reviews

## 2027-01-09, second review, at bae088e

Four bugs: one in the game's balance, and three in the page. I found no wrong score, lost atom, lost
record or panic. The review below this one still stands. Places are in spacings, from the left wall
and then from the floor.

### Bugs

**1. Blind scrubbing gets 95% of ice, and beats the demo's player at sapphire.**

- Input: hold the press for the whole round, and sweep along the surface from wall to wall, taking
  two seconds each way. That's `scrub` in autopilot.tests, with 240 and 120 for its 110 and 55.
- Right: at most 80% of ice on average. The last ticket says "and no more", and README.md says so
  too. It also says that the demo's player beats blind scrubbing.
- Seen: these are the average shares of the pure atoms, over rains 0 to 99.

  | Player | Ice | Emerald | Sapphire |
  |-|-|-|-|
  | The test's sweep, 55 ticks each way | 76.5% | 66.3% | 54.6% |
  | One second each way | 82.6% | 71.0% | 58.4% |
  | Two seconds each way | 95.0% | 88.1% | 78.4% |
  | Three seconds each way | 94.2% | 91.2% | 85.8% |
  | The demo's player | 99.4% | 94.2% | 80.7% |

- It needn't see the surface. On the built page, a mouse that swept for two seconds each way, and
  rose by the clock alone, got "Gem grade" in all three rounds that I tried. In Ice with rain 41 it
  scored 670 of 676.
- The cap on crooked atoms didn't bring this on, since the two-second sweep got 94.3% of ice before
  it. If the owner meant only the test's sweep, then README.md should say so.

**2. After the browser resets its graphics, the atoms are invisible.**

- Input: in Chromium with a GPU-drawn canvas, open `?mineral=ice&rain=41` and start a round. Then
  restart the GPU process, as a driver reset does. I used DevTools' `Browser.crashGpuProcess`, with
  SwiftShader as the GPU.
- Right: the crystal is drawn again, since the browser restores the canvas and the page goes on.
- Seen: the clock runs on, but the seed and the rain are gone, and the holes' rings hang in an empty
  chamber. On the verdict, the slice is just an outline, and "Grow another" starts a round that's
  invisible too. Pausing doesn't bring the atoms back. Resizing the window does.

**3. Pausing loses the keyboard's fingertip, if the mouse is resting on the chamber.**

- Input: click the demo to play, and leave the mouse there. Hold the left arrow until the ring is at
  about (5.4, 3.8). Press P and then Enter, or Escape twice. Press Space.
- Right: it warms (5.4, 3.8), where it was aimed, as it does if the mouse is off the chamber.
- Seen: the ring is gone on resuming, and Space warms (15.25, 3.81), ten spacings away.

**4. On a phone that's held sideways, the verdict runs off the screen.**

- Input: finish Ice with rain 41 on a touch screen of 640 by 360.
- Right: the verdict fits the width, as the menu and the round do there.
- Seen: the page is 58 pixels too wide. Until you scroll sideways, the count of "Boiled away" is out
  of sight, and the percentage, the other tallies and three buttons are cut off.
- It's also too wide by 48 pixels at 667 by 375, by 18 at 320 by 568, and by 33 in a desktop window
  of 800 by 600. The replay's panel is 23 too wide at 568 by 320. Other fonts will differ a little.

### For the owner to decide

- Atoms boil long before the game warns of it. A still press on the surface of ice first boils one
  after 0.6 seconds, but the gauge turns red and says "Too hot!" only after 2.2. In 100 rains, a
  one-second press lost 2 atoms on average, and a two-second one lost 6, with no such warning.
- If a second finger brushes the chamber and lifts, the first gives no heat until it's lifted and
  pressed again, though the ring still follows it.
- With both mouse buttons down, letting go of the left one leaves the heat on until the right is up.
- On an upright phone, a link opens scrolled down to "Start the rain". At 360 by 640, the title,
  the sound button and three quarters of the demo are out of sight.
- P doesn't pause with Shift held, or on a Russian keyboard layout.

### What I tried

- **The built page, in Chromium.** Emulated touch, with one finger and two, and rounds, replays and
  practices on phones and a tablet. The width of the menu, a round, the verdict and a replay at 23
  sizes. Storage that's blocked, no audio, no clipboard, and a second key or click just after "Give
  up". I logged the notes that it plays: none while muted or in a replay. I didn't listen to them,
  or use a real phone or another browser.
- **Speed and memory.** Eight rounds and eight practices in a row left the heap at about 7 MB. With
  the processor slowed six times, a late round kept up with the clock, and the slider took at most
  34 ms.
- **The page against the rules, built natively.** Nine played rounds, given the same press on every
  tick, had the same score, holes and costliest patches in both.
- **What README.md calls only tested.** In 2,400 finished rounds, in four styles of play, a separate
  count gave the same score and the same rows and roots. Every unturned atom was on one of the
  seed's sites, and all 11,694 cavities sealed in the seed's lattice, or by it and a wall, had a
  ring.

## 2027-01-09, at 4f3b8d6

Two small bugs, in each of which README.md rules out where an atom settles. I found no wrong score,
lost atom, lost record or panic. Places are in spacings, from the left wall and then from the floor.

### Bugs

**1. A cold drop takes a covered site when it has open ones.**

- Input: open `?mineral=ice&rain=2052`, leave it alone, and step its replay from 32.0 to 32.1
  seconds. On tick 1,922 a cold drop lands from (5.835, 12.710).
- Right: it takes one of the six uncovered sites within 1.8 spacings, such as (6.326, 12.647).
  README.md says that a cold drop settles "in a covered site only if it has no other".
- Seen: it goes under an overhanging impurity, and fills the ringed hole at (4.653, 12.199).
- Emerald with rain 32 takes a covered site too, on tick 672. It happened 132 times in 12,000
  untouched rounds, so a change to the rule would change about one such round in 90.

**2. A melted atom rejoins a crooked patch with the seed's lattice in reach.**

- Input: the demo's player plays Sapphire with rain 36. On tick 2,293, melted atom 583 settles from
  (11.967, 16.237).
- Right: it joins the seed's lattice, which has a free site 0.72 away, at (12.000, 16.954).
  README.md says "Melted atoms return to the seed's lattice if they can reach it."
- Seen: it settles at (12.110, 16.188), turned 44 degrees.
- It's rare: 84 of about 111,000 settlings that I checked. The last ticket keeps where melted atoms
  settle, so the owner may rather change the sentence.

### For the owner to decide

- Clicking the sound button during a round takes the keys from the chamber, and the rain goes on.
  Space then switches the sound and warms nothing, until the chamber has the focus again.
- M doesn't mute while the round is paused.
- A double click on the replay's "Back" can land on a row of "What cost the most", which opens a
  replay again. At 360 by 640, that row is right under the button. Nothing is lost.
- README.md's open question, about crooked atoms with five or six bonds, still stands.

Two gaps that README.md names need nothing. A piece with an anchor was left in the air in 24 of the
demo player's 450 rounds, with up to 19 atoms, as the owner has ruled. The jump that's allowed when
a crystal meets the lid from wall to wall never came up in the 900 rounds that I checked for jumps.

### What I tried

- **The rules, built natively.** 13,860 rounds in seven styles of play, such as undercutting,
  digging at a wall and warming the lid, and 108,000 last presses over a dug shaft. All ended, the
  slowest 3.9 seconds after the clock. In 900 more, a recount of bonds by trigonometry gave the same
  score, and no atom overlapped another at the end, jumped over 1.8 spacings or boiled while cool.
- **The built page, in Chromium.** Negative, huge and garbled rains in links. Garbled records, full
  storage, and two tabs that each set a record. Pausing over and over, the keys with the focus in
  various places, and what a second click would hit at ten window sizes. A practice with boiling
  and presses let go outside the chamber, whose replay ended on its verdict's figures both by the
  slider and at four times. I didn't listen to the sound or use a touch screen.
- **The claims.** In a scratch copy, every claim was still proved with all of these slips: dice of
  2,000 rolls, boiling at heat 100, heat reaching 60 spacings deep, and rain that falls through the
  solid. I didn't run the tests on it. README.md now says that these aren't proved.
