# Grow One Perfect Crystal

This is a game for the browser, in which you try to grow one flawless crystal. Hexagonal atoms rain
onto a seed, and some of them land badly. Your pointer is a warm fingertip that can melt those flaws
out before new layers bury them. A round takes about a minute, and your score is the number of atoms
in the largest orderly region, which is called a grain.

## Your first round

The game is written in Stet, and needs Node 22.15 or later. Start it from this folder:

    stet run --watch

Open <http://127.0.0.1:8080/?mineral=ice&rain=41>, choose "Start the rain", and just watch. You'll
see three kinds of flaw appear:

- **Crooked patches** are pink. They're turned the wrong way, and tend to fan out as they climb.
- **Impurities** are green beads.
- **Holes** are marked with white rings.

After 66 seconds you get a verdict, beside a slice of the crystal that's colored by grain. Ice with
rain 41, left alone, always scores 380 of its 676 pure atoms.

Now choose "Same rain again", and try to beat that. Press on a flaw with a mouse or a finger, hold
for about half a second, and lift. An impurity floats away, a hole fills in, and crooked atoms
settle back into line. Be quick, since only the bright layers near the surface melt. If you see "Too
hot!", lift at once, or good atoms will boil away. This time the verdict says how much better you
did than the rain would have done without you.

## The rules

Lengths are in *spacings*, and one spacing is the distance between two bonded atoms. The game moves
on in *ticks*, of which there are 60 a second.

### The controls

Press and hold to warm the crystal. On a keyboard, the arrows move the fingertip, Space warms, P or
Escape pauses and M mutes. Holding one of those last three counts as one press.

If several fingers are down, the latest to come down is the fingertip, pressed where that finger is
now. A pressed mouse counts as a finger. A fingertip that the keys last aimed, or that a practice
starts with, stays where it is until you steer it again, or move or press a pointer on the chamber.

Leaving the window pauses the round too. Pausing lets go of any press, so fingers that were down
before a pause don't count after it.

### Rounds and best scores

There are three minerals. Ice, emerald and sapphire rain harder in turn, and the browser keeps your
best score for each. A round earns "New best" only by beating an earlier score. If the browser's
records can't be read, they count as none.

Each rain has a number. A link such as `?mineral=ice&rain=7` always brings the same drops in the
same order, though each leans toward wherever your crystal is lower. Until you melt something, they
grow just the crystal that they would have grown without you. After that their luck can differ,
since whether a drop lands askew on a flaw is rolled as it lands.

The menu names a link's rain whenever that's the one it will start, whichever mineral you pick.
Giving up a round of that rain keeps it for another try. Giving up any other round, "Grow another"
and "Choose another mineral" bring a new rain.

A round ends on the first tick at which the clock has run out and everything is at rest, so it waits
for melted atoms and falling pieces. It ends there even if the screen's frame had more ticks to run,
and so the same presses grow the same crystal on any screen.

### Grains and flaws

Every atom is either pure or an impurity. Two atoms are *bonded* if both are pure and settled,
they're turned the same way, and they meet exactly face to face. So an impurity has no bonds. A
*grain* is all the atoms that bonds join together. *Neighbors* are settled atoms within 1.3
spacings, whether or not they're bonded.

A *crooked* atom is a pure, settled one that's turned from the seed's lattice by any angle, even if
its grain scores or it's falling. Pure neighbors that aren't bonded are *mismatched*, and have white
dots.

A *hole* is an empty lattice site that's either *tight*, with an atom over it and at least four
neighbors, or has no room in the row above, straight up or on either slant. So a covered gap at the
wall is a hole. Sites of two grains that are within 0.8 of a spacing count as one hole.

A cavity is only sure of a ring if it's sealed inside one grain, or between the seed's lattice and a
wall. One that lies between different grains, or between a crooked grain and a wall, may have none,
even if it has room for several atoms. Its ceiling needn't line up with any site, so each site in it
can have some room above and fewer than four neighbors. Ice with rain 35, left alone, has such a
cavity 12.4 spacings from the left wall and 11.8 up.

Rain that lands on an impurity or on a tight hole's rim often starts a crooked patch. No other flaw
turns the atoms above it, so a loose gap at the wall costs the perfect grade but starts no patch.

### Heat

An atom's heat runs from 0 to 1,000. The fingertip's heat fades with depth, just as the layers dim,
and the bottom row never warms.

Each degree above what a settled atom can stand gives it one chance in 1,000 of coming loose on each
tick. What it can stand depends on its bonds:

| Bonds | 0 | 1 | 2 | 3 | 4 | 5 | 6 |
|-|-|-|-|-|-|-|-|
| On the seed's lattice | 140 | 200 | 260 | 330 | 430 | 560 | 720 |
| Crooked | 140 | 200 | 260 | 330 | 350 | 430 | 560 |

So a crooked patch that has filled out still gives way sooner than sound crystal. A crooked atom's
figure is capped at 350, but is never less than an atom on the seed's lattice stands with one bond
fewer, since an atom with more bonds must never be easier to shake loose. An impurity stands 140,
and floats up to the lid once it's loose.

A pure atom is lost only by boiling off to the lid, which it can do only while it's hotter than 800.
Every other melted atom rejoins the solid, so "Boiled away" and its sound always mean too much heat.

The gauge round the fingertip fills while you press. After about two seconds it passes its red line,
and the fingertip scorches. Soon after that, the fingertip cuts out until it has cooled.

"Too hot!" shows, and the gauge turns red, whenever the fingertip is giving heat and either it's
scorching, or some pure atom that hasn't left for the lid is hotter than 700. After scorching, a
lifted fingertip's gauge stays red until it has drained to the red line. The gauge does the same in
replays, and in the demo that plays behind the menu.

### Where atoms settle

A drop or a melted atom settles on a site within 1.8 spacings of where it is, which is its *reach*.

Most cold drops take a covered site only if they have no other. But two or three in a hundred are
*hasty*, and go first for a site with at most two bonds that sticks out over a gap. Now and then
that site is covered, though open ones are in reach.

A melted atom stays in its pool or on the surface, and doesn't sink into sound crystal. It can roll
into a hole that's in reach, which is why warming the atoms round a hole fills it. It likes a site
that has many bonds, is low and is close, and it favors the seed's lattice by a little more than
three bonds' worth. So it nearly always returns to that lattice if it can reach it. It rejoins a
crooked patch instead when the patch's site is better by more than that, and the atom has cooled
below 100.

A cold atom with no site in reach travels to the nearest one, on the surface if need be, and you see
it go. So does a melted atom that the crystal has closed around or fallen on. It may go up or across
through the solid, but never down. Only if every site were roofed over and below it, as when a
crystal meets the lid from wall to wall, would it jump straight to the nearest. A drop is still a
drop while it travels, so it can land askew, and an impurity stays in unless you warm it.

### Falling pieces

A *piece* is all the settled atoms, impurities too, that are joined as neighbors. An *anchor* is a
pure atom on the seed's lattice. A piece with an anchor stays put, even in the air, since the
crystal can grow back to it. A piece with none falls straight down, whole, at the speed of the rain,
until it touches a piece that isn't falling. That melts nothing, turns nothing and breaks no bond.
So if you melt the foot of a crooked patch, the rest of it comes down.

### The verdict

The verdict has a tab for "Your crystal", and one for what the same rain grows when it's "Left
alone". In the slice, the largest grain has the mineral's color, and the others have one of fifteen
shades, which are five hues, each also paler and darker. A slice with more grains than that uses
some shades twice, now and then for two that are close without touching.

"What cost the most" lists the showing slice's three largest crooked grains of five atoms or more,
never counting the grain that scores. Each row has the number and the color that its patch has in
the slice, though a saved picture has no such numbers.

A patch's *root* is the atom of it that has stayed settled longest, and falling with its piece
doesn't unsettle it. A row gives the time that the root last settled, rounded up to a tenth of a
second. Of equal patches, the one whose root settled on the earlier tick comes first. Any other tie,
between patches or for the root, goes to the leftmost root, and then to the lowest.

### Replays and practice

"Watch it grow" replays the crystal whose tab is showing, in silence, with the fingertip wherever it
was pressed. It starts at normal speed, and offers a quarter and four times. It stops at the end, on
whatever pauses a round, and when you move the slider. A stopped replay is always on a whole tenth
of a second, the one that the panel gave, or at the very end, whose time is rounded up. "Play" at
the end starts it over.

Choosing a row of "What cost the most" opens the replay, stopped, two seconds before that row's
time, but not before 0. Yellow corners mark where the root will settle, even if it falls later, and
stay until you leave the replay.

"Take over from here" starts a *practice* from the moment on show, if the clock had time left.
Everything is as it was, and the old round's later presses are forgotten. The fingertip starts where
it had last pressed by then. During a countdown from three you can aim, hold a press and pause, and
nothing in the chamber changes.

The latest practice to finish has a third tab, which compares it with "Your crystal". It can be
watched from the start of its rain, and taken over in turn. Its picture says "practice" in its
caption and its name. A practice never sets a best score or earns "New best".

Leaving a replay by "Back", or giving up a practice, returns to the verdict as you left it. Replays
and the practice last until the next real round, the menu or a reload.

### The screen and the sound

Every screen fits the width of any window of at least 320 by 320, though it may scroll down.

If the browser resets its graphics, everything is drawn again on the first frame after it restores
them. The round goes on meanwhile, and a picture that's being saved isn't harmed.

Sounds are only played during a round and as it ends. If several things happen at once, you hear
just the first of these: an atom boiling away, an impurity floating out, and a flaw being mended. A
mend is heard only while the fingertip is giving heat.

## Known limits

- The sound button takes the keys from the chamber.
- M doesn't mute during a pause.
- P doesn't pause with Shift, or on a Russian layout.
- A double click on "Back" can reopen a replay.
- With both mouse buttons down, the heat lasts until both are up.
- On an upright phone, a link opens scrolled past the title.

## What's proved, and what's only tested

Each item below says what's proved for every round, and then what's only tested. These gaps apply to
them all:

- The proofs are about the simulation, and don't rule out a panic or a hang. That the page passes on
  your presses, and draws, shows and saves the right things, is only tested.
- The proofs take any pure atom that isn't turned to be on the seed's lattice. That it really is on
  one of the seed's sites is only tested.
- The proofs hold whatever the code's figures are for boiling heat, the fingertip's width and how
  deep its heat goes. How much heat reaches each place is only tested.

### The score and the slice

- **The score is the exact count of atoms in the largest grain.** The atoms counted are joined by
  bonds, none is counted twice, and no grain is larger. During a round, they're counted afresh every
  tenth of a second.
- **Bonds are just as defined above.** They're mutual, and each is one spacing long. *Only tested:*
  that an atom's six faces point the way it's turned.
- **The slice is colored by grain.** Each settled pure atom is in exactly one grain, and no grain is
  split. The first fifteen of the other grains get different shades. A later one differs from the
  earlier ones that it touches, unless they've taken all fifteen. *Only tested:* that the shades
  look different from each other and from the largest grain.
- **Flaws are identified from each atom's actual neighbors.** The flaws found are exactly the holes
  defined above, the settled impurities, and the pure atoms that touch a pure one without bonding.
  No hole is listed twice. *Only tested:* that every cavity sealed in one grain, or between the
  seed's lattice and a wall, gets a ring.
- **A slice is graded perfect** just if it has no flaws and every pure atom is in the largest grain.

### Heat

- **Heating never creates or deletes an atom.** The number of atoms depends only on the mineral and
  the clock. Each keeps its kind and stays inside the walls, and the drops to come never change.
  *Only tested:* that a rain number always brings the same rain, and that heat doesn't change how
  drops land until it has melted something.
- **An atom with more bonds is never easier to shake loose.** Every atom gets one turn a tick, and
  its bonds have no effect on how hot it gets. At the same heat, any roll of the dice that melts an
  atom also melts one with fewer bonds, whether or not either is crooked.
- **A crooked atom gives way sooner, and other atoms don't.** Every settled atom stands just the
  heat in the table above, whatever its grain or mineral. Each degree over that adds one roll of
  the dice that melts it. *Only tested:* that the dice are fair and have 1,000 rolls, and so the
  odds themselves.
- **An atom only warms under your press,** and only if it isn't buried. Depth is measured from the
  highest settled atom in its column. The bottom row never warms or changes, and the fingertip gives
  no heat once the clock has run out. *Only tested:* where the columns lie.
- **No atom gets hot enough to boil before the warning.** "Too hot!" is the advice just when the
  rule above says. Between any tick on which a pure atom is cold and one on which it could boil,
  there's a tick with the warning. The page only draws each frame's last tick, so below about 12
  frames a second both may fall in one frame. *Only tested:* the gauge's color.
- **A pure atom is lost to the lid only by boiling.** It's above boiling heat as it leaves, and
  nothing that has left comes back. *Only tested:* that a long press does boil atoms, and that
  impurities float out.

### How atoms move

- **Settled atoms never overlap.** They're always more than 0.8 of a spacing apart. For the seed's
  own atoms, that's checked as each round begins.
- **A settled atom moves only by melting, or by falling with its whole piece.** Every piece with no
  anchor falls straight down, and all others stay put. No settled atom turns, and a cold one never
  melts. *Only tested:* that a falling piece keeps its bonds, and stops on top of what it meets.
- **Melted atoms don't sink into sound crystal.** A melted atom never moves down to a place that
  overlaps a settled one. While it has any heat, one that's clear of the solid stays clear. *Only
  tested:* that its steps are too short to skip a layer, and that one that's walled in comes out.
- **A cold drop doesn't jump through the solid.** While it travels to a site, it never moves down to
  a place that overlaps a settled atom. Only heat melts it, and it can't leave for the lid unmelted,
  even if it's an impurity. *Only tested:* that a falling drop stops at the surface, and that a
  traveling one takes small steps and arrives.
- **A drop or a melted atom settles within 1.8 spacings of where it is,** unless the search for a
  site to travel to finds none. That's far enough to reach a hole under a layer of crystal. *Only
  tested:* that search, and which site it picks.
- **A round ends with everything at rest.** Every pure atom is then in a grain or has boiled away,
  and the verdict's figures count each of them once. Every piece has an anchor. *Only tested:* that
  a round does end, within five seconds of the clock.

### Replays and practice

- **A replay shows exactly what happened.** By playing or by the slider, it has the very atoms, heat
  and fingertip that the round had at that moment. Its figures are counted afresh every tenth of a
  second, and at the end. *Only tested:* its speeds, and stopping.
- **Taking over, and then pressing as before, grows the same crystal.** A practice begins with
  everything as it was, and none of the later presses. Nothing changes during the countdown,
  and then all the rules above hold in it. *Only tested:* that it starts from the moment on show,
  and only while the clock had time left.
- **Practice never sets a best score or earns "New best".** A round that was taken over stays marked
  as a practice, and is never offered to the records. *Only tested:* that the badge is hidden on its
  tab, and that the other two tabs stay as they were.
- **The verdict lists what cost the most.** Its rows are the three largest crooked grains of five
  atoms or more that don't score, or as many as there are. They're in the order given above, and
  each has the right root. *Only tested:* that the roots' times come from the round that's showing,
  and that the last tie, for a root or between patches, goes to the lowest.

### Balance

None of the game's balance is proved. Tests show that flaws spread upward, that a dab mends each
kind, and that the demo's player beats both idling and a quick blind sweep along the surface, at 55
ticks each way. On average, that player gets at least 74% of an emerald after looking away from 10
to 20 seconds, and that sweep gets at most 80% of ice.

Slower blind play does far better. These averages were measured over rains 0 to 99, and no test
checks them. A held sweep of two seconds each way gets 95% of ice. One of four seconds each way,
pressed for 120 ticks and lifted for 75, gets 99% of ice and 93% of sapphire, where the demo's
player gets 81%.

### The page

Page tests cover the pointer, several fingers, keys, pausing, records, links and saved pictures, and
every screen in 39 sizes of window. test/graphics_reset.mjs restarts Chromium's GPU process on each
screen, and compares every pixel. The choice of sound and its switch are tested, but no test checks
that a replay is silent, and nobody has listened to the game.

Stet's pages are experimental, and this one has only been tried in Chromium. Touch is emulated, and
hasn't been tried on a real phone. The difficulty was tuned with scripted players and not with
people.

## The code

    stet test --scripts # runs the tests, which need Chromium
    stet prove          # proves the claims
    stet release        # writes the site to site/dist

- site/src/rules/ is the simulation, with no vars or views. Start at chamber.stet. Positions are
  whole numbers, so whether two atoms line up is an exact question. recording.stet keeps each
  tick's press and a copy of the chamber every second, so any moment is at most 59 ticks' work away.
- site/src/picture/ draws on the canvas.
- site/src/ has the state (game, playback, hand, demo and records) and the views. animation.stet
  runs the canvas's frames, and screens.stet chooses what each one shows.
- site/src/helpers/ has what the tests share. sketches.tests builds small crystals, rounds.tests
  plays whole rounds, and page.tests works the page. The helpers that write a chamber's own fields
  have to be beside it, in rules/chamber.fakes.

A file's tests are beside it, under the same name. Tests that span several files are named for their
subject, which is `practice` or `layout` for the page, and `balance`, `ending` or `pinned` (the
scores of particular rounds) for the rules.

Claims and spec functions write their figures out, such as 1300 for `touching_distance`, so that a
slip in one of the code's constants isn't made in its check too. For the same reason, a spec
function or a test's plain model may look like a copy of the code that it checks, and has to stay
apart.

The page uses Stet's look, icons, dialog, tabs, toasts and shortcuts. The keys that are held down to
steer are handled by hand, since shortcuts only hears presses. The four tallies are a legend with
nothing to sort or filter, so they're a list and not an extra/data_table. For the same reason, the
three costliest patches are plain buttons. The replay's slider is the browser's own, since
widgets/range_slider has two thumbs. extra/undo steps through whole copies one at a time, so it
doesn't suit a replay of 4,000 ticks.
