# Grow One Perfect Crystal

A game for the browser, about a minute to a round. Hexagonal atoms rain onto a seed, and some land
badly. Your pointer is a warm fingertip: melt the flaws out before they're buried, and grow the
largest single grain that you can. At the end you get the slice colored by grain, beside what the
same rain would have grown without you.

It's written in Stet, whose pages are experimental. This one has only been tried in Chromium.

    stet run --watch    # serves it at http://127.0.0.1:8080, and needs Node 22.15 or later
    stet test           # the page's tests need Chromium
    stet prove
    stet release        # writes the site to site/dist

## An open question for the owner

**Should a crooked atom with five or six bonds give way at 350 too?** The ticket that capped crooked
atoms says so, but SPEC.md says that an atom with more bonds is never easier to shake loose. At 350,
they'd go sooner than an atom on the seed's lattice with four bonds, which has to stay at 430. So
the spec's rule is kept, and they stand 430 and 560, the least that it allows. A flat cap would need
that rule to compare crooked atoms only with each other.

## How to play

Press and hold on a flaw, with a mouse or a finger. On a keyboard, the arrows move, Space warms, P
or Escape pauses and M mutes. Holding one of those last three counts as one press.

- **Crooked patches** (pink) tend to fan out as they climb. Melted atoms return to the seed's
  lattice if they can reach it. Melt a patch's root, and the rest of it comes down. One that has
  filled out still gives way sooner than sound crystal.
- **Impurities** (green beads) have no bonds, so a touch floats them up to the lid.
- **Holes** (rings) fill when you warm the atoms round them. Rain that lands on a tight hole's rim
  or on an impurity often starts a crooked patch.
- **Only the bright layers melt.** Heat fades with depth, and the bottom row never warms.
- **Dab, and then lift.** Very hot atoms boil off to the lid, and are lost to the crystal. Held for
  two seconds the fingertip scorches, and soon after that it cuts out until it has cooled.
- **Melting alone loses nothing.** A pure atom leaves only if it's above boiling heat at that
  moment, so "Boiled away" and its sound always mean too much heat. Every other one rejoins the
  solid, and the round waits for it.

Ice, emerald and sapphire rain harder in turn, and the browser keeps your best score for each.
Leaving the window pauses the round. A link such as `?mineral=ice&rain=7` brings the same drops in
the same order, though each leans toward wherever your crystal is lower. Until you melt something,
they grow just the crystal that they would have grown without you.

The menu names a link's rain whenever that's the one it will start, whichever mineral you pick.
Giving up a round of that rain keeps it for another try. Giving up any other round, "Grow another"
and "Choose another mineral" bring a new rain.

## Looking back, and taking over

**What cost the most.** The verdict lists the showing slice's three largest crooked grains of five
atoms or more, never counting the grain that scores. Each row has the number and the color that its
patch has in the slice, and a saved picture has no such numbers. A patch's *root* is the atom of it
that has stayed settled longest, and falling with its piece doesn't unsettle it. A row gives the time
that the root last settled, rounded up to a tenth of a second. Of equal patches, the one whose root
settled on the earlier tick comes first. Any other tie, between patches or for the root, goes to the
leftmost root, and then to the lowest.

Choosing a row opens the replay, stopped, two seconds before that time, but not before 0. Yellow
corners mark where the root will settle, even if it falls later, and stay until you leave the replay.

**"Watch it grow"** replays the crystal whose tab is showing, in silence, with the fingertip wherever
it was pressed. It starts at normal speed, and offers a quarter and four times. It stops at the end,
on whatever pauses a round, and when you move the slider. A stopped replay is always on a whole tenth
of a second, the one that the panel gave, or at the very end, whose time is rounded up. "Play" at the
end starts it over. "Back" returns to the verdict as you left it.

**"Take over from here"** starts a practice from the moment on show, if the clock had time left.
Everything is as it was, and the old round's later presses are forgotten. The fingertip starts where
it had last pressed by then. During the count of three you can aim, hold a press and pause, and
nothing in the chamber changes. The latest practice to finish has a third tab, which compares it
with "Your crystal", and can be watched from the start of its rain and taken over in turn. Its
picture says "practice" in its caption and its name. Giving one up returns to the verdict as you
left it. A practice never sets a best score or earns "New best".

Replays and the practice last until the next real round, the menu or a reload.

A round ends on the first tick at which the clock has run out and everything is at rest, even if the
screen's frame had more ticks to run. So the same presses grow the same crystal on any screen.

## The rules that it keeps

Two atoms are *bonded* if both are pure and settled, they're turned the same way, and they meet
exactly face to face. A *grain* is all the atoms that bonds join together. It's proved that the
code's bonds are just those, that they're mutual, and that each is one spacing long. That the six
faces point the way an atom is turned is only tested, at every tilt. The proofs cover calls that
return, and don't rule out a panic.

Heat runs from 0 to 1,000. Each degree above what a settled atom can stand gives it one chance in
1,000 of coming loose on each tick. A *crooked* atom is a pure, settled one that's turned from the
seed's lattice by any angle, even if its grain scores or its piece is falling. What it can stand is
capped at 350, but is never less than an atom on the seed's lattice stands with one bond fewer. An
impurity has no bonds, and stands 140.

| Bonds | 0 | 1 | 2 | 3 | 4 | 5 | 6 |
|-|-|-|-|-|-|-|-|
| On the seed's lattice | 140 | 200 | 260 | 330 | 430 | 560 | 720 |
| Crooked | 140 | 200 | 260 | 330 | 350 | 430 | 560 |

A *hole* is an empty lattice site that's either *tight*, with an atom over it and at least four
neighbors, or has no room in the row above, straight up or on either slant. So a gap at the wall is
a hole. Neighbors are settled atoms within 1.3 spacings. Sites of two grains that are within 0.8 of
a spacing count as one hole.

A cavity is only sure of a ring if it's sealed inside one grain, or between the seed's lattice and a
wall. One that lies between different grains, or between a crooked grain and a wall, may have none,
even if it has room for several atoms. Its ceiling needn't line up with any site, so each site in it
can have some room above and fewer than four neighbors. Ice with rain 35, left alone, has such a
cavity 12.4 spacings from the left wall and 11.8 up.

A *piece* is all the settled atoms, impurities too, that are joined as neighbors. An *anchor* is a
pure atom on the seed's lattice. A piece with no anchor falls straight down, whole, at the speed of
the rain, until it touches a piece that isn't falling. That melts nothing, turns nothing and breaks
no bond, and the round waits for it. A piece with an anchor stays put, even in the air, since the
crystal can grow back to it.

In the slice, the largest grain has the mineral's color, and the others have one of fifteen shades:
five hues, each also paler and darker. A slice with more grains than that uses some shades twice,
now and then for two that are close without touching.

Only impurities and tight holes turn the atoms above them, so a loose gap at the wall costs the
perfect grade but starts no crooked patch. Whether a drop lands askew on a flaw is rolled as it
lands, so melting something can deal the later drops different luck from those in "Left alone".

Melted atoms stay in their pool or on the surface, and don't sink into sound crystal, though one can
roll into a hole within 1.8 spacings. If the crystal closes around one or falls on it, or it cools
with no site in reach, you see it travel to the nearest site, on the surface if need be. It may go
up or across through the solid, but never down. Only if every site were roofed over and below it, as
when a crystal meets the lid from wall to wall, would it jump straight to the nearest.

A cold drop settles within 1.8 spacings of where it is, in a covered site only if it has no other.
With no site that close, you see it travel as a cold melted atom does. It's still a drop on the way,
so it can land askew, and an impurity stays in unless you warm it.

| Rule | Proved | Only tested |
|-|-|-|
| The score is the exact count of atoms in the largest connected grain. | The atoms that a slice counts are all different and joined by bonds, and no larger such set exists. During a round, the count is made afresh every sixth tick. | That the page shows that number, and keeps it as your record. |
| The slice is colored by grain. | Each grain of a slice is connected and whole, and each settled pure atom is in exactly one. The first fifteen lesser grains get different shades. A later one differs from the earlier ones that it touches, unless they've taken all fifteen. | That the shades look different from each other and from the largest grain, and that each atom is painted in its grain's, which is read back for every atom in a grain of three slices. |
| Heating moves atoms without creating or deleting any. | The number of atoms depends only on the mineral and the clock. A tick keeps every atom and its kind, and can't change the list of drops to come. Every atom stays inside the walls. | That a rain number always brings the same rain, and that heat doesn't change how drops land until it has melted something. |
| A pure atom is lost to the lid only by boiling. | On the tick that a pure atom leaves, it's above boiling heat. No atom that has left comes back. | That a long press does boil atoms, that impurities float out, and the tally and its sound. |
| When a round ends, every pure atom is in a grain or has boiled away. | A round isn't over until every atom is settled or on the lid. The score, the atoms in other grains and those boiled away then add up to the number of pure atoms. | That it does end, within five seconds of the clock, that a walled-in atom travels to its site in small steps, and that the page shows those figures. |
| Melted atoms don't sink into sound crystal. | A melted atom never moves down to a place within 0.8 of a spacing of a settled one. While it has any heat, it never moves from outside that distance to inside it. It settles within 1.8 spacings, unless the search for a site to travel to finds none. | That its steps are too short to cross a layer, that search, and that one that's walled in comes out. |
| A cold drop doesn't jump through the solid. | It settles within 1.8 spacings, with that same exception. As it travels, it never moves down to a place within 0.8 of a spacing of a settled atom. Only heat melts a drop, and only a melted atom leaves for the lid, even if it's an impurity. | That it travels in small steps and does arrive, that a tap too brief to melt it changes nothing, and that it's drawn on the way. |
| A settled atom moves only by melting, or by falling with its whole piece. | On each tick, every atom of every piece with no anchor goes one step of the rain straight down, and every other settled atom stays where it is. None turns, and a cold one never melts. | That a pure atom that isn't turned is on one of the seed's sites, since the code knows an anchor by its tilt. That a piece keeps its bonds and stops on top of what it meets, and that the page shows it come down. |
| When a round ends, every piece has a pure atom on the seed's lattice. | A round isn't over until every piece has an anchor. | That it still ends within five seconds of the clock. |
| An atom with more bonds is never easier to shake loose. | Given the same dice, if a settled atom melts then so does any that's as hot and has fewer bonds, crooked or not. So does one with just as many, unless that's four or more and only the first is crooked. The bonds counted are exactly the ones that it has when its turn comes, and each of the six raises the heat that it can stand. A tick gives every atom one turn at its own heat, and apart from falling pieces makes just those moves. That heat depends only on its last heat, its place, its depth and the fingertip. | That the dice are fair to every atom, and the odds themselves, which are measured for each number of bonds. How much heat reaches each place. |
| A crooked atom gives way sooner, and other atoms don't. | On its turn, a settled atom melts on exactly one of the 1,000 rolls for each degree that it's above its figure in the table of bonds. Nothing else about it, its grain or its mineral counts. | That a pure atom that isn't turned is on the seed's lattice. That the autopilot gets at least 74% of an emerald, on average, after looking away from 10 to 20 seconds, and that blind scrubbing gets at most 80% of ice. |
| Flaws are identified from each atom's actual neighbors. | The search for neighbors finds every atom in reach, once, and no others. The mismatched atoms are exactly the pure ones that touch a pure one without bonding, and the impurities exactly the settled ones. The holes listed are just those defined above, and none is listed twice. | That the definition gives a ring to every cavity that's sealed in one grain, or between the seed's lattice and a wall. Drawing each flaw in its place, and the tallies on the page. |
| A replay shows exactly what happened. | By playing or by the slider, a replay has the very chamber that the round had at that tick, with its heat, fingertip and dice. On each tenth of a second and at the end, its figures are counted from that chamber. A recording takes no tick after its round has finished. | That the page draws that chamber and the fingertip, and gives its time and figures. The speeds, stopping, and that pressing changes nothing. |
| Taking over, and then pressing as before, grows the same crystal. | A practice begins with the very chamber of that moment and the same past, and has none of the later presses. Nothing in it changes for 180 ticks. It then goes on by the same tick as a real round, so the rules above hold in it. Two finished rounds that share a moment, and are pressed alike from then on, end with the same chamber. | That the page takes over at the moment on show, only while the clock had time left, and passes on the presses. |
| Practice never sets a best score or earns "New best". | A round that was taken over is marked as a practice, and stays so. No such round is ever offered to the records. | That the badge is hidden on its tab, and that the other two tabs stay as they were. |
| The verdict lists what cost the most. | The rows are up to three different crooked grains of five atoms or more, from among those that don't score. They go by size, then by their roots' ticks, and then from the left. One is left out only for three that come before it. A root is the atom of its grain that last settled earliest, and each atom's settling is noted on the tick that it happens. | That the rows are worked out from the round's own settlings, that the last tie goes to the lowest, and the rows, numbers and mark on the page. |

These are proved too:

- Settled atoms are always more than 0.8 of a spacing apart. For the seed's own atoms, that's checked
  at run time, as each round begins.
- The bottom row never warms or changes.
- An atom only warms under the press, and above the buried depth. Depth is measured from the highest
  settled atom in its column, though where the columns lie is only tested.
- The fingertip gives no heat once the clock has run out.
- A slice is graded perfect just if it has no flaws and every pure atom is in the largest grain.

The rest is only tested: where atoms settle, that flaws spread upward, that a dab mends each kind,
and that an autopilot beats both idling and blind scrubbing. Page tests cover the pointer, touch,
keys, pausing, records, links, saved pictures and small screens. Sounds are only played during a
round and as it ends, and no test listens to a replay. The choice of sound and its switch are
tested, but nobody has listened to it, and the difficulty was tuned with scripted players and not
with people.

## The code

- site/src/rules/ is the simulation, with no vars or views. Start at chamber.stet. Positions are
  whole numbers, so whether two atoms line up is an exact question. recording.stet keeps each
  tick's press and a copy of the chamber every second, so any moment is at most 59 ticks' work away.
- site/src/picture/ draws on the canvas.
- site/src/ has the state (game, playback, hand, demo and records) and the views.

It uses Stet's look, icons, dialog, tabs, toasts and shortcuts. The keys that are held down to steer
are handled by hand, since shortcuts only hears presses. The four tallies are a legend with nothing
to sort or filter, so they're a list and not an extra/data_table. For the same reason, the three
costliest patches are plain buttons. The replay's slider is the browser's own, since
widgets/range_slider has two thumbs. extra/undo steps through whole copies one at a time, so it
doesn't suit a replay of 4,000 ticks.
