# Grow One Perfect Crystal

A game for the browser, about a minute to a round. Hexagonal atoms rain onto a seed, and some land
badly. Your pointer is a warm fingertip: melt the flaws out before they're buried, and grow the
largest single grain that you can. At the end you get the slice colored by grain, beside what the
same rain would have grown without you.

It's written in Stet, whose pages are experimental. This one has only been tried in Chromium.

    stet run --watch    # serves it at http://127.0.0.1:8080, and needs Node 22.15 or later
    stet test           # the page's tests need Chromium
    stet prove
    stet release        # writes the site to site/dist

## How to play

Press and hold on a flaw, with a mouse or a finger. On a keyboard, the arrows move, Space warms, P
or Escape pauses and M mutes.

- **Crooked patches** (pink) tend to fan out as they climb. Melted atoms return to the seed's
  lattice if they can reach it.
- **Impurities** (green beads) have no bonds, so a touch floats them up to the lid.
- **Holes** (rings) fill when you warm the atoms round them. Rain that lands on a hole's rim or on
  an impurity often starts a crooked patch.
- **Only the bright layers melt.** Heat fades with depth, and the bottom row never warms.
- **Dab, and then lift.** Very hot atoms boil off to the lid, and are lost to the crystal. Held for
  two seconds the fingertip scorches, and soon after that it cuts out until it has cooled.
- **Melting alone loses nothing.** A pure atom leaves only if it's above boiling heat at that
  moment, so "Boiled away" and its sound always mean too much heat. Every other one rejoins the
  solid, and the round waits for it.

Ice, emerald and sapphire rain harder in turn, and the browser keeps your best score for each.
Leaving the window pauses the round. A link such as `?mineral=ice&rain=7` brings the same drops in
the same order, though each leans toward wherever your crystal is lower.

## The rules that it keeps

Two atoms are *bonded* if both are pure and settled, they're turned the same way, and they meet
exactly face to face. A *grain* is all the atoms that bonds join together. The proofs take that
definition as given, and it's tested on examples. They cover calls that return, and don't rule out
a panic.

A *hole* is an empty lattice site with an atom over it and at least four neighbors, so a wide cavity
counts only at its corners. Settled atoms move only by heat, so a patch that's undermined doesn't
fall.

Melted atoms stay in their pool or on the surface, and don't sink into sound crystal, though one can
roll into a hole within 1.8 spacings. If the crystal closes around one, or it cools with no site in
reach, you see it travel to the nearest site, on the surface if need be. It may go up or across
through the solid, but never down. Only if every site were roofed over and below it, as when a
crystal meets the lid from wall to wall, would it jump straight to the nearest.

| Rule | Proved | Only tested |
|-|-|-|
| The score is the exact count of atoms in the largest connected grain. | The atoms that a slice counts are all different and joined by bonds, and no larger such set exists. | That the page shows that number. During a round it's refreshed ten times a second. |
| Heating moves atoms without creating or deleting any. | The number of atoms depends only on the mineral and the clock, and a tick keeps every atom and its kind. | That atoms stay inside the walls, and that the verdict's figures add up. |
| A pure atom is lost to the lid only by boiling. | On the tick that a pure atom leaves, it's above boiling heat. | That a long press does boil atoms, that impurities float out, and the tally and its sound. |
| When a round ends, every pure atom is in a grain or has boiled away. | A round isn't over until every atom is settled or on the lid, and every settled pure atom is in a grain. | That it does end, within five seconds of the clock, and that a walled-in atom travels to its site in small steps. |
| Melted atoms don't sink into sound crystal. | A melted atom never moves down to a place within 0.8 of a spacing of a settled one. While it has any heat, it never moves from outside that distance to inside it. | That its steps are too short to cross a layer, and that one that's walled in comes out. |
| An atom with more bonds is never easier to shake loose. | At the same heat and roll of the dice, whatever frees an atom frees any with no more bonds. The bonds counted are exactly the ones that it has. No move is proposed for a settled atom unless some roll would free it. | The odds themselves, so that more bonds really are harder, and how much heat reaches each atom. |
| Flaws are identified from each atom's actual neighbors. | The search for neighbors finds every atom in reach, once, and no others. The mismatched atoms are exactly the pure ones that touch a pure one without bonding. | Finding holes and impurities, and drawing each flaw in its place. |

It's also proved that settled atoms are always more than 0.8 of a spacing apart, and that an atom
only warms under a pressed fingertip and above the buried depth. Working out that depth is only
tested.

The rest is only tested: where atoms settle, that flaws spread upward, that a dab mends each kind,
and that an autopilot beats both idling and blind scrubbing. Page tests cover the pointer, touch,
keys, pausing, records and small screens. The choice of sound and its switch are tested, but nobody
has listened to it, and the difficulty was tuned with scripted players and not with people.

## The code

- site/src/rules/ is the simulation, with no vars or views. Start at chamber.stet. Positions are
  whole numbers, so whether two atoms line up is an exact question.
- site/src/picture/ draws on the canvas.
- site/src/ has the state (game, hand, demo and records) and the views.

It uses Stet's look, icons, dialog, tabs, toasts and shortcuts. The keys that are held down to steer
are handled by hand, since shortcuts only hears presses. The four tallies are a legend with nothing
to sort or filter, so they're a list and not an extra/data_table.
