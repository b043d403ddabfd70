// How one atom moves on one tick. These functions only propose a move, and the chamber makes it.
import random { Rng }
import ./atom { State }
import ./field { Field }
import ./flaws { neighbors_of }
import ./geometry { Point, spacing }
import ./rain { Drop }
import ./sites { Site, cold_site, hasty_site, is_strained, open_sites, rolling_reach, warm_site }

const falling_speed = 190

// The percentage of cold atoms that land askew on a strained site.
const strained_twists = 22

pub data Move { to: Point, state: State }

fn settle_at(site: Site) -> Move { Move { to: site.at, state: :settled(site.tilt) } }

// A drop falls straight down until it meets the solid.
pub fn fall(field: Field, from: Point, drop: Drop, edit rng: Rng) -> Move {
  if neighbors_of(field, from).is_empty() {
    return Move { to: Point { ..from, y: from.y - falling_speed }.kept_inside(), state: :falling }
  }

  site = landing_site(field, from, drop) else return Move { to: from, state: :molten }
  is_askew =
    drop.temper == :twisted or (rng.below(100) < strained_twists and is_strained(field, site.at))
  settle_at(if is_askew and site.tilt == 0 { Site { ..site, tilt: drop.tilt } } else { site })
}

fn landing_site(field: Field, from: Point, drop: Drop) -> Site? {
  sites = open_sites(field, from, rolling_reach)
  if drop.temper == :hasty and hasty_site(sites) is some(site) { return site }
  cold_site(field, from, sites) else warm_site(from, open_sites(field, from, 4 * spacing))
}
