// What it takes to leave with the herd in autumn.
import ./calendar { Season }
import ./land { Place }
import ./relative { Relative }
import ./spot
import ./voice { Depth }

pub const herd_needed = 5

// With a voice this deep, she's big enough to keep up.
pub const grown_voice = 12

pub const gathering_radius = 5

pub type Shortfall = too_early | far_from_pass | too_small(notes: Int) | too_few(gathered: Size)

pub fn is_at_pass(at: Place) -> Bool {
  claim result == (spot.squared_distance(at, land.pass) < 6 * 6)

  at.distance(land.pass) <= gathering_radius
}

pub fn would_travel(kin: Relative, depth: Depth) -> Bool {
  is_at_pass(kin.spot) and kin.knows(depth)
}

// Returns why she can't set out, or none if she can.
pub fn shortfall(season: Season, her: Place, depth: Depth, herd: [Relative]) -> Shortfall? {
  if season is not :autumn { return :too_early }
  if not is_at_pass(her) { return :far_from_pass }
  if depth < grown_voice { return :too_small(grown_voice - depth) }
  gathered = herd.count(kin => would_travel(kin, depth))
  if gathered < herd_needed { :too_few(gathered) } else { none }
}
