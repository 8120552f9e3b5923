// One of her relatives: where it grazes, and what it remembers of her voice.
import random { Rng }
import ./calendar
import ./land { Land, Place }
import ./spot { Direction, Spot, steps_apart }
import ./voice { Depth }

// Each keeps to its own part of the floodplain, around `range`.
pub table Name | title: Str | kinship: Str  | range: Spot {
  amma         | "Amma"     | "mother"      | Spot { x: 36, y: 13 }
  bram         | "Bram"     | "brother"     | Spot { x: 35, y: 28 }
  cora         | "Cora"     | "aunt"        | Spot { x: 11, y: 7 }
  dunn         | "Dunn"     | "uncle"       | Spot { x: 8, y: 20 }
  edda         | "Edda"     | "grandmother" | Spot { x: 12, y: 33 }
  fenn         | "Fenn"     | "cousin"      | Spot { x: 61, y: 7 }
  gale         | "Gale"     | "sister"      | Spot { x: 64, y: 20 }
  huld         | "Huld"     | "grandfather" | Spot { x: 60, y: 33 }
}

// How far a feeding ground may be from the middle of the range, and how far one strays from that.
const range_radius = 7
const grazing_radius = 2

// From this close, one who knows her comes to greet her, and one who doesn't backs away.
const greeting_range = 4
pub const wary_range = 3

// How long one will walk with her.
const escort_hours = 4 * calendar.hours_per_day

pub type Relative {
  pub readonly name: Name,
  pub readonly spot: Place,
  // They all heard her hatch.
  pub readonly remembered: Depth = 0,
  // Where she believes that it is.
  pub mark: Place? = none,
  pub readonly escort_hours_left: Size = 0,
  // Each will walk with her once a season, but not in the season that it was won back.
  pub readonly is_willing: Bool = true,
  pub readonly is_migrating: Bool = false,
  pub readonly feeding_ground: Place,
}
  claim every method { @name == old @name }
  claim every method except [set_out] { @is_migrating == old @is_migrating }
  claim every method except [meet] { @remembered == old @remembered }

pub fn Relative.new(name: Name, at: Place) -> Relative {
  Relative { name, spot: at, feeding_ground: at }
}

pub fn choose_feeding_ground(name: Name, ground: Land, edit rng: Rng) -> Place {
  require ground.is_dry(name.range)

  choices = name.range.around(range_radius).filter(at => ground.is_dry(at))
  rng.choice(choices) else panic("a range is wider than a river")
}

pub fn Relative.knows(self, depth: Depth) -> Bool { voice.is_recognized(depth, @remembered) }

// Returns how many more notes her voice can drop before it's a stranger's.
pub fn Relative.notes_left(self, depth: Depth) -> Int { @remembered + voice.tolerance - depth }

pub fn Relative.is_beside(self, her: Place) -> Bool {
  claim result == (her.x - 1 <= @spot.x <= her.x + 1 and her.y - 1 <= @spot.y <= her.y + 1)

  (@spot.x - her.x).abs() <= 1 and (@spot.y - her.y).abs() <= 1
}

pub fn Relative.answers(self, ground: Land, her: Place, depth: Depth) -> Bool {
  ground.call_reaches(her, @spot, depth) and @knows(depth)
}

// Learns her voice, if she's beside it and it lets her come face to face.
pub fn Relative.meet(edit self, her: Place, depth: Depth, is_introduced: Bool) {
  if not @is_beside(her) { return }
  if not @knows(depth) {
    if not is_introduced { return }
    @is_willing = false
  }

  @remembered = depth
}

pub fn Relative.is_escort(self) -> Bool { @escort_hours_left > 0 }

pub fn Relative.start_escort(edit self) {
  @escort_hours_left = escort_hours
  @is_willing = false
}

pub fn Relative.end_escort(edit self) { @escort_hours_left = 0 }

pub fn Relative.set_out(edit self) {
  @feeding_ground = land.pass
  @is_migrating = true
}

pub fn Relative.move_on(edit self, ground: Land, edit rng: Rng) {
  @feeding_ground = choose_feeding_ground(@name, ground, edit rng)
  @mark = none
  @is_willing = true
}

// Spends an hour. A grown one is too big for the crocodiles, so it wades a river that's in its way,
// but it stops in one only to be beside her.
pub fn Relative.roam(
  edit self,
  ground: Land,
  her: Place,
  depth: Depth,
  has_escort: Bool,
  edit rng: Rng,
) {
  claim has_roamed(old self, @spot, ground, her, depth)

  gap = @spot.distance(her)
  proof spot.no_more_steps_than_cells(@spot, her, gap)
  proof spot.no_more_steps_than_cells(@spot, @feeding_ground, @spot.distance(@feeding_ground))
  if @is_escort() {
    @escort_hours_left -= 1
    if not @is_beside(her) { @spot = @spot.toward(her) }
  } else if not @knows(depth) and not has_escort and gap <= wary_range and ground.is_dry(@spot) {
    @step_if_dry(ground, @spot.away_from(her))
  } else if @knows(depth) and @remembered != depth and gap <= greeting_range {
    if not @is_beside(her) { @spot = @spot.toward(her) }
  } else if @spot.distance(@feeding_ground) > grazing_radius or not ground.is_dry(@spot) {
    @spot = @spot.toward(@feeding_ground)
  } else if rng.below(4) == 0 and not @is_beside(her) {
    @step_if_dry(ground, @spot.next(Direction.all[rng.below(4)]))
  }
}

// Returns whether an hour may take it to `next`. An escort makes for her side.
pub spec fn has_roamed(kin: Relative, next: Spot, ground: Land, her: Place, depth: Depth) -> Bool {
  steps_apart(kin.spot, next) <= 1
    and comes_to_greet(kin, next, her, depth)
    and keeps_moving(kin, next, ground, her, depth)
    and if kin.is_escort() {
      steps_apart(next, her) <= max(steps_apart(kin.spot, her) - 1, 1)
    } else {
      not is_undisturbed(kin, her, depth, 1) or heads_home(kin, next)
    }
}

// From within four cells, one that knows her comes a step nearer to a changed voice.
spec fn comes_to_greet(kin: Relative, next: Spot, her: Place, depth: Depth) -> Bool {
  if kin.remembered != depth and kin.knows(depth) and spot.squared_distance(kin.spot, her) < 5 * 5 {
    steps_apart(next, her) < steps_apart(kin.spot, her) or steps_apart(next, her) <= 1
  }
}

// It never stalls on its way or in a river, unless it's beside her, or is a stranger on dry ground
// that she's near.
spec fn keeps_moving(kin: Relative, next: Spot, ground: Land, her: Place, depth: Depth) -> Bool {
  next != kin.spot
    or steps_apart(next, her) <= 1
    or next == kin.feeding_ground
    or (ground.is_dry(next) and spot.squared_distance(next, kin.feeding_ground) < 3 * 3)
    or (ground.is_dry(next) and not kin.knows(depth) and spot.squared_distance(next, her) < 4 * 4)
}

// For these hours it has no reason to greet her or to back away, since it has her present voice, or
// can't come within four steps of her before the last of them.
pub spec fn is_undisturbed(kin: Relative, her: Spot, depth: Int, hours: Int) -> Bool {
  kin.remembered == depth or steps_apart(kin.spot, her) >= 4 + hours
}

// It comes a step nearer to its feeding ground, or is within three steps of it.
spec fn heads_home(kin: Relative, next: Spot) -> Bool {
  steps_apart(next, kin.feeding_ground) <= max(steps_apart(kin.spot, kin.feeding_ground) - 1, 3)
}

fn Relative.step_if_dry(edit self, ground: Land, next: Spot) {
  if ground.is_dry(next) { @spot = next }
}
