// One year on the floodplain. This module knows nothing about the screen. Time passes only when
// she acts, and the same seed and actions always give the same year.
import random
import ./calendar { Hour, Season, year_end }
import ./land { Land }
import ./spot { Direction, Spot }

pub type Action = walk(Direction)

pub type Game {
  pub readonly seed: u32,
  pub readonly land: Land,
  pub readonly hour: Hour = 0,
  pub readonly spot: Spot = land.nest,
}

pub fn Game.new(seed: u32) -> Game {
  var rng = random.new(seed)
  Game { seed, land: Land.generate(edit rng) }
}

pub fn Game.season(self) -> Season { calendar.season_at(@hour) }

pub fn Game.can_see(self, there: Spot) -> Bool { @spot.distance(there) <= @land.at(@spot).sight }

// Takes one turn.
pub fn Game.play(edit self, action: Action) {
  if @hour == year_end { return }
  hours = match action {
    :walk(direction) => @walk(direction)
  }

  @hour = min(@hour + hours, year_end)
}

// Returns the hours that it took.
fn Game.walk(edit self, direction: Direction) -> Size {
  next = @spot.next(direction)
  if not @land.is_dry(next) { return 0 }
  @spot = next
  @land.at(next).hours
}
