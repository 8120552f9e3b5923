// Her hunger, her health and her growth, which sets her voice.
import ./calendar { hours_per_day }
import ./voice { Depth }

// A belly is measured in the hours that it will last.
pub const max_belly = 144
pub const max_hearts = 3
pub const growth_per_note = 10

pub table Food | fills: Size | growth: Size {
  ferns        | 36          | 1
  fruit        | 48          | 7
}

type HourOfDay = Int where 0 <= it < hours_per_day

pub type Body {
  pub readonly belly: Size = 96,
  pub readonly hearts: Size = max_hearts,
  pub readonly growth: Size = 0,
  // The hours on an empty belly since she last ate, or lost a heart to hunger.
  hours_starved: HourOfDay = 0,
}
  claim @belly <= max_belly and @hearts <= max_hearts
  claim every method { @growth >= old @growth }

pub fn Body.new() -> Body { Body {} }

pub fn Body.voice(self) -> Depth { @growth / growth_per_note }

pub fn Body.voice_after(self, food: Food) -> Depth { (@growth + food.growth) / growth_per_note }

pub fn Body.has_room_for(self, food: Food) -> Bool { @belly + food.fills <= max_belly }

pub fn Body.eat(edit self, food: Food) {
  require @has_room_for(food)
  claim @voice() == (old self).voice_after(food)

  @belly += food.fills
  @growth += food.growth
  @hours_starved = 0
}

// Each whole day on an empty belly costs a heart.
pub fn Body.digest_an_hour(edit self) {
  // The hours that she can spare count down to the one that takes a heart.
  claim if (old self).hours_to_spare() == 0 {
    @hearts == max(old @hearts - 1, 0)
  } else {
    @hearts == old @hearts and @hours_to_spare() == (old self).hours_to_spare() - 1
  }

  if @belly > 0 {
    @belly -= 1
    return
  }

  @hours_starved = (@hours_starved + 1) % hours_per_day
  if @hours_starved == 0 { @lose_a_heart() }
}

// Returns the hours that she can go without food, and not lose a heart.
pub fn Body.hours_to_spare(self) -> Int { @belly + hours_per_day - 1 - @hours_starved }

pub fn Body.lose_a_heart(edit self) { @hearts = max(@hearts - 1, 0) }

// However little she has eaten, a new season deepens her voice and heals a heart.
pub fn Body.grow_a_season(edit self) {
  claim @voice() == (old self).voice() + 1

  @growth += growth_per_note
  @hearts = min(@hearts + 1, max_hearts)
}

// Of two meals, the richer never leaves her voice higher.
claim every body: Body { body.voice_after(:fruit) >= body.voice_after(:ferns) }
