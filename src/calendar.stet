// Her first year, from hatching in spring to the first snow.

pub const hours_per_day = 24
pub const days_per_season = 10
pub const hours_per_season = hours_per_day * days_per_season

// The hour at which winter comes.
pub const year_end = 4 * hours_per_season

// The hours since she hatched.
pub type Hour = Int where 0 <= it <= year_end

pub table Season | title: Str {
  spring         | "Spring"
  rains          | "The Rains"
  summer         | "Summer"
  autumn         | "Autumn"
}

// The year's last hour still counts as autumn.
pub fn season_at(hour: Hour) -> Season {
  claim 240 * Int(result) <= hour and (hour < 240 * (Int(result) + 1) or result is :autumn)

  Season.all[min(hour / hours_per_season, 3)]
}

// Returns the day of the season, from 1.
pub fn day_at(hour: Hour) -> Int {
  if hour == year_end { days_per_season } else { hour % hours_per_season / hours_per_day + 1 }
}

expect [0, 239, 240, 720, 960].map(hour => (season_at(hour), day_at(hour)))
  == [(:spring, 1), (:spring, 10), (:rains, 1), (:autumn, 1), (:autumn, 10)]
