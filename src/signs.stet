// The glyphs that stand for each thing, on both maps, in the panel and in the guide's legend.
import ./body { Food }
import ./land { Terrain }
import ./palette { Hue, Rgb }
import ./relative { Name }

// `glyphs` fills a cell of the close-up. `label` is for the whole map, which leaves out a sign that
// has none.
pub table Sign | glyphs: Str | label: Str | ink: Rgb {
  her          | "@)"        | "@"        | Hue.amber.bright
  ferns        | "ψψ"        | ""         | palette.sprout
  fruit        | "●●"        | "●"        | palette.blossom
  ford         | "=="        | "==="      | palette.sand
  pass         | "▼▼"        | "▼ pass ▼" | palette.snow
  tracks       | "::"        | ""         | Hue.amber.bright
}

pub table of_food(food: Food) -> Sign {
  :ferns => :ferns
  :fruit => :fruit
}

// A relative fills a cell of the close-up with the start of its name.
pub fn of_relative(name: Name) -> Text { name.title[..2] }

pub table of_terrain(terrain: Terrain) -> Str {
  :meadow  => "."
  :woods   => "♣"
  :thicket => "♠"
  :river   => "~"
}

// Fills a cell of the close-up. `grain` varies from cell to cell, so that the ground doesn't look
// ruled.
pub table of_ground(terrain: Terrain, grain: Int) -> Str {
  :meadow  | 1     => ". "
  :meadow  | 5     => " ,"
  :meadow  | _     => "  "
  :woods   | 0..=4 => "♣ "
  :woods   | _     => " ♣"
  :thicket | _     => "♠♠"
  :river   | 0..=3 => "~~"
  :river   | _     => "~ "
}
