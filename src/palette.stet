// The colors of the land, which turn with the seasons.
import extra/tui { Color }
import ./calendar { Season }
import ./land { Terrain }

pub data Rgb { red: u8, green: u8, blue: u8 }

pub const night = rgb(0x0a0e10)
pub const gold = rgb(0xffd75f)
pub const coral = rgb(0xff875f)
pub const red = rgb(0xff5f5f)
pub const leaf = rgb(0x87d75f)
pub const sand = rgb(0xb8a878)
pub const snow = rgb(0xe4e4f0)
pub const sprout = rgb(0xd7ffd7)
pub const blossom = rgb(0xff87d7)

pub fn rgb(hex: u32) -> Rgb {
  Rgb { red: u8.wrap(hex >> 16), green: u8.wrap(hex >> 8), blue: u8.wrap(hex) }
}

pub fn Rgb.color(self) -> Color { :rgb(@red, @green, @blue) }

// Returns the color that's `percent` of the way to `other`.
pub fn Rgb.toward(self, other: Rgb, percent: Int) -> Rgb {
  Rgb {
    red: blend(@red, other.red, percent),
    green: blend(@green, other.green, percent),
    blue: blend(@blue, other.blue, percent),
  }
}

fn blend(from: Int, to: Int, percent: Int) -> u8 { u8(from + (to - from) * percent / 100) }

// Returns the color of the terrain's marks, and of the ground behind them.
pub fn of_terrain(terrain: Terrain, season: Season) -> (Rgb, Rgb) {
  (ground, leaves) = season_colors(season)
  match terrain {
    :meadow => (ground.toward(leaves, 45), ground)
    :woods => (leaves, ground.toward(night, 35))
    :thicket => (leaves.toward(night, 25), ground.toward(night, 62))
    :river => (rgb(0x6aa7d8), rgb(0x1d4a78))
  }
}

table season_colors(season: Season) -> (Rgb, Rgb) {
  :spring => (rgb(0x41682c), rgb(0x86d05c))
  :rains  => (rgb(0x2c5e48), rgb(0x55c290))
  :summer => (rgb(0x66642a), rgb(0x9cc043))
  :autumn => (rgb(0x694a26), rgb(0xe08a38))
}

// The color of a relative that will know her for this many more notes.
pub table of_bond(notes_left: Int) -> Rgb {
  2..=3 => leaf
  1     => gold
  0     => coral
  else  => rgb(0xa8a8b8)
}
