// The colors of the land, which turn with the seasons, and of the text around it. A character's
// own color is its ink, and the color behind it is its paper.
import colors { ColorSupport }
import extra/tui { Color, Style }
import ./calendar { Season }
import ./land { Terrain }
import ./words { Tone }

pub data Rgb { red: u8, green: u8, blue: u8 }

pub const night = rgb(0x0a0e10)
pub const sand = rgb(0xb8a878)
pub const snow = rgb(0xe4e4f0)
pub const sprout = rgb(0xd7ffd7)
pub const blossom = rgb(0xff87d7)
const water = rgb(0x6aa7d8)

// The ink of open water on the whole map, which is the terminal's own cyan.
pub const waves = Color.cyan

pub fn rgb(hex: u32) -> Rgb {
  Rgb { red: u8.wrap(hex >> 16), green: u8.wrap(hex >> 8), blue: u8.wrap(hex) }
}

pub fn Rgb.color(self) -> Color { :rgb(@red, @green, @blue) }

// Returns the color that's `percent` of the way to `other`.
pub fn Rgb.toward(self, other: Rgb, percent: Int) -> Rgb {
  Rgb {
    red: blend(@red, other.red, percent),
    green: blend(@green, other.green, percent),
    blue: blend(@blue, other.blue, percent),
  }
}

fn blend(from: Int, to: Int, percent: Int) -> u8 { u8(from + (to - from) * percent / 100) }

// A map is either shaded or flat. A shaded one tells things apart by their paper as well as their
// ink. Rounded to 16 colors, too many of those are the same, so with 16 or none a map is flat: it's
// ink on black, and relies on its glyphs and on reverse video.
pub fn is_flat(support: ColorSupport) -> Bool { support is not :ansi256 | :true_color }

pub data Shaded { ink: Rgb, paper: Rgb }

pub fn Shaded.style(self) -> Style { Style { color: @ink.color(), background: @paper.color() } }

// The light of a call is reverse video.
pub data Flat { ink: Rgb, is_lit: Bool = false }

pub fn Flat.style(self) -> Style { Style { ..on_night(@ink), reverse: @is_lit } }

pub fn shaded_terrain(terrain: Terrain, season: Season) -> Shaded {
  (ground, leaves) = season_colors(season)
  match terrain {
    :meadow => Shaded { ink: ground.toward(leaves, 45), paper: ground }
    :woods => Shaded { ink: leaves, paper: ground.toward(night, 35) }
    :thicket => Shaded { ink: leaves.toward(night, 25), paper: ground.toward(night, 62) }
    :river => Shaded { ink: water, paper: rgb(0x1d4a78) }
  }
}

// A flat map doesn't turn with the seasons.
pub table flat_terrain_ink(terrain: Terrain) -> Rgb {
  :meadow            => sand
  :woods or :thicket => rgb(0x00a800)
  :river             => water
}

table season_colors(season: Season) -> (Rgb, Rgb) {
  :spring => (rgb(0x41682c), rgb(0x86d05c))
  :rains  => (rgb(0x2c5e48), rgb(0x55c290))
  :summer => (rgb(0x66642a), rgb(0x9cc043))
  :autumn => (rgb(0x694a26), rgb(0xe08a38))
}

// A color that comes in several versions. `bright` is for a map, which paints its own background.
// Text is on the terminal's, so `middle` has a contrast of 3 to 1 with both white and black, and is
// one of the 256 colors. So does `of_sixteen`, which rules out xterm's greens, yellows and cyans.
pub table Hue | bright: Rgb   | middle: Rgb   | of_sixteen: Color {
  green       | rgb(0x87d75f) | rgb(0x008700) | :numbered(12)
  amber       | rgb(0xffd75f) | rgb(0xaf8700) | :magenta
  orange      | rgb(0xff875f) | rgb(0xd75f00) | :numbered(9)
  red         | rgb(0xff5f5f) | rgb(0xff0000) | :numbered(9)
  gray        | rgb(0xa8a8b8) | rgb(0x808080) | :numbered(8)
}

pub fn Hue.text(self, support: ColorSupport) -> Style {
  Style { color: if support is :ansi16 { @of_sixteen } else { @middle.color() } }
}

pub fn of_tone(tone: Tone, support: ColorSupport) -> Style {
  match tone {
    :plain => Style {}
    :good => Hue.green.text(support)
    :warning => Hue.amber.text(support)
    :bad => Hue.red.text(support)
  }
}

// A bright color brings a dark background with it, so that it can be read anywhere.
pub fn on_night(ink: Rgb) -> Style { Style { color: ink.color(), background: night.color() } }

// The hue of a relative that will know her for this many more notes.
pub table of_bond(notes_left: Int) -> Hue {
  2..=3 => :green
  1     => :amber
  0     => :orange
  else  => :gray
}
