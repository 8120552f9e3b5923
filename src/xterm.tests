// What a character looks like on an xterm, for the tests of the screen.
import colors
import extra/tui { Color, Style }
import ./palette { Hue, Rgb, rgb }
import ./screen { Character, text_of }

pub const white = rgb(0xffffff)
pub const black = rgb(0x000000)

const sixteen: [u32] = [
  0x000000, 0xcd0000, 0x00cd00, 0xcdcd00, 0x0000ee, 0xcd00cd, 0x00cdcd, 0xe5e5e5,
  0x7f7f7f, 0xff0000, 0x00ff00, 0xffff00, 0x5c5cff, 0xff00ff, 0x00ffff, 0xffffff,
]

// The first 16 are followed by a cube of 6 by 6 by 6, and by 24 grays.
fn numbered(number: Int) -> Rgb {
  if number < 16 { return rgb(sixteen[number]) }
  if number >= 232 { return rgb(0x010101 * u32(8 + 10 * (number - 232))) }
  (levels, at) = ([u8(0), 95, 135, 175, 215, 255], number - 16)
  Rgb { red: levels[at / 36], green: levels[at / 6 % 6], blue: levels[at % 6] }
}

// Bold text brightens the first eight colors.
fn shown(color: Color, usual: Rgb, is_bold: Bool = false) -> Rgb {
  number = match color {
    :usual => return usual
    :rgb(red, green, blue) => return Rgb { red, green, blue }
    :numbered(n) => Int(n)
    :black => 0
    :red => 1
    :green => 2
    :yellow => 3
    :blue => 4
    :magenta => 5
    :cyan => 6
    :white => 7
  }

  numbered(if is_bold and number < 8 { number + 8 } else { number })
}

// Returns the colors of a character and of what's behind it, on a white or a black terminal.
pub fn ink_and_paper(style: Style, terminal: Rgb) -> (Rgb, Rgb) {
  ink = shown(style.color, usual: if terminal == white { black } else { white }, style.bold)
  paper = shown(style.background, usual: terminal)
  if style.reverse { (paper, ink) } else { (ink, paper) }
}

fn luminance(color: Rgb) -> F64 {
  light =
    [color.red, color.green, color.blue].map(level => colors.srgb_to_linear(F64(level) / 255.0))
  0.2126 * light[0] + 0.7152 * light[1] + 0.0722 * light[2]
}

fn contrast(a: Rgb, b: Rgb) -> F64 {
  (first, second) = (luminance(a) + 0.05, luminance(b) + 0.05)
  max(first / second, second / first)
}

// Returns whether the contrast is 3 to 1 or more, on a white terminal and on a black one, whether
// or not bold text is brighter there. Dimming is left out.
pub fn is_readable(style: Style) -> Bool {
  [white, black].all(terminal => [style, Style { ..style, bold: false }].all(look => {
    (ink, paper) = ink_and_paper(look, terminal)
    contrast(ink, paper) >= 3.0
  }))
}

// Returns the characters that have too little contrast.
pub fn hard_to_read(characters: [Character]) -> Text {
  text_of(characters.filter(each => each.glyph != ' ' and not is_readable(each.style)))
}

// The maps' bright colors are too pale for text on white, which is why text has its own.
expect [palette.snow, Hue.amber.bright, Hue.green.bright].map(
  ink => contrast(ink, white).to_fixed(1)
) == ["1.3", "1.4", "1.8"]

expect numbered(221) == Hue.amber.bright and numbered(244) == rgb(0x808080)
