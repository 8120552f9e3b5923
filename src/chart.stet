// Draws the whole floodplain at once. A character holds two cells, one above the other.
import colors { ColorSupport }
import extra/tui { Frame, Style }
import ./game { Game }
import ./land { Terrain }
import ./palette { Hue, Rgb }
import ./scene
import ./signs { Sign }
import ./spot { Spot }

// The part of the frame that the plain is drawn in.
data Area { left: Int, top: Int, rows: Size }

// When a crowded log takes some of its rows, it squeezes the plain into the rest.
pub fn draw(edit frame: Frame, game: Game, support: ColorSupport) {
  has_shades = palette.has_shades(support)
  rows = min(frame.rows, land.height / 2)
  area = Area { left: (frame.columns - land.width) / 2, top: (frame.rows - rows) / 2, rows }
  for row in 0..rows {
    y = row * land.height / rows
    for x in 0..land.width {
      (upper, lower) = (Spot { x, y }, Spot { x, y: y + 1 })
      (mark, style) = if has_shades {
        in_shades(game, upper, lower)
      } else {
        in_marks(game, upper, lower)
      }

      frame.put(area.left + x, area.top + row, mark, style)
    }
  }

  for ford in game.known_fords { pin_sign(edit frame, area, ford.middle, :ford) }
  pin_sign(edit frame, area, land.pass, :pass)
  for at, plant in game.forage.plants {
    if plant.is_known and plant.food is :fruit { pin_sign(edit frame, area, at, :fruit) }
  }

  for kin in game.herd {
    bond = palette.of_bond(kin.notes_left(game.voice())).bright
    if kin.mark is some(mark) {
      pin(edit frame, area, mark, kin.name.title, bond)
    } else if not kin.is_migrating {
      ink = if has_shades { bond.toward(palette.night, 35) } else { bond }
      pin(edit frame, area, kin.name.range, "{kin.name.title}?", ink)
    }
  }

  // Without shades, a solid sign would be lost in the light of her call.
  pin_sign(edit frame, area, game.spot, :her, is_solid: has_shades or game.call_outcome is none)
}

// Each cell has its own half of the character.
fn in_shades(game: Game, upper: Spot, lower: Spot) -> (Str, Style) {
  (top, bottom) = (shade(game, upper), shade(game, lower))
  if not game.land.is_dry(upper) and top == bottom {
    return (signs.of_terrain(:river), Style { color: palette.waves, background: bottom.color() })
  }

  (if top == bottom { " " } else { "▀" }, Style { color: top.color(), background: bottom.color() })
}

// Without shades, the two cells share a mark, and the light of a call is reverse video.
fn in_marks(game: Game, upper: Spot, lower: Spot) -> (Str, Style) {
  terrain = foremost(game.land.at(upper), game.land.at(lower))
  is_lit = scene.is_in_earshot(game, upper) or scene.is_in_earshot(game, lower)
  (
    signs.of_terrain(terrain),
    Style { ..palette.on_night(palette.of_flat_terrain(terrain)), reverse: is_lit },
  )
}

// A river comes first, so that it's never broken, and then the thicker growth.
fn foremost(top: Terrain, bottom: Terrain) -> Terrain {
  if top is :river or bottom is :river { return :river }
  if top.foliage > bottom.foliage { top } else { bottom }
}

fn shade(game: Game, here: Spot) -> Rgb {
  (_, paper) = palette.of_terrain(game.land.at(here), game.season())
  if scene.is_in_earshot(game, here) { paper.toward(Hue.amber.bright, 25) } else { paper }
}

fn pin_sign(edit frame: Frame, area: Area, at: Spot, sign: Sign, is_solid: Bool = false) {
  pin(edit frame, area, at, sign.label, sign.ink, is_solid)
}

// Writes a label with its middle on this cell.
fn pin(edit frame: Frame, area: Area, at: Spot, label: Str, ink: Rgb, is_solid: Bool = false) {
  style = Style { ..palette.on_night(ink), bold: true, reverse: is_solid }
  row = at.y * area.rows / land.height
  frame.put(area.left + at.x - label.char_count() / 2, area.top + row, label, style)
}
