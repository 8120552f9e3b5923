// Draws the whole floodplain at once. A character holds two cells, one above the other.
import colors { ColorSupport }
import extra/tui { Frame, Style }
import ./game { Game }
import ./land { Terrain }
import ./palette { Flat, Hue, Rgb, Shaded }
import ./scene
import ./signs { Sign }
import ./spot { Spot }

// The part of the frame that the plain is drawn in.
data Area { left: Int, top: Int, rows: Size }

// When a crowded log takes some of its rows, it squeezes the plain into the rest.
pub fn draw(edit frame: Frame, game: Game, support: ColorSupport) {
  is_flat = palette.is_flat(support)
  rows = min(frame.rows, land.height / 2)
  area = Area { left: (frame.columns - land.width) / 2, top: (frame.rows - rows) / 2, rows }
  for row in 0..rows {
    y = row * land.height / rows
    for x in 0..land.width {
      (upper, lower) = (Spot { x, y }, Spot { x, y: y + 1 })
      (glyph, style) = if is_flat {
        flat_character(game, upper, lower)
      } else {
        shaded_character(game, upper, lower)
      }

      frame.put(area.left + x, area.top + row, glyph, style)
    }
  }

  for ford in game.known_fords { pin_sign(edit frame, area, ford.middle, :ford) }
  pin_sign(edit frame, area, land.pass, :pass)
  for at, plant in game.forage.plants {
    if plant.is_known and plant.food is :fruit { pin_sign(edit frame, area, at, :fruit) }
  }

  for kin in game.herd {
    bond = palette.of_bond(kin.notes_left(game.voice())).bright
    if kin.mark is some(mark) {
      pin(edit frame, area, mark, kin.name.title, bond)
    } else if not kin.is_migrating {
      ink = if is_flat { bond } else { bond.toward(palette.night, 35) }
      pin(edit frame, area, kin.name.range, "{kin.name.title}?", ink)
    }
  }

  // On a flat map, a solid sign would be lost in the light of her call.
  pin_sign(edit frame, area, game.spot, :her, is_solid: not is_flat or game.call_outcome is none)
}

// Each cell has its own half of the character.
fn shaded_character(game: Game, upper: Spot, lower: Spot) -> (Str, Style) {
  (top, bottom) = (shade(game, upper), shade(game, lower))
  if not game.land.is_dry(upper) and top == bottom {
    return (signs.of_terrain(:river), Style { color: palette.waves, background: bottom.color() })
  }

  (if top == bottom { " " } else { "▀" }, Shaded { ink: top, paper: bottom }.style())
}

// The two cells share a glyph, and are lit if either is.
fn flat_character(game: Game, upper: Spot, lower: Spot) -> (Str, Style) {
  terrain = foremost(game.land.at(upper), game.land.at(lower))
  is_lit = scene.is_in_earshot(game, upper) or scene.is_in_earshot(game, lower)
  (signs.of_terrain(terrain), Flat { ink: palette.flat_terrain_ink(terrain), is_lit }.style())
}

// A river comes first, so that it's never broken, and then the thicker growth.
fn foremost(top: Terrain, bottom: Terrain) -> Terrain {
  if top is :river or bottom is :river { return :river }
  if top.foliage > bottom.foliage { top } else { bottom }
}

fn shade(game: Game, here: Spot) -> Rgb {
  paper = palette.shaded_terrain(game.land.at(here), game.season()).paper
  if scene.is_in_earshot(game, here) { paper.toward(Hue.amber.bright, 25) } else { paper }
}

fn pin_sign(edit frame: Frame, area: Area, at: Spot, sign: Sign, is_solid: Bool = false) {
  pin(edit frame, area, at, sign.label, sign.ink, is_solid)
}

// Writes a label with its middle on this cell.
fn pin(edit frame: Frame, area: Area, at: Spot, label: Str, ink: Rgb, is_solid: Bool = false) {
  style = Style { ..palette.on_night(ink), bold: true, reverse: is_solid }
  row = at.y * area.rows / land.height
  frame.put(area.left + at.x - label.char_count() / 2, area.top + row, label, style)
}
