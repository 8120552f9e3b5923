// Draws the whole floodplain at once. A character holds two cells, one above the other.
import extra/tui { Frame, Style }
import ./game { Game }
import ./land
import ./palette { Rgb }
import ./scene
import ./spot { Spot }

// The part of the frame that the plain is drawn in.
data Area { left: Int, top: Int, rows: Size }

// When a crowded log takes some of its rows, it squeezes the plain into the rest.
pub fn draw(edit frame: Frame, game: Game) {
  rows = min(frame.rows, land.height / 2)
  area = Area { left: (frame.columns - land.width) / 2, top: (frame.rows - rows) / 2, rows }
  for row in 0..rows {
    y = row * land.height / rows
    for x in 0..land.width {
      (upper, lower) = (shade(game, Spot { x, y }), shade(game, Spot { x, y: y + 1 }))
      is_water = not game.land.is_dry(Spot { x, y }) and upper == lower

      // The ~ shows the rivers on a terminal that has no colors.
      if is_water {
        frame.put(area.left + x, area.top + row, "~", Style {
          color: :cyan,
          background: lower.color(),
        })
      } else {
        style = Style { color: upper.color(), background: lower.color() }
        frame.put(area.left + x, area.top + row, if upper == lower { " " } else { "▀" }, style)
      }
    }
  }

  for ford in game.known_fords { pin(edit frame, area, ford.middle, "===", palette.sand) }
  pin(edit frame, area, land.pass, "▼ pass ▼", palette.snow)
  for at, plant in game.forage.plants {
    if plant.is_known and plant.food is :fruit { pin(edit frame, area, at, "●", palette.blossom) }
  }

  for kin in game.herd {
    bond = palette.of_bond(kin.notes_left(game.voice()))
    if kin.mark is some(mark) {
      pin(edit frame, area, mark, kin.name.title, bond)
    } else if not kin.is_migrating {
      pin(edit frame, area, kin.name.range, "{kin.name.title}?", bond.toward(palette.night, 35))
    }
  }

  pin(edit frame, area, game.spot, "@", palette.gold, is_solid: true)
}

fn shade(game: Game, here: Spot) -> Rgb {
  (_, paper) = palette.of_terrain(game.land.at(here), game.season())
  if scene.is_in_earshot(game, here) { paper.toward(palette.gold, 25) } else { paper }
}

// Writes a label with its middle on this cell.
fn pin(edit frame: Frame, area: Area, at: Spot, label: Str, ink: Rgb, is_solid: Bool = false) {
  style = Style {
    color: ink.color(),
    background: palette.night.color(),
    bold: true,
    reverse: is_solid,
  }

  row = at.y * area.rows / land.height
  frame.put(area.left + at.x - label.char_count() / 2, area.top + row, label, style)
}
