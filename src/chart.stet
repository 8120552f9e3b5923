// Draws the whole floodplain at once. A character holds two cells, one above the other.
import extra/tui { Frame, Style }
import ./game { Game }
import ./land
import ./palette { Rgb }
import ./scene
import ./spot { Spot }

pub fn draw(edit frame: Frame, game: Game) {
  corner = Spot { x: (frame.columns - land.width) / 2, y: (frame.rows - land.height / 2) / 2 }
  for row in 0..land.height / 2 {
    for x in 0..land.width {
      (upper, lower) =
        (shade(game, Spot { x, y: 2 * row }), shade(game, Spot { x, y: 2 * row + 1 }))
      is_water = not game.land.is_dry(Spot { x, y: 2 * row }) and upper == lower

      // The ~ shows the rivers on a terminal that has no colors.
      if is_water {
        frame.put(corner.x + x, corner.y + row, "~", Style {
          color: :cyan,
          background: lower.color(),
        })
      } else {
        style = Style { color: upper.color(), background: lower.color() }
        frame.put(corner.x + x, corner.y + row, if upper == lower { " " } else { "▀" }, style)
      }
    }
  }

  for ford in game.known_fords { pin(edit frame, corner, ford.middle, "===", palette.sand) }
  pin(edit frame, corner, land.pass, "▼ pass ▼", palette.snow)
  for at, plant in game.forage.plants {
    if plant.is_known and plant.food is :fruit { pin(edit frame, corner, at, "●", palette.blossom) }
  }

  for kin in game.herd {
    bond = palette.of_bond(kin.notes_left(game.voice()))
    if kin.mark is some(mark) {
      pin(edit frame, corner, mark, kin.name.title, bond)
    } else if not kin.is_migrating {
      pin(edit frame, corner, kin.name.range, "{kin.name.title}?", bond.toward(palette.night, 35))
    }
  }

  pin(edit frame, corner, game.spot, "@", palette.gold, is_solid: true)
}

fn shade(game: Game, here: Spot) -> Rgb {
  (_, paper) = palette.of_terrain(game.land.at(here), game.season())
  if scene.is_in_earshot(game, here) { paper.toward(palette.gold, 25) } else { paper }
}

// Writes a label with its middle on this cell.
fn pin(edit frame: Frame, corner: Spot, at: Spot, label: Str, ink: Rgb, is_solid: Bool = false) {
  style = Style {
    color: ink.color(),
    background: palette.night.color(),
    bold: true,
    reverse: is_solid,
  }

  frame.put(corner.x + at.x - label.char_count() / 2, corner.y + at.y / 2, label, style)
}
