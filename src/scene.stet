// Draws the floodplain around her. A cell is two columns wide, so that it looks square.
import extra/tui { Frame, Style }
import ./game { Game }
import ./land { Terrain }
import ./palette { Rgb }
import ./spot { Spot }

data Tile { marks: Text, ink: Rgb, paper: Rgb, is_bold: Bool = false }

pub fn draw(edit frame: Frame, game: Game) {
  (across, down) = (frame.columns / 2, frame.rows)
  left = first_shown(game.spot.x, across, land.width)
  top = first_shown(game.spot.y, down, land.height)
  for row in 0..down {
    for column in 0..across {
      here = Spot { x: left + column, y: top + row }
      if not land.is_inside(here) { continue }
      tile = tile_at(game, here)
      style = Style { color: tile.ink.color(), background: tile.paper.color(), bold: tile.is_bold }
      frame.put(2 * column, row, tile.marks, style)
    }
  }
}

// Keeps her in the middle of the window, until it meets the floodplain's edge.
fn first_shown(center: Int, shown: Int, total: Int) -> Int {
  if shown >= total { (total - shown) / 2 } else { (center - shown / 2).clamp(0, total - shown) }
}

fn tile_at(game: Game, here: Spot) -> Tile {
  ground = ground_at(game, here)
  if here == game.spot {
    return Tile { marks: "@)", ink: palette.night, paper: palette.gold, is_bold: true }
  }

  if relative_at(game, here, ground) is some(tile) { return tile }
  match game.forage.known_at(here) {
    some(:ferns) => Tile { ..ground, marks: "ψψ", ink: palette.sprout, is_bold: true }
    some(:fruit) => Tile { ..ground, marks: "●●", ink: palette.blossom, is_bold: true }
    none => ground
  }
}

// One that's in sight is a solid tile, and one that she only believes is there is just its letters.
fn relative_at(game: Game, here: Spot, ground: Tile) -> Tile? {
  kin = try game.herd.first_where(each => each.mark == here)
  (marks, bond) = (kin.name.title[..2], palette.of_bond(kin.notes_left(game.voice())))
  if game.can_see(kin.spot) {
    Tile { marks, ink: palette.night, paper: bond, is_bold: true }
  } else {
    Tile { marks, ink: bond, paper: ground.paper.toward(palette.night, 60), is_bold: true }
  }
}

// What's out of her sight is in shadow.
fn ground_at(game: Game, here: Spot) -> Tile {
  terrain = game.land.at(here)
  (ink, paper) = palette.of_terrain(terrain, game.season())
  shadow = if game.can_see(here) { 0 } else { 48 }

  // The river's pattern slides south as the hours pass.
  y = if terrain is :river { here.y - game.hour } else { here.y }
  Tile {
    marks: terrain_marks(terrain, (here.x * here.x * 7 + y * y * 3 + here.x * y).floor_mod(11)),
    ink: ink.toward(palette.night, shadow),
    paper: paper.toward(palette.night, shadow),
  }
}

// `grain` varies from cell to cell, so that the ground doesn't look ruled.
table terrain_marks(terrain: Terrain, grain: Int) -> Str {
  :meadow  | 1     => ". "
  :meadow  | 5     => " ,"
  :meadow  | _     => "  "
  :woods   | 0..=4 => "♣ "
  :woods   | _     => " ♣"
  :thicket | _     => "♠♠"
  :river   | 0..=3 => "~~"
  :river   | _     => "~ "
}
