// Draws the floodplain around her. A cell is two columns wide, so that it looks square.
import colors { ColorSupport }
import extra/tui { Frame, Style }
import ./game { Game }
import ./land
import ./palette { Hue, Rgb }
import ./relative { Relative }
import ./signs { Sign }
import ./spot { Spot }

// Without shades, its marks are in `flat_ink` on black.
data Tile {
  marks: Text,
  ink: Rgb,
  paper: Rgb,
  flat_ink: Rgb,
  is_bold: Bool = false,
  is_lit: Bool = false,
}

// `ripple` is how far the sound of her last call has spread, in cells. `tracks` is the ground that
// she has just crossed on a journey.
pub fn draw(
  edit frame: Frame,
  game: Game,
  ripple: Size,
  support: ColorSupport,
  tracks: [Spot] = [],
) {
  (across, down) = (frame.columns / 2, frame.rows)
  if across == 0 or down == 0 { return }
  left = first_shown(game.spot.x, across, land.width)
  top = first_shown(game.spot.y, down, land.height)
  for row in 0..down {
    for column in 0..across {
      here = Spot { x: left + column, y: top + row }
      if land.is_inside(here) {
        put_tile(edit frame, column, row, tile_at(game, here, ripple, tracks), support)
      }
    }
  }

  // A relative that's beyond the window is pinned to its edge.
  for kin in game.herd {
    mark = kin.mark else continue
    (column, row) = (mark.x - left, mark.y - top)
    if 0 <= column < across and 0 <= row < down { continue }
    tile = rumored(kin, game)
    put_tile(edit frame, column.clamp(0, across - 1), row.clamp(0, down - 1), tile, support)
  }
}

// Without shades, the light of a call is reverse video.
fn put_tile(edit frame: Frame, column: Int, row: Int, tile: Tile, support: ColorSupport) {
  style = if palette.has_shades(support) {
    Style { color: tile.ink.color(), background: tile.paper.color() }
  } else {
    Style { ..palette.on_night(tile.flat_ink), reverse: tile.is_lit }
  }

  frame.put(2 * column, row, tile.marks, Style { ..style, bold: tile.is_bold })
}

// Keeps her in the middle of the window, until it meets the floodplain's edge.
fn first_shown(center: Int, shown: Int, total: Int) -> Int {
  if shown >= total { (total - shown) / 2 } else { (center - shown / 2).clamp(0, total - shown) }
}

fn tile_at(game: Game, here: Spot, ripple: Size, tracks: [Spot]) -> Tile {
  if here == game.spot { return Tile { ..solid(:her), is_bold: true } }

  if game.herd.first_where(kin => kin.mark == here) is some(kin) {
    tile = rumored(kin, game)
    return if game.can_see(kin.spot) {
      Tile { ..tile, ink: tile.paper, paper: tile.ink }
    } else {
      tile
    }
  }

  (unlit, light) = (ground_at(game, here, tracks), glow(game, here, ripple))
  ground = Tile { ..unlit, paper: unlit.paper.toward(Hue.amber.bright, light), is_lit: light > 0 }
  food = game.forage.known_at(here) else return ground
  sign = signs.of_food(food)
  is_faded = food is :ferns and not game.can_see(here)
  Tile {
    ..ground,
    marks: sign.glyphs,
    ink: if is_faded { sign.ink.toward(ground.paper, 50) } else { sign.ink },
    flat_ink: sign.ink,
    is_bold: true,
  }
}

// A relative that she only believes is there is its letters on black. One in sight is the reverse.
fn rumored(kin: Relative, game: Game) -> Tile {
  ink = palette.of_bond(kin.notes_left(game.voice())).bright
  Tile {
    marks: signs.of_relative(kin.name),
    ink,
    paper: palette.night,
    flat_ink: ink,
    is_bold: true,
  }
}

fn solid(sign: Sign) -> Tile {
  Tile { marks: sign.glyphs, ink: palette.night, paper: sign.ink, flat_ink: sign.ink }
}

// Returns whether she has just called, and the call reached this cell.
pub fn is_in_earshot(game: Game, here: Spot) -> Bool {
  game.call_outcome is some(outcome) and game.land.call_reaches(game.spot, here, outcome.depth)
}

// A call spreads as bright rings, and leaves a faint light on all that it reached until her next
// turn. Returns the light on this cell, in percent.
fn glow(game: Game, here: Spot, ripple: Size) -> Int {
  behind = ripple - game.spot.distance(here)
  if behind < 0 or not is_in_earshot(game, here) { return 0 }
  match behind {
    0 => 65
    1 | 4 => 42
    else => 16
  }
}

// What's out of her sight is in shadow.
fn ground_at(game: Game, here: Spot, tracks: [Spot]) -> Tile {
  if game.is_ford(here) { return solid(:ford) }
  if here.distance(land.pass) <= 1 and here.y == land.pass.y { return solid(:pass) }

  terrain = game.land.at(here)
  (ink, paper) = palette.of_terrain(terrain, game.season())
  shadow = if game.can_see(here) { 0 } else { 48 }

  // The river's pattern slides south as the hours pass.
  y = if terrain is :river { here.y - game.hour } else { here.y }
  bare = Tile {
    marks: signs.of_ground(terrain, (here.x * here.x * 7 + y * y * 3 + here.x * y).floor_mod(11)),
    ink: ink.toward(palette.night, shadow),
    paper: paper.toward(palette.night, shadow),
    flat_ink: palette.of_flat_terrain(terrain),
  }

  if not tracks.has(here) { return bare }
  Tile { ..bare, marks: Sign.tracks.glyphs, ink: Sign.tracks.ink, flat_ink: Sign.tracks.ink }
}
