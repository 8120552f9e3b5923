// Draws the floodplain around her. A cell is two columns wide, so that it looks square.
import colors { ColorSupport }
import extra/tui { Frame, Style }
import ./game { Game }
import ./land
import ./palette { Flat, Hue, Shaded }
import ./relative { Relative }
import ./signs { Sign }
import ./spot { Spot }

// A cell, with its colors for each way of drawing a map.
data Tile { glyphs: Text, shaded: Shaded, flat: Flat, is_bold: Bool = false }

// `ripple` is how far the sound of her last call has spread, in cells. `tracks` is the ground that
// she has just crossed on a journey.
pub fn draw(
  edit frame: Frame,
  game: Game,
  ripple: Size,
  support: ColorSupport,
  tracks: [Spot] = [],
) {
  (across, down) = (frame.columns / 2, frame.rows)
  if across == 0 or down == 0 { return }
  left = first_shown(game.spot.x, across, land.width)
  top = first_shown(game.spot.y, down, land.height)
  for row in 0..down {
    for column in 0..across {
      here = Spot { x: left + column, y: top + row }
      if land.is_inside(here) {
        put_tile(edit frame, column, row, tile_at(game, here, ripple, tracks), support)
      }
    }
  }

  // A relative that's beyond the window is pinned to its edge.
  for kin in game.herd {
    mark = kin.mark else continue
    (column, row) = (mark.x - left, mark.y - top)
    if 0 <= column < across and 0 <= row < down { continue }
    tile = rumored(kin, game)
    put_tile(edit frame, column.clamp(0, across - 1), row.clamp(0, down - 1), tile, support)
  }
}

fn put_tile(edit frame: Frame, column: Int, row: Int, tile: Tile, support: ColorSupport) {
  style = if palette.is_flat(support) { tile.flat.style() } else { tile.shaded.style() }
  frame.put(2 * column, row, tile.glyphs, Style { ..style, bold: tile.is_bold })
}

// Keeps her in the middle of the window, until it meets the floodplain's edge.
fn first_shown(center: Int, shown: Int, total: Int) -> Int {
  if shown >= total { (total - shown) / 2 } else { (center - shown / 2).clamp(0, total - shown) }
}

fn tile_at(game: Game, here: Spot, ripple: Size, tracks: [Spot]) -> Tile {
  if here == game.spot { return Tile { ..solid(:her), is_bold: true } }
  if game.herd.first_where(kin => kin.mark == here) is some(kin) {
    var tile = rumored(kin, game)
    if game.can_see(kin.spot) { swap(edit tile.shaded.ink, edit tile.shaded.paper) }
    return tile
  }

  var tile = ground_at(game, here, tracks)
  light = glow(game, here, ripple)
  tile.shaded.paper = tile.shaded.paper.toward(Hue.amber.bright, light)
  tile.flat.is_lit = light > 0

  food = game.forage.known_at(here) else return tile
  tile.write(signs.of_food(food))
  tile.is_bold = true
  if food is :ferns and not game.can_see(here) {
    tile.shaded.ink = tile.shaded.ink.toward(tile.shaded.paper, 50)
  }

  tile
}

// Writes a sign over the ground, and keeps its paper and its light.
fn Tile.write(edit self, sign: Sign) {
  @glyphs = sign.glyphs
  @shaded.ink = sign.ink
  @flat.ink = sign.ink
}

// A relative that she only believes is there is its letters on black. One in sight is the reverse.
fn rumored(kin: Relative, game: Game) -> Tile {
  ink = palette.of_bond(kin.notes_left(game.voice())).bright
  Tile {
    glyphs: signs.of_relative(kin.name),
    shaded: Shaded { ink, paper: palette.night },
    flat: Flat { ink },
    is_bold: true,
  }
}

fn solid(sign: Sign) -> Tile {
  Tile {
    glyphs: sign.glyphs,
    shaded: Shaded { ink: palette.night, paper: sign.ink },
    flat: Flat { ink: sign.ink },
  }
}

// Returns whether she has just called, and the call reached this cell.
pub fn is_in_earshot(game: Game, here: Spot) -> Bool {
  game.call_outcome is some(outcome) and game.land.call_reaches(game.spot, here, outcome.depth)
}

// A call spreads as bright rings, and leaves a faint light on all that it reached until her next
// turn. Returns the light on this cell, in percent.
fn glow(game: Game, here: Spot, ripple: Size) -> Int {
  behind = ripple - game.spot.distance(here)
  if behind < 0 or not is_in_earshot(game, here) { return 0 }
  match behind {
    0 => 65
    1 | 4 => 42
    else => 16
  }
}

// What's out of her sight is in shadow.
fn ground_at(game: Game, here: Spot, tracks: [Spot]) -> Tile {
  if game.is_ford(here) { return solid(:ford) }
  if here.distance(land.pass) <= 1 and here.y == land.pass.y { return solid(:pass) }

  terrain = game.land.at(here)
  Shaded { ink, paper } = palette.shaded_terrain(terrain, game.season())
  shadow = if game.can_see(here) { 0 } else { 48 }

  // The river's pattern slides south as the hours pass.
  y = if terrain is :river { here.y - game.hour } else { here.y }
  var tile = Tile {
    glyphs: signs.of_ground(terrain, (here.x * here.x * 7 + y * y * 3 + here.x * y).floor_mod(11)),
    shaded: Shaded {
      ink: ink.toward(palette.night, shadow),
      paper: paper.toward(palette.night, shadow),
    },
    flat: Flat { ink: palette.flat_terrain_ink(terrain) },
  }

  if tracks.has(here) { tile.write(:tracks) }
  tile
}
