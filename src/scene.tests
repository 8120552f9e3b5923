// Compares the close-up with the game, cell by cell.
import ./game { lit_and_dark }
import ./land { every_spot }
import ./player { played_to }
import ./screen { Screen, painted }

// The window is large enough for the whole floodplain.
fn close_up(
  game: Game,
  ripple: Size = 0,
  support: ColorSupport = :true_color,
  tracks: [Spot] = [],
) -> Screen {
  painted(
    2 * land.width,
    land.height,
    (edit frame) => draw(edit frame, game, ripple, support, tracks),
  )
}

test "the close-up shows the food, fords and relatives that she knows of, and no others" {
  game = played_to(each(3, 100, 400, 700))
  shown = close_up(game)
  for at in every_spot() {
    glyphs = "{shown[at.y][2 * at.x].glyph}{shown[at.y][2 * at.x + 1].glyph}"
    if at == game.spot {
      expect glyphs == "@)"
    } else if game.herd.first_where(kin => kin.mark == at) is some(kin) {
      expect glyphs == kin.name.title[..2]
    } else {
      expect not game.herd.any(kin => kin.name.title.starts_with(glyphs))
      expect (glyphs == "●●") == (game.forage.known_at(at) == :fruit)
      expect (glyphs == "ψψ") == (game.forage.known_at(at) == :ferns)
      expect (glyphs == "==") == game.is_ford(at)
    }
  }
}

test "tracks mark the ground that she crossed, and hide no food, ford, relative or pass" {
  (game, support) =
    (played_to(each(3, 400, 700)), each(ColorSupport.true_color, :ansi16, :no_color))
  tracks = every_spot().filter(at => at.x % 3 != 1)
  bare = close_up(game, 0, support)
  shown = close_up(game, 0, support, tracks)
  for at in every_spot() {
    (before, now) = (bare[at.y][2 * at.x].glyph, shown[at.y][2 * at.x].glyph)
    is_ground = before is ' ' | '.' | '♣' | '♠' | '~'
    expect now == if is_ground and at.x % 3 != 1 { ':' } else { before }
  }
}

// The season turns during a call at hour 239 or 479, which mustn't widen its light.
test "the close-up lights just the cells that her call reached, as far as it has spread" {
  (game, ripple) = (played_to(each(0, 239, 479, 700)), each(9, 99))
  (lit, dark) = lit_and_dark(game)
  (with_light, without) = (close_up(lit, ripple), close_up(dark, ripple))
  for at in every_spot() {
    if at == lit.spot or lit.herd.any(kin => kin.mark == at) { continue }
    expect (with_light[at.y][2 * at.x].style != without[at.y][2 * at.x].style)
      == (game.land.call_reaches(game.spot, at, game.voice()) and game.spot.distance(at) <= ripple)
  }
}

test "without color, the close-up sets apart the cells that it lights in color, ring by ring" {
  (game, ripple) = (played_to(each(0, 239, 700)), each(0, 9, 99))
  (lit, dark) = lit_and_dark(game)
  (with_light, without) = (close_up(lit, ripple), close_up(dark, ripple))
  called = close_up(lit, ripple, :no_color)
  after = close_up(dark, ripple, :no_color)
  for y in 0..land.height {
    for x in 0..2 * land.width {
      expect called[y][x].style.reverse == (with_light[y][x].style != without[y][x].style)
      expect called[y][x].glyph == after[y][x].glyph
      expect not after[y][x].style.reverse and not with_light[y][x].style.reverse
    }
  }
}
