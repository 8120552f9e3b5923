// Compares the map of the whole plain with the game, cell by cell.
import ./game { lit_and_dark }
import ./land { every_spot }
import ./player { played_to }
import ./screen { Character, Screen, painted }

fn whole_map(game: Game, support: ColorSupport = :true_color, rows: Size = 20) -> Screen {
  painted(land.width, rows, (edit frame) => draw(edit frame, game, support))
}

test "the map of the whole plain shows the fruit, fords and relatives that she knows of" {
  game = played_to(each(3, 100, 400, 700))
  shown = whole_map(game)
  for upper in every_spot().filter(at => at.y % 2 == 0) {
    (glyph, cells) = (shown[upper.y / 2][upper.x].glyph, [upper, upper.next(:south)])
    has_fruit = cells.any(at => game.forage.known_at(at) == :fruit)
    has_ford = cells.any(at => game.is_ford(at))

    // A name, or her own sign, may be written over them.
    is_covered = glyph is 'A'..='Z' | 'a'..='z' | '?' | '@'
    expect if glyph == '●' { has_fruit } else { not has_fruit or is_covered }
    expect if glyph == '=' { has_ford } else { not has_ford or is_covered }
    expect (glyph == '@') == cells.has(game.spot)
    if glyph is 'A'..='Z' {
      kin = game.herd.first_where(each => each.name.title.starts_with("{glyph}"))
        else panic("a name")
      believed = kin.mark else kin.name.range
      expect cells.has(Spot { x: believed.x - 2, y: believed.y })
    }
  }
}

// Returns the color of the upper or lower half of a character. Open water is all background.
fn half(character: Character, y: Int) -> tui.Color {
  is_ink = y % 2 == 0 and character.glyph != '~'
  if is_ink { character.style.color } else { character.style.background }
}

// The season turns during a call at hour 239 or 479, which mustn't widen its light.
test "the map of the whole plain lights just the cells that her call reached" {
  game = played_to(each(0, 239, 479, 700))
  (lit, dark) = lit_and_dark(game)
  (with_light, without) = (whole_map(lit), whole_map(dark))
  for at in every_spot() {
    (now, before) = (with_light[at.y / 2][at.x], without[at.y / 2][at.x])
    is_label = before.style.bold
    if not is_label {
      expect (half(now, at.y) != half(before, at.y))
        == game.land.call_reaches(game.spot, at, game.voice())
    }
  }
}

// A crowded log may leave the map only 13 of its 20 rows.
test "without color, the whole map keeps its labels, its rivers and a call's light, at any height" {
  (game, rows) = (played_to(each(0, 239, 700)), each(13, 19, 20))
  (lit, dark) = lit_and_dark(game)
  in_color = whole_map(lit, :true_color, rows)
  called = whole_map(lit, :no_color, rows)
  after = whole_map(dark, :no_color, rows)
  for row in 0..rows {
    for x in 0..land.width {
      (now, later) = (called[row][x], after[row][x])
      expect now.glyph == later.glyph and later.style.reverse == (later.glyph == '@')
      is_label = in_color[row][x].style.bold
      if is_label {
        expect now.glyph == in_color[row][x].glyph and now.style.bold and not now.style.reverse
        continue
      }

      pair = [0, 1].map(down => Spot { x, y: row * land.height / rows + down })
      expect now.style.reverse
        == pair.any(at => game.land.call_reaches(game.spot, at, game.voice()))
      expect (now.glyph == '~') == pair.any(at => not game.land.is_dry(at))
      expect (now.glyph == '.') == pair.all(at => game.land.at(at) is :meadow)
    }
  }
}
