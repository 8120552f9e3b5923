// With NO_COLOR, the maps have to show all that they do in color.
import colors { ColorSupport }
import ./land
import ./main { Move, is_reached, screen_after, wander_and_call }
import ./screen { locate, text_of }
import ./spot { Spot }

with main

// ## The close-up

test "without color, the close-up sets apart what her call reached, until she rests" {
  called = screen_after(7, " ")
  expect text_of(called[12]).contains("Amma") and text_of(called[12]).contains("9 S")
  (x, y) = locate(called, "@)")
  expect [(-2, 0), (2, 0), (0, -1), (0, 1)].all(((dx, dy)) => called[y + dy][x + dx].style.reverse)
  corner = called[19][47]
  expect corner.glyph == '♠' and not corner.style.reverse
  expect screen_after(7, " .").all(row => row.all(each => not each.style.reverse))
}

test "without color, the close-up reads the same, and sets apart just what a call reached" (
  seed: u32,
  moves: List<(Move, u8)>,
) {
  set_time_limit(120s)
  (keys, game) = wander_and_call(seed, moves)
  screen = screen_after(seed, keys)
  expect screen.map(row => text_of(row))
    == screen_after(seed, keys, :ansi256).map(row => text_of(row))
  (x, y) = locate(screen, "@)")

  // The log never takes any of these rows.
  for row in 1..=16 {
    for column in 0..48 {
      at = Spot { x: game.spot.x + column / 2 - x / 2, y: game.spot.y + row - y }
      shown = screen[row][column]
      is_someone = at == game.spot or shown.glyph is 'A'..='Z' | 'a'..='z'
      expect shown.style.reverse == (is_reached(game, at) and not is_someone)
    }
  }
}

test "the close-up marks the way that she came, with color or without, until she eats" {
  support = each(ColorSupport.ansi256, :no_color)
  screen = screen_after(7, " gf", support)
  (x, y) = locate(screen, "@)")
  expect text_of(screen[y][x..x + 16]) == "@)::::::ψψ::::::"
  expect screen[1..y].all(row => text_of(row[x + 14..x + 16]) == "::")
  expect screen_after(7, " gfe", support).all(row => not text_of(row).contains("::"))
}

// ## The whole map

test "without color, the whole map sets apart what her call reached" {
  screen = screen_after(7, " m")
  (x, y) = locate(screen, "@")
  expect screen[y + 1][x].style.reverse
  for label in ["Cora?", "Fenn?", "▼ pass ▼"] {
    (column, row) = locate(screen, label)
    expect [column - 1, column + label.char_count()].all(at => not screen[row][at].style.reverse)
  }
}

test "without color, the whole map shows her clearing in the woods, and both rivers" {
  screen = screen_after(7, " m")
  (x, y) = locate(screen, "@")
  (clearing, woods) = (screen[y][x + 1].glyph, screen[y - 3][x].glyph)
  expect clearing != woods
    and screen[y][x - 1].glyph == clearing
    and screen[y][x + 8].glyph == woods

  // A ford is written over its river.
  for row in screen[1..=20] {
    expect [row[..40], row[40..]].all(half => half.count(each => each.glyph is '~' | '=') >= 3)
  }
}

test "without color, the whole map shows each terrain, and just what a call reached" (
  seed: u32,
  moves: List<(Move, u8)>,
) {
  set_time_limit(120s)

  // This leaves the plain its full height under any log.
  Terminal.rows = 30
  (keys, game) = wander_and_call(seed, moves)
  screen = screen_after(seed, "{keys}m")
  (x, y) = locate(screen, "@")
  var looks = Set<(land.Terrain, Char)>()
  for row in 0..land.height / 2 {
    for column in 0..land.width {
      shown = screen[y - game.spot.y / 2 + row][x - game.spot.x + column]
      is_label = shown.style.bold
      if is_label { continue }
      (upper, lower) = (Spot { x: column, y: 2 * row }, Spot { x: column, y: 2 * row + 1 })
      expect shown.style.reverse == (is_reached(game, upper) or is_reached(game, lower))
      if game.land.at(upper) == game.land.at(lower) {
        _ = looks.add((game.land.at(upper), shown.glyph))
      }
    }
  }

  expect looks.all(a => looks.all(b => (a.0 == b.0) == (a.1 == b.1)))
}

test "without color, a journey's call shows its light only if it was her last turn" {
  (keys, is_lit) = each(("ww.g2m", true), ("g2m", false))
  screen = screen_after(13, keys)
  (x, y) = locate(screen, "@")
  expect screen[y - 1][x].style.reverse == is_lit
}

// ## The same screens in color

test "in color, neither view shows a call in reverse, and the whole map has its half blocks" {
  expect screen_after(7, " ", :ansi256).all(row => row.all(each => not each.style.reverse))
  chart = screen_after(7, " m", :ansi256).flat_map(row => copy row)
  expect text_of(chart.filter(each => each.style.reverse)) == "@"
  expect text_of(chart).contains("▀") and not text_of(chart).contains("♣")
}
