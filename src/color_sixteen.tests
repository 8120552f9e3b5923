// With 16 colors, the maps have to show all that they do without color.
import ./calendar { Season }
import ./game { Game }
import ./journey
import ./main { Move, is_reached, screen_after, wander_and_call }
import ./palette { Rgb }
import ./screen { Character, Screen, locate, text_of }
import ./spot { Spot }
import ./xterm { hard_to_read }

with main

// Returns floodplain 1 after `gewe` has been typed this many times.
fn grazed(times: Size) -> Game {
  var game = Game.new(1)
  for _ in 0..times {
    _ = journey.go(edit game, :food(:ferns))
    game.play(:eat)
    _ = journey.wait(edit game)
    game.play(:eat)
  }

  game
}

// Returns each cell in these rows of the close-up, with its two characters.
fn window(screen: Screen, game: Game, rows: Size) -> List<(Spot, List<Character>)> {
  (x, y) = locate(screen, "@)")
  List.filled_by(24 * rows, index => {
    (column, row) = (2 * (index % 24), 1 + index / 24)
    at = Spot { x: game.spot.x + (column - x) / 2, y: game.spot.y + row - y }
    (at, copy screen[row][column..column + 2])
  })
}

// Returns the glyphs that stand out from their background.
fn legible(characters: [Character]) -> Text {
  text_of(characters.filter(each => each.glyph != ' ' and xterm.is_readable(each.style)))
}

fn paper(character: Character) -> Rgb { xterm.ink_and_paper(character.style, xterm.black).1 }

test "with 16 colors, the rivers and the woods can be seen in the rains" {
  var game = grazed(12)
  _ = journey.go(edit game, :pass)
  keys = "gewe".repeat(12) + "gp"
  shown = window(screen_after(1, keys, :ansi16), game, rows: 19)
  expect game.season() is :rains and shown.count(((_, cell)) => legible(cell).contains("~")) == 55
  for (at, cell) in shown {
    expect legible(cell).contains("~") == not game.land.is_dry(at)
    if game.land.at(at) is :woods { expect legible(cell) != "" }
  }

  for row in screen_after(1, "{keys}m", :ansi16)[1..=20] {
    expect [row[..40], row[40..]].all(half => legible(half).contains("~~"))
  }
}

test "with 16 colors, both maps set apart what her call reached, until she rests" {
  set_time_limit(120s)
  (times, reached) = each((12, 449), (24, 453), (38, 455))
  (game, keys) = (grazed(times), "gewe".repeat(times))
  before = window(screen_after(1, keys, :ansi16), game, rows: 19)
  called = window(screen_after(1, "{keys} ", :ansi16), game, rows: 19)
  dark = Set.of(before.filter(((at, _)) => at != game.spot).map(((_, cell)) => paper(cell[0])))
  lit = called.filter(((at, cell)) => at != game.spot and not dark.has(paper(cell[0])))
  expect lit.size == reached and lit.all(((at, _)) => is_reached(game, at))
  expect lit.all(((_, cell)) => legible(cell) == text_of(cell).trim())

  (chart, plain) = (screen_after(1, "{keys} m", :ansi16), screen_after(1, "{keys} m"))
  for y in 1..=19 {
    for x in 4..76 {
      expect dark.has(paper(chart[y][x])) != plain[y][x].style.reverse
    }
  }

  rested = screen_after(1, "{keys} m.", :ansi16)
  expect rested[1..=19].all(
    row => row[4..76].all(each => each.glyph == '@' or dark.has(paper(each)))
  )
}

// color_none.tests compares the maps without color with the game.
fn check_sixteen_colors(seed: u32, keys: Str) {
  (screen, plain) = (screen_after(seed, keys, :ansi16), screen_after(seed, keys))
  var lit = Set<Rgb>(), unlit = Set<Rgb>()
  for y in 1..=20 {
    for x, each in screen[y] {
      is_map = each.style.background is not :usual
      if not is_map { continue }
      expect each.glyph == plain[y][x].glyph and hard_to_read([each]) == ""
      _ = if plain[y][x].style.reverse { lit.add(paper(each)) } else { unlit.add(paper(each)) }
    }
  }

  expect not unlit.is_empty() and not lit.has_any(unlit)
}

test "with 16 colors, either map reads as it does without color, and sets the same apart" (
  seed: u32,
  season: Season,
  moves: List<(Move, u8)>,
  has_tracks: Bool,
  is_whole_map: Bool,
) {
  set_time_limit(120s)

  // These meals take her into that season, on most floodplains.
  var keys = "gewe".repeat(13 * Int(season)) + wander_and_call(seed, moves).0
  if has_tracks { keys += "gp" }
  if is_whole_map { keys += "m" }
  check_sixteen_colors(seed, keys)
}

test "with 16 colors, the woods' glyphs can be read in spring too" {
  check_sixteen_colors(0, each(" ", " m"))
}
