// These tests run the real main on a fake terminal. Time is simulated, so waiting takes no time.
import colors { ColorSupport }
import sockets { FakeSignals }
import system { FakeEnv, FakeLog, FakeStdin, FakeStdout }
import unix { FakeTerminal }
import extra/tui
import ./calendar { Season }
import ./game { Action, Game }
import ./journey
import ./land
import ./palette { Rgb }
import ./screen { Character, Screen, cells, locate, text_of }
import ./spot { Spot }
import ./xterm

with Env = FakeEnv.new(),
  Log = FakeLog.new(),
  Signals = FakeSignals.new(),
  Stdin = FakeStdin { input: [], stays_open: true },
  Stdout, Console = FakeStdout.new(),
  Terminal = FakeTerminal.new()

test "q quits, and the terminal is put back" {
  // If the q were lost, the program would rightly keep running.
  run_as_written()
  Stdin.after(1s, "j")
  Stdin.after(2s, "qq")
  expect main() == 0 and Terminal.mode is :normal
  expect Stdout.out.contains("Spring")
}

test "Ctrl-C isn't a success" {
  run_as_written()
  Stdin.after(1s, "\x03")
  expect main() == 130
}

test "the terminal is put back after SIGTERM" {
  run_as_written()  // If the signal were lost, the program would rightly keep running.
  Signals.after(1s, :term)
  _ = main()
  expect Terminal.mode is :normal and Signals.exit_signal == :term
}

test "it says so if there's no terminal" {
  Terminal.attached = false
  expect main() == 1 and Log.lines.any(line => line.contains("can't use the terminal"))
}

test "a seed that isn't a number from 0 to 2^32 - 1 is refused" {
  Env.arguments = ["--seed", each("fern", "-1", "4294967296")]
  expect main() == 2
}

// Closes the guide and types these keys. Returns what the terminal shows once a call has spread.
fn screen_after(seed: u32, keys: Str, support: ColorSupport = :no_color) -> Screen {
  run_as_written()
  Env.arguments = ["--seed", "{seed}"]
  Env.vars = Map.of_pairs([("TERM", if support is :ansi16 { "xterm" } else { "xterm-256color" })])
  if support is :no_color { Env.vars["NO_COLOR"] = "1" }
  if support is :true_color { Env.vars["COLORTERM"] = "truecolor" }
  Stdout.out = []
  Stdin.after(1s, "x{keys}")
  Stdin.after(4s, "\x03")
  expect main() == 130

  // The screen is wiped as the program leaves it.
  var pane = tui.Pane.new(Terminal.columns, Terminal.rows, 0)
  _ = pane.push(Stdout.out.cut_bytes("\x1b[?1049l").0)
  cells(pane.frame(0))
}

test "without color, the close-up sets apart what her call reached, until she rests" {
  called = screen_after(7, " ")
  expect text_of(called[12]).contains("Amma") and text_of(called[12]).contains("9 S")
  (x, y) = locate(called, "@)")
  expect [(-2, 0), (2, 0), (0, -1), (0, 1)].all(((dx, dy)) => called[y + dy][x + dx].style.reverse)
  corner = called[19][47]
  expect corner.mark == '♠' and not corner.style.reverse
  expect screen_after(7, " .").all(row => row.all(each => not each.style.reverse))
}

test "without color, the whole map sets apart what her call reached" {
  screen = screen_after(7, " m")
  (x, y) = locate(screen, "@")
  expect screen[y + 1][x].style.reverse
  for label in ["Cora?", "Fenn?", "▼ pass ▼"] {
    (column, row) = locate(screen, label)
    expect [column - 1, column + label.char_count()].all(at => not screen[row][at].style.reverse)
  }
}

test "without color, the whole map shows her clearing in the woods, and both rivers" {
  screen = screen_after(7, " m")
  (x, y) = locate(screen, "@")
  (clearing, woods) = (screen[y][x + 1].mark, screen[y - 3][x].mark)
  expect clearing != woods and screen[y][x - 1].mark == clearing and screen[y][x + 8].mark == woods

  // A ford is written over its river.
  for row in screen[1..=20] {
    expect [row[..40], row[40..]].all(half => half.count(each => each.mark is '~' | '=') >= 3)
  }
}

test "in color, neither view shows a call in reverse, and the whole map has its half blocks" {
  expect screen_after(7, " ", :ansi256).all(row => row.all(each => not each.style.reverse))
  chart = screen_after(7, " m", :ansi256).flat_map(row => copy row)
  expect text_of(chart.filter(each => each.style.reverse)) == "@"
  expect text_of(chart).contains("▀") and not text_of(chart).contains("♣")
}

test "the close-up marks the way that she came, with color or without, until she eats" {
  support = each(ColorSupport.ansi256, :no_color)
  screen = screen_after(7, " gf", support)
  (x, y) = locate(screen, "@)")
  expect text_of(screen[y][x..x + 16]) == "@)::::::ψψ::::::"
  expect screen[1..y].all(row => text_of(row[x + 14..x + 16]) == "::")
  expect screen_after(7, " gfe", support).all(row => not text_of(row).contains("::"))
}

test "without color, a journey's call shows its light only if it was her last turn" {
  (keys, is_lit) = each(("ww.g2m", true), ("g2m", false))
  screen = screen_after(13, keys)
  (x, y) = locate(screen, "@")
  expect screen[y - 1][x].style.reverse == is_lit
}

test "Esc closes the list, even with a key close behind it" {
  screen = screen_after(7, "g\x1bw")
  expect screen.any(row => text_of(row).contains("You wait for 24 hours."))
}

table Move | key: Str | action: Action {
  north    | "k"      | :walk(:north)
  east     | "l"      | :walk(:east)
  south    | "j"      | :walk(:south)
  west     | "h"      | :walk(:west)
  call     | " "      | :call
  eat      | "e"      | :eat
  ask      | "f"      | :ask_along
  rest     | "."      | :rest
}

// Makes each move a few times, and then calls. Returns the keys, and the game that they lead to.
fn wander_and_call(seed: u32, moves: [(Move, u8)]) -> (Text, Game) {
  var keys = Text(), game = Game.new(seed)
  for (move, times) in moves.first_items(6) + [(Move.call, u8(0))] {
    for _ in 0..=times % 8 {
      keys.add(move.key)
      game.play(move.action)
    }
  }

  (keys, game)
}

fn is_reached(game: Game, at: Spot) -> Bool { game.land.call_reaches(game.spot, at, game.voice()) }

test "without color, the close-up reads the same, and sets apart just what a call reached" (
  seed: u32,
  moves: List<(Move, u8)>,
) {
  set_time_limit(120s)
  (keys, game) = wander_and_call(seed, moves)
  screen = screen_after(seed, keys)
  expect screen.map(row => text_of(row))
    == screen_after(seed, keys, :ansi256).map(row => text_of(row))
  (x, y) = locate(screen, "@)")

  // The log never takes any of these rows.
  for row in 1..=16 {
    for column in 0..48 {
      at = Spot { x: game.spot.x + column / 2 - x / 2, y: game.spot.y + row - y }
      shown = screen[row][column]
      is_someone = at == game.spot or shown.mark is 'A'..='Z' | 'a'..='z'
      expect shown.style.reverse == (is_reached(game, at) and not is_someone)
    }
  }
}

test "without color, the whole map shows each terrain, and just what a call reached" (
  seed: u32,
  moves: List<(Move, u8)>,
) {
  set_time_limit(120s)

  // This leaves the plain its full height under any log.
  Terminal.rows = 30
  (keys, game) = wander_and_call(seed, moves)
  screen = screen_after(seed, "{keys}m")
  (x, y) = locate(screen, "@")
  var looks = Set<(land.Terrain, Char)>()
  for row in 0..land.height / 2 {
    for column in 0..land.width {
      shown = screen[y - game.spot.y / 2 + row][x - game.spot.x + column]
      is_label = shown.style.bold
      if is_label { continue }
      (upper, lower) = (Spot { x: column, y: 2 * row }, Spot { x: column, y: 2 * row + 1 })
      expect shown.style.reverse == (is_reached(game, upper) or is_reached(game, lower))
      if game.land.at(upper) == game.land.at(lower) {
        _ = looks.add((game.land.at(upper), shown.mark))
      }
    }
  }

  expect looks.all(a => looks.all(b => (a.0 == b.0) == (a.1 == b.1)))
}

const color_terminals = [ColorSupport.ansi16, :ansi256, :true_color]

// Returns the characters that have too little contrast.
fn hard_to_read(characters: [Character]) -> Text {
  text_of(characters.filter(each => each.mark != ' ' and not xterm.is_readable(each.style)))
}

test "the guide, the log, the panel and the list can be read on white and on black" {
  support = each(color_terminals)
  expect hard_to_read(screen_after(1, "?", support).join([])) == ""

  hungry = screen_after(1, "www", support)
  expect locate(hungry, "Your belly rumbles.").1 >= 20 and hard_to_read(hungry[20..].join([])) == ""
  expect hard_to_read(hungry[5..20].flat_map(row => copy row[49..])) == ""

  list = screen_after(1, "wwwg", support)
  (x, y) = locate(list, "empties your belly")
  expect hard_to_read(list[y][x..x + 18]) == ""
}

// Checks all that these keys leave on the screen, but for a map and the portrait.
fn check_contrast(seed: u32, keys: Str, support: ColorSupport) {
  screen = screen_after(seed, keys, support)
  is_guide = text_of(screen[0]).contains("A VOICE")
  map_width = if is_guide { 0 } else if keys.contains("m") { 80 } else { 48 }
  for y, row in screen {
    var outside = List<Character>()
    for x, each in row {
      is_map = 1 <= y <= 20 and x < map_width and each.style.background is not :usual
      is_portrait = 1 <= y <= 4 and each.mark is '▄' | '▀' | '█'
      if not is_map and not is_portrait { outside.push(each) }
    }

    expect hard_to_read(outside) == ""
  }
}

table Page  | keys: Str {
  close_up  | ""
  whole_map | "m"
  list      | "g"
  guide     | "?"
}

test "whatever she does, all but the maps and the portrait can be read on white and on black" (
  seed: u32,
  moves: List<(Move, u8)>,
  page: Page,
  terminal: u8,
) {
  set_time_limit(120s)
  (keys, _) = wander_and_call(seed, moves)
  check_contrast(seed, keys + page.keys, color_terminals[terminal % 3])
}

// The meals take the herd's names through each of their colors.
test "so can each dialog, the advice on a meal, and a herd that's forgetting her" {
  set_time_limit(120s)
  keys = each("q", "wwwg", ".".repeat(168), "ge", "gewe".repeat(each(12, 20, 24, 38)) + "ge")
  check_contrast(1, keys, each(color_terminals))
}

test "plain news, good news, a warning and bad news each look different" {
  (support, terminal) = (each(color_terminals), each(xterm.white, xterm.black))
  looks = [
    ("e", "There's nothing to eat"),
    ("", "You stand in the broken shell"),
    ("www", "Your belly rumbles"),
    ("wwww", "You're starving"),
  ].map(((keys, told)) => {
    screen = screen_after(1, keys, support)
    (x, y) = locate(screen, told)
    xterm.ink_and_paper(screen[y][x].style, terminal)
  })

  expect looks.all(look => looks.count(other => other == look) == 1)
}

// Returns floodplain 1 after `gewe` has been typed this many times.
fn grazed(times: Size) -> Game {
  var game = Game.new(1)
  for _ in 0..times {
    _ = journey.go(edit game, :food(:ferns))
    game.play(:eat)
    _ = journey.wait(edit game)
    game.play(:eat)
  }

  game
}

// Returns each cell in these rows of the close-up, with its two characters.
fn window(screen: Screen, game: Game, rows: Size) -> List<(Spot, List<Character>)> {
  (x, y) = locate(screen, "@)")
  List.filled_by(24 * rows, index => {
    (column, row) = (2 * (index % 24), 1 + index / 24)
    at = Spot { x: game.spot.x + (column - x) / 2, y: game.spot.y + row - y }
    (at, copy screen[row][column..column + 2])
  })
}

// Returns the marks that stand out from their background.
fn legible(characters: [Character]) -> Text {
  text_of(characters.filter(each => each.mark != ' ' and xterm.is_readable(each.style)))
}

test "with 16 colors, the rivers and the woods can be seen in the rains" {
  var game = grazed(12)
  _ = journey.go(edit game, :pass)
  keys = "gewe".repeat(12) + "gp"
  shown = window(screen_after(1, keys, :ansi16), game, rows: 19)
  expect game.season() is :rains and shown.count(((_, cell)) => legible(cell).contains("~")) == 55
  for (at, cell) in shown {
    expect legible(cell).contains("~") == not game.land.is_dry(at)
    if game.land.at(at) is :woods { expect legible(cell) != "" }
  }

  for row in screen_after(1, "{keys}m", :ansi16)[1..=20] {
    expect [row[..40], row[40..]].all(half => legible(half).contains("~~"))
  }
}

fn paper(character: Character) -> Rgb { xterm.ink_and_paper(character.style, xterm.black).1 }

test "with 16 colors, both maps set apart what her call reached, until she rests" {
  set_time_limit(120s)
  (times, reached) = each((12, 449), (24, 453), (38, 455))
  (game, keys) = (grazed(times), "gewe".repeat(times))
  before = window(screen_after(1, keys, :ansi16), game, rows: 19)
  called = window(screen_after(1, "{keys} ", :ansi16), game, rows: 19)
  dark = Set.of(before.filter(((at, _)) => at != game.spot).map(((_, cell)) => paper(cell[0])))
  lit = called.filter(((at, cell)) => at != game.spot and not dark.has(paper(cell[0])))
  expect lit.size == reached and lit.all(((at, _)) => is_reached(game, at))
  expect lit.all(((_, cell)) => legible(cell) == text_of(cell).trim())

  (chart, plain) = (screen_after(1, "{keys} m", :ansi16), screen_after(1, "{keys} m"))
  for y in 1..=19 {
    for x in 4..76 {
      expect dark.has(paper(chart[y][x])) != plain[y][x].style.reverse
    }
  }

  rested = screen_after(1, "{keys} m.", :ansi16)
  expect rested[1..=19].all(
    row => row[4..76].all(each => each.mark == '@' or dark.has(paper(each)))
  )
}

// The tests above compare the maps without color with the game.
fn check_sixteen_colors(seed: u32, keys: Str) {
  (screen, plain) = (screen_after(seed, keys, :ansi16), screen_after(seed, keys))
  var lit = Set<Rgb>(), unlit = Set<Rgb>()
  for y in 1..=20 {
    for x, each in screen[y] {
      is_map = each.style.background is not :usual
      if not is_map { continue }
      expect each.mark == plain[y][x].mark and hard_to_read([each]) == ""
      _ = if plain[y][x].style.reverse { lit.add(paper(each)) } else { unlit.add(paper(each)) }
    }
  }

  expect not unlit.is_empty() and not lit.has_any(unlit)
}

test "with 16 colors, either map reads as it does without color, and sets the same apart" (
  seed: u32,
  season: Season,
  moves: List<(Move, u8)>,
  has_tracks: Bool,
  is_whole_map: Bool,
) {
  set_time_limit(120s)

  // These meals take her into that season, on most floodplains.
  var keys = "gewe".repeat(13 * Int(season)) + wander_and_call(seed, moves).0
  if has_tracks { keys += "gp" }
  if is_whole_map { keys += "m" }
  check_sixteen_colors(seed, keys)
}

test "with 16 colors, the woods' marks can be read in spring too" {
  check_sixteen_colors(0, each(" ", " m"))
}
