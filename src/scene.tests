// Compares both maps with the game, cell by cell.
import ./chart
import ./player { played_to }

pub data Character { mark: Char, style: Style }
pub type Screen = List<List<Character>>

// Returns the characters by row and column.
pub fn cells(picture: Frame) -> Screen {
  var frame = Frame.new((picture.columns + 1, picture.rows))
  frame.put_frame(0, 0, picture)

  // Without this edge, `runs` would leave out the blank cells at the end of a row.
  for row in 0..picture.rows { frame.put(picture.columns, row, "|", Style {}) }
  frame.runs().map(runs => runs.flat_map(run => {
    run.text.char_list().map(mark => Character { mark, style: run.style })
  }))
}

fn painted(columns: Size, rows: Size, paint: fn(edit Frame)) -> Screen {
  var picture = Frame.new((columns, rows))
  paint(edit picture)
  cells(picture)
}

// Returns the style of each character, by row and column.
fn styles(columns: Size, rows: Size, paint: fn(edit Frame)) -> List<List<Style>> {
  painted(columns, rows, paint).map(row => row.map(each => each.style))
}

fn close_up(game: Game, ripple: Size) -> List<List<Style>> {
  styles(2 * land.width, land.height, (edit frame) => draw(edit frame, game, ripple, :true_color))
}

fn whole_plain(game: Game) -> List<List<Style>> {
  styles(land.width, land.height / 2, (edit frame) => chart.draw(edit frame, game, :true_color))
}

fn every_spot() -> List<Spot> {
  List.filled_by(land.width * land.height, at => Spot { x: at % land.width, y: at / land.width })
}

// Calls, and returns the game as it is then, and after a turn that's refused and so takes no time.
fn lit_and_dark(take game: Game) -> (Game, Game) {
  game.play(:call)
  var dark = copy game
  dark.play(:migrate)
  expect dark.hour == game.hour and dark.ending is none
  (game, dark)
}

// The season turns during a call at hour 239 or 479, which mustn't widen its light.
test "the close-up lights just the cells that her call reached, as far as it has spread" {
  (game, ripple) = (played_to(each(0, 239, 479, 700)), each(9, 99))
  (lit, dark) = lit_and_dark(game)
  (with_light, without) = (close_up(lit, ripple), close_up(dark, ripple))
  for at in every_spot() {
    if at == lit.spot or lit.herd.any(kin => kin.mark == at) { continue }
    expect (with_light[at.y][2 * at.x] != without[at.y][2 * at.x])
      == (game.land.call_reaches(game.spot, at, game.voice()) and game.spot.distance(at) <= ripple)
  }
}

test "the map of the whole plain lights just the cells that her call reached" {
  game = played_to(each(0, 239, 479, 700))
  (lit, dark) = lit_and_dark(game)
  (with_light, without) = (whole_plain(lit), whole_plain(dark))
  for at in every_spot() {
    (now, before) = (with_light[at.y / 2][at.x], without[at.y / 2][at.x])
    is_label = before.bold
    if not is_label {
      expect (half(now, at.y) != half(before, at.y))
        == game.land.call_reaches(game.spot, at, game.voice())
    }
  }
}

// Returns the color of the upper or lower half of a character. Open water is all background.
fn half(style: Style, y: Int) -> tui.Color {
  if y % 2 == 0 and style.color is not :cyan { style.color } else { style.background }
}

// Returns the characters, by row and column.
fn characters(columns: Size, rows: Size, paint: fn(edit Frame)) -> List<List<Char>> {
  var frame = Frame.new((columns, rows))
  paint(edit frame)
  text = frame.text()
  lines = text.lines()
  List.filled_by(rows, row => (lines.get(row) else "").pad_end(columns).char_list())
}

test "the close-up shows the food, fords and relatives that she knows of, and no others" {
  game = played_to(each(3, 100, 400, 700))
  shown =
    characters(2 * land.width, land.height, (edit frame) => draw(edit frame, game, 0, :true_color))
  for at in every_spot() {
    marks = "{shown[at.y][2 * at.x]}{shown[at.y][2 * at.x + 1]}"
    if at == game.spot {
      expect marks == "@)"
    } else if game.herd.first_where(kin => kin.mark == at) is some(kin) {
      expect marks == kin.name.title[..2]
    } else {
      expect not game.herd.any(kin => kin.name.title.starts_with(marks))
      expect (marks == "●●") == (game.forage.known_at(at) == :fruit)
      expect (marks == "ψψ") == (game.forage.known_at(at) == :ferns)
      expect (marks == "==") == game.is_ford(at)
    }
  }
}

test "the map of the whole plain shows the fruit, fords and relatives that she knows of" {
  game = played_to(each(3, 100, 400, 700))
  shown = characters(
    land.width,
    land.height / 2,
    (edit frame) => chart.draw(edit frame, game, :true_color),
  )
  for upper in every_spot().filter(at => at.y % 2 == 0) {
    (mark, cells) = (shown[upper.y / 2][upper.x], [upper, upper.next(:south)])
    has_fruit = cells.any(at => game.forage.known_at(at) == :fruit)
    has_ford = cells.any(at => game.is_ford(at))

    // A name, or her own sign, may be written over them.
    is_covered = mark is 'A'..='Z' | 'a'..='z' | '?' | '@'
    expect if mark == '●' { has_fruit } else { not has_fruit or is_covered }
    expect if mark == '=' { has_ford } else { not has_ford or is_covered }
    expect (mark == '@') == cells.has(game.spot)
    if mark is 'A'..='Z' {
      kin = game.herd.first_where(each => each.name.title.starts_with("{mark}"))
        else panic("a name")
      believed = kin.mark else kin.name.range
      expect cells.has(Spot { x: believed.x - 2, y: believed.y })
    }
  }
}

test "without color, the close-up sets apart the cells that it lights in color, ring by ring" {
  (game, ripple) = (played_to(each(0, 239, 700)), each(0, 9, 99))
  (lit, dark) = lit_and_dark(game)
  (with_light, without) = (close_up(lit, ripple), close_up(dark, ripple))
  (columns, rows) = (2 * land.width, land.height)
  called = painted(columns, rows, (edit frame) => draw(edit frame, lit, ripple, :no_color))
  after = painted(columns, rows, (edit frame) => draw(edit frame, dark, ripple, :no_color))
  for y in 0..rows {
    for x in 0..columns {
      expect called[y][x].style.reverse == (with_light[y][x] != without[y][x])
      expect called[y][x].mark == after[y][x].mark
      expect not after[y][x].style.reverse and not with_light[y][x].reverse
    }
  }
}

// A crowded log may leave the map only 13 of its 20 rows.
test "without color, the whole map keeps its labels, its rivers and a call's light, at any height" {
  (game, rows) = (played_to(each(0, 239, 700)), each(13, 19, 20))
  (lit, dark) = lit_and_dark(game)
  in_color = painted(land.width, rows, (edit frame) => chart.draw(edit frame, lit, :true_color))
  called = painted(land.width, rows, (edit frame) => chart.draw(edit frame, lit, :no_color))
  after = painted(land.width, rows, (edit frame) => chart.draw(edit frame, dark, :no_color))
  for row in 0..rows {
    for x in 0..land.width {
      (now, later) = (called[row][x], after[row][x])
      expect now.mark == later.mark and later.style.reverse == (later.mark == '@')
      is_label = in_color[row][x].style.bold
      if is_label {
        expect now.mark == in_color[row][x].mark and now.style.bold and not now.style.reverse
        continue
      }

      pair = [0, 1].map(down => Spot { x, y: row * land.height / rows + down })
      expect now.style.reverse
        == pair.any(at => game.land.call_reaches(game.spot, at, game.voice()))
      expect (now.mark == '~') == pair.any(at => not game.land.is_dry(at))
      expect (now.mark == '.') == pair.all(at => game.land.at(at) is :meadow)
    }
  }
}

test "tracks mark the ground that she crossed, and hide no food, ford, relative or pass" {
  (game, support) =
    (played_to(each(3, 400, 700)), each(ColorSupport.true_color, :ansi16, :no_color))
  tracks = every_spot().filter(at => at.x % 3 != 1)
  (columns, rows) = (2 * land.width, land.height)
  bare = characters(columns, rows, (edit frame) => draw(edit frame, game, 0, support))
  shown = characters(columns, rows, (edit frame) => draw(edit frame, game, 0, support, tracks))
  for at in every_spot() {
    (before, now) = (bare[at.y][2 * at.x], shown[at.y][2 * at.x])
    is_ground = before is ' ' | '.' | '♣' | '♠' | '~'
    expect now == if is_ground and at.x % 3 != 1 { ':' } else { before }
  }
}
