// The light of a call has no marks of its own, so these tests read the colors that are drawn.
import ./chart
import ./player { Plan, Player }
import ./relative { Name }

// Returns a game that has been played well up to this hour.
fn played_to(hour: Int) -> Game {
  var game = Game.new(1), player = Player.new(Plan { keeps: Name.all[..5] })
  while game.hour < hour - 3 { game.play(player.choose(game)) }
  while game.hour < hour { game.play(:rest) }
  game
}

// Returns the style of each character, by row and column.
fn styles(columns: Size, rows: Size, paint: fn(edit Frame)) -> List<List<Style>> {
  var picture = Frame.new((columns, rows)), frame = Frame.new((columns + 1, rows))
  paint(edit picture)
  frame.put_frame(0, 0, picture)

  // Without this edge, `runs` would leave out the blank cells at the end of a row.
  for row in 0..rows { frame.put(columns, row, "|", Style {}) }
  frame.runs().map(runs => runs.flat_map(run => List.filled(run.text.char_count(), run.style)))
}

fn close_up(game: Game, ripple: Size) -> List<List<Style>> {
  styles(2 * land.width, land.height, (edit frame) => draw(edit frame, game, ripple))
}

fn whole_plain(game: Game) -> List<List<Style>> {
  styles(land.width, land.height / 2, (edit frame) => chart.draw(edit frame, game))
}

fn every_spot() -> List<Spot> {
  List.filled_by(land.width * land.height, at => Spot { x: at % land.width, y: at / land.width })
}

// Calls, and returns the game as it is then, and after a turn that's refused and so takes no time.
fn lit_and_dark(take game: Game) -> (Game, Game) {
  game.play(:call)
  var dark = copy game
  dark.play(:migrate)
  expect dark.hour == game.hour and dark.ending is none
  (game, dark)
}

// The season turns during a call at hour 239 or 479, which mustn't widen its light.
test "the close-up lights just the cells that her call reached, as far as it has spread" {
  (game, ripple) = (played_to(each(0, 239, 479, 700)), each(9, 99))
  (lit, dark) = lit_and_dark(game)
  (with_light, without) = (close_up(lit, ripple), close_up(dark, ripple))
  for at in every_spot() {
    if at == lit.spot or lit.herd.any(kin => kin.mark == at) { continue }
    expect (with_light[at.y][2 * at.x] != without[at.y][2 * at.x])
      == (game.land.call_reaches(game.spot, at, game.voice()) and game.spot.distance(at) <= ripple)
  }
}

test "the map of the whole plain lights just the cells that her call reached" {
  game = played_to(each(0, 239, 479, 700))
  (lit, dark) = lit_and_dark(game)
  (with_light, without) = (whole_plain(lit), whole_plain(dark))
  for at in every_spot() {
    (now, before) = (with_light[at.y / 2][at.x], without[at.y / 2][at.x])
    is_label = before.bold
    if not is_label {
      expect (half(now, at.y) != half(before, at.y))
        == game.land.call_reaches(game.spot, at, game.voice())
    }
  }
}

// Returns the color of the upper or lower half of a character. Open water is all background.
fn half(style: Style, y: Int) -> tui.Color {
  if y % 2 == 0 and style.color is not :cyan { style.color } else { style.background }
}
