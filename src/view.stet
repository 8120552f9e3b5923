// What the screen shows, and what each key does.
import extra/term_ui as ui
import extra/tui { Frame, Key, Style }
import ./calendar
import ./chart
import ./game { Action, Game }
import ./news { Ending }
import ./palette
import ./scene
import ./sidebar
import ./voice
import ./words { Line, Tone }

const log_rows = 3
const ripple_step = 35ms
const key_line = "arrows walk  space call  e eat  f follow me  . rest  m map  q quit"

// `ripple` is how far the sound of the last call has spread on the screen.
pub type App { game: Game, log: List<Line>, ripple: Size = 0, shows_chart: Bool = false }

pub fn App.new(seed: u32) -> App {
  App { game: Game.new(seed), log: [Line { text: words.arrival(:spring) }] }
}

// This runs again after every key or timer, so the state changes only inside a handler.
pub fn show(edit app: App) {
  ui.intercept_keys(event => event is :key(key, :plain) and app.press(key))
  if ui.is_pressed(:char('q')) { ui.quit() }
  if ui.is_pressed(:char('m')) { app.shows_chart = not app.shows_chart }
  if app.is_rippling() and ui.every("ripple", ripple_step) { app.ripple += 1 }

  date_line(app.game)
  if app.shows_chart {
    ui.canvas((edit frame) => chart.draw(edit frame, app.game))
  } else {
    close_up(app)
  }

  ui.canvas(
    height: :fixed(if app.shows_chart { log_rows - 1 } else { log_rows }),
    (edit frame) => draw_log(edit frame, app.log),
  )
  ui.label(key_line, style: Style { dim: true })

  if app.game.ending is some(ending) { ending_dialog(edit app, copy ending) }
}

fn close_up(app: App) {
  ui.row(height: :fill, () => {
    ui.canvas((edit frame) => scene.draw(edit frame, app.game, app.ripple))
    ui.canvas(width: :fixed(sidebar.width), (edit frame) => sidebar.draw(edit frame, app.game))
  })
}

fn ending_dialog(edit app: App, ending: Ending) {
  title = if ending is :migrated(_) { "South" } else { "The year is over" }
  ui.dialog("ending", title, width: :fixed(60), gap: 1, () => {
    ui.text(words.epilogue(ending))
    ui.label("This was floodplain {app.game.seed}.", style: Style { dim: true })
    if ui.is_pressed(:char('r'), help: "try it again") { app = App.new(app.game.seed) }
    if ui.is_pressed(:char('n'), help: "next floodplain") { app = App.new(app.game.seed +% 1) }
    if ui.is_pressed(:char('q'), help: "quit") { ui.quit() }
    ui.key_help()
  })
}

// The last of the rings is a few cells behind the first.
fn App.is_rippling(self) -> Bool {
  @game.call is some(call) and @ripple < voice.open_range(call.depth) + 5
}

// Returns whether the key means anything.
fn App.press(edit self, key: Key) -> Bool {
  action = @action_for(key) else return false
  @game.play(action)
  @ripple = 0
  for line in @game.news.map(happened => words.tell(happened, @game.spot)) {
    if @log.last() != line { @log.push(line) }
  }

  @log = copy @log.last_items(log_rows)
  true
}

// She enters deep water only by Enter, just after the warning, so a key that's held can't drown
// her. Once she's in, the arrows swim.
fn App.action_for(self, key: Key) -> Action? {
  if key is :enter and @game.news.first() is some(:deep_water(direction)) {
    return :swim(direction)
  }

  action = try usual_action(key)
  if action is :walk(direction) and @game.is_deep(@game.spot) { :swim(direction) } else { action }
}

table usual_action(key: Key) -> Action? {
  :up or :char('k')    => :walk(:north)
  :right or :char('l') => :walk(:east)
  :down or :char('j')  => :walk(:south)
  :left or :char('h')  => :walk(:west)
  :char(' ')           => :call
  :char('f')           => :ask_along
  :enter               => :migrate
  :char('e')           => :eat
  :char('.')           => :rest
  else                 => none
}

fn date_line(game: Game) {
  date = "{game.season().title}, day {calendar.day_at(game.hour)} of {calendar.days_per_season}"
  goal = words.goal(game)
  ui.row(() => {
    ui.label(date, style: Style { bold: true })
    ui.spacer()
    ui.label(goal.text, style: style_of(goal.tone))
  })
}

fn draw_log(edit frame: Frame, log: [Line]) {
  rows = log.flat_map(line => {
    tui.wrap([tui.Run { text: line.text, style: style_of(line.tone) }], frame.columns)
  })

  for row, runs in rows.last_items(frame.rows) { frame.put_row(0, row, runs) }
}

table style_of(tone: Tone) -> Style {
  :plain   => Style {}
  :good    => Style { color: palette.leaf.color() }
  :warning => Style { color: palette.gold.color() }
  :bad     => Style { color: palette.red.color() }
}
