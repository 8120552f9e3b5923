// What the screen shows, and what each key does.
import colors { ColorSupport }
import extra/term_ui as ui
import extra/tui { Key, Style }
import ./calendar
import ./chart
import ./choices
import ./game { Action, Game }
import ./guide
import ./journey { Trip }
import ./logbook { Logbook }
import ./news { Ending }
import ./palette
import ./scene
import ./sidebar
import ./spot { Spot }
import ./voice
import ./words

const log_rows = 3
const ripple_step = 35ms
const key_line = "←↑↓→ walk  g go  space call  e eat  f ask  . rest  w wait  m map  ? help  q quit"
const least_columns = 80
const least_rows = 24

type Screen = guide | playing | choosing | confirming_quit

pub type App {
  game: Game,
  log: Logbook = Logbook.new([:new_season(:spring)]),
  screen: Screen = :guide,
  shows_chart: Bool = false,
  // How far the sound of the last call has spread on the screen.
  ripple: Size = 0,
  // The ground that she crossed, if her last turn ended a journey.
  tracks: List<Spot> = [],
}

pub fn App.new(seed: u32) -> App { App { game: Game.new(seed) } }

// This runs again after every key or timer, so the state changes only inside a handler.
pub fn show(edit app: App, support: ColorSupport) {
  if app.is_rippling() and ui.every("ripple", ripple_step) { app.ripple += 1 }

  ui.with_size((columns, rows) => {
    fits = columns >= least_columns and rows >= least_rows
    ui.intercept_keys(event => event is :key(key, :plain) and app.press(key, is_paused: not fits))
    if not fits {
      ui.text("Please make the terminal at least {least_columns} by {least_rows}.")
    } else if app.screen is :guide {
      guide.show(support)
    } else {
      floodplain(app, columns, support)
      if app.screen is :choosing { choices.show(app.game, support) }
    }
  })

  if app.game.ending is some(ending) {
    ending_dialog(edit app, copy ending)
  } else if app.screen is :confirming_quit {
    quit_dialog(edit app)
  }
}

fn floodplain(app: App, columns: Size, support: ColorSupport) {
  date_line(app.game, support)
  if app.shows_chart {
    ui.canvas((edit frame) => chart.draw(edit frame, app.game, support))
  } else {
    close_up(app, support)
  }

  // The chart needs a row of the log's.
  app.log.show(app.game, columns, if app.shows_chart { log_rows - 1 } else { log_rows }, support)
  if words.meal_advice(app.game) is some(advice) {
    ui.label(advice.text, style: Style { ..palette.of_tone(advice.tone, support), reverse: true })
  } else {
    ui.label(key_line, style: Style { dim: true })
  }
}

fn close_up(app: App, support: ColorSupport) {
  ui.row(height: :fill, () => {
    ui.canvas((edit frame) => scene.draw(edit frame, app.game, app.ripple, support, app.tracks))
    ui.canvas(
      width: :fixed(sidebar.width),
      (edit frame) => sidebar.draw(edit frame, app.game, support),
    )
  })
}

fn ending_dialog(edit app: App, ending: Ending) {
  title = if ending is :migrated(_) { "South" } else { "The year is over" }
  ui.dialog("ending", title, width: :fixed(60), gap: 1, () => {
    ui.text(words.epilogue(ending))
    ui.label("This was floodplain {app.game.seed}.", style: Style { dim: true })
    if ui.is_pressed(:char('r'), help: "try it again") { app.restart(app.game.seed) }
    if ui.is_pressed(:char('n'), help: "next floodplain") { app.restart(app.game.seed +% 1) }
    if ui.is_pressed(:char('q'), help: "quit") { ui.quit() }
    ui.key_help()
  })
}

fn quit_dialog(edit app: App) {
  ui.dialog("quit", "Quit?", gap: 1, () => {
    ui.text("The year isn't saved.")
    if ui.is_pressed(:char('q'), help: "quit") { ui.quit() }
    if ui.is_pressed(:escape, help: "play on") { app.screen = :playing }
    ui.key_help()
  })
}

fn App.restart(edit self, seed: u32) { self = App { ..App.new(seed), screen: :playing } }

// The last of the rings is a few cells behind the first.
fn App.is_rippling(self) -> Bool {
  @game.call_outcome is some(outcome) and @ripple < voice.open_range(outcome.depth) + 5
}

// Returns false if the key is a dialog's to handle.
fn App.press(edit self, key: Key, is_paused: Bool) -> Bool {
  if @game.ending is not none or @screen is :confirming_quit { return false }
  match key {
    _ if @screen is :choosing and not is_paused => @choose(key)
    :char('q') => @screen = :confirming_quit
    _ if is_paused => {}
    _ if @screen is :guide => @screen = :playing
    :char('?') => @screen = :guide
    :char('m') => @shows_chart = not @shows_chart
    :char('g') if journey.refusal(@game) is some(stop) => @end_trip(Trip { stop })
    :char('g') => @screen = :choosing
    :char('w') => @end_trip(journey.wait(edit @game))
    else => if @action_for(key) is some(action) { @take_turn(action) }
  }

  true
}

fn App.choose(edit self, key: Key) {
  if key is :escape { @screen = :playing }
  goal = choices.goal_for(key, @game) else return
  @screen = :playing
  @end_trip(journey.go(edit @game, goal))
}

fn App.take_turn(edit self, action: Action) {
  @game.play(action)
  @ripple = 0
  @tracks.clear()
  @log.add_turn(@game)
}

// A trip that took no turn leaves her tracks and a call's ripple as they are.
fn App.end_trip(edit self, trip: Trip) {
  if trip.kind is not :no_turn {
    @ripple = 0
    @tracks = trip.crossed
  }

  @log.add_trip(trip, @game)
}

// She enters deep water only by Enter, just after the offer, so a key that's held can't drown
// her. Once she's in, the arrows swim.
fn App.action_for(self, key: Key) -> Action? {
  if key is :enter and @game.swim_offer() is some(direction) { return :swim(direction) }
  action = try usual_action(key)
  if action is :walk(direction) and @game.is_deep(@game.spot) { :swim(direction) } else { action }
}

table usual_action(key: Key) -> Action? {
  :up or :char('k')    => :walk(:north)
  :right or :char('l') => :walk(:east)
  :down or :char('j')  => :walk(:south)
  :left or :char('h')  => :walk(:west)
  :char(' ')           => :call
  :char('f')           => :ask_along
  :enter               => :migrate
  :char('e')           => :eat
  :char('.')           => :rest
  else                 => none
}

fn date_line(game: Game, support: ColorSupport) {
  date = "{game.season().title}, day {calendar.day_at(game.hour)} of {calendar.days_per_season}"
  goal = words.goal(game)
  ui.row(() => {
    ui.label(date, style: Style { bold: true })
    ui.spacer()
    ui.label(goal.text, style: palette.of_tone(goal.tone, support))
  })
}
