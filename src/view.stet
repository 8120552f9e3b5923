// What the screen shows, and what each key does.
import extra/term_ui as ui
import extra/tui { Key, Style }
import ./calendar
import ./game { Action, Game }
import ./scene

pub type App { game: Game }

pub fn App.new(seed: u32) -> App { App { game: Game.new(seed) } }

// This runs again after every key or timer, so the state changes only inside a handler.
pub fn show(edit app: App) {
  ui.intercept_keys(event => event is :key(key, :plain) and app.press(key))
  if ui.is_pressed(:char('q')) { ui.quit() }

  date_line(app.game)
  ui.canvas((edit frame) => scene.draw(edit frame, app.game))
  ui.label("arrows walk  q quit", style: Style { dim: true })
}

// Returns whether the key means anything.
fn App.press(edit self, key: Key) -> Bool {
  action = action_for(key) else return false
  @game.play(action)
  true
}

table action_for(key: Key) -> Action? {
  :up or :char('k')    => :walk(:north)
  :right or :char('l') => :walk(:east)
  :down or :char('j')  => :walk(:south)
  :left or :char('h')  => :walk(:west)
  else                 => none
}

fn date_line(game: Game) {
  day = calendar.day_at(game.hour)
  ui.label("{game.season().title}, day {day} of {calendar.days_per_season}", style: Style {
    bold: true,
  })
}
