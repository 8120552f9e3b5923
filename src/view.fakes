// Runs the view with no terminal, for any test that presses keys and reads the screen's text.
import ./news { News }
import ./player { Player }
import ./relative { Name }

pub type Tester { app: App, session: ui.Session }

// The guide is closed.
pub fn playing(take year: Game, size: (Int, Int) = (80, 24)) -> Tester {
  Tester { app: App { game: year, screen: :playing }, session: ui.Session.new(size) }
}

pub fn on_floodplain(seed: u32) -> Tester { playing(Game.new(seed)) }

pub fn Tester.game(self) -> read Game { @app.game }
pub fn Tester.log(self) -> read Logbook { @app.log }
pub fn Tester.tracks(self) -> [Spot] { @app.tracks }
pub fn Tester.ripple(self) -> Size { @app.ripple }
pub fn Tester.is_rippling(self) -> Bool { @app.is_rippling() }
pub fn Tester.would_enter_swim(self) -> Bool { @app.action_for(:enter) is some(:swim(_)) }

// Returns the text on the screen after these keys are typed.
pub fn Tester.type_keys(edit self, keys: Str) -> Text {
  @session.send_keys(keys, uses_alt: false)
  frame = @session.render((edit provider) => with ui.View = edit provider {
    show(edit @app, :true_color)
  })

  frame.text()
}

pub fn Tester.escape(edit self) -> Text {
  @session.send_event(:key(:escape, :plain))
  @type_keys("")
}

pub fn Tester.resize(edit self, size: (Int, Int)) { @session.resize(size) }

pub fn Tester.let_ripple_spread(edit self, steps: Size = 40) {
  for _ in 0..steps {
    @session.advance(ripple_step)
    _ = @type_keys("")
  }
}

// Takes a turn as its key would, but draws nothing.
pub fn Tester.take_turn(edit self, action: Action) { @app.take_turn(action) }

// Lets the scripted player take a turn, and returns the screen.
pub fn Tester.watch(edit self, edit player: Player) -> Text {
  @take_turn(player.choose(@app.game))
  @type_keys("")
}

// Replaces the log with one turn, in which this many relatives shy from her.
pub fn Tester.crowd_the_log(edit self, strangers: Size) {
  @app.log = Logbook.new(Name.all[..strangers].map(name => News.shunned(name)))
}

pub fn on_one_line(text: Str) -> Text { text.words().list().join(" ") }

// Returns the log's three usual rows as one line. If it may have grown, that has all the rows above
// them too.
pub fn log_of(screen: Str, may_grow: Bool = false) -> Text {
  top = if may_grow { 0 } else { 20 }
  on_one_line(screen.lines()[top..23].join(" "))
}

// Returns what the herd's list says of where this relative is.
pub fn where_is(name: Name, screen: Str) -> Text {
  row = screen.lines().first_where(line => line.contains("{name.title}  ")) else panic("no row")
  (row.split_text("  ").last() else panic("no columns")).trim()
}

// Returns the rows of the list of places, with single spaces.
pub fn rows_of(screen: Str) -> List<Text> {
  inside = screen.lines().filter_map(line => line.split_text("│").get(1))
  inside.map(row => on_one_line(row)).filter(row => row.get(1) == ' ')
}
