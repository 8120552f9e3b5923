// Runs the real main on a fake terminal, for any test that says `with main`. Time is simulated, so
// waiting takes no time.
import colors { ColorSupport }
import sockets { FakeSignals }
import system { FakeEnv, FakeLog, FakeStdin, FakeStdout }
import unix { FakeTerminal }
import ./game { Action, Game }
import ./screen { Screen, cells }
import ./spot { Spot }

with Env = FakeEnv.new(),
  Log = FakeLog.new(),
  Signals = FakeSignals.new(),
  Stdin = FakeStdin { input: [], stays_open: true },
  Stdout, Console = FakeStdout.new(),
  Terminal = FakeTerminal.new()

// Closes the guide and types these keys. Returns what the terminal shows once a call has spread.
pub fn screen_after(seed: u32, keys: Str, support: ColorSupport = :no_color) -> Screen {
  run_as_written()
  Env.arguments = ["--seed", "{seed}"]
  Env.vars = Map.of_pairs([("TERM", if support is :ansi16 { "xterm" } else { "xterm-256color" })])
  if support is :no_color { Env.vars["NO_COLOR"] = "1" }
  if support is :true_color { Env.vars["COLORTERM"] = "truecolor" }
  Stdout.out = []
  Stdin.after(1s, "x{keys}")
  Stdin.after(4s, "\x03")
  expect main() == 130
  last_screen()
}

// Returns what the terminal showed just before the program wiped it and left.
pub fn last_screen() -> Screen {
  var pane = tui.Pane.new(Terminal.columns, Terminal.rows, 0)
  _ = pane.push(Stdout.out.cut_bytes("\x1b[?1049l").0)
  cells(pane.frame(0))
}

pub table Move | key: Str | action: Action {
  north        | "k"      | :walk(:north)
  east         | "l"      | :walk(:east)
  south        | "j"      | :walk(:south)
  west         | "h"      | :walk(:west)
  call         | " "      | :call
  eat          | "e"      | :eat
  ask          | "f"      | :ask_along
  rest         | "."      | :rest
}

// Makes each move a few times, and then calls. Returns the keys, and the game that they lead to.
pub fn wander_and_call(seed: u32, moves: [(Move, u8)]) -> (Text, Game) {
  var keys = Text(), game = Game.new(seed)
  for (move, times) in moves.first_items(6) + [(Move.call, u8(0))] {
    for _ in 0..=times % 8 {
      keys.add(move.key)
      game.play(move.action)
    }
  }

  (keys, game)
}

pub fn is_reached(game: Game, at: Spot) -> Bool {
  game.land.call_reaches(game.spot, at, game.voice())
}
