// crest [--seed N]
//
// A Voice That Keeps Changing: a game about a young dinosaur whose call deepens as she grows.
import cli
import io
import screen_io { ScreenIo }
import terminal
import extra/term_ui as ui
import extra/tui
import ./view { App }

// Grow up as a crested dinosaur, and keep your scattered relatives able to recognize your call.
data Options {
  seed: u32?,  // which floodplain to play on, or a random one
}

Options is cli.Cli { seed as "--seed N" }

// How long the program has to finish after a signal such as SIGTERM.
const time_to_stop = 5s

// Takes over the terminal, runs the view until it ends, and then puts the terminal back.
fn run_on_screen(edit app: App) -> ui.Ending {
  // The library would frame a dialog in cyan, which is too pale on a white terminal.
  theme = ui.Theme { focus: tui.Style { bold: true } }
  options = ui.Options { theme, uses_mouse: false, uses_alt: false }
  (ending, received) = terminal.full_screen(time_to_stop, screen => with ScreenIo = screen.io() {
    support = ScreenIo.palette()
    ui.run(edit app, options, (edit draft, edit provider) => with ui.View = edit provider {
      view.show(edit draft, support)
    })
  })

  // If a signal stopped the program, it exits by that signal once main has returned.
  if received is some(signal) { Signals.exit_with_signal(signal) }
  ending
}

fn main() -> u8 {
  options = cli.read<Options>("crest") catch e { return cli.report(e) }
  var app = App.new(options.seed else u32(Random.below(100_000)))
  ending = run_on_screen(edit app) catch e {
    return io.report(1, "crest: can't use the terminal: {e}")
  }

  match ending {
    :quit => 0
    :interrupted => 130  // as a shell reports Ctrl-C
  }
}
