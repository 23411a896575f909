// telling [--seed N]
//
// Plays the game on the whole terminal, and prints the legend afterward if it was reached.
import cli
import io
import screen_io { ScreenIo }
import terminal
import extra/term_ui as ui
import ./game { Game }
import ./legend
import ./view { App }

// It Grows in the Telling: walk to the inn, tell the tale, and then survive it.
data Options is cli.Cli {
  seed: u32?,  // lay the lanes out the same way each time
}

// How long the program has to finish after a signal such as SIGTERM.
const time_to_stop = 5s

// Takes over the terminal, runs the view until it ends, and then puts the terminal back.
fn run_on_screen(edit app: App) -> ui.Ending {
  (ending, received) = terminal.full_screen(time_to_stop, screen => with ScreenIo = screen.io() {
    ui.run(
      edit app,
      ui.Options { uses_mouse: false, uses_alt: false },
      (edit draft, edit provider) => with ui.View = edit provider { view.show(edit draft) },
    )
  })

  // If a signal stopped the program, it exits by that signal once main has returned.
  if received is some(signal) { Signals.exit_with_signal(signal) }
  ending
}

fn main() -> u8 {
  options = cli.read<Options>("telling") catch e { return cli.report(e) }
  var app = App { game: Game.new(options.seed else u32(Random.below(1 << 32))) }
  ending = run_on_screen(edit app) catch e {
    return io.report(1, "telling: can't use the terminal: {e}")
  }

  if app.game.phase is :legend {
    Console.print(legend.broadsheet(app.game.tale, app.game.renown))
  }

  match ending {
    :quit => 0
    :interrupted => 130  // as a shell reports Ctrl-C
  }
}
