// ripple-pond [--results] [FILE]
//
// A ripple tank for the classroom, which fills the terminal.
import cli
import io
import screen_io { ScreenIo }
import system
import terminal
import extra/term_ui as ui
import ./app { App }
import ./library
import ./view

// A ripple tank for the classroom. Ponds and challenges are saved in FILE, or else in ponds.json.
data Options {
  file: cli.File?,
  results: Bool,  // print what the students have handed in, as CSV, and change nothing
}

Options is cli.Cli { file as "FILE" }

// How long the program has to finish after a signal such as SIGTERM.
const time_to_stop = 5s

// Takes over the terminal, runs the view until it ends, and then puts the terminal back.
fn run_on_screen(edit app: App, file: Path) -> ui.Ending {
  palette = terminal.palette(:output)
  (ending, received) = terminal.full_screen(time_to_stop, screen => with ScreenIo = screen.io() {
    options = ui.Options { uses_mouse: false, uses_alt: false }
    ui.run(edit app, options, (edit draft, edit provider) => with ui.View = edit provider {
      view.show(edit draft, file, palette, ScreenIo.size())
    })
  })

  // If a signal stopped the program, it exits by that signal once main has returned.
  if received is some(signal) { Signals.exit_with_signal(signal) }
  ending
}

pub fn main() -> u8 {
  options = cli.read<Options>("ripple-pond") catch e { return cli.report(e) }
  file = options.file?.path() else "ponds.json"
  saved = library.load(file) catch e {
    reason: LogLine = match e {
      library.Problem(problem) => "{file}: {system.unquoted_line(problem.text())}"
      io.Error(error) => "{error}"
    }

    return io.report(1, "ripple-pond: can't read the saved ponds: {reason}")
  }

  if options.results {
    io.write_stdout(saved.markbook().to_csv()) catch e {
      return io.report(1, "ripple-pond: can't print the results: {e}")
    }

    return 0
  }

  var app = App.start(saved)
  ending = run_on_screen(edit app, file) catch e {
    return io.report(1, "ripple-pond: can't use the terminal: {e}")
  }

  match ending {
    :quit => 0
    :interrupted => 130  // as a shell reports Ctrl-C
  }
}
