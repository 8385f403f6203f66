// solarstack [FILE] [--comparison CSV]
//
// Follows light down through stacks of solar cells. The workbook is saved in FILE as it changes.
import cli
import io
import json
import screen_io { ScreenIo }
import system { Setting }
import terminal
import extra/term_ui as ui
import ./app { App, SaveProblem }
import ./comparison_file
import ./rescue { Rescue }
import ./storage { Storage }
import ./view

// Nothing is ever deleted, and a file is only ever written whole. Only the two functions that first
// look at what a file holds can replace it.
claim never uses files except [files.read, io.update, io.save_new]
claim never uses io.update except [Storage.write, comparison_file.save]
claim never uses io.save_new except [Rescue.save]

// Follows light down through stacks of solar cells.
data Options {
  file: cli.File?,        // keeps the spectrum, materials and stacks (default: solarstack.json)
  comparison: cli.File?,  // where s saves the comparison (default: comparison.csv)
}

Options is cli.Cli { file as "FILE", comparison as "--comparison CSV" }

// How long the program has to finish after a signal such as SIGTERM.
const time_to_stop = 5s
const save_interval = 500ms

type State { app: App, storage: Storage, rescue: Rescue, comparison: Path }

// Work goes on after a failure, and the save is tried again.
fn State.autosave(edit self) {
  @app.save_problem = none
  @storage.save(@app.book) catch e {
    rescue_file = (@rescue.save(@app.book).name()) catch io.Error(_) { none }
    @app.save_problem = SaveProblem { reason: "{e}", rescue_file }
  }
}

// Says where the work is after the last save has failed, and returns the exit code.
fn State.hand_over_work(edit self, problem: io.Error) -> u8 {
  path = @rescue.save(@app.book) catch io.Error(_) {
    Console.print(json.encode(@app.book.value.contents()))
    return io.report(1, "solarstack: can't save the workbook, so it's printed above: {problem}")
  }

  io.report(
    1,
    "solarstack: can't save the workbook, so it's in {path.display().trim_prefix("./")}: {problem}",
  )
}

fn State.save_comparison(edit self) {
  @app.notice = "The comparison is saved in {@comparison.display()}."
  comparison_file.save(@comparison, @app.book.value, @storage.path) catch e {
    @app.notice = match e {
      comparison_file.Taken(taken) => "{@comparison.display()} {taken.message}"
      io.Error(reason) => "The comparison wasn't saved: {reason}"
    }
  }
}

// Takes over the terminal, runs the view until it ends, and then puts the terminal back.
fn run_on_screen(edit state: State) -> ui.Ending {
  options = ui.Options { uses_mouse: false, uses_alt: false }
  (ending, received) = terminal.full_screen(time_to_stop, screen => with ScreenIo = screen.io() {
    ui.run(edit state, options, (edit draft, edit provider) => with ui.View = edit provider {
      view.show(edit draft.app)
      if ui.is_pressed(:char('s')) { draft.save_comparison() }
      if ui.every("save", save_interval) { draft.autosave() }

      // Ctrl-Z goes on to suspend the program, and that timer with it.
      ui.intercept_keys(event => {
        if event is :key(:char('z'), :ctrl) { draft.autosave() }
        false
      })
    })
  })

  // If a signal stopped the program, it exits by that signal once main has returned.
  if received is some(signal) { Signals.exit_with_signal(signal) }
  ending
}

fn main() -> u8 {
  options = cli.read<Options>("solarstack") catch e { return cli.report(e) }
  book_file: Setting = if options.file is some(file) { file.setting() } else { "solarstack.json" }
  (opened, book) = storage.open("{book_file}") catch e {
    return io.report(1, "solarstack: can't read the workbook: {e}")
  }

  comparison: Path = if options.comparison is some(file) { file.path() } else { "comparison.csv" }
  var state = State {
    app: App.new(book.value),
    storage: opened,
    rescue: Rescue.beside(book_file),
    comparison,
  }

  code: u8 = match run_on_screen(edit state) {
    :quit => 0
    :interrupted => 130  // as a shell reports Ctrl-C
  } catch e {
    io.report(1, "solarstack: can't use the terminal: {e}")
  }

  // The user's work is saved however it ended.
  state.storage.finish(state.app.book) catch e { return state.hand_over_work(e) }
  code
}
