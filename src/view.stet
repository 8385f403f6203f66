// The frame around the pages, and the keys that work on all of them.
import extra/term_ui as ui
import extra/tui { Run, Style }
import ./app { App, Page, SaveProblem }
import ./comparison_page
import ./dialogs
import ./inputs_page
import ./paint { muted, run, strong }
import ./stack_page

const common_help: List<(Text, Text)> = [
  ("Tab", "page"),
  ("s", "save comparison"),
  ("u U", "undo/redo"),
  ("q", "quit"),
]

// This runs again after every key or timer, so change the state only inside a handler. The one
// exception is `App.best_stacks`, which only remembers its answer.
pub fn show(edit app: App) {
  ui.column(padding: (1, 0), () => {
    title_bar(app)
    ui.with_size((columns, rows) => match app.cursor.page {
      :stack => stack_page.show(app, columns, rows)
      :inputs => inputs_page.show(app, columns, rows)
      :comparison => comparison_page.show(edit app, columns, rows)
    })

    if app.save_problem is some(problem) { save_warning(problem) }
    ui.text(app.notice, style: Style { color: :yellow })

    // An offer is tall enough to cover a long warning. The page's keys don't work under it, so
    // they make room.
    is_crowded = app.save_problem is not none and app.dialog is some(:offer(_))
    if not is_crowded { key_help(app.cursor.page) }
  })

  keys(edit app)
  dialogs.show(edit app)
}

fn keys(edit app: App) {
  // A notice lasts until the next key.
  ui.intercept_keys(_ => {
    app.notice.clear()
    false
  })

  match app.cursor.page {
    :stack => stack_page.keys(edit app)
    :inputs => inputs_page.keys(edit app)
    :comparison => comparison_page.keys(edit app)
  }

  if ui.is_pressed(:tab) { app.turn_page(1) }
  if ui.is_pressed(:tab, mods: :shift) { app.turn_page(-1) }
  if ui.is_pressed(:char('u')) { app.undo() }
  if ui.is_pressed(:char('U')) { app.redo() }
  if ui.is_pressed(:char('q')) { ui.quit() }
}

fn title_bar(app: App) {
  ui.row(gap: 1, () => {
    position = "{app.cursor.stack + 1} of {app.book.stacks.size}"
    ui.label("{app.stack().name} ({position})", style: strong, width: :fill)
    tabs = Page.all.map(
      page => run(" {page.title} ", if page == app.cursor.page { paint.selected } else { muted })
    )
    ui.styled_text(tabs, wraps: false)
  })
}

fn save_warning(problem: SaveProblem) {
  style = Style { color: :red }
  ui.text("Not saved: {problem.reason}", style)
  if problem.rescue_file is some(name) {
    ui.text("{name}, in the same folder, has your work.", style)
  }
}

// Unlike `ui.key_help`, this lists a pair of keys as one entry, to leave more room for the page.
fn key_help(page: Page) {
  page_help = match page {
    :stack => stack_page.help
    :inputs => inputs_page.help
    :comparison => comparison_page.help
  }

  var runs = List<Run>()
  for (names, action) in page_help + common_help {
    runs += [run(unbroken(names), Style { color: :cyan }), run(unbroken(" {action}") + "  ", muted)]
  }

  ui.styled_text(runs)
}

fn unbroken(text: Str) -> Text { text.replace(" ", "\u{a0}") }
