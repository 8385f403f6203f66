// The frame around the pages, and the keys that work on all of them.
import extra/term_ui as ui
import extra/tui { Run, Style }
import ./app { App }
import ./dialogs
import ./paint { muted, run, strong }
import ./stack_page

const common_help: List<(Text, Text)> = [("u U", "undo/redo"), ("q", "quit")]

// This runs again after every key or timer, so change the state only inside a handler.
pub fn show(edit app: App) {
  ui.column(padding: (1, 0), () => {
    title_bar(app)
    ui.with_size((columns, rows) => stack_page.show(app, columns, rows))
    ui.text(app.notice, style: Style { color: :yellow })
    key_help(stack_page.help + common_help)
  })

  // A notice lasts until the next key.
  ui.intercept_keys(_ => {
    app.notice.clear()
    false
  })

  stack_page.keys(edit app)
  if ui.is_pressed(:char('u')) { app.undo() }
  if ui.is_pressed(:char('U')) { app.redo() }
  if ui.is_pressed(:char('q')) { ui.quit() }
  dialogs.show(edit app)
}

fn title_bar(app: App) {
  ui.label("{app.stack().name} ({app.cursor.stack + 1} of {app.book.stacks.size})", style: strong)
}

// Unlike `ui.key_help`, this lists a pair of keys as one entry, which leaves more room for the
// page.
fn key_help(entries: [(Text, Text)]) {
  var runs = List<Run>()
  for (keys, action) in entries {
    runs += [run(unbroken(keys), Style { color: :cyan }), run(unbroken(" {action}") + "  ", muted)]
  }

  ui.styled_text(runs)
}

fn unbroken(text: Str) -> Text { text.replace(" ", "\u{a0}") }
