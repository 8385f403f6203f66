// The page that shows one stack, and its keys.
import extra/term_ui as ui
import ./analysis { analyze }
import ./app { App }
import ./light_diagram

pub fn show(app: App, columns: Size, rows: Size) {
  light_diagram.show(app, analyze(app.book.value, app.stack()), columns, rows)
}

pub fn keys(edit app: App) {
  if ui.is_pressed(:up) { app.move(layers: -1) }
  if ui.is_pressed(:down) { app.move(layers: 1) }
  if ui.is_pressed(:left) { app.move(bands: -1) }
  if ui.is_pressed(:right) { app.move(bands: 1) }
  if ui.is_pressed(:char('[')) { app.move(stacks: -1) }
  if ui.is_pressed(:char(']')) { app.move(stacks: 1) }
}

pub const help: List<(Text, Text)> = [("↑↓", "layer"), ("←→", "band"), ("[ ]", "stack")]
