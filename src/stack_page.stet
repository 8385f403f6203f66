// The page that shows one stack, and its keys.
import extra/term_ui as ui
import extra/tui { Style }
import ./analysis { analyze }
import ./app { App }
import ./currents_chart
import ./light_diagram
import ./paint
import ./unrounded
import ./wording

const separator_rows = 1

// The cells' bars take at most one row of the page in this many.
const page_rows_per_bar = 5

pub fn show(app: App, columns: Size, rows: Size) {
  results = analyze(app.book.value, app.stack())
  skew = unrounded.topmost_skew(app.book.value, app.stack(), results.circuit)
  warning = skew.map(found => wording.rounding_warning(found))
  warning_rows = if warning is some(text) { paint.rows_for(text, columns) } else { 0 }

  // The diagram and the cells' bars share what's left.
  room = rows - separator_rows - warning_rows - currents_chart.caption_rows
  spare = room - light_diagram.least_rows(app, results, columns)
  cell_rows = min(rows / page_rows_per_bar, spare).clamp(1, results.circuit.cells.size)
  light_diagram.show(app, results, columns, room - cell_rows)
  ui.separator()
  if warning is some(text) { ui.text(text, style: Style { color: :yellow }) }
  currents_chart.show(app, results, columns, cell_rows)
}

pub fn keys(edit app: App) {
  if ui.is_pressed(:up) { app.move(layers: -1) }
  if ui.is_pressed(:down) { app.move(layers: 1) }
  if ui.is_pressed(:left) { app.move(bands: -1) }
  if ui.is_pressed(:right) { app.move(bands: 1) }
  if ui.is_pressed(:char('[')) { app.move(stacks: -1) }
  if ui.is_pressed(:char(']')) { app.move(stacks: 1) }
  if ui.is_pressed(:char('k')) or ui.is_pressed(:up, mods: :shift) { app.reorder(-1) }
  if ui.is_pressed(:char('j')) or ui.is_pressed(:down, mods: :shift) { app.reorder(1) }
  if ui.is_pressed(:char('+')) or ui.is_pressed(:char('=')) { app.thicken() }
  if ui.is_pressed(:char('-')) { app.thin() }
  if ui.is_pressed(:char('w')) { app.rewire() }
  if ui.is_pressed(:char('d')) { app.remove_layer() }
  if ui.is_pressed(:char('t')) or ui.is_pressed(:enter) { app.ask(:thickness) }
  if ui.is_pressed(:char('f')) { app.open_offer() }
  if ui.is_pressed(:char('a')) { app.open_picker(:new_layer) }
  if ui.is_pressed(:char('m')) { app.open_picker(:selected_layer) }
  if ui.is_pressed(:char('n')) { app.ask(:new_stack) }
  if ui.is_pressed(:char('r')) { app.ask(:stack_name) }
}

pub const help: List<(Text, Text)> = [
  ("↑↓", "layer"),
  ("←→", "band"),
  ("k j", "move up/down"),
  ("+ - t", "thickness"),
  ("f", "find a match"),
  ("w", "wiring"),
  ("m", "material"),
  ("a d", "add/delete"),
  ("[ ]", "stack"),
  ("n r", "copy/rename"),
]
