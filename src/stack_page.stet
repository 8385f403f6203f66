// The page that shows one stack, and its keys.
import extra/term_ui as ui
import ./analysis { analyze }
import ./app { App }
import ./currents_chart
import ./light_diagram

pub fn show(app: App, columns: Size, rows: Size) {
  results = analyze(app.book.value, app.stack())
  cell_rows = min(results.circuit.cells.size, max(rows / 5, 1))
  light_diagram.show(
    app,
    results,
    columns,
    max(rows - 1 - cell_rows - currents_chart.caption_rows, 0),
  )
  ui.separator()
  currents_chart.show(app, results, columns, cell_rows)
}

pub fn keys(edit app: App) {
  if ui.is_pressed(:up) { app.move(layers: -1) }
  if ui.is_pressed(:down) { app.move(layers: 1) }
  if ui.is_pressed(:left) { app.move(bands: -1) }
  if ui.is_pressed(:right) { app.move(bands: 1) }
  if ui.is_pressed(:char('[')) { app.move(stacks: -1) }
  if ui.is_pressed(:char(']')) { app.move(stacks: 1) }
  if ui.is_pressed(:char('k')) or ui.is_pressed(:up, mods: :shift) { app.reorder(-1) }
  if ui.is_pressed(:char('j')) or ui.is_pressed(:down, mods: :shift) { app.reorder(1) }
  if ui.is_pressed(:char('+')) or ui.is_pressed(:char('=')) { app.thicken() }
  if ui.is_pressed(:char('-')) { app.thin() }
  if ui.is_pressed(:char('w')) { app.rewire() }
  if ui.is_pressed(:char('d')) { app.remove_layer() }
  if ui.is_pressed(:char('t')) or ui.is_pressed(:enter) { app.ask(:thickness) }
  if ui.is_pressed(:char('f')) { app.suggest_thickness() }
  if ui.is_pressed(:char('a')) { app.offer_materials(:new_layer) }
  if ui.is_pressed(:char('m')) { app.offer_materials(:selected_layer) }
  if ui.is_pressed(:char('n')) { app.ask(:new_stack) }
  if ui.is_pressed(:char('r')) { app.ask(:stack_name) }
}

pub const help: List<(Text, Text)> = [
  ("↑↓", "layer"),
  ("←→", "band"),
  ("k j", "move up/down"),
  ("+ - t", "thickness"),
  ("f", "find a match"),
  ("w", "wiring"),
  ("m", "material"),
  ("a d", "add/delete"),
  ("[ ]", "stack"),
  ("n r", "copy/rename"),
]
