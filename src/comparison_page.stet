// The page that lists every stack under the same light.
import extra/term_ui as ui
import extra/tui { Style }
import ./analysis { analyze }
import ./app { App }
import ./paint { fitted, muted, run, strong }
import ./units { percent }
import ./wording

const name_width = 24
const share_width = 10
const rows_per_stack = 4

fn shares(columns: [Text]) -> Text { columns.map(text => text.pad_start(share_width)).join("") }

fn stack_rows(app: App, at: Size, bar_width: Size) {
  stack = app.book.stacks[at]
  results = analyze(app.book.value, stack)
  light = results.budget()
  (marker, style) = if at == app.cursor.stack { ("▸", paint.selected) } else { (" ", paint.slab) }
  name = [run(fitted("{marker}{stack.name}", name_width - 1), style), run(" ")]
  bar = paint.bar(light.used, light.held_back, light.total(), bar_width, Style { color: :green })
  parts =
    [light.used, light.held_back, light.passed_through].map(part => percent(part, light.total()))

  ui.styled_text(name + bar + [run(shares(parts))], wraps: false)
  ui.label("  {wording.layout(app.book.value, stack, results.circuit)}", style: muted)
  ui.label("  {wording.deliveries(results.circuit)}")
  ui.label("")
}

pub fn show(app: App, columns: Size, rows: Size) {
  bar_width = max(columns - name_width - 3 * share_width, 0)
  ui.label(
    fitted("Where the light goes", name_width + bar_width)
      + shares(["Used", "Held back", "Through"]),
    style: strong,
  )

  (first, end) = paint.window(app.book.stacks.size, app.cursor.stack, (rows - 1) / rows_per_stack)
  for at in first..end { stack_rows(app, at, bar_width) }
}

pub fn keys(edit app: App) {
  if ui.is_pressed(:up) { app.move(stacks: -1) }
  if ui.is_pressed(:down) { app.move(stacks: 1) }
  if ui.is_pressed(:enter) { app.open(:stack) }
  if ui.is_pressed(:char('n')) { app.ask(:new_stack) }
  if ui.is_pressed(:char('r')) { app.ask(:stack_name) }
  if ui.is_pressed(:char('d')) { app.remove_stack() }
}

pub const help: List<(Text, Text)> = [
  ("↑↓", "stack"),
  ("Enter", "open"),
  ("n r d", "copy/rename/delete"),
]
