// The page that lists every stack under the same light.
import extra/term_ui as ui
import extra/tui { Style }
import unicode/wrapping
import ./analysis { Analysis, Budget, analyze }
import ./app { App }
import ./paint { fitted, muted, run, strong }
import ./power { Power }
import ./stack { Stack }
import ./units { percent }
import ./wording
import ./workbook { Workbook }

const name_width = 24
const share_width = 10
const indent = "  "

// The rows above the list: the power in with the best stack, and the headings.
const caption_rows = 2

// Each entry has a row for its name and its light, and a blank one parts it from the next.
const name_rows = 1
const gap_rows = 1

// So that a very tall stack's layers don't push its currents off the screen.
const layout_rows = 6

fn shares(columns: [Text]) -> Text { columns.map(text => text.pad_start(share_width)).join("") }

// One stack in the list. Its layers and its currents are wrapped into rows.
type Entry {
  at: Size,
  light: Budget,
  power: List<Text>,
  layout: List<Text>,
  deliveries: List<Text>,
}

fn wrapped(text: Str, columns: Size) -> List<Text> {
  wrapping.at_spaces(text, F64(columns - indent.size), word => F64(tui.display_width(word)))
}

// At most this many rows. The last has all that's left, and is cut short as it's drawn.
fn cut_to(take rows: List<Text>, count: Size) -> List<Text> {
  require count > 0

  if rows.size <= count { return rows }
  rows[..count - 1] + [rows[count - 1..].join(" ")]
}

fn power_rows(book: Workbook, stack: Stack, results: Analysis) -> List<Text> {
  proved require results.is_of(book, stack)

  figures = Power(book, stack, results) catch reason { return [wording.no_power(book, reason)] }
  [wording.power_delivered(figures), wording.power_lost(figures)]
}

fn Entry.new(app: App, at: Size, columns: Size, rows: Int) -> Entry {
  stack = app.book.stacks[at]
  results = analyze(app.book.value, stack)
  figures = power_rows(app.book.value, stack, results).flat_map(row => wrapped(row, columns))
  layout = wording.layout(app.book.value, stack, results.circuit)
  deliveries = wrapped(wording.deliveries(results.circuit), columns)

  // The layers get what the name, the power and the currents leave.
  room = (rows - name_rows - figures.size - deliveries.size).clamp(1, layout_rows)
  Entry {
    at,
    light: results.budget(),
    power: figures,
    layout: cut_to(wrapped(layout, columns), room),
    deliveries,
  }
}

fn Entry.rows(self) -> Int {
  name_rows + @power.size + @layout.size + @deliveries.size + gap_rows
}

fn Entry.show(self, app: App, is_best: Bool, bar_width: Size) {
  (stack, light) = (app.book.stacks[@at], @light)
  (marker, style) = if @at == app.cursor.stack { ("▸", paint.selected) } else { (" ", paint.slab) }
  name = [run(fitted("{marker}{stack.name}", name_width - 1), style), run(" ")]
  bar = paint.bar(light.used, light.held_back, light.total(), bar_width, Style { color: :green })
  parts =
    [light.used, light.held_back, light.passed_through].map(part => percent(part, light.total()))

  ui.styled_text(name + bar + [run(shares(parts))], wraps: false)
  mark = run(if is_best { "  ◀ best" } else { "" }, Style { color: :green, bold: true })
  ui.styled_text([run(indent + @power[0]), mark], wraps: false)
  for row in @power[1..] { ui.label(indent + row) }
  for row in @layout { ui.label(indent + row, style: muted) }
  for row in @deliveries { ui.label(indent + row) }
}

// As many whole entries as fit, around the selected one.
fn entries_in_view(app: App, columns: Size, rows: Int) -> List<Entry> {
  selected = app.cursor.stack
  var entries: List<Entry> = [Entry.new(app, selected, columns, rows)]
  for distance in 1..rows {
    for at in [selected - distance, selected + distance] {
      is_next = 0 <= at < app.book.stacks.size and entries.any(entry => (entry.at - at).abs() == 1)
      if not is_next { continue }
      next = Entry.new(app, at, columns, rows)
      if entries.sum(entry => entry.rows()) + next.rows() <= rows { entries.push(next) }
    }
  }

  entries.sorted_by(entry => entry.at)
}

pub fn show(edit app: App, columns: Size, rows: Size) {
  best = app.best_stacks()
  incoming = units.power(power.incoming(app.book.value))
  ui.label("Power in: {incoming} mW/cm². {wording.best(app.book.value, best)}", style: strong)

  bar_width = max(columns - name_width - 3 * share_width, 0)
  ui.label(
    fitted("Where the light goes", name_width + bar_width)
      + shares(["Used", "Held back", "Through"]),
    style: strong,
  )

  // A blank row after the last entry could overflow, and an ellipsis would then cover a current.
  for position, entry in entries_in_view(app, columns, rows - caption_rows) {
    if position > 0 { ui.label("") }
    entry.show(app, best.has(entry.at), bar_width)
  }
}

pub fn keys(edit app: App) {
  if ui.is_pressed(:up) { app.move(stacks: -1) }
  if ui.is_pressed(:down) { app.move(stacks: 1) }
  if ui.is_pressed(:enter) { app.open(:stack) }
  if ui.is_pressed(:char('n')) { app.ask(:new_stack) }
  if ui.is_pressed(:char('r')) { app.ask(:stack_name) }
  if ui.is_pressed(:char('d')) { app.remove_stack() }
}

pub const help: List<(Text, Text)> = [
  ("↑↓", "stack"),
  ("Enter", "open"),
  ("n r d", "copy/rename/delete"),
]
