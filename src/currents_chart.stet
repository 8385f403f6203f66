// A bar for each cell's current, which shows how much of it is delivered and which cell is to
// blame. Each cell's voltage is beside it, and the stack's power is below.
import extra/term_ui as ui
import extra/tui { Style }
import ./analysis { Analysis }
import ./app { App }
import ./circuit { Circuit, Span }
import ./paint { fitted, muted, run, strong }
import ./power { Power }
import ./units
import ./wording

const label_width = 22
const blame = " ◀ weakest"
const voltage_width = 8

// The rows that aren't a cell: the headings, the verdict, the shares of light and the power.
pub const caption_rows = 4

fn bracket(group: Span, cell: Size) -> Str {
  match (cell == group.first, cell == group.end - 1) {
    (true, true) => "─"
    (true, false) => "┌"
    (false, false) => "├"
    (false, true) => "└"
  }
}

// The largest current fills a bar.
type Scale { largest: Int, bar_width: Size, number_width: Size }

fn scale_for(circuit: Circuit, columns: Size) -> Scale {
  largest = circuit.cells.map(cell => cell.current).max() else panic("a stack has a cell")
  number_width = 1 + max(units.current(largest).size, "Could give".size)
  bar_width = max(columns - label_width - 2 * number_width - blame.char_count() - voltage_width, 0)
  Scale { largest, bar_width, number_width }
}

fn cell_row(app: App, circuit: Circuit, at: Size, scale: Scale) {
  (cell, group) = (circuit.cells[at], circuit.group_of(at))
  is_blamed = circuit.holding_back(group).has(at)
  color = Style { color: if is_blamed { :red } else { :green } }
  name = "{bracket(group.cells, at)}{units.cell_name(at)} {wording.materials(app.book.value, app.stack(), cell)}"
  label =
    run(fitted(name, label_width - 1) + " ", Style { bold: cell.layers.has(app.cursor.layer) })
  bar = paint.bar(
    group.current,
    cell.current - group.current,
    scale.largest,
    scale.bar_width,
    color,
  )
  numbers = [cell.current, group.current].map(
    current => units.current(current).pad_start(scale.number_width)
  )
  mark = run(fitted(if is_blamed { blame } else { "" }, blame.char_count()), color)
  voltage = units.voltage(power.cell_voltage(app.book.value, app.stack(), cell))
  ui.styled_text(
    [label] + bar + [run(numbers.join("")), mark, run(voltage.pad_start(voltage_width))],
    wraps: false,
  )
}

fn power_line(app: App, analysis: Analysis) -> Text {
  proved require analysis.is_of(app.book.value, app.stack())

  figures = Power(app.book.value, app.stack(), analysis) catch reason {
    return wording.no_power(app.book.value, reason)
  }

  wording.power_delivered(figures)
}

// Shows as many cells as `cell_rows` allows, around the selected one.
pub fn show(app: App, analysis: Analysis, columns: Size, cell_rows: Size) {
  proved require analysis.is_of(app.book.value, app.stack())

  circuit = analysis.circuit
  scale = scale_for(circuit, columns)
  selected = circuit.cell_of(app.cursor.layer)
  (first, end) = paint.window(circuit.cells.size, selected, cell_rows)

  title = "Current, mA/cm²{paint.window_note(first, end, circuit.cells.size)}"
  headings = "Could give".pad_start(scale.number_width)
    + "Delivers".pad_start(scale.number_width)
    + "Voltage".pad_start(blame.char_count() + voltage_width)
  ui.label(fitted(title, label_width + scale.bar_width) + headings, style: strong)
  for at in first..end { cell_row(app, circuit, at, scale) }

  ui.label(wording.verdict(circuit, circuit.group_of(selected)))
  ui.label(wording.budget(analysis.budget()), style: muted)
  ui.label(power_line(app, analysis))
}
