// The comparison of a workbook's stacks, as a CSV file with a row for each cell.
import csv
import file_details { resolve_link }
import io
import ./analysis { Analysis, analyze }
import ./power { Power }
import ./ranking
import ./stack { Stack }
import ./storage
import ./units
import ./wording
import ./workbook { Workbook }

// The columns, in their order in the file.
table Column           | heading: Str {
  stack                | "Stack"
  cell                 | "Cell"
  layers               | "Layers"
  group                | "Group"
  could_give           | "Could give (mA/cm²)"
  delivers             | "Group delivers (mA/cm²)"
  holds_back           | "Holds back group"
  light_used           | "Stack's light used"
  light_held_back      | "Stack's light held back"
  light_passed_through | "Stack's light passed through"
  voltage              | "Cell's voltage (V)"
  power_in             | "Stack's power in (mW/cm²)"
  power_delivered      | "Stack's power delivered (mW/cm²)"
  power_held_back      | "Stack's power held back (mW/cm²)"
  power_as_heat        | "Stack's power lost as heat (mW/cm²)"
  power_passed_through | "Stack's power passed through (mW/cm²)"
  efficiency           | "Stack's efficiency (%)"
  best                 | "Best"
}

const current_columns: List<Column> = [:could_give, :delivers]
const headings: List<Text> = Column.all.map(column => "{column.heading}")

// A comparison from before there were voltages stops short of their column.
const older_headings: List<Text> = headings[..Int(Column.voltage)]

// Without it, Excel doesn't read the file as UTF-8.
const byte_order_mark = "\u{feff}"

fn to_csv(rows: [List<Text>]) -> Text {
  var writer = csv.Writer.for_people(',')
  for row in rows { writer.write_row(row) }
  byte_order_mark + writer.take_text()
}

// Whether this could be a cell's row, in a comparison with this many headings.
fn is_cell_row(fields: [Text], width: Size) -> Bool {
  fields.size == width and current_columns.all(column => fields[Int(column)].to_float() is not none)
}

// Whether it's a comparison with nothing added to it but blank rows.
fn is_comparison(bytes: [u8]) -> Bool {
  if not bytes.starts_with(to_csv([headings])) and not bytes.starts_with(to_csv([older_headings])) {
    return false
  }

  text = bytes.utf8() else return false
  rows = csv.rows(text, ',') catch csv.ParseError(_) { return false }
  rows[1..].all(row => row.all(field => field.is_blank()) or is_cell_row(row, rows[0].size))
}

fn yes_or_no(answer: Bool) -> Text {
  if answer { "yes" } else { "no" }
}

// A stack's power, as each of its rows has it. The fields are empty if it has no figures.
data PowerFields {
  incoming: Text = "",
  delivered: Text = "",
  held_back: Text = "",
  heat: Text = "",
  passed_through: Text = "",
  efficiency: Text = "",
}

fn power_fields(book: Workbook, stack: Stack, results: Analysis) -> PowerFields {
  proved require results.is_of(book, stack)

  figures = Power(book, stack, results) catch _ { return PowerFields {} }
  PowerFields {
    incoming: units.exact_power(figures.incoming),
    delivered: units.exact_power(figures.delivered),
    held_back: units.exact_power(figures.held_back),
    heat: units.exact_power(figures.heat),
    passed_through: units.exact_power(figures.passed_through),
    efficiency: units.share(figures.delivered, figures.incoming)?.text() else "",
  }
}

// A row for each of the stack's cells.
fn stack_rows(book: Workbook, stack: Stack, is_best: Bool) -> List<List<Text>> {
  results = analyze(book, stack)
  light = results.budget()
  powers = power_fields(book, stack, results)

  var rows = List<List<Text>>()
  for group in results.circuit.groups {
    blamed = results.circuit.holding_back(group)
    for at in group.cells.first..group.cells.end {
      cell = results.circuit.cells[at]
      row: List<Text> = Column.all.map(column => match column {
        :stack => stack.name
        :cell => units.cell_name(at)
        :layers => wording.layers(book, stack, cell)
        :group => wording.group_name(group)
        :could_give => units.current(cell.current)
        :delivers => units.current(group.current)
        :holds_back => yes_or_no(blamed.has(at))
        :light_used => "{light.used}"
        :light_held_back => "{light.held_back}"
        :light_passed_through => "{light.passed_through}"
        :voltage => power.cell_voltage(book, stack, cell)?.text() else ""
        :power_in => powers.incoming
        :power_delivered => powers.delivered
        :power_held_back => powers.held_back
        :power_as_heat => powers.heat
        :power_passed_through => powers.passed_through
        :efficiency => powers.efficiency
        :best => yes_or_no(is_best)
      })

      rows.push(row)
    }
  }

  rows
}

fn cell_rows(book: Workbook) -> List<List<Text>> {
  var rows = List<List<Text>>()
  best = ranking.best_stacks(book)
  for position, stack in book.stacks { rows += stack_rows(book, stack, best.has(position)) }
  rows
}

pub table Taken | message: Str {
  by_workbook   | "is the workbook's file, so the comparison wasn't saved."
  by_other      | "holds something else, so it wasn't replaced."
}

// Whether saving to either path would write the same file, even if that doesn't exist yet.
fn is_workbook_file(path: Path, book_path: Path) -> Bool {
  // If a save can't follow the workbook's link, a comparison can still be saved elsewhere.
  book_target = resolve_link(book_path) catch io.Error { reason: :denied | :invalid, .. } {
    return false
  }

  io.is_within(resolve_link(path), book_target)
}

// Replaces an earlier comparison, but not one that has been added to, or any other kind of file.
pub fn save(path: Path, book: Workbook, book_path: Path) {
  if is_workbook_file(path, book_path) { fail Taken.by_workbook }

  contents = to_csv([headings] + cell_rows(book)).into_bytes()
  io.update(path, wait: storage.turn_wait, found => {
    if found is some(bytes) and not bytes.is_empty() and not is_comparison(bytes) {
      fail Taken.by_other
    }

    contents
  })
}
