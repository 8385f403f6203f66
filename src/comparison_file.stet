// The comparison of a workbook's stacks, as a CSV file with a row for each cell.
import csv
import file_details { resolve_link }
import io
import ./analysis { Analysis, analyze }
import ./power { Power }
import ./ranking
import ./stack { Stack }
import ./storage
import ./units
import ./wording
import ./workbook { Workbook }

// A comparison from before there were voltages has just these.
const light_headings: List<Text> = [
  "Stack",
  "Cell",
  "Layers",
  "Group",
  "Could give (mA/cm²)",
  "Group delivers (mA/cm²)",
  "Holds back group",
  "Stack's light used",
  "Stack's light held back",
  "Stack's light passed through",
]

// "Could give" and "Group delivers".
const current_columns = [4, 5]

const headings: List<Text> = light_headings + [
  "Cell's voltage (V)",
  "Stack's power in (mW/cm²)",
  "Stack's power delivered (mW/cm²)",
  "Stack's power held back (mW/cm²)",
  "Stack's power lost as heat (mW/cm²)",
  "Stack's power passed through (mW/cm²)",
  "Stack's efficiency (%)",
  "Best",
]

// Without it, Excel doesn't read the file as UTF-8.
const byte_order_mark = "\u{feff}"

fn to_csv(rows: [List<Text>]) -> Text {
  var writer = csv.Writer.for_people(',')
  for row in rows { writer.write_row(row) }
  byte_order_mark + writer.take_text()
}

// Whether this could be a cell's row, in a comparison with this many headings.
fn is_cell_row(fields: [Text], width: Size) -> Bool {
  fields.size == width and current_columns.all(at => fields[at].to_float() is not none)
}

// Whether it's a comparison with nothing added to it but blank rows.
fn is_comparison(bytes: [u8]) -> Bool {
  if not bytes.starts_with(to_csv([headings])) and not bytes.starts_with(to_csv([light_headings])) {
    return false
  }

  text = bytes.utf8() else return false
  rows = csv.rows(text, ',') catch csv.ParseError(_) { return false }
  rows[1..].all(row => row.all(field => field.is_blank()) or is_cell_row(row, rows[0].size))
}

fn yes_or_no(answer: Bool) -> Text {
  if answer { "yes" } else { "no" }
}

// The five powers and the efficiency.
fn power_fields(book: Workbook, stack: Stack, results: Analysis) -> List<Text> {
  proved require results.is_of(book, stack)

  figures = Power(book, stack, results) catch _ { return List<Text>.filled(6, "") }
  powers: List<Int> = [
    figures.incoming,
    figures.delivered,
    figures.held_back,
    figures.heat,
    figures.passed_through,
  ]
  powers.map(units.exact_power) + [units.share(figures.delivered, figures.incoming)?.text() else ""]
}

fn cell_rows(book: Workbook) -> List<List<Text>> {
  var rows = List<List<Text>>()
  best = ranking.best_stacks(book)
  for position, stack in book.stacks {
    results = analyze(book, stack)
    light = results.budget()
    stack_fields = power_fields(book, stack, results) + [yes_or_no(best.has(position))]
    for group in results.circuit.groups {
      blamed = results.circuit.holding_back(group)
      for at in group.cells.first..group.cells.end {
        cell = results.circuit.cells[at]
        rows.push(
          [
            stack.name,
            units.cell_name(at),
            wording.layers(book, stack, cell),
            wording.group_name(group),
            units.current(cell.current),
            units.current(group.current),
            yes_or_no(blamed.has(at)),
            "{light.used}",
            "{light.held_back}",
            "{light.passed_through}",
            power.cell_voltage(book, stack, cell)?.text() else "",
          ] + stack_fields
        )
      }
    }
  }

  rows
}

pub table Taken | message: Str {
  by_workbook   | "is the workbook's file, so the comparison wasn't saved."
  by_other      | "holds something else, so it wasn't replaced."
}

// Whether saving to either path would write the same file, even if that doesn't exist yet.
fn is_workbook_file(path: Path, book_path: Path) -> Bool {
  // If a save can't follow the workbook's link, a comparison can still be saved elsewhere.
  book_target = resolve_link(book_path) catch io.Error { reason: :denied | :invalid, .. } {
    return false
  }

  io.is_within(resolve_link(path), book_target)
}

// Replaces an earlier comparison, but not one that has been added to, or any other kind of file.
pub fn save(path: Path, book: Workbook, book_path: Path) {
  if is_workbook_file(path, book_path) { fail Taken.by_workbook }

  contents = to_csv([headings] + cell_rows(book)).into_bytes()
  io.update(path, wait: storage.turn_wait, found => {
    if found is some(bytes) and not bytes.is_empty() and not is_comparison(bytes) {
      fail Taken.by_other
    }

    contents
  })
}
