// The comparison of a workbook's stacks, as a CSV file with a row for each cell.
import csv
import file_details { resolve_link }
import io
import ./analysis { analyze }
import ./units
import ./wording
import ./workbook { Workbook }

const headings: List<Text> = [
  "Stack",
  "Cell",
  "Layers",
  "Group",
  "Could give (mA/cm²)",
  "Group delivers (mA/cm²)",
  "Holds back group",
  "Stack's light used",
  "Stack's light held back",
  "Stack's light passed through",
]

// Without it, Excel doesn't read the file as UTF-8.
const byte_order_mark = "\u{feff}"

fn to_csv(rows: [List<Text>]) -> Text {
  var writer = csv.Writer.for_people(',')
  writer.write_row(headings)
  for row in rows { writer.write_row(row) }
  byte_order_mark + writer.take_text()
}

fn cell_rows(book: Workbook) -> List<List<Text>> {
  var rows = List<List<Text>>()
  for stack in book.stacks {
    results = analyze(book, stack)
    light = results.budget()
    for group in results.circuit.groups {
      blamed = results.circuit.holding_back(group)
      for at in group.cells.first..group.cells.end {
        cell = results.circuit.cells[at]
        rows.push([
          stack.name,
          units.cell_name(at),
          wording.layers(book, stack, cell),
          wording.group_name(group),
          units.current(cell.current),
          units.current(group.current),
          if blamed.has(at) { "yes" } else { "no" },
          "{light.used}",
          "{light.held_back}",
          "{light.passed_through}",
        ])
      }
    }
  }

  rows
}

pub table Taken | message: Str {
  by_workbook   | "is the workbook's file, so the comparison wasn't saved."
  by_other      | "holds something else, so it wasn't replaced."
}

// Whether saving to either path would write the same file, even if that doesn't exist yet.
fn is_workbook_file(path: Path, book_path: Path) -> Bool {
  // If a save can't follow the workbook's link, a comparison can still be saved elsewhere.
  book_target = resolve_link(book_path) catch io.Error { reason: :denied | :invalid, .. } {
    return false
  }

  io.is_within(resolve_link(path), book_target)
}

// Replaces an earlier comparison, but no other kind of file.
pub fn save(path: Path, book: Workbook, book_path: Path) {
  if is_workbook_file(path, book_path) { fail Taken.by_workbook }

  contents = to_csv(cell_rows(book)).into_bytes()
  io.update(path, wait: 2s, found => {
    if found is some(bytes) and not bytes.is_empty() and not bytes.starts_with(to_csv([])) {
      fail Taken.by_other
    }

    contents
  })
}
