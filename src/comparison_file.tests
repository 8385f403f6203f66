import file_details
import system { FakeDisk }
import ./helpers { DrawnLayers, absorber, even_bands, sample_with, stack_of }
import ./sample
import ./workbook { Band }

with Fs, Disk, FileInfo, FileControl = FakeDisk.new()

// `door` is a link to the folder `room`, and there's no folder `nowhere`.
type Place = a | b | c | full_a | up_a | room_a | door_a | room_b | nowhere

fn Place.path(self) -> Path {
  match self {
    :a => "a"
    :b => "b"
    :c => "c"
    :full_a => "/here/a"
    :up_a => "../a"
    :room_a => "room/a"
    :door_a => "door/a"
    :room_b => "room/b"
    :nowhere => "nowhere/a"
  }
}

type Links = List<(Place, Place)> where it.size <= 4

test "a comparison is refused just when it would land in a new workbook's place" (
  links: Links,
  book: Place,
) {
  (book_path, path) = (book.path(), each(Place.all).path())
  io.make_folders("room")
  file_details.make_symlink("room", "door")
  for (at, target) in links {
    file_details.make_symlink(target.path(), at.path()) catch io.Error {
      reason: :exists | :missing,
      ..,
    } {}
  }

  var is_saved = true, is_refused = false
  save(path, sample.book(), book_path) catch e {
    (is_saved, is_refused) = (false, e is Taken(:by_workbook))
  }

  // The disk shows where each name leads. One may lead nowhere, or round in a circle.
  io.save(path, "comparison") catch io.Error { reason: :missing | :denied, .. } {
    expect not is_saved
    return
  }

  io.save(book_path, "workbook") catch io.Error { reason: :missing | :denied, .. } {}
  is_one_file = io.read_text(path) == "workbook"
  expect is_refused == is_one_file and is_saved == not is_one_file
}

test "a comparison is saved though the workbook is a link into a missing folder" {
  file_details.make_symlink("nowhere/lab.json", "lab.json")
  save("lab.csv", sample.book(), "lab.json")
  expect io.read_text("lab.csv").contains("Series tandem")
}

// The fields for the voltage and the power, in each cell's row.
fn power_columns(book: Workbook) -> List<Text> {
  save("lab.csv", book, "lab.json")
  io.read_text("lab.csv")
    .replace("\"", "")
    .lines()[1..]
    .map(row => row.split(',').list()[10..].join(","))
}

test "a cell's row ends with its voltage and its stack's power" {
  rows = power_columns(sample.book())
  expect rows[1] == "0.620,94.409600,25.301160,7.968000,42.356236,18.784204,26.8,no"
  expect rows.map(row => row.ends_with(",yes")) == [false, false, true, true, false, false, false]
}

test "the largest powers are saved exactly" {
  bands = even_bands(2000, 1_000_000_000)
  expect power_columns(absorber(bands, 5))
    == ["5.000,10139876000.000000,10000000000.000000,0.000000,139876000.000000,0.000000,98.6,yes"]
}

test "a voltage or a figure that's missing is left empty, and zero isn't missing" {
  expect power_columns(absorber([Band { wavelength: 500, light: 1000 }], 2.481))
    == ["2.481,,,,,,,no"]
  expect power_columns(absorber([Band { wavelength: 500, light: 0 }], 0))
    == ["0.000,0.000000,0.000000,0.000000,0.000000,0.000000,,no"]

  // One of the first cell's two materials has no voltage.
  var book = sample.book()
  var stack = copy book.stacks[2].value
  stack.set_joint(0, :same_cell)
  book.set_stack(2, stack)
  book.set_voltage(3, none)
  expect power_columns(book)[4..] == [",,,,,,,no", "0.220,,,,,,,no"]
}

test "a table with other columns after a comparison's isn't replaced" {
  extended = to_csv([each(older_headings, headings) + ["My notes"]])
  io.save("lab.csv", extended)
  expect save("lab.csv", sample.book(), "lab.json") fails Taken(:by_other)
  expect io.read_text("lab.csv") == extended
}

// Saves over a file that holds this, and says whether that replaced it.
fn is_replaced(contents: [u8]) -> Bool {
  io.save("lab.csv", contents)
  save("lab.csv", sample.book(), "lab.json") catch Taken(:by_other) {
    expect io.read("lab.csv") == contents
    return false
  }

  true
}

// Both the comparison that's saved now, and the one from before there were voltages.
fn each_comparison() -> List<List<Text>> {
  width = each(10, 18)
  ([headings] + cell_rows(sample.book())).map(row => copy row[..width])
}

table Written | text: Str       | is_number: Bool {
  empty       | ""              | false
  word        | "check"         | false
  lines       | "a, \"b\"\r\n1" | false
  with_unit   | "1.5 mA"        | false
  whole       | "0"             | true
  fraction    | "23.586"        | true
  exponent    | "1.2E+09"       | true
}

test "a comparison is replaced just when an added row is blank, or is shaped like a cell's" (
  at: u8,
  others: Written,
  could_give: Written,
  delivers: Written,
) {
  rows = each_comparison()
  for size in [1, 2, 6, 9, 10, 11, 17, 18, 19] {
    fields = List.filled_by(size, column => match column {
      4 => could_give
      5 => delivers
      else => others
    })

    var edited = copy rows
    edited.insert(1 + at % rows.size, fields.map(field => "{field.text}"))
    is_like_cell = size == rows[0].size and could_give.is_number and delivers.is_number
    expect is_replaced(to_csv(edited)) == (is_like_cell or fields.all(field => field == :empty))
  }
}

test "a note is never wiped out, wherever it's added and whether or not it's CSV or UTF-8" (
  at: u8,
  start: List<u8>,
) {
  lines = to_csv(each_comparison()).split_text("\r\n").map(line => "{line}")
  end = lines[..=at % (lines.size - 1)].join("\r\n")
  rest = lines[1 + at % (lines.size - 1)..].join("\r\n")
  note = concat([start.first_items(8), "note"])
  expect not is_replaced(concat([end, each(",", "\r\n"), note, "\r\n", rest]))
}

// What has a meaning in CSV, or to a spreadsheet.
const awkward: List<Text> = [
  "\"",
  ",",
  "\r",
  "\n",
  "\t",
  ";",
  "=",
  "+",
  "-",
  "@",
  "'",
  " ",
  "\u{feff}",
  "\u{0}",
  "1",
  "é",
]

test "a comparison that's untouched is replaced, whatever the names in it" (
  before: List<u8>,
  middle: Text,
  after: List<u8>,
  drawn: DrawnLayers,
) {
  name = before.map(at => awkward[at % awkward.size]).join("")
    + "{middle}x"
    + after.map(at => awkward[at % awkward.size]).join("")
  var book = sample_with(stack_of(drawn))
  book.rename_stack(0, name)
  book.rename_material(drawn[0].material, name)
  save("lab.csv", book, "lab.json")
  expect is_replaced(io.read("lab.csv"))
}
