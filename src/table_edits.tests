// Types generated edits into the table of inputs, and makes the same edits to a plain table.
import ./driver { Driver, after }
import ./units
import ./workbook { Voltage, Workbook }

// There are few wavelengths and names, so that edits often clash.
table Nanometers | value: Int {
  shortest       | 300
  blue           | 450
  green          | 500
  infrared       | 1450
  longest        | 2000
}

table Name | text: Str {
  dye      | "Dye"
  loud_dye | "DYE"
  ink      | "Ink"
  silicon  | "silicon"
}

type TableEdit =
  | enter(u16)
  | move_band(Nanometers)
  | add_band(Nanometers)
  | remove_band
  | add_material(Name)
  | rename_material(Name)
  | remove_material
  | set_voltage(Voltage?)

data Step { row: u8, column: u8, change: TableEdit }
type Steps = List<Step> where it.size <= 20

// A row has a wavelength, its light and each material's coefficient. `in_use` names the material of
// each layer.
data PlainTable {
  rows: List<List<Text>>,
  materials: List<Text>,
  voltages: List<Voltage?>,
  in_use: List<Text>,
}

fn PlainTable.of(book: Workbook) -> PlainTable {
  PlainTable {
    rows: List.filled_by(book.bands.size, at => {
      ["{book.bands[at].wavelength}", "{book.bands[at].light}"]
        + book.materials.map(material => units.absorption(material.absorption[at]))
    }),
    materials: book.materials.map(material => material.name),
    voltages: book.materials.map(material => material.voltage),
    in_use: book.stacks.flat_map(
      each => each.layers.map(layer => book.materials[layer.material].name)
    ),
  }
}

fn PlainTable.has_band(self, at: Nanometers) -> Bool { @rows.any(row => row[0] == "{at.value}") }

fn PlainTable.holder(self, name: Name) -> Size? {
  @materials.find_where(material => material.equals_no_case_ascii(name.text))
}

fn PlainTable.apply(edit self, row: Size, column: Size, change: TableEdit) {
  material = column - 2
  match change {
    :enter(number) => @rows[row][column] = "{number}"
    :move_band(to) => if not @has_band(to) { @rows[row][0] = "{to.value}" }
    :add_band(at) => if not @has_band(at) {
      @rows.push(["{at.value}"] + List<Text>.filled(1 + @materials.size, "0"))
    }
    :remove_band => if @rows.size > 1 { @rows.remove(row) }
    :add_material(name) => if @holder(name) is none {
      @materials.push(name.text)
      @voltages.push(none)
      for edit each in @rows { each.push("0") }
    }
    :rename_material(name) => if (@holder(name) else material) == material {
      for edit used in @in_use {
        if used == @materials[material] { used = name.text }
      }

      @materials[material] = name.text
    }
    :remove_material => if material >= 0 and not @in_use.has(@materials[material]) {
      @materials.remove(material)
      @voltages.remove(material)
      for edit each in @rows { each.remove(column) }
    }
    :set_voltage(volts) => @voltages[material] = volts
  }

  @rows.sort_by(each => each[0].to_int() else panic("a wavelength is a number"))
}

fn TableEdit.keys(self) -> Text {
  match self {
    :enter(number) => "{number}\r"
    :move_band(to) => "{to.value}\r"
    :add_band(at) => "a{at.value}\r"
    :remove_band => "d"
    :add_material(name) => "n{name.text}\r"
    :rename_material(name) => "r{name.text}\r"
    :remove_material => "x"
    :set_voltage(volts) => "v{volts?.text() else ""}\r"
  }
}

// The selected column, counted as the plain table's are.
fn Driver.column(self) -> Int {
  match @app.cursor.field {
    :wavelength => 0
    :light => 1
    :absorption(material) => 2 + material
  }
}

test "typing into the table does what editing a plain table does" (steps: Steps) {
  check_steps(steps)
}

test "an edit lands on the selected entry, wherever that is" {
  change = each(
    TableEdit.enter(77),
    TableEdit.move_band(:green),
    TableEdit.remove_band,
    TableEdit.rename_material(:dye),
    TableEdit.remove_material,
    TableEdit.set_voltage(2.5),
  )
  check_steps([Step { row: u8(each(0..9)), column: u8(each(0..6)), change }])
}

fn check_steps(steps: [Step]) {
  // This leaves materials that can be deleted both before and after one that's in use.
  var page = after("m{driver.down.repeat(3)}\r\t\t{driver.down}dd\t\t")
  var plain = PlainTable.of(page.app.book.value)
  expect plain.in_use == ["GaAs", "Silicon"]

  for step in steps {
    (first, last) = match step.change {
      :move_band(_) => (0, 0)
      :rename_material(_) | :set_voltage(_) => (2, plain.materials.size + 1)
      else => (1, plain.materials.size + 1)
    }

    (row, column) = (step.row % plain.rows.size, first + step.column % (last - first + 1))
    page.app.move(bands: row - page.app.cursor.band, columns: column - page.column())
    page.press(step.change.keys() + "\x1b")
    plain.apply(row, column, step.change)
    expect PlainTable.of(page.app.book.value) == plain
  }
}

// The keys that accept a value, and how far each then moves.
table Ending | keys: Str        | rows: Int | columns: Int {
  enter      | "\r"             | 1         | 0
  down       | driver.down      | 1         | 0
  up         | driver.up        | -1        | 0
  tab        | "\t"             | 0         | 1
  shift_tab  | driver.shift_tab | 0         | -1
}

// A number of nanometers will do in any column.
type Answer = number(Nanometers) | empty | unreadable
type Answers = List<(Answer, Ending)> where it.size <= 12

test "each value goes to its own entry as one change, whichever key ends it" (
  answers: Answers,
  first_row: u8,
  first_column: u8,
) {
  var page = after("\t"), row: Int = first_row % 9, column: Int = first_column % 7
  page.app.move(bands: row, columns: column - 1)
  var plain = PlainTable.of(page.app.book.value)
  var versions: List<PlainTable> = [plain]

  for (answer, ending) in answers {
    var typed = "", is_refused = false, stays = ending == :enter
    match answer {
      :empty => {}
      :unreadable => (typed, is_refused) = ("1,5", true)
      :number(number) => {
        typed = "{number.value}"
        if column == 0 {
          is_refused = plain.has_band(number) and plain.rows[row][0] != typed
          plain.apply(row, column, :move_band(number))
          if not is_refused {
            row = plain.rows.find_where(each => each[0] == typed) else panic("it moved")
          }
        } else {
          plain.apply(row, column, :enter(u16(number.value)))
          stays = false
        }
      }
    }

    if not is_refused and not stays {
      (row, column) = ((row + ending.rows).clamp(0, 8), (column + ending.columns).clamp(0, 6))
    }

    page.press("\r{typed}{ending.keys}")
    expect PlainTable.of(page.app.book.value) == plain
    expect (page.app.cursor.page, page.app.cursor.band, page.column()) == (:inputs, row, column)
    if is_refused {
      expect page.app.dialog is some(:prompt(open))
        and open.typed == typed
        and not open.problem.is_empty()
      page.press("\x1b")
    }

    expect page.app.dialog is none
    if versions.last() != plain { versions.push(plain) }
  }

  for version in reverse versions {
    expect PlainTable.of(page.app.book.value) == version
    page.press("u")
  }
}

test "Down, Up and Tab do nothing to any other question" {
  opening = each("t", "n", "r", "\ta", "\tn", "\t{driver.right}r", "\t{driver.right}v")
  (page, untouched) = (after("{opening}2{each(Ending.all[1..]).keys}"), after("{opening}2"))
  expect page.screen == untouched.screen and page.app.book == untouched.app.book
}

test "Left and Right move within a value" {
  expect after("\t15{driver.left}0{driver.right}7\r").app.book.bands[0].light == 1057
}
