import ./driver { Driver, after, collapsed, down, left, on_layer, opened, right, silicon_at, up }
import ./helpers { DrawnLayers, absorber, even_bands, stack_of }
import ./sample
import ./stack { Joint, Layer }
import ./workbook { Band }

test "each stack is listed with its layers, its currents and where its light goes" {
  page = after("\t\t")
  expect page.shows("▸Series tandem ■■■■■■■■■■■■■□□□ 52.5% 13.4% 34.1%")
  expect page.shows("A: Perovskite 600 nm, B: Silicon 180 µm")
  expect page.shows("Delivers 15.618 mA/cm² from A-B, held back by B")
  expect page.shows("Separate tandem ■■■■■■■■■■■■■■■■ 65.9% 0.0% 34.1%")
  expect page.shows("Delivers 23.586 mA/cm² from A; 15.618 mA/cm² from B")
}

test "a matched copy is listed beside its original" {
  page = after("nMatched\rf\r\t\t")
  expect page.shows("52.5% 13.4% 34.1%")
    and page.shows("▸Matched ■■■■■■■■■■■■■■■■ 65.9% 0.0% 34.1%")
}

expect after("\t\t{down}{down}\r").shows("▸A GaInP")

test "every stack but the last can be deleted" {
  expect not after("\t\t{down}d").shows("Separate tandem")
  expect after("\t\tddd").shows("▸Triple junction") and after("\t\tddd").shows("at least one stack")
}

test "a fourth cell's current isn't cut off" {
  page = after("]]w{down}w{down}a\rw\t\t")
  expect page.shows("0.000 mA/cm² from D")
}

test "all of the selected stack's power, layers and currents are shown, wherever it's listed" (
  drawn: DrawnLayers,
) {
  var page = on_layer(stack_of(drawn), 0)
  page.press("n1\rn2\rn3\rn4\rn5\r\t\t")
  for _ in 0..6 {
    (book, stack) = (page.app.book.value, page.app.stack())
    circuit = analyze(book, stack).circuit
    (_, some(selected)) = page.screen.cut_text("▸{stack.name}") else panic("it isn't in view")
    details = collapsed(selected.lines()[1..].join(" ").replace("◀ best", ""))
    figures = collapsed(power_rows(book, stack, analyze(book, stack)).join(" "))
    expect details.starts_with(
      "{figures} {wording.layout(book, stack, circuit)} {wording.deliveries(circuit)}"
    )
    page.press(up)
  }
}

test "a very tall stack still shows its currents, and hides no stack that fits" {
  var page = after("]]{"a\r".repeat(70)}\t\t")
  expect page.shows("Delivers 0.000 mA/cm² from A-BU")
  page.press(up)
  expect page.shows("Series tandem") and page.shows("▸Separate tandem")
}

test "a copy, a new name and a deletion are of the selected stack" {
  at = each(0..3)
  (select, before) = ("\t\t{down.repeat(at)}", after("").app.book.stacks)
  var named = copy before[at]
  named.edit_value(stack => stack.name = "X")
  (above, below) = (before[..at], before[at + 1..])
  expect after("{select}nX\r").app.book.stacks == above + [before[at], named] + below
  expect after("{select}rX\r").app.book.stacks == above + [named] + below
  expect after("{select}d").app.book.stacks == above + below
}

// The names of the stacks in view that are marked best. A name is in the row above its mark.
fn Driver.marked(self) -> List<Text> {
  rows = @screen.lines()
  var names = List<Text>()
  for at, row in rows {
    if row.contains("◀ best") {
      names.push(rows[at - 1].char_list()[2..name_width].map(each => "{each}").join("").trim())
    }
  }

  names
}

test "each stack has its power and its losses, and the one with the most is best" {
  page = after("\t\t")
  expect page.shows("Power in: 94.410 mW/cm². Best: Separate tandem")
  expect page.shows("Power: 25.301 mW/cm². Efficiency: 26.8% of the power in")
  expect page.shows("Power lost: 8.4% held back, 44.9% as heat, 19.9% passed through")
  expect page.shows("Power: 33.269 mW/cm². Efficiency: 35.2% of the power in ◀ best")
  expect page.shows("Power: 26.293 mW/cm². Efficiency: 27.9%")
  expect page.marked() == ["Separate tandem"]
}

test "germanium alone uses all the light, and turns most of its power to heat" {
  page = after("]]dd\t\t")
  expect page.shows("100.0% 0.0% 0.0%") and page.shows("Power: 13.090 mW/cm². Efficiency: 13.9%")
  expect page.shows("86.1% as heat") and page.marked() == ["Separate tandem"]
}

test "the mark follows each change, and its undoing" {
  var page = after("\t\t{down}nTwin\r")
  expect page.marked() == ["Separate tandem", "Twin"]
  expect page.shows("Best: Separate tandem, tied with 1 more")
  page.press("{up}d")
  expect page.marked() == ["Twin"]
  page.press("uu")
  expect page.marked() == ["Separate tandem"]
  page.press("\t{silicon_at("1.46")}\t\t")
  expect page.marked() == ["Triple junction"]
    and page.screen.count("cell B's voltage is too high") == 2
}

test "a band's wavelength sets the power that comes in" {
  page = after("\t{left}{down.repeat(8)}1300\r\t")
  expect page.shows("Power in: 95.994") and page.shows("Power: 25.301 mW/cm². Efficiency: 26.4%")
}

test "the first best stack is named while it's out of view" {
  page = after("]]n1\rn2\rn3\rn4\r\t\t")
  expect page.shows("Best: Separate tandem") and page.marked() == []
}

test "in the dark there are no shares, and no stack is best" {
  page = opened(absorber([Band { wavelength: 500, light: 0 }], 2.481), "\t\t")
  expect page.shows("Power in: 0.000 mW/cm². No stack is best.") and page.marked() == []
  expect page.shows("Efficiency: -") and page.shows("- held back, - as heat, - passed through")
}

test "the largest powers leave room for the mark" {
  bands = even_bands(2000, 1_000_000_000)
  page = opened(absorber(bands, 5), "\t\t")
  expect page.shows("Power in: 10139876000.000 mW/cm². Best: Absorber")
  expect page.shows("Power: 10000000000.000 mW/cm². Efficiency: 98.6% of the power in ◀ best")
}

test "forty separate cells show their power and every current" {
  film = Layer { material: 1, thickness: 10_000 }
  var page = on_layer(Stack.new("Tall", film, List.filled(39, (Joint.separate, film))), 0)
  page.press("\t\t")
  expect page.shows("Power lost:") and page.shows("from AN")
}

test "a long name's layers make room for all of a tall stack's currents" {
  name = "Cs0.05(FA0.83MA0.17)0.95Pb(I0.83Br0.17)3"
  var page = after("\t{right}r{name}\r\t\t{"a\r".repeat(22)}{up.repeat(22)}{"w{down}".repeat(23)}")
  expect not page.shows("Rounding")
  page.press("\t\t")
  expect page.screen.count("from") == 24 and page.ends_currents_with("11.904 mA/cm² from X")
}

test "twenty series pairs show their last current whole" {
  film = Layer { material: 4, thickness: 10 }
  below = List.filled_by(39, at => (if at % 2 == 0 { Joint.series } else { :separate }, film))
  var page = on_layer(Stack.new("Pairs", film, below), 0)
  expect not page.shows("Rounding")
  page.press("\t\t")
  expect page.ends_currents_with("0.250 mA/cm² from AM-AN, held back by AN")
}

// Whether the selected stack's currents end with this text, which may be wrapped anywhere. They're
// the last of its rows, and a blank one follows.
fn Driver.ends_currents_with(self, text: Str) -> Bool {
  (_, some(selected)) = @screen.cut_text("▸") else panic("it isn't in view")
  rows = selected.lines()
  end = rows.find_where(row => row.is_blank()) else panic("a blank row follows")
  collapsed(rows[..end].join(" ")).ends_with(text)
}

// A name is a few words of any length, with whatever might end a row or stretch one between them.
table Gap         | text: Str {
  space           | " "
  line_feed       | "\n"
  carriage_return | "\r"
  line_separator  | "\u{2028}"
  tab             | "\t"
  wide            | "光"
}

type Words = List<(u8, Gap)> where it.size <= 3

fn name_of(words: Words) -> Text {
  words.map(((letters, gap)) => "{"x".repeat(letters % 90)}{gap.text}").join("") + "x"
}

type Columns = Int where 16 <= it <= 160
type LayerCount = Int where 1 <= it <= 60

test "layers take one to six rows, and give up all but one before a current is cut" (
  material_name: Words,
  stack_name: Words,
  pattern: DrawnLayers,
  count: LayerCount,
  columns: Columns,
  has_voltage: Bool,
) {
  stack = stack_of(List.filled_by(count, at => pattern[at % pattern.size]))
  var book = sample.book()
  book.rename_stack(0, stack.name)
  book.set_stack(0, stack)
  book.rename_stack(0, name_of(stack_name))
  book.rename_material(pattern[0].material, name_of(material_name))
  if not has_voltage { book.set_voltage(pattern[0].material, none) }

  // Every height is tried, since it's an exact fit that's apt to go wrong.
  currents = wording.deliveries(analyze(book, stack).circuit)
  for rows in 0..=40 {
    opened(book, "\t\t", size: (columns, rows)).check_room(currents, columns)
  }
}

fn Driver.check_room(self, currents: Str, columns: Size) {
  lines = @screen.lines().map(line => line.trim())
  first_layer = lines.find_where(line => line.starts_with("A:")) else return

  // Above the keys is the row for a notice. The margins and the indent take four columns.
  end = (lines.find_where(line => line.starts_with("↑↓")) else panic("the keys are listed")) - 1
  needed = wrapping.at_spaces(currents, F64(columns - 4), word => F64(word.char_count()))
  first_current = lines.find_where(line => line.starts_with("Delivers")) else end
  if end - first_layer > needed.size {
    expect 1 <= first_current - first_layer <= 6
    expect lines[first_current..].first_items(needed.size).join("\n") == needed.join("\n")
  } else {
    expect first_current - first_layer == 1
  }
}
