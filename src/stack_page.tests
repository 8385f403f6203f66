import ./analysis { analyze }
import ./driver {
  Driver, after, down, left, on_layer, opened, right, shift_down, shift_up, silicon_at, up,
}
import ./helpers { DrawnLayers, SampleMaterial, absorber, stack_of }
import ./workbook { Band, Voltage }

// The current that each cell could give, as the chart has it.
fn Driver.could_give(self) -> List<Text> {
  bars = @screen.lines().filter(row => ["┌", "├", "└"].any(bracket => row.contains(bracket)))
  bars.map(row => {
    current = row.words().first_where(word => word.contains(".")) else panic("it has a current")
    "{current}"
  })
}

test "each band's column adds up to the light that came in" {
  page = after("")
  expect page.shows("Light in 1400 5100 6700 7300 6800 6400 4400 5400 16000")
  expect page.shows("▸A Perovskite 600 nm 1400 5100 6645 6406 4035 · · · ·")
  expect page.shows("B Silicon 180 µm · · 55 894 2765 6400 4153 1351 ·")
  expect page.shows("Passed through 0 0 0 0 0 0 247 4049 16000")
}

test "the arrows follow a band down, and stop at the edges" {
  expect after("{right.repeat(6)}{down}{down}")
    .shows("950 nm in layer 2 of 2: 4400 in = 4153 absorbed + 247 transmitted")
  expect after("{left}{up}").shows("350 nm in layer 1 of 2")
}

test "bands that don't fit scroll into view" {
  expect after(right.repeat(8), size: (50, 24)).shows("Band, nm (6-9 of 9) 850 950 1050 1450")
}

test "going to a shorter stack keeps a layer selected" {
  page = after("]]{down}{down}[")
  expect page.shows("Separate tandem (2 of 3)") and page.shows("▸B Silicon")
}

test "the cell that holds back its series group is marked" {
  page = after("")
  expect page.shows("┌A Perovskite ■■■■■■■■■■■□□□□□ 23.586 15.618 1 V")
  expect page.shows("└B Silicon ■■■■■■■■■■■ 15.618 15.618 ◀ weakest 0.62 V")
  expect page.screen.count("weakest") == 1
  expect page.shows("52.5% is used, 13.4% is held back and 34.1% passes through.")
}

test "cells that tie for weakest are both marked, and both named on Comparison" {
  var page = after("ja\r")
  marked = page.screen.lines().filter(row => row.contains("◀ weakest"))
  expect marked.size == 2
    and marked[0].contains("B Perovskite")
    and marked[1].contains("C Perovskite")
  page.press("\t\t")
  expect page.shows("Delivers 0.000 mA/cm² from A-C, held back by B and C")
}

test "cells that are wired separately deliver all that they could" {
  page = after("]")
  expect page.shows("23.586 23.586") and not page.shows("weakest")
  expect page.shows("Cell A is wired by itself, and delivers 23.586 mA/cm².")
}

test "silicon on top leaves the perovskite in the dark" {
  page = after(each("j", "{down}k"))
  expect page.shows("A Silicon 180 µm") and page.shows("B Perovskite 600 nm")
  expect page.shows("Cell B holds series group A-B back to 0.000 mA/cm².")
  expect after("jj").shows("▸B Perovskite") and after("k").shows("▸A Perovskite")
}

test "Shift with Down or Up moves a layer, which stays selected" {
  var page = after(shift_down)
  expect page.shows("A Silicon 180 µm") and page.shows("▸B Perovskite 600 nm")
  expect page.could_give() == ["39.204", "0.000"]
  page.press(shift_up)
  expect page.screen == after("").screen
}

test "= thickens a layer, and Enter asks for its thickness" {
  var page = after("=")
  expect page.shows("▸A Perovskite 610 nm") and page.could_give() == ["23.662", "15.542"]
  page.press("\r")
  expect page.shows("Thickness, such as 350 nm, 1.5 um or 0.2 mm") and page.shows("│ 610 nm")
  page.press("300\r")
  expect page.could_give() == ["19.788", "19.416"]
}

test "+ and - step the second digit of a thickness, as far as its limits" {
  expect after("+").app.layer().thickness == 610
  expect after("{down}-").app.layer().thickness == 170_000
  expect after("{down}{"-".repeat(9)}").app.layer().thickness == 99_000

  var page = after("")
  page.app.set_thickness(2)
  page.press("--")
  expect page.app.layer().thickness == 1 and page.shows("can't be any thinner")
  page.app.set_thickness(9_999_999)
  page.press("++")
  expect page.app.layer().thickness == 10_000_000 and page.shows("can't be any thicker")
}

test "w goes from series to separate to one cell" {
  expect after("w").shows("Cell A is wired by itself, and delivers 23.586")
  expect after("{down}ww").shows("Cell A is wired by itself, and delivers 39.204")
  expect after("www").screen == after("").screen
}

test "the only layer can't be deleted or wired" {
  expect after("dd").shows("▸A Silicon") and after("dd").shows("needs at least one layer")
  expect after("dw").shows("no other layer") and not after("dw{up}").shows("no other layer")
}

test "a tall stack says what's out of sight, and still names the cell to blame" {
  page = after("a\r".repeat(8) + up.repeat(4))
  expect page.shows("↑ 3 more above") and page.shows("↓ 4 more below")
  expect page.shows("▸E Perovskite") and page.shows("Current, mA/cm² (4-6 of 10)")
  expect page.shows("Cell I holds series group A-J back")
}

test "the largest currents leave room for the mark" {
  page = after("\t{"1000000000\r".repeat(9)}\t\t")
  expect page.shows("◀ weakest")
}

fn absorbed_above(page: Driver, depth: Size) -> List<List<Int>> {
  analyze(page.app.book.value, page.app.stack()).paths
    .map(path => path[..depth].map(passage => Int(passage.absorbed)))
}

test "no key that edits a layer alters what those above it absorb" (
  drawn: DrawnLayers,
  choice: u8,
) {
  layer = choice % drawn.size
  for keys in ["+", "-", "t7\r", "f\r", "fr", "m{down}\r", "m{up}\r", "a\r", "d", "w", "j", "k"] {
    var page = on_layer(stack_of(drawn), layer)
    depth = if keys == "k" { max(layer - 1, 0) } else { layer }
    before = absorbed_above(page, depth)
    page.press(keys)
    expect absorbed_above(page, depth) == before
  }
}

test "a stack shows its power and efficiency" {
  expect after("").shows("Power: 25.301 mW/cm². Efficiency: 26.8% of the power in")
  expect after("f\r").shows("Power: 31.754 mW/cm². Efficiency: 33.6%")

  triple = after("]]")
  expect triple.shows("Power: 26.293 mW/cm². Efficiency: 27.9%")
  expect triple.shows("▸A GaInP 900 nm") and triple.shows("C Germanium 150 µm")
  expect ["10.645 1.3 V", "weakest 0.95 V", "10.645 0.22 V"].all(row => triple.shows(row))
}

test "a cell of two layers has the lower of their voltages" {
  page = after(each("f\ruww", "jww"))
  expect page.shows("39.204 39.204 0.62 V") and page.shows("24.306 mW/cm². Efficiency: 25.7%")
}

test "a voltage that's too high leaves the currents, and says why there's no power" {
  var page = after("]{silicon_at("1.45")}")
  expect page.shows("Power: 46.232 mW/cm². Efficiency: 49.0%")
  page.press(silicon_at("1.46"))
  expect page.shows("No power figures: cell B's voltage is too high for the light that it absorbs.")
  expect page.shows("15.618 15.618 1.46 V") and not page.shows("Efficiency")
  page.press("uu")
  expect page.app.book == after("").app.book and page.shows("Voltage 1 V 0.62 V")
}

test "a missing voltage is named before one that's too high, however long the name" {
  var page = after("\t{right}v5\r\t\t{silicon_at("")}")
  expect page.shows("No power figures: Silicon has no voltage.")
  expect page.shows("15.618 5 V") and page.shows("weakest none")
  page.press("\tr{"Long".repeat(30)}\r\t\t")
  expect page.shows("… has no voltage.")
}

test "a stack can deliver all the power, and in the dark it has no efficiency" {
  var page = opened(absorber([Band { wavelength: 500, light: 1000 }], 2.48), "")
  expect page.shows("Power: 2.480 mW/cm². Efficiency: 100.0%")
  page.press("\t{right}v2.481\r\t\t")
  expect page.shows("No power figures: cell A's voltage is too high")
  page.press("\t{left}0\r\t\t")
  expect page.shows("Power: 0.000 mW/cm². Efficiency: -")
}

test "no voltage alters the light that's absorbed, a current or a suggested thickness" (
  drawn: DrawnLayers,
  choice: u8,
  material: SampleMaterial,
  volts: Voltage?,
) {
  var before = on_layer(stack_of(drawn), choice % drawn.size)
  var page = on_layer(stack_of(drawn), choice % drawn.size)
  page.press("\t{right.repeat(material + 1)}v{volts?.text() else ""}\r\t\tf")
  before.press("f")
  expect page.app.book.materials[material].voltage == volts
  expect analyze(page.app.book.value, page.app.stack())
    == analyze(before.app.book.value, before.app.stack())
  expect page.app.dialog == before.app.dialog and page.app.notice == before.app.notice
}
