import server/scenarios
import ./driver { after, collapsed, down, left, right, shift_tab, up }
import ./machine { press, quit, screen, start }
import ./main

test "a spectrum is typed down its column, and reaches the stack" {
  var page = after("\t10\r2000\r0\r")
  expect page.shows("450 2000 200000 25000 170000 250000 620000")
  page.press(shift_tab)
  expect page.shows("Light in 10 2000 0 7300")
}

test "Down accepts a value as one change, and selects the entry below" {
  var page = after("\t1500{down}5200\r")
  expect page.shows("350 1500 400000") and page.shows("450 5200 200000")
  expect page.shows("The light at 550 nm")
  page.press("u")
  expect page.shows("350 1500 400000") and page.shows("450 5100 200000")
}

test "Tab accepts a value and stays on the page, and Up stops at the top" {
  expect after("\t1500\t5200\r").shows("350 1500 5200 1000000")
  expect after("\t1500\t5200\r").app.cursor.page == :inputs
  expect after("\t1500{up}5200\r").shows("350 5200 400000")
}

test "a refused value stays open, and after a wavelength the move is from its band's new place" {
  var page = after("\t1,5{down}")
  expect page.shows("whole number of units") and page.app.book.bands[0].light == 1400
  page.press("\x1b")
  page.press("{left}600{down}")
  expect page.app.book.bands[2].wavelength == 600
  expect page.app.entry(page.app.cursor.band, page.app.cursor.field) == "650"
}

test "a new material is filled in, and used for a layer" {
  var page = after("\t{down}nDye\r20000\r.25\r")
  expect page.shows("Germanium Dye") and page.shows("620000 0.25")
  page.press("rInk\r{shift_tab}m{down.repeat(5)}\rt500\r")
  expect page.shows("▸A Ink 500 nm 885 ·")
}

test "the table scrolls to a new material, and back" {
  var page = after("\tnGlass\r")
  expect page.shows("Band, nm Light Silicon GaInP GaAs Germanium Glass")
  expect page.shows("for Glass (material 6 of 6).")
  page.press(left.repeat(6))
  expect page.shows("The light at 350 nm") and not page.shows("Glass")
  expect page.shows("Band, nm Light Perovskite Silicon GaInP GaAs Germanium")
}

test "a band is added in order, moved and deleted" {
  var page = after("\ta500\r77\r")
  expect page.shows("500 77 0 0 0 0 0") and page.app.book.bands[2].light == 77
  page.press("{left}2000\r")
  expect page.shows("2000 6700 80000") and page.shows("Band 10 of 10")
  page.press("d")
  expect not page.shows("6700") and page.shows("Band 9 of 9")
}

test "what can't be done is refused with its reason" {
  (keys, reason) = each(
    ("1.5\r", "whole number of units"),
    ("{right}10000001\r", "coefficient from 0"),
    ("a450\r", "already a band"),
    ("a0\r", "from 1 to 99,999"),
    ("x", "a material's column"),
    ("r", "a material's column"),
    ("v", "a material's column"),
    ("{right}v5.001\r", "voltage from 0 to 5"),
    ("{right}v0.6205\r", "voltage from 0 to 5"),
    ("{right}v-1\r", "voltage from 0 to 5"),
    ("{right}v0,6\r", "voltage from 0 to 5"),
    ("{right}x", "has to stay"),
  )
  page = after("\t{keys}")
  expect page.shows(reason) and page.app.book == after("").app.book
}

expect after("\t{"d".repeat(9)}").shows("needs at least one band")

test "deleting a material that's unused leaves every layer as it was" {
  page = after("]]d\t{right.repeat(3)}x{shift_tab}")
  expect page.app.book.materials.size == 4 and page.screen == after("]]d").screen
}

test "a voltage is typed, cleared and undone" {
  var page = after("\t")
  expect page.shows("Voltage 1 V 0.62 V 1.3 V 0.95 V 0.22 V")
  page.press("{right}{right}v1.45\r")
  expect page.shows("Voltage 1 V 1.45 V 1.3 V")
  page.press("v\x1b")
  expect page.shows("Voltage 1 V 1.45 V 1.3 V")
  page.press(each("v\r", "v \r"))
  expect page.shows("Voltage 1 V none 1.3 V")
  page.press("uu")
  expect page.app.book == after("").app.book
}

test "a blank value leaves the selection where it is, and so does Down within a voltage" {
  var page = after("\t{right.repeat(4)}")
  (before, selected) = (page.screen, page.app.cursor)
  page.press("\r")
  expect page.shows("GaAs at 350 nm, per cm") and page.shows("│ 700000")
  page.press("\r")
  expect page.screen == before and page.app.cursor == selected
  page.press("u")
  expect page.shows("There's nothing to undo.")

  page.press("v0.6{down}2\r")
  expect page.shows("Voltage 1 V 0.62 V 1.3 V 0.62 V 0.22 V") and page.app.cursor == selected
}

test "a voltage stays with its material, through deleting, renaming and opening again"
    with scenarios {
  scenarios.run(main.main, autostart: false, () => {
    first = start("")
    press(first, "\tnGlass\r", "none")
    first.type_text("v0\r\t{down}{down}d\t\t{left.repeat(3)}xrOther\r")
    expect quit(first) == 0

    second = start("")
    press(second, "\t", "Germanium")
    rows = screen(second).lines().map(line => collapsed(line))
    expect rows[1] == "Band, nm Light Perovskite Silicon Other Germanium Glass"
    expect rows[2] == "Voltage 1 V 0.62 V 0.95 V 0.22 V 0 V"
  })
}

test "the voltages and the last band stay in view in a long table" {
  page = after("\t{List.filled_by(30, at => "a{2000 + at}\r").join("")}")
  expect page.shows("Voltage 1 V 0.62 V")
    and page.shows("2029 0 0")
    and page.shows("The light at 2029 nm")
}
