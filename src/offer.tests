// These tests read the offer that f opens, and take its matched or its rounded thickness.
import server/scenarios { read_file }
import ./analysis { analyze }
import ./driver {
  Driver, after, collapsed, down, left, on_layer, opened, right, shift_down, shift_tab, shift_up,
  silicon_at, up,
}
import ./helpers { DrawnLayers, even_bands, one_material, stack_of }
import ./machine { press, quit, start, top_thickness }
import ./main
import ./optics { Absorption }
import ./stack { Layer, Stack }
import ./units
import ./workbook { Band }

test "a matching thickness is shown, and used only after Enter" {
  expect after("f").shows("Now 600 nm 23.586 15.618 15.618")
  expect after("f").shows("Matched 291 nm 19.601 19.603 19.601")
  expect after("f\x1b").screen == after("").screen
  expect after("f\r").shows("▸A Perovskite 291 nm")
  expect after("]f").shows("this cell isn't in series")
}

test "the offer has the stack's power now and matched, or the reason that there's none" {
  expect after("f").shows("Power now: 25.301 mW/cm²")
    and after("f").shows("Power matched: 31.754 mW/cm²")

  missing = after("{silicon_at("")}f")
  expect missing.shows("Matched 291 nm")
    and missing.shows("Power now: none, since Silicon has no voltage")
  expect missing.shows("Power matched: none, since Silicon has no voltage")

  // A thinner perovskite leaves the silicon light that's worth more.
  too_high = after("{silicon_at("1.46")}f")
  expect too_high.shows("Power now: none, since cell B's voltage is too high")
  expect too_high.shows("Matched 291 nm") and too_high.shows("Power matched: 48.218 mW/cm²")
}

test "when no thickness matches, the screen gives the right reason" {
  expect after("{down}f").shows("this cell is the weakest, even with this layer at 10 mm")

  // Under the silicon the perovskite is in the dark, so a third cell can't be weaker.
  expect after("ja\rf").shows("another cell is as weak or weaker")
}

// An offer is only good for the layer and the stack that it was worked out for.
test "no key changes the selection or the stack under an open offer" {
  printable = List.filled_by(95, at => "{Char(' ' + u8(at))}")
  key = each(printable + [up, down, left, right, "\t", shift_tab, shift_up, shift_down])

  // An r would take a rounded suggestion, so it's tried where there's none.
  page = after(if key == "r" { "t292\rfr\r" } else { "+f{key}\r" })
  expect page.app.book == after("f\r").app.book and page.app.cursor == after("").app.cursor
}

test "the offer has a rounded thickness below the matched one" {
  page = after("f")
  expect page.shows("Matched 291 nm") and page.shows("Rounded 290 nm 19.580 19.624 19.580")
  expect page.screen.cut_text("291 nm").1?.contains("290 nm") == true
  expect page.shows("Power rounded: 31.720 mW/cm²")
  expect page.shows("Enter uses Matched, r uses Rounded, Esc cancels")
}

test "r takes the rounded thickness, as one change" {
  var page = after("fr")
  expect page.app.dialog is none and page.shows("▸A Perovskite 290 nm")
  expect page.shows("19.580 19.580 ◀ weakest") and page.shows("19.624 19.580")
  expect page.shows("Power: 31.720 mW/cm². Efficiency: 33.6%")
  expect page.app.book == after("t290\r").app.book
  page.press("u")
  expect page.screen == after("").screen
}

test "a rounded thickness that's undone and redone is there when it's opened again" with scenarios {
  scenarios.run(main.main, autostart: false, () => {
    first = start("")
    press(first, "fr", "Power: 31.720")
    press(first, "u", "600 nm")
    press(first, "U", "290 nm")
    expect quit(first) == 0 and top_thickness(read_file("solarstack.json")) == 290
    press(start(""), "", "290 nm")
  })
}

test "Enter still takes the match, Esc cancels, and outside the offer r renames" {
  expect after("f\r").app.layer().thickness == 291 and after("f\x1b").app.layer().thickness == 600
  expect after(each("r", "f\x1br", "frr")).shows("Name of this stack")
}

test "when the match is round already, r does nothing" {
  offer = after("]]f")
  expect offer.shows("Matched 290 nm")
    and offer.shows("Rounded none, since 290 nm is round already")
  expect offer.shows("Enter uses Matched, Esc cancels") and not offer.shows("Power rounded")

  var page = after("]]fr")
  expect page.screen == offer.screen and page.app.layer().thickness == 900
  page.press("\r")
  expect page.app.dialog is none and page.app.layer().thickness == 290
}

test "when rounding would lower the group's current, r does nothing" {
  offer = after("f\rf")
  expect offer.shows("Rounded none, since 290 nm would deliver less than now")
  expect offer.shows("Enter uses Matched, Esc cancels") and not offer.shows("Power rounded")

  page = after("f\rfr")
  expect page.screen == offer.screen and page.app.layer().thickness == 291
}

test "a thick bottom layer is matched, but isn't offered a rounding that delivers less" {
  var page = after("]]{down}{down}f")
  offer = page.screen
  expect page.shows("Matched 334 nm 10.661 10.645 10.645")
  expect page.shows("Rounded none, since 330 nm would deliver less than now")
  expect page.shows("Power now: 26.293 mW/cm²") and page.shows("Power matched: 26.293 mW/cm²")
  page.press("r")
  expect page.screen == offer
  page.press("\r")
  expect page.shows("▸C Germanium 334 nm")
}

test "taking the thickness that the layer has closes the offer, and leaves nothing to undo" {
  expect after("frf").shows("Rounded 290 nm") and after("frfr").screen == after("fr").screen
  expect after("frfru").app.layer().thickness == 600
}

test "a rounded thickness is offered even with no power to show" {
  var page = after("{silicon_at("")}f")
  expect page.shows("Rounded 290 nm 19.580 19.624 19.580")
  expect page.shows("Power rounded: none, since Silicon has no voltage")
  page.press("r")
  expect page.app.dialog is none and page.app.layer().thickness == 290
}

// The offer for 100 nm of a material that's in series with 1 mm of it, under one band.
fn film_offer(coefficient: Absorption) -> Driver {
  wafer = Layer { material: 0, thickness: 1_000_000 }
  stack = Stack.new("Pair", Layer { material: 0, thickness: 100 }, [(:series, wafer)])
  opened(
    one_material([Band { wavelength: 500, light: 10_000 }], coefficient, stack, voltage: 1),
    "f",
  )
}

test "a match that's halfway is rounded up, even into the next unit" {
  half = film_offer(24_320)
  expect half.shows("Matched 285 nm") and half.shows("Rounded 290 nm 5.060 4.940 4.940")
  expect half.shows("Power rounded: 9.880 mW/cm²")

  carried = film_offer(6967)
  expect carried.shows("Matched 995 nm") and carried.shows("Rounded 1 µm 5.018 4.982 4.982")
  expect carried.shows("Power rounded: 9.964 mW/cm²")
}

test "a thick match keeps two digits, and a thin one has no more" {
  thick = film_offer(480)
  expect thick.shows("Matched 14.439 µm") and thick.shows("Rounded 14 µm 4.893 5.107 4.893")
  expect thick.shows("Power rounded: 9.786 mW/cm²")

  thin = film_offer(81_000)
  expect thin.shows("Matched 86 nm") and thin.shows("86 nm is round already")
}

// No workbook has longer currents or thicknesses, or a longer reason for having no power.
test "the largest offer fits at 80 by 24" {
  slab = Layer { material: 0, thickness: 9_999_999 }
  stack = Stack.new("Pair", slab, [(:series, slab)])
  var book = one_material(even_bands(25_000, 1_000_000_000), 3, stack)
  book.rename_material(0, "Long".repeat(30))
  page = opened(book, "f")

  some(:offer(offer)) = page.app.dialog else panic("there's no offer")
  :offered(rounded) = offer.rounded else panic("there's no rounded thickness")
  for trial in [offer.present, offer.matched, rounded] {
    currents = [trial.own, trial.others, trial.delivered()].map(units.current)
    expect page.shows("{units.thickness(trial.thickness)} {currents.join(" ")} │")
  }

  expect page.screen.count("│ has no voltage") == 3
  expect page.shows("Enter uses Matched, r uses Rounded, Esc cancels")
  expect ["╭", "╮", "╰", "╯"].all(corner => page.shows(corner))
}

// The selected layer's currents, in the offer's order. Its cell has to be in series.
fn currents_of(page: Driver) -> List<Int> {
  circuit = analyze(page.app.book.value, page.app.stack()).circuit
  own = circuit.cell_of(page.app.cursor.layer)
  group = circuit.group_of(own)
  others = circuit.cells[group.cells.first..own] + circuit.cells[own + 1..group.cells.end]
  weakest = others.map(cell => cell.current).min() else panic("it isn't in series")
  [circuit.cells[own].current, weakest, group.current]
}

// Takes the suggestion with this title, if there is one.
fn check_taking(edit page: Driver, title: Str, key: Str) {
  page.press("f")
  if not page.shows("uses {title}") { return page.press("\x1b") }
  offer = collapsed(page.screen)
  delivered = currents_of(page)[2]
  var expected = copy page.app.stack()

  page.press(key)
  currents = currents_of(page).map(units.current).join(" ")
  expect offer.contains("{title} {units.thickness(page.app.layer().thickness)} {currents} ")
  (_, some(power)) = offer.cut_text("Power {title.lower_ascii()}: ") else panic("it has no power")
  expect page.shows("Power: {power.cut(' ').0} mW/cm²")

  expected.set_thickness(page.app.cursor.layer, page.app.layer().thickness)
  expect page.app.stack() == expected and currents_of(page)[2] >= delivered
}

test "either suggestion gives what the offer showed, and never less current" (drawn: DrawnLayers) {
  // Few drawn stacks have a match, but the sample's tandem always does.
  var tandem = copy after("").app.stack()
  tandem.set_thickness(0, drawn[0].thickness)

  for stack in [tandem, stack_of(drawn)] {
    for layer in 0..stack.layers.size {
      var page = on_layer(stack, layer)
      check_taking(edit page, "Rounded", "r")
      check_taking(edit page, "Matched", "\r")
      check_taking(edit page, "Rounded", "r")
    }
  }
}
