import ./analysis { analyze }
import ./driver { Driver, after, down, left, on_layer, right, up }
import ./helpers { DrawnLayers, stack_of }

test "each band's column adds up to the light that came in" {
  page = after("")
  expect page.shows("Light in 1400 5100 6700 7300 6800 6400 4400 5400 16000")
  expect page.shows("▸A Perovskite 600 nm 1400 5100 6645 6406 4035 · · · ·")
  expect page.shows("B Silicon 180 µm · · 55 894 2765 6400 4153 1351 ·")
  expect page.shows("Passed through 0 0 0 0 0 0 247 4049 16000")
}

test "the arrows follow a band down, and stop at the edges" {
  expect after("{right.repeat(6)}{down}{down}")
    .shows("950 nm in layer 2 of 2: 4400 in = 4153 absorbed + 247 transmitted")
  expect after("{left}{up}").shows("350 nm in layer 1 of 2")
}

test "bands that don't fit scroll into view" {
  expect after(right.repeat(8), size: (50, 24)).shows("Band, nm (6-9 of 9) 850 950 1050 1450")
}

test "going to a shorter stack keeps a layer selected" {
  page = after("]]{down}{down}[")
  expect page.shows("Separate tandem (2 of 3)") and page.shows("▸B Silicon")
}

test "the cell that holds back its series group is marked" {
  page = after("")
  expect page.shows("┌A Perovskite ■■■■■■■■■■■■■■■■□□□□□□□□ 23.586 15.618")
  expect page.shows("└B Silicon ■■■■■■■■■■■■■■■■ 15.618 15.618 ◀ weakest")
  expect page.screen.count("weakest") == 1
  expect page.shows("52.5% is used, 13.4% is held back and 34.1% passes through.")
}

test "cells that are wired separately deliver all that they could" {
  page = after("]")
  expect page.shows("23.586 23.586") and not page.shows("weakest")
  expect page.shows("Cell A is wired by itself, and delivers 23.586 mA/cm².")
}

test "silicon on top leaves the perovskite in the dark" {
  page = after(each("j", "{down}k"))
  expect page.shows("A Silicon 180 µm") and page.shows("B Perovskite 600 nm")
  expect page.shows("Cell B holds series group A-B back to 0.000 mA/cm².")
  expect after("jj").shows("▸B Perovskite") and after("k").shows("▸A Perovskite")
}

test "+ and - step the second digit of a thickness, as far as its limits" {
  expect after("+").app.layer().thickness == 610
  expect after("{down}-").app.layer().thickness == 170_000
  expect after("{down}{"-".repeat(9)}").app.layer().thickness == 99_000

  var page = after("")
  page.app.set_thickness(2)
  page.press("--")
  expect page.app.layer().thickness == 1 and page.shows("can't be any thinner")
  page.app.set_thickness(9_999_999)
  page.press("++")
  expect page.app.layer().thickness == 10_000_000 and page.shows("can't be any thicker")
}

test "w goes from series to separate to one cell" {
  expect after("w").shows("Cell A is wired by itself, and delivers 23.586")
  expect after("{down}ww").shows("Cell A is wired by itself, and delivers 39.204")
  expect after("www").screen == after("").screen
}

test "the only layer can't be deleted or wired" {
  expect after("dd").shows("▸A Silicon") and after("dd").shows("needs at least one layer")
  expect after("dw").shows("no other layer") and not after("dw{up}").shows("no other layer")
}

test "a tall stack says what's out of sight, and still names the cell to blame" {
  page = after("a\r".repeat(8) + up.repeat(4))
  expect page.shows("↑ 3 more above") and page.shows("↓ 4 more below")
  expect page.shows("▸E Perovskite") and page.shows("Current, mA/cm² (4-6 of 10)")
  expect page.shows("Cell I holds series group A-J back")
}

test "the largest currents leave room for the mark" {
  page = after("\t{"1000000000\r".repeat(9)}\t\t")
  expect page.shows("◀ weakest")
}

fn absorbed_above(page: Driver, depth: Size) -> List<List<Int>> {
  analyze(page.app.book.value, page.app.stack()).paths
    .map(path => path[..depth].map(passage => Int(passage.absorbed)))
}

test "no key that edits a layer alters what those above it absorb" (
  drawn: DrawnLayers,
  choice: u8,
) {
  layer = choice % drawn.size
  for keys in ["+", "-", "t7\r", "f\r", "m{down}\r", "m{up}\r", "a\r", "d", "w", "j", "k"] {
    var page = on_layer(stack_of(drawn), layer)
    depth = if keys == "k" { max(layer - 1, 0) } else { layer }
    before = absorbed_above(page, depth)
    page.press(keys)
    expect absorbed_above(page, depth) == before
  }
}
