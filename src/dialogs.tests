// These tests answer questions and pick materials. The offer has its own, in offer.tests.
import ./driver { after, down, right }

test "a thickness can be typed" {
  expect after("t1.5 um\r").shows("▸A Perovskite 1.5 µm")
  expect after("t300\rt45\r").shows("▸A Perovskite 45 nm")
}

test "Escape or a blank answer changes nothing, and typed keys aren't commands" {
  page = after(each("tqdj\x1b", "t \r", "a\x1b", "n\r"))
  expect page.screen == after("").screen and not page.session.has_quit()
}

test "an answer that's refused stays to be corrected" {
  var page = after("t350x\r")
  expect page.shows("whole number of nanometers") and page.app.layer().thickness == 600
  page.press("\x7f\r")
  expect page.app.layer().thickness == 350 and page.app.dialog is none
}

test "a material is picked for a new layer, or for the selected one" {
  added = after("a{down}{down}{down}\r")
  expect added.shows("▸B GaAs 500 nm") and added.shows("C Silicon 180 µm")
  expect after("m{down}{down}\r").shows("▸A GaInP 600 nm")
}

test "a copy of a stack changes by itself" {
  var page = after("nThin top\rt300\r")
  expect page.shows("Thin top (2 of 4)") and page.shows("Perovskite 300 nm")
  page.press("[")
  expect page.shows("Series tandem (1 of 4)") and page.shows("Perovskite 600 nm")
}

test "a stack can't take another's name" {
  expect after(each("nseries TANDEM\r", "rTriple junction\r")).shows("That name is taken.")
  expect after("rSERIES tandem\r").shows("SERIES tandem (1 of 3)")
}

test "any text can be pasted into any prompt, and then drawn" (pasted: Text) {
  for opening in ["t", "n", "\ta", "\t\r", "\t{right}\r", "\t{right}r", "\t{right}v"] {
    var page = after(opening)
    page.session.send_event(:paste(pasted))
    page.press("\r\x1b\t\t\t")
    expect page.app.dialog is none and not page.session.has_quit()
  }
}
