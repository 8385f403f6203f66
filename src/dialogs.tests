import ./driver { after, down, left, right, silicon_at, up }

test "a thickness can be typed" {
  expect after("t1.5 um\r").shows("▸A Perovskite 1.5 µm")
  expect after("t300\rt45\r").shows("▸A Perovskite 45 nm")
}

test "Escape or a blank answer changes nothing, and typed keys aren't commands" {
  page = after(each("tqdj\x1b", "t \r", "a\x1b", "n\r"))
  expect page.screen == after("").screen and not page.session.has_quit()
}

test "an answer that's refused stays to be corrected" {
  var page = after("t350x\r")
  expect page.shows("whole number of nanometers") and page.app.layer().thickness == 600
  page.press("\x7f\r")
  expect page.app.layer().thickness == 350 and page.app.dialog is none
}

test "a material is picked for a new layer, or for the selected one" {
  added = after("a{down}{down}{down}\r")
  expect added.shows("▸B GaAs 500 nm") and added.shows("C Silicon 180 µm")
  expect after("m{down}{down}\r").shows("▸A GaInP 600 nm")
}

test "a copy of a stack changes by itself" {
  var page = after("nThin top\rt300\r")
  expect page.shows("Thin top (2 of 4)") and page.shows("Perovskite 300 nm")
  page.press("[")
  expect page.shows("Series tandem (1 of 4)") and page.shows("Perovskite 600 nm")
}

test "a stack can't take another's name" {
  expect after(each("nseries TANDEM\r", "rTriple junction\r")).shows("That name is taken.")
  expect after("rSERIES tandem\r").shows("SERIES tandem (1 of 3)")
}

test "a matching thickness is shown, and used only after Enter" {
  expect after("f").shows("Now 600 nm 23.586 15.618 15.618")
  expect after("f").shows("Matched 291 nm 19.601 19.603 19.601")
  expect after("f\x1b").screen == after("").screen
  expect after("f\r").shows("▸A Perovskite 291 nm")
  expect after("]f").shows("this cell isn't in series")
}

test "the offer has the stack's power now and matched, or the reason that there's none" {
  expect after("f").shows("Power now: 25.301 mW/cm²")
    and after("f").shows("Power matched: 31.754 mW/cm²")

  missing = after("{silicon_at("")}f")
  expect missing.shows("Matched 291 nm")
    and missing.shows("Power now: none, since Silicon has no voltage")
  expect missing.shows("Power matched: none, since Silicon has no voltage")

  // A thinner perovskite leaves the silicon light that's worth more.
  too_high = after("{silicon_at("1.46")}f")
  expect too_high.shows("Power now: none, since cell B's voltage is too high")
  expect too_high.shows("Matched 291 nm") and too_high.shows("Power matched: 48.218 mW/cm²")
}

test "when no thickness matches, the screen gives the right reason" {
  expect after("{down}f").shows("this cell is the weakest, even with this layer at 10 mm")

  // Under the silicon the perovskite is in the dark, so a third cell can't be weaker.
  expect after("ja\rf").shows("another cell is as weak or weaker")
}

// A suggestion is only good for the layer and the stack that it was worked out for.
test "no key changes the selection or the stack under an open suggestion" {
  printable = List.filled_by(95, at => "{Char(' ' + u8(at))}")
  key = each(printable + [up, down, left, right, "\t", "\x1b[Z", "\x1b[1;2A", "\x1b[1;2B"])

  // An r would take a rounded suggestion, so it's tried where there's none.
  page = after(if key == "r" { "t292\rfr\r" } else { "+f{key}\r" })
  expect page.app.book == after("f\r").app.book and page.app.cursor == after("").app.cursor
}

test "any text can be pasted into any prompt, and then drawn" (pasted: Text) {
  for opening in ["t", "n", "\ta", "\t\r", "\t{right}\r", "\t{right}r", "\t{right}v"] {
    var page = after(opening)
    page.session.send_event(:paste(pasted))
    page.press("\r\x1b\t\t\t")
    expect page.app.dialog is none and not page.session.has_quit()
  }
}
