import ./driver { after, down, on_layer, up }
import ./helpers { DrawnLayers, stack_of }

test "each stack is listed with its layers, its currents and where its light goes" {
  page = after("\t\t")
  expect page.shows("▸Series tandem ■■■■■■■■■■■■■□□□ 52.5% 13.4% 34.1%")
  expect page.shows("A: Perovskite 600 nm, B: Silicon 180 µm")
  expect page.shows("Delivers 15.618 mA/cm² from A-B, held back by B")
  expect page.shows("Separate tandem ■■■■■■■■■■■■■■■■ 65.9% 0.0% 34.1%")
  expect page.shows("Delivers 23.586 mA/cm² from A; 15.618 mA/cm² from B")
}

test "a matched copy is listed beside its original" {
  page = after("nMatched\rf\r\t\t")
  expect page.shows("52.5% 13.4% 34.1%")
    and page.shows("▸Matched ■■■■■■■■■■■■■■■■ 65.9% 0.0% 34.1%")
}

expect after("\t\t{down}{down}\r").shows("▸A GaInP")

test "every stack but the last can be deleted" {
  expect not after("\t\t{down}d").shows("Separate tandem")
  expect after("\t\tddd").shows("▸Triple junction") and after("\t\tddd").shows("at least one stack")
}

test "a fourth cell's current isn't cut off" {
  page = after("]]w{down}w{down}a\rw\t\t")
  expect page.shows("0.000 mA/cm² from D")
}

test "all of the selected stack's layers and currents are shown, wherever it's listed" (
  drawn: DrawnLayers,
) {
  var page = on_layer(stack_of(drawn), 0)
  page.press("n1\rn2\rn3\rn4\rn5\r\t\t")
  for _ in 0..6 {
    (book, stack) = (page.app.book.value, page.app.stack())
    circuit = analyze(book, stack).circuit
    (_, some(selected)) = page.screen.cut_text("▸{stack.name}") else panic("it isn't in view")
    details = selected.lines()[1..].join(" ").words().list().join(" ")
    expect details.starts_with(
      "{wording.layout(book, stack, circuit)} {wording.deliveries(circuit)}"
    )
    page.press(up)
  }
}

test "a very tall stack still shows its currents, and hides no stack that fits" {
  var page = after("]]{"a\r".repeat(70)}\t\t")
  expect page.shows("Delivers 0.000 mA/cm² from A-BU")
  page.press(up)
  expect page.shows("Series tandem") and page.shows("▸Separate tandem")
}

test "a copy, a new name and a deletion are of the selected stack" {
  at = each(0..3)
  (select, before) = ("\t\t{down.repeat(at)}", after("").app.book.stacks)
  var named = copy before[at]
  named.edit_value(stack => stack.name = "X")
  (above, below) = (before[..at], before[at + 1..])
  expect after("{select}nX\r").app.book.stacks == above + [before[at], named] + below
  expect after("{select}rX\r").app.book.stacks == above + [named] + below
  expect after("{select}d").app.book.stacks == above + below
}
