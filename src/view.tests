import ./driver { after, down, left, right, up }

test "q quits" {
  expect after("q").session.has_quit() and not after("").session.has_quit()
}

test "a screen of any size can be drawn" (columns: u8, rows: u8) {
  for keys in ["]]", "\t", "\t\t", "t", "m", "f"] {
    _ = after(keys, size: (Int(columns), Int(rows) / 4))
  }
}

test "undo goes back to where each change was made, and redo makes it again" {
  expect after("+]]juu").screen == after("").screen
  expect after("+]]juuUU").app.book == after("+]]j").app.book
  expect after("u").shows("nothing to undo") and after("+u-U").shows("nothing to redo")
}

const moves: Text =
  "{up} {down} {left} {right} \t \r \x1b [ ] k j + - w d x u U a\r a500\r m{down}\r "
    + "f\r nX\r rY\r 0\r 7\r 1000000000\r t10000000\r"

test "whatever is typed, undo leads back to the start" (choices: List<u8>) {
  var page = after("")
  typed = choices.first_items(30)
  strokes = moves.split(' ').list()
  for choice in typed { page.press(strokes[choice % strokes.size]) }
  for _ in typed { page.app.undo() }
  expect page.app.book == after("").app.book
}
