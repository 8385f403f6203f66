import ./driver { after }

test "q quits" {
  expect after("q").session.has_quit() and not after("").session.has_quit()
}

test "a screen of any size can be drawn" (columns: u8, rows: u8) {
  _ = after("]]", size: (Int(columns), Int(rows) / 4))
}

test "undo goes back to where each change was made, and redo makes it again" {
  expect after("+]]juu").screen == after("").screen
  expect after("+]]juuUU").app.book == after("+]]j").app.book
  expect after("u").shows("nothing to undo") and after("+u-U").shows("nothing to redo")
}
