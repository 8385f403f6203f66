import ./driver { after }

test "q quits" {
  expect after("q").session.has_quit() and not after("").session.has_quit()
}

test "a screen of any size can be drawn" (columns: u8, rows: u8) {
  _ = after("]]", size: (Int(columns), Int(rows) / 4))
}
