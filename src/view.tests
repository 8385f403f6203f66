import json
import ./driver { after, down, left, right, up }

test "q quits" {
  expect after("q").session.has_quit() and not after("").session.has_quit()
}

test "a screen of any size can be drawn" (columns: u8, rows: u8) {
  for keys in ["]]", "\t", "\t\t", "t", "m", "f"] {
    _ = after(keys, size: (Int(columns), Int(rows) / 4))
  }
}

test "undo goes back to where each change was made, and redo makes it again" {
  expect after("+]]juu").screen == after("").screen
  expect after("+]]juuUU").app.book == after("+]]j").app.book
  expect after("u").shows("nothing to undo") and after("+u-U").shows("nothing to redo")
}

const moves: Text =
  "{up} {down} {left} {right} \t \r \x1b [ ] k j + - w d x u U a\r a500\r m{down}\r "
    + "f\r fr\x1b nX\r rY\r 0\r 7\r v2\r v\r 1000000000\r t10000000\r"

test "whatever is typed, undo leads back to the start" (choices: List<u8>) {
  var page = after("")
  typed = choices.first_items(30)
  strokes = moves.split(' ').list()
  for choice in typed { page.press(strokes[choice % strokes.size]) }
  for _ in typed { page.app.undo() }
  expect page.app.book == after("").app.book
}

test "undo and redo step through changes to a stack and to the light, in order" {
  var page = after("t300\r\t1\r\t\tt400\r")
  steps = [("u", 300, 1), ("u", 300, 1400), ("u", 600, 1400), ("UUU", 400, 1)]
  for (keys, thickness, light) in steps {
    page.press(keys)
    expect page.app.layer().thickness == thickness and page.app.book.bands[0].light == light
  }
}

// Versions are kept as text here, which can share nothing with the app's own.
test "whatever is typed, undo and redo give back exactly the workbook that was there" (
  choices: List<u8>,
) {
  var page = after("")
  var versions: List<Text> = [json.encode(page.app.book.value.contents())], at = 0
  strokes = "{moves} u u u U U".split(' ').list()
  for choice in choices.first_items(30) {
    stroke = strokes[choice % strokes.size]
    page.press(stroke)
    page.press("\x1b")
    now = json.encode(page.app.book.value.contents())
    if stroke is "u" | "U" {
      at = (at + if stroke == "u" { -1 } else { 1 }).clamp(0, versions.size - 1)
      expect now == versions[at]
    } else if now != versions[at] {
      at += 1
      versions.truncate(at)
      versions.push(now)
    }
  }
}
