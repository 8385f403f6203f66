import system { FakeDisk }

with Fs, Disk, FileInfo, FileControl = FakeDisk.new()

fn lit_by(light: u8) -> Frozen<Workbook> {
  var book = sample.book()
  book.set_light(0, light)
  Frozen.of(book)
}

test "a failing disk leaves a whole workbook, and the next save succeeds" {
  var storage = open("lab.json").0
  storage.save(lit_by(1))
  simulate(() => {
    storage.save(lit_by(2)) catch io.Error(_) {}
  })

  expect open("lab.json").1 == lit_by(1) or open("lab.json").1 == lit_by(2)

  // Going back to what was last saved still has to be written.
  storage.save(lit_by(1))
  expect open("lab.json").1 == lit_by(1)
}

test "a file that breaks a rule is refused" {
  (good, bad) = each(
    (`"material":4`, `"material":5`),
    (`"thickness":600`, `"thickness":0`),
    (`"light":1400`, `"light":-1`),
    (`"light":1400`, `"light":1400,"glow":1`),
    (`["separate"]`, `[]`),
    (`{"wavelength":350,"light":1400},`, ""),
  )
  io.save("lab.json", json.encode(sample.book()).replace(good, bad))
  expect open("lab.json") fails json.Error { .. }
}
