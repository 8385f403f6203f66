import file_details
import system { FakeDisk }
import ./helpers { DrawnLayers, lit_by, sample_with, stack_of }
import ./optics { Absorption, Light }
import ./workbook { Voltage }

with Fs, Disk, FileInfo, FileControl = FakeDisk.new()

test "a failing disk leaves a whole workbook, and the next save succeeds" {
  var storage = open("lab.json").0
  storage.save(lit_by(1))
  simulate(() => {
    storage.save(lit_by(2)) catch io.Error(_) {}
  })

  expect open("lab.json").1 == lit_by(1) or open("lab.json").1 == lit_by(2)

  // Going back to what was last saved still has to be written.
  storage.save(lit_by(1))
  expect open("lab.json").1 == lit_by(1)
}

test "what another copy has saved is never replaced, even after a save that failed" {
  var mine = open("lab.json").0
  mine.save(lit_by(1))
  simulate(() => {
    mine.save(lit_by(2)) catch io.Error(_) {}
  })

  var theirs = open("lab.json").0
  theirs.save(lit_by(3))
  for light in [u8(4), 2, 1] {
    expect mine.save(lit_by(light)) fails io.Error { reason: :changed, .. }
  }

  expect open("lab.json").1 == lit_by(3)
}

test "a last save only reads a file that has the work already, even through a link" {
  if each(false, true) { file_details.make_symlink("real.json", "lab.json") }
  var storage = open("lab.json").0
  storage.save(lit_by(1))
  Fs.failing_changes = List.filled_by(100, at => at)
  expect storage.finish(lit_by(1)) succeeds
}

test "a last save succeeds only if the file has the work, however the disk fails" {
  var storage = open("lab.json").0
  storage.save(lit_by(1))
  is_replaced = each(false, true)
  if is_replaced { io.save("lab.json", "mine") } else { io.remove("lab.json") }
  var has_failed = false
  simulate(() => {
    storage.finish(lit_by(1)) catch io.Error(_) { has_failed = true }
  })

  if is_replaced {
    expect has_failed and io.read_text("lab.json") == "mine"
  } else {
    expect has_failed or open("lab.json").1 == lit_by(1)
  }
}

// There are few workbooks, so that two copies often come to the same one.
type FewLights = u8 where it < 3
type Act = save(FewLights) | reopen

// What a copy last read or wrote, and whether it has been refused since.
data Writer { storage: Storage, seen: Frozen<Workbook>, was_refused: Bool = false }

fn Writer.new() -> Writer {
  (storage, seen) = open("lab.json")
  Writer { storage, seen }
}

test "a copy replaces just what it last read or wrote, whatever two of them do" (
  acts: List<(Bool, Act)>,
) {
  var writers = [Writer.new(), Writer.new()]
  for (is_second, act) in acts.first_items(12) {
    edit writer = writers[if is_second { 1 } else { 0 }]
    :save(light) = act else {
      writer = Writer.new()
      continue
    }

    (book, before) = (lit_by(light), open("lab.json").1)
    if before == writer.seen {
      writer.storage.save(book)
      expect open("lab.json").1 == book
      (writer.seen, writer.was_refused) = (book, false)
    } else if writer.was_refused or book != writer.seen {
      expect writer.storage.save(book) fails io.Error { reason: :changed, .. }
      expect open("lab.json").1 == before
      writer.was_refused = true
    }
  }
}

test "any name and any numbers read back as they were saved" (
  name: Text,
  light: Light,
  absorption: Absorption,
  voltage: Voltage?,
  drawn: DrawnLayers,
) {
  var book = sample_with(stack_of(drawn))
  book.rename_material(0, "{name}!")
  book.set_light(1, light)
  book.set_absorption(2, 3, absorption)
  book.set_voltage(2, voltage)
  var storage = open("lab.json").0
  storage.save(Frozen.of(book))
  expect open("lab.json").1.value == book
}
