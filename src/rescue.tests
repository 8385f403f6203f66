import file_details
import system { FakeDisk }
import tasks
import ./helpers { lit_by }

with Fs, Disk, FileInfo, FileControl = FakeDisk.new()

fn held_in(path: Path) -> Frozen<Workbook> { storage.open(path).1 }

test "a rescue file is named after the workbook's, and is in its folder" {
  cases: List<(Setting, Text)> = [
    ("lab.json", "./lab.rescue-1.json"),
    ("lab", "./lab.rescue-1.json"),
    ("lab-1.5um", "./lab-1.5um.rescue-1.json"),
    ("week.1/lab.2.json", "week.1/lab.2.rescue-1.json"),
    ("/tmp/my lab.json", "/tmp/my lab.rescue-1.json"),
  ]

  (book_file, expected) = cases[each(0..cases.size)]
  io.make_folders("week.1")
  var rescue = Rescue.beside(book_file)
  path = rescue.save(lit_by(1))
  expect path.display() == expected and held_in(path) == lit_by(1)
}

test "the least free number is used, whatever has taken the others" {
  io.save("lab.rescue-1.json", "")
  io.make_folders("lab.rescue-2.json")
  file_details.make_symlink("nothing", "lab.rescue-3.json")
  io.save("lab.rescue-5.json", "")
  var rescue = Rescue.beside("lab.json")
  _ = rescue.save(lit_by(1))
  expect held_in("lab.rescue-4.json") == lit_by(1) and not io.exists("nothing")
}

type Meddling = overwritten | read_only | unreadable | folder | link

test "a file that something else has changed is left for a free number" {
  var rescue = Rescue.beside("lab.json")
  _ = rescue.save(lit_by(1))
  first: Path = "lab.rescue-1.json"
  meddling = each(Meddling.all)
  if meddling is :folder | :link { io.rename(first, "kept.json") }
  match meddling {
    :overwritten => io.save(first, "mine")
    :read_only => file_details.chmod(first, 0o444)
    :unreadable => file_details.chmod(first, 0)
    :folder => io.make_folders(first)
    :link => file_details.make_symlink("kept.json", first)
  }

  // It's noticed even if the workbook is as it was, unless the file still gives that.
  before = Fs.files
  unchanged = rescue.save(lit_by(1))
  expect held_in(unchanged) == lit_by(1)
  expect unchanged.display().ends_with("rescue-1.json") == (meddling == :read_only)

  _ = rescue.save(lit_by(2))
  expect held_in("lab.rescue-2.json") == lit_by(2)
  io.remove("lab.rescue-2.json")
  expect Fs.files == before
}

test "copies that rescue the same workbook at once get a file each" {
  paths = tasks.map([1, 2, 3], _ => {
    var rescue = Rescue.beside("lab.json")
    rescue.save(lit_by(1)).display()
  })

  expect paths.sorted() == [1, 2, 3].map(number => "./lab.rescue-{number}.json")
}

test "a write that fails partway isn't followed by a second file" {
  var rescue = Rescue.beside("lab.json")
  Fs.failing_changes = [each(0..16)]
  for light in [u8(1), 2] {
    _ = rescue.save(lit_by(light)) catch io.Error(_) { continue }
  }

  Fs.failing_changes = []
  _ = rescue.save(lit_by(3))
  expect held_in("lab.rescue-1.json") == lit_by(3) and not io.exists("lab.rescue-2.json")
}

test "a power cut leaves no half-written file, and takes nothing that was said to be rescued" {
  var rescue = Rescue.beside("lab.json"), rescued = 0
  Disk.power_loss_after = each(0..16)
  for light in [u8(1), 2] {
    _ = rescue.save(lit_by(light)) catch io.Error(_) { break }
    rescued = light
  }

  Disk.restart(each(0..10))
  if rescued > 0 or io.exists("lab.rescue-1.json") {
    found = held_in("lab.rescue-1.json")
    expect found == lit_by(2) or (found == lit_by(1) and rescued < 2)
  }
}

test "a rescue that failed gives no right to another copy's file, though they hold the same" {
  var mine = Rescue.beside("lab.json"), theirs = Rescue.beside("lab.json")
  simulate(() => {
    _ = mine.save(lit_by(1)) catch io.Error(_) { return }
  })

  their_path = theirs.save(lit_by(1))
  my_path = mine.save(lit_by(2))
  expect held_in(their_path) == lit_by(1) and held_in(my_path) == lit_by(2)
}
