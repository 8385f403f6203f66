import file_details
import system { FakeDisk }
import ./sample

with Fs, Disk, FileInfo, FileControl = FakeDisk.new()

// `door` is a link to the folder `room`, and there's no folder `nowhere`.
type Place = a | b | c | full_a | up_a | room_a | door_a | room_b | nowhere

fn Place.path(self) -> Path {
  match self {
    :a => "a"
    :b => "b"
    :c => "c"
    :full_a => "/here/a"
    :up_a => "../a"
    :room_a => "room/a"
    :door_a => "door/a"
    :room_b => "room/b"
    :nowhere => "nowhere/a"
  }
}

type Links = List<(Place, Place)> where it.size <= 4

test "a comparison is refused just when it would land in a new workbook's place" (
  links: Links,
  book: Place,
) {
  (book_path, path) = (book.path(), each(Place.all).path())
  io.make_folders("room")
  file_details.make_symlink("room", "door")
  for (at, target) in links {
    file_details.make_symlink(target.path(), at.path()) catch io.Error {
      reason: :exists | :missing,
      ..,
    } {}
  }

  var is_saved = true, is_refused = false
  save(path, sample.book(), book_path) catch e {
    (is_saved, is_refused) = (false, e is Taken(:by_workbook))
  }

  // The disk shows where each name leads. One may lead nowhere, or round in a circle.
  io.save(path, "comparison") catch io.Error { reason: :missing | :denied, .. } {
    expect not is_saved
    return
  }

  io.save(book_path, "workbook") catch io.Error { reason: :missing | :denied, .. } {}
  is_one_file = io.read_text(path) == "workbook"
  expect is_refused == is_one_file and is_saved == not is_one_file
}

test "a comparison is saved though the workbook is a link into a missing folder" {
  file_details.make_symlink("nowhere/lab.json", "lab.json")
  save("lab.csv", sample.book(), "lab.json")
  expect io.read_text("lab.csv").contains("Series tandem")
}
