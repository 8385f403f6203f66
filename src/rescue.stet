// Keeps work that can't be saved in a numbered file beside the workbook's.
import io
import system { Setting }
import ./storage { Storage }
import ./workbook { Workbook }

pub type Rescue {
  // The workbook's path, without its .json.
  stem: Path,
  // The last file that this run created.
  file: Storage? = none,
}

pub fn Rescue.beside(book_file: Setting) -> Rescue {
  bare = if book_file.ends_with(".json") { book_file.with_extension("") } else { none }
  Rescue { stem: "{bare else book_file}" }
}

// Returns the file that now holds this workbook.
pub fn Rescue.save(edit self, book: Frozen<Workbook>) -> Path {
  @update_own_file(book) else @create_file(book)
}

// This run made a plain file, so a link in its place is someone else's, whatever it leads to. A
// save through that would replace a file that this run didn't write.
fn is_own(file: Storage) -> Bool {
  io.stat_no_follow(file.path)?.kind == :file and file.is_intact()
}

// Returns none if this run has no file, or something else has changed or protected it.
fn Rescue.update_own_file(edit self, book: Frozen<Workbook>) -> Path? {
  edit file = @file else return none
  {
    if not is_own(file) { return none }
    file.save(book)
  } catch io.Error { reason: :changed | :denied, .. } {
    return none
  }

  file.path
}

fn Rescue.create_file(edit self, book: Frozen<Workbook>) -> Path {
  var number = 0
  loop {
    number += 1
    var file = Storage.new("{@stem}.rescue-{number}.json")
    if io.exists(file.path) { continue }
    file.create(book) catch e {
      if e.reason == :exists { continue }  // Another copy has just taken the name.

      // It may have landed all the same. Look now, since later those bytes could be another copy's.
      if e.reason != :busy and is_own(file) { @file = file }
      fail e
    }

    @file = file
    return file.path
  }
}
