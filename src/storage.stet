// Keeps the workbook in a JSON file.
import io
import json
import sha256
import ./sample
import ./workbook { Contents, Workbook }

type Digest = [u8; 32]

// How long a save of any file waits for another copy that's writing it.
pub const turn_wait = 2s

// The last thing that this run did with the file.
type Status =
  | not_created
  | opened(Frozen<Workbook>)  // It gave this workbook, which is the sample if there was no file.
  | saved(Frozen<Workbook>)
  | save_failed  // The save may have landed or not, so any workbook needs saving.

pub type Storage {
  pub readonly path: Path,
  status: Status,
  // What the file may hold if nobody else has changed it. A save that failed may still have landed,
  // so there can be several.
  expected: List<Digest>,
}

// If the file is missing, this gives the sample, and the first change creates it.
pub fn open(path: Path) -> (Storage, Frozen<Workbook>) {
  contents = io.read(path) catch io.Error { reason: :missing, .. } {
    fresh = Frozen.of(sample.book())
    return (Storage { path, status: :opened(fresh), expected: [] }, fresh)
  }

  book = Frozen.of(json.decode_saved<Contents>(contents).checked())
  (Storage { path, status: :opened(book), expected: [sha256.sha256(contents)] }, book)
}

// For a file that's yet to be created.
pub fn Storage.new(path: Path) -> Storage { Storage { path, status: :not_created, expected: [] } }

fn encode(book: Workbook) -> List<u8> {
  (json.pretty(json.encode(book.contents())) + "\n").into_bytes()
}

// Fails with `exists` if anything has the file's name.
pub fn Storage.create(edit self, book: Frozen<Workbook>) {
  contents = encode(book.value)
  (@status, @expected) = (:save_failed, [sha256.sha256(contents)])  // until it has succeeded
  io.save_new(@path, contents, wait: turn_wait)
  @status = :saved(book)
}

// Whether the file holds what this run last read or wrote. It follows a link, as a save does, since
// the user may name a workbook by one. Only a plain file is read, since a pipe could keep the read
// waiting forever.
pub fn Storage.is_intact(self) -> Bool {
  io.stat(@path)?.kind == :file and @expected.has(sha256.sha256(io.read(@path)))
}

// Writes the workbook, unless it's the one that was last opened or saved.
pub fn Storage.save(edit self, book: Frozen<Workbook>) {
  match @status {
    :opened(last) | :saved(last) => if book != last { @write(book) }
    :not_created | :save_failed => @write(book)
  }
}

// The last save of a run. It doesn't trust that a change which was saved is still in the file. A
// run that has only opened the file has no work to lose, and doesn't look.
pub fn Storage.finish(edit self, book: Frozen<Workbook>) {
  if @status is not :saved(_) { return @save(book) }

  // Reading is enough, even in a folder that can't be written to. If it fails, the write says why.
  is_kept = @is_intact() catch io.Error(_) { false }
  if is_kept { @save(book) } else { @write(book) }
}

// Fails with `changed`, and leaves the file alone, if someone else has written to it.
fn Storage.write(edit self, book: Frozen<Workbook>) {
  contents = encode(book.value)
  digest = sha256.sha256(contents)
  @status = :save_failed  // until it has succeeded

  io.update(@path, wait: turn_wait, found => {
    if found is some(bytes) and not @expected.has(sha256.sha256(bytes)) {
      fail io.error(@path, :changed)
    }

    // Only from here on can these bytes in the file be ours, and not another copy's.
    @expected.push_unique(digest)
    contents
  })

  (@status, @expected) = (:saved(book), [digest])
}
