// Keeps the workbook in a JSON file.
import io
import json
import sha256
import ./sample
import ./workbook { Contents, Workbook }

type Digest = [u8; 32]

// How long to wait for another copy that's writing the same file.
const turn_wait = 2s

pub type Storage {
  pub readonly path: Path,
  // The workbook that needs no saving. After a save has failed, there's none.
  saved: Frozen<Workbook>?,
  // What the file may hold if nobody else has changed it. A save that failed may still have landed,
  // so there can be several.
  expected: List<Digest>,
  has_saved_change: Bool = false,
}

// If the file is missing, this gives the sample, and the first change creates it.
pub fn open(path: Path) -> (Storage, Frozen<Workbook>) {
  contents = io.read(path) catch io.Error { reason: :missing, .. } {
    fresh = Frozen.of(sample.book())
    return (Storage { path, saved: fresh, expected: [] }, fresh)
  }

  book = Frozen.of(json.decode_saved<Contents>(contents).checked())
  (Storage { path, saved: book, expected: [sha256.sha256(contents)] }, book)
}

// For a file that's yet to be created.
pub fn Storage.new(path: Path) -> Storage { Storage { path, saved: none, expected: [] } }

fn encode(book: Workbook) -> List<u8> {
  (json.pretty(json.encode(book.contents())) + "\n").into_bytes()
}

// Fails with `exists` if anything has the file's name.
pub fn Storage.create(edit self, book: Frozen<Workbook>) {
  contents = encode(book.value)
  @expected = [sha256.sha256(contents)]
  io.save_new(@path, contents, wait: turn_wait)
  @saved = book
}

// Only a plain file is read, since a pipe could keep the read waiting forever.
fn Storage.holds_expected(self) -> Bool {
  io.stat(@path)?.kind == :file and @expected.has(sha256.sha256(io.read(@path)))
}

// Whether the file is there, isn't a link, and holds what was written to it from here.
pub fn Storage.is_intact(self) -> Bool {
  io.stat_no_follow(@path)?.kind == :file and @holds_expected()
}

// Fails with `changed`, and leaves the file alone, if someone else has written to it.
pub fn Storage.save(edit self, book: Frozen<Workbook>) {
  if @saved == book { return }
  contents = encode(book.value)
  digest = sha256.sha256(contents)
  @saved = none

  io.update(@path, wait: turn_wait, found => {
    if found is some(bytes) and not @expected.has(sha256.sha256(bytes)) {
      fail io.error(@path, :changed)
    }

    // Only from here on can these bytes in the file be ours, and not another copy's.
    @expected.push_unique(digest)
    contents
  })

  (@saved, @expected, @has_saved_change) = (book, [digest], true)
}

// The last save of a run. It doesn't trust that a change which was saved is still in the file.
pub fn Storage.finish(edit self, book: Frozen<Workbook>) {
  if @has_saved_change {
    // Reading is enough, even in a folder that can't be written to. If it fails, the save says why.
    is_kept = @holds_expected() catch io.Error(_) { false }
    if not is_kept { @saved = none }
  }

  @save(book)
}
