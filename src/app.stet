// The state of the interface, and what the user can do to it. It knows nothing about the screen.
import system { FileName }
import unicode
import ./analysis
import ./matching { Offer, Trial }
import ./optics { Thickness }
import ./ranking { Ranking }
import ./rounding
import ./stack { Layer, Stack }
import ./units
import ./wiring
import ./workbook { Voltage, Workbook }

part inputs, questions

pub table Page | title: Str {
  stack        | "Stack"
  inputs       | "Light and materials"
  comparison   | "Comparison"
}

// What's selected. `field` is a column in the table of inputs.
pub data Cursor {
  page: Page = :stack,
  stack: Size = 0,
  layer: Size = 0,
  band: Size = 0,
  field: Field = :light,
}

// The cursor is where the change was made, so that undoing it shows what was undone.
type Version { book: Frozen<Workbook>, cursor: Cursor }

// Why the workbook isn't in its own file, and the name of the rescue file that has it, if one does.
pub data SaveProblem { reason: Text, rescue_file: FileName? }

pub type App {
  pub readonly book: Frozen<Workbook>,
  pub readonly cursor: Cursor = Cursor {},
  // The answer to the last key, if it needs one.
  pub notice: Text = "",
  pub dialog: Dialog? = none,
  pub save_problem: SaveProblem? = none,
  past: List<Version> = [],
  undone: List<Version> = [],
  last_ranking: Ranking? = none,
}

pub fn App.new(take book: Workbook) -> App { App { book: Frozen.of(book) } }

pub fn App.stack(self) -> read Stack { @book.stacks[@cursor.stack] }

pub fn App.layer(self) -> Layer { @stack().layers[@cursor.layer] }

// Finding these takes an analysis of every stack, which is too slow to repeat at each redraw. So
// they're kept until the workbook changes.
pub fn App.best_stacks(edit self) -> List<Size> {
  claim result == ranking.best_stacks(@book.value)
  claim @book == old @book and @cursor == old @cursor

  if @last_ranking is some(last) and last.book == @book { return last.best }
  fresh = Ranking(@book)
  @last_ranking = fresh
  fresh.best
}

// Moves the selection by these steps. It stops at the ends.
pub fn App.move(edit self, stacks: Int = 0, layers: Int = 0, bands: Int = 0, columns: Int = 0) {
  @cursor.stack = (@cursor.stack + stacks).clamp(0, @book.stacks.size - 1)
  @cursor.layer = (@cursor.layer + layers).clamp(0, @stack().layers.size - 1)
  @cursor.band = (@cursor.band + bands).clamp(0, @book.bands.size - 1)
  @cursor.field = @cursor.field.moved(columns, @book.materials.size)
}

pub fn App.open(edit self, page: Page) { @cursor.page = page }

pub fn App.turn_page(edit self, step: Int) {
  @open(Page.all[(Int(@cursor.page) + step).floor_mod(Page.all.size)])
}

// Every edit comes through here. One that fails changes nothing.
fn App.change<E>(edit self, apply: fn(edit Workbook) fails E) {
  var draft = copy @book.value
  apply(edit draft)
  if draft == @book.value { return }

  @past.push(Version { book: @book, cursor: @cursor })
  @undone.clear()
  @book = Frozen.of(draft)
  @move()  // What was selected may be gone.
}

pub fn App.undo(edit self) {
  version = @past.pop() else return @say("There's nothing to undo.")
  @undone.push(@restore(version))
}

pub fn App.redo(edit self) {
  version = @undone.pop() else return @say("There's nothing to redo.")
  @past.push(@restore(version))
}

// Returns the version that this one replaces.
fn App.restore(edit self, version: Version) -> Version {
  replaced = Version { book: replace(edit @book, version.book), cursor: version.cursor }
  @cursor = version.cursor
  @move()
  replaced
}

fn App.say(edit self, notice: Str) { @notice = notice }

// The selected stack's layers above `depth` are the same `after` an edit, and so absorb the same
// (`analysis.lower_edits_are_ignored`).
spec fn App.is_alike_above(self, after: App, depth: Int) -> Bool {
  analysis.is_alike_above(@book.value, after.book.value, @cursor.stack, depth)
}

// `apply` is given the selected stack, and the position of the selected layer.
fn App.change_stack(edit self, apply: fn(edit Stack, Size)) {
  claim @book.stacks.without(old @cursor.stack) == (old @book.stacks).without(old @cursor.stack)

  cursor = @cursor
  var draft = copy @stack()
  apply(edit draft, cursor.layer)

  // allow(slow-guard): It looks through one stack, once for each key.
  @change((edit book) => book.set_stack(cursor.stack, draft))
}

// Moves the selected layer down by one place, or up for -1.
pub fn App.reorder(edit self, step: Int) {
  // Moving up changes the place above too.
  claim @book == old @book or (old self).is_alike_above(self, old @cursor.layer + min(step, 0))

  to = @cursor.layer + step
  if not 0 <= to < @stack().layers.size { return }
  @change_stack((edit draft, at) => draft.swap_layers(at, to))
  @move(layers: step)
}

pub fn App.set_thickness(edit self, thickness: Thickness) {
  claim (old self).is_alike_above(self, old @cursor.layer)

  @change_stack((edit draft, at) => draft.set_thickness(at, thickness))
}

pub fn App.thicken(edit self) {
  claim (old self).is_alike_above(self, old @cursor.layer)

  now = @layer().thickness
  if now == optics.thickest { return @say("A layer can't be any thicker.") }
  @set_thickness((now + 1).round_up(rounding.step(now)))
}

pub fn App.thin(edit self) {
  claim (old self).is_alike_above(self, old @cursor.layer)

  less = Thickness.of(@layer().thickness - 1) else return @say("A layer can't be any thinner.")
  @set_thickness(less - less % rounding.step(less))
}

// Changes the joint below the selected layer. The last layer has only the one above it.
pub fn App.rewire(edit self) {
  claim (old self).is_alike_above(self, old @stack().layers.size)

  if @stack().joints.is_empty() { return @say("There's no other layer to wire this one to.") }
  joint = min(@cursor.layer, @stack().joints.size - 1)
  @change_stack((edit draft, _) => draft.set_joint(joint, draft.joints[joint].next()))
}

pub fn App.remove_layer(edit self) {
  claim (old self).is_alike_above(self, old @cursor.layer)

  if @stack().layers.size == 1 { return @say("A stack needs at least one layer.") }
  @change_stack((edit draft, at) => draft.remove_layer(at))
}

pub fn App.remove_stack(edit self) {
  at = @cursor.stack
  @change((edit book) => book.remove_stack(at)) catch refusal { @say(refusal.message) }
}
