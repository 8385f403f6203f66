// The state of the interface, and what the user can do to it. It knows nothing about the screen.
import ./stack { Layer, Stack }
import ./workbook { Workbook }

// What's selected.
pub data Cursor { stack: Size = 0, layer: Size = 0, band: Size = 0 }

pub type App { pub readonly book: Frozen<Workbook>, pub readonly cursor: Cursor = Cursor {} }

pub fn App.new(take book: Workbook) -> App { App { book: Frozen.of(book) } }

pub fn App.stack(self) -> read Stack { @book.stacks[@cursor.stack] }

pub fn App.layer(self) -> Layer { @stack().layers[@cursor.layer] }

// Moves the selection by these steps. It stops at the ends.
pub fn App.move(edit self, stacks: Int = 0, layers: Int = 0, bands: Int = 0) {
  @cursor.stack = (@cursor.stack + stacks).clamp(0, @book.stacks.size - 1)
  @cursor.layer = (@cursor.layer + layers).clamp(0, @stack().layers.size - 1)
  @cursor.band = (@cursor.band + bands).clamp(0, @book.bands.size - 1)
}
