// Finds the thickness at which a layer's cell matches the others in its series group.
//
// As a layer thickens, its own cell can only gain light and the others can only lose it. So the
// group's current rises until the two meet, and never rises again. A binary search finds that
// place.
import ./analysis { analyze }
import ./optics { Thickness, thickest, thinnest }
import ./stack { Stack }
import ./workbook { Workbook }

// With the layer at this thickness, the current of its own cell and of the weakest other one.
pub data Trial { thickness: Thickness, own: Int, others: Int }

pub fn Trial.delivered(self) -> Int { min(@own, @others) }

fn Trial.keeps_up(self) -> Bool { @own >= @others }

pub data Suggestion { present: Trial, matched: Trial }

pub table NoMatch | message: Str {
  not_in_series   | "There's nothing to match: this cell isn't in series with another."
  never_behind    | "No thickness matches: another cell is as weak or weaker, even with this at 1 nm."
  always_behind   | "No thickness matches: this cell is the weakest, even with this layer at 10 mm."
}

fn try_thickness(book: Workbook, take stack: Stack, layer: Size, thickness: Thickness) -> Trial {
  stack.set_thickness(layer, thickness)
  circuit = analyze(book, stack).circuit
  own = circuit.cell_of(layer)
  group = circuit.group_of(own).cells
  others = circuit.cells[group.first..own] + circuit.cells[own + 1..group.end]
  weakest = others.min_by(cell => cell.current) else fail NoMatch.not_in_series
  Trial { thickness, own: circuit.cells[own].current, others: weakest.current }
}

// `is_enough` has to hold at `thickest`, and for anything thicker than where it first does.
fn thinnest_where<E>(is_enough: fn(Thickness) -> Bool fails E) -> Thickness {
  var low: Thickness = thinnest, high: Thickness = thickest
  while low < high {
    middle = (low + high) / 2
    if is_enough(middle) { high = middle } else { low = middle + 1 }
  }

  low
}

// Suggests the least thickness at which the layer's group delivers the most that it can.
pub fn suggest(book: Workbook, stack: Stack, layer: Size) -> Suggestion {
  if try_thickness(book, stack, layer, thinnest).keeps_up() { fail NoMatch.never_behind }
  if not try_thickness(book, stack, layer, thickest).keeps_up() { fail NoMatch.always_behind }

  // The currents may cross between two whole nanometers, and either side can be the better one.
  crossing = thinnest_where(thickness => try_thickness(book, stack, layer, thickness).keeps_up())
  most = max(
    try_thickness(book, stack, layer, crossing - 1).delivered(),
    try_thickness(book, stack, layer, crossing).delivered(),
  )

  best = thinnest_where(thickness => try_thickness(book, stack, layer, thickness).own >= most)
  Suggestion {
    present: try_thickness(book, stack, layer, stack.layers[layer].thickness),
    matched: try_thickness(book, stack, layer, best),
  }
}
