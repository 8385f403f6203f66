// Finds the thickness at which a layer's cell matches the others in its series group.
//
// As a layer thickens, its own cell can only gain light and the others can only lose it. So the
// group's current rises until the two meet, and never rises again. A binary search finds that
// place.
import ./analysis { analyze, left_of_band, shares_of, totals }
import ./optics { Thickness, thickest, thinnest }
import ./rounding
import ./stack { Layer, Stack }
import ./wiring { could_give, end_of, first_of, is_in_series, weakest_other }
import ./workbook { Workbook }

part proofs/matching

// With the layer at this thickness, the current of its own cell and of the weakest other one.
pub data Trial { thickness: Thickness, own: Int, others: Int }

pub fn Trial.delivered(self) -> Int { min(@own, @others) }

fn Trial.keeps_up(self) -> Bool { @own >= @others }

// The matched thickness once it's rounded, or the reason that this isn't suggested.
pub type Rounded = offered(Trial) | round_already | delivers_less(Thickness)

// The layer as it is, and the thicknesses that are suggested for it.
pub data Offer { present: Trial, matched: Trial, rounded: Rounded }

pub table NoMatch | message: Str {
  not_in_series   | "There's nothing to match: this cell isn't in series with another."
  never_behind    | "No thickness matches: another cell is as weak or weaker, even with this at 1 nm."
  always_behind   | "No thickness matches: this cell is the weakest, even with this layer at 10 mm."
}

pub spec fn resized(stack: Stack, layer: Int, thickness: Thickness) -> [Layer] {
  present = stack.layers.get(layer) else return stack.layers
  stack.layers.with_item_at(layer, Layer { ..present, thickness })
}

// With the layer at this thickness: what its cell could give, what the weakest other one in its
// series group could, and what the group delivers.
pub spec fn own_at(book: Workbook, stack: Stack, layer: Int, thickness: Thickness) -> Int {
  could_give(totals(book, resized(stack, layer, thickness)), stack.joints, layer)
}

pub spec fn others_at(book: Workbook, stack: Stack, layer: Int, thickness: Thickness) -> Int {
  weakest_other(totals(book, resized(stack, layer, thickness)), stack.joints, layer)
}

pub spec fn delivered_at(book: Workbook, stack: Stack, layer: Int, thickness: Thickness) -> Int {
  wiring.delivers(totals(book, resized(stack, layer, thickness)), stack.joints, layer)
}

spec fn is_behind_at(book: Workbook, stack: Stack, layer: Int, thickness: Thickness) -> Bool {
  own_at(book, stack, layer, thickness) < others_at(book, stack, layer, thickness)
}

spec fn Trial.is_true_of(self, book: Workbook, stack: Stack, layer: Int) -> Bool {
  @own == own_at(book, stack, layer, @thickness)
    and @others == others_at(book, stack, layer, @thickness)
    and @delivered() == delivered_at(book, stack, layer, @thickness)
}

fn try_thickness(book: Workbook, take stack: Stack, layer: Size, thickness: Thickness) -> Trial {
  claim if is_in_series(old stack.joints, layer) {
    succeeds and result.thickness == thickness and result.is_true_of(book, old stack, layer)
  } else {
    fails NoMatch.not_in_series
  }

  stack.set_thickness(layer, thickness)
  circuit = analyze(book, stack).circuit
  own = circuit.cell_of(layer)
  group = circuit.group_of(own).cells
  others = circuit.cells[group.first..own] + circuit.cells[own + 1..group.end]

  spec absorbed = totals(book, stack.layers)
  proof circuit.finds_each_layer(absorbed, stack.joints, layer)
  proof circuit.others_are_as_wired(absorbed, stack.joints, circuit.group_of(own), own, layer)

  weakest = others.min_by(cell => cell.current) else fail NoMatch.not_in_series

  prove min(circuit.cells[own].current, weakest.current) == circuit.group_of(own).current
  Trial { thickness, own: circuit.cells[own].current, others: weakest.current }
}

// `question` gives this answer for the trial of this thickness.
spec fn answers(
  book: Workbook,
  stack: Stack,
  layer: Int,
  thickness: Int,
  question: fn(Trial) -> Bool,
  answer: Bool,
) -> Bool {
  any trial: Trial {
    trial.thickness == thickness
      and trial.is_true_of(book, stack, layer)
      and question(trial) == answer
  }
}

// `is_enough` has to hold at `thickest`, and for anything thicker than where it first does.
fn thinnest_where(
  book: Workbook,
  stack: Stack,
  layer: Size,
  is_enough: fn(Trial) -> Bool,
) -> Thickness {
  claim if is_in_series(stack.joints, layer) { succeeds }
  claim if succeeds and result > thinnest {
    answers(book, stack, layer, result - 1, is_enough, false)
  }

  claim if succeeds and result < thickest { answers(book, stack, layer, result, is_enough, true) }

  var low: Thickness = thinnest, high: Thickness = thickest
  while low < high {
    // Each end that has moved did so on a trial, so the two meet where the answer changes.
    invariant (low == thinnest or answers(book, stack, layer, low - 1, is_enough, false))
      and (high == thickest or answers(book, stack, layer, high, is_enough, true))

    middle = (low + high) / 2
    trial = try_thickness(book, copy stack, layer, middle)
    if is_enough(trial) { high = middle } else { low = middle + 1 }
  }

  low
}

// No thickness makes the group deliver more, and none that's thinner makes it deliver as much.
spec fn is_best(book: Workbook, stack: Stack, layer: Int, best: Thickness) -> Bool {
  every other: Thickness {
    (current, most) =
      (delivered_at(book, stack, layer, other), delivered_at(book, stack, layer, best))
    if other < best { current < most } else { current <= most }
  }
}

fn best_thickness(book: Workbook, stack: Stack, layer: Size) -> Thickness {
  proved require layer < stack.layers.size and is_in_series(stack.joints, layer)
  proved require is_behind_at(book, stack, layer, thinnest)
  proved require not is_behind_at(book, stack, layer, thickest)

  claim succeeds and if optics.thicker_is_never_clearer() { is_best(book, stack, layer, result) }

  // The currents may cross between two whole nanometers, and either side can be the better one.
  crossing = thinnest_where(book, stack, layer, trial => trial.keeps_up())
  most = max(
    try_thickness(book, stack, layer, crossing - 1).delivered(),
    try_thickness(book, stack, layer, crossing).delivered(),
  )

  best = thinnest_where(book, stack, layer, trial => trial.own >= most)
  proof search_finds_the_best(book, stack, layer, crossing, most, best)
  best
}

// It's offered just when rounding changes the match, and leaves the group no worse off than now.
spec fn Rounded.is_true_of(
  self,
  book: Workbook,
  stack: Stack,
  layer: Int,
  matched: Thickness,
) -> Bool {
  now = wiring.delivers(totals(book, stack.layers), stack.joints, layer)
  (self is :round_already) == rounding.is_round(matched) and match self {
    :offered(trial) => trial.thickness == rounding.nearest(matched)
      and trial.is_true_of(book, stack, layer)
      and delivered_at(book, stack, layer, trial.thickness) >= now
    :round_already => true
    :delivers_less(thickness) =>
      thickness == rounding.nearest(matched) and delivered_at(book, stack, layer, thickness) < now
  }
}

fn round_off(book: Workbook, stack: Stack, layer: Size, present: Trial, matched: Trial) -> Rounded {
  thickness = rounding.nearest(matched.thickness)
  if thickness == matched.thickness { return :round_already }

  // A layer that's at or near its match can do better as it is.
  trial = try_thickness(book, stack, layer, thickness)
  if trial.delivered() < present.delivered() { :delivers_less(thickness) } else { :offered(trial) }
}

// Suggests the least thickness at which the layer's group delivers the most that it can, and the
// round thickness nearest to that.
pub fn suggest(book: Workbook, stack: Stack, layer: Size) -> Offer {
  claim if not is_in_series(stack.joints, layer) {
    fails NoMatch.not_in_series
  } else if not is_behind_at(book, stack, layer, thinnest) {
    fails NoMatch.never_behind
  } else if is_behind_at(book, stack, layer, thickest) {
    fails NoMatch.always_behind
  } else {
    succeeds
  }

  // When it says that no thickness matches, its reason is true at every thickness.
  claim if optics.thicker_is_never_clearer() and fails NoMatch.never_behind {
    every thickness: Thickness { not is_behind_at(book, stack, layer, thickness) }
  }

  claim if optics.thicker_is_never_clearer() and fails NoMatch.always_behind {
    every thickness: Thickness { is_behind_at(book, stack, layer, thickness) }
  }

  claim if succeeds {
    result.present.thickness == stack.layers[layer].thickness
      and result.present.is_true_of(book, stack, layer)
      and result.matched.is_true_of(book, stack, layer)
  }

  claim if succeeds {
    result.rounded.is_true_of(book, stack, layer, result.matched.thickness)
  }

  claim if optics.thicker_is_never_clearer() and succeeds {
    is_best(book, stack, layer, result.matched.thickness)
  }

  // Taking the match never lowers the group's current. The check at the end makes that so, whatever
  // `exp` does.
  claim if succeeds {
    delivered_at(book, stack, layer, result.matched.thickness)
      >= wiring.delivers(totals(book, stack.layers), stack.joints, layer)
  }

  proof if layer < stack.layers.size and is_in_series(stack.joints, layer) {
    one_trial_bounds_the_rest(book, stack, layer, thinnest)
    one_trial_bounds_the_rest(book, stack, layer, thickest)
  }

  if try_thickness(book, stack, layer, thinnest).keeps_up() { fail NoMatch.never_behind }
  if not try_thickness(book, stack, layer, thickest).keeps_up() { fail NoMatch.always_behind }

  present = try_thickness(book, stack, layer, stack.layers[layer].thickness)
  matched = try_thickness(book, stack, layer, best_thickness(book, stack, layer))
  if matched.delivered() < present.delivered() {
    // Only a fault in `exp` could lead here.
    prove not optics.thicker_is_never_clearer()
    panic("a thicker layer is never clearer")
  }

  Offer { present, matched, rounded: round_off(book, stack, layer, present, matched) }
}

// A voltage never alters a suggested thickness, or the reason that there's none.
pub proof fn voltages_are_ignored(before: Workbook, after: Workbook, stack: Stack, layer: Size) {
  require analysis.differ_only_in_voltages(before, after) and optics.thicker_is_never_clearer()

  claim if suggest(before, stack, layer) returns was {
    if suggest(after, stack, layer) returns now { now == was }
  }

  claim every thickness: Thickness {
    is_behind_at(after, stack, layer, thickness) == is_behind_at(before, stack, layer, thickness)
  }

  prove every thickness: Thickness {
    totals(after, resized(stack, layer, thickness))
      == totals(before, resized(stack, layer, thickness))
  } by {
    analysis.voltages_are_ignored(before, after, resized(stack, layer, thickness))
  }

  analysis.voltages_are_ignored(before, after, stack.layers)
  prove if suggest(before, stack, layer) returns was {
    if suggest(after, stack, layer) returns now { now.matched.thickness == was.matched.thickness }
  }
}
