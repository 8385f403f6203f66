// What a stack's joints mean, said of each layer by itself. Only claims use this, to say what a
// circuit has to be.
//
// `absorbed` has each layer's total over all bands.
import ./stack { Joint }

pub type Unit = cell | group

// Whether a cell or a series group carries on from the layer at `upper` to the one below it.
pub spec fn continues(joints: [Joint], unit: Unit, upper: Int) -> Bool {
  0 <= upper < joints.size and match unit {
    :cell => joints[upper] == :same_cell
    :group => joints[upper] != :separate
  }
}

// This layer's cell or group has the layers `first_of(…)..end_of(…)`.
pub spec fn first_of(joints: [Joint], unit: Unit, layer: Int) -> Int {
  claim min(layer, 0) <= result <= layer and not continues(joints, unit, result - 1)
  claim every at in result..layer { continues(joints, unit, at) }

  if continues(joints, unit, layer - 1) { first_of(joints, unit, layer - 1) } else { layer }
}

pub spec fn end_of(joints: [Joint], unit: Unit, layer: Int) -> Int {
  decreases joints.size - layer

  claim layer < result <= max(layer, joints.size) + 1 and not continues(joints, unit, result - 1)
  claim every at in layer..result - 1 { continues(joints, unit, at) }

  if continues(joints, unit, layer) { end_of(joints, unit, layer + 1) } else { layer + 1 }
}

// Whether `other` is in this layer's cell or group.
pub spec fn is_with(joints: [Joint], unit: Unit, layer: Int, other: Int) -> Bool {
  first_of(joints, unit, layer) <= other < end_of(joints, unit, layer)
}

// What this layer's cell could give by itself.
pub spec fn could_give(absorbed: [Int], joints: [Joint], layer: Int) -> Int {
  if not 0 <= layer <= joints.size < absorbed.size { return 0 }
  absorbed[first_of(joints, :cell, layer)..end_of(joints, :cell, layer)].sum()
}

// The least that the cell of any layer in `first..end` could give.
pub spec fn weakest(absorbed: [Int], joints: [Joint], first: Int, end: Int) -> Int {
  decreases end - first

  claim every layer in first..end { result <= could_give(absorbed, joints, layer) }
  claim end <= first or any layer in first..end { result == could_give(absorbed, joints, layer) }

  last = could_give(absorbed, joints, end - 1)
  if end - first <= 1 { last } else { min(weakest(absorbed, joints, first, end - 1), last) }
}

// What this layer's series group delivers.
pub spec fn delivers(absorbed: [Int], joints: [Joint], layer: Int) -> Int {
  weakest(absorbed, joints, first_of(joints, :group, layer), end_of(joints, :group, layer))
}

// Whether this layer's series group has another cell.
pub spec fn is_in_series(joints: [Joint], layer: Int) -> Bool {
  first_of(joints, :group, layer) < first_of(joints, :cell, layer)
    or end_of(joints, :cell, layer) < end_of(joints, :group, layer)
}

// The least that one of those other cells could give.
pub spec fn weakest_other(absorbed: [Int], joints: [Joint], layer: Int) -> Int {
  (top, bottom) = (first_of(joints, :group, layer), end_of(joints, :group, layer))
  (first, end) = (first_of(joints, :cell, layer), end_of(joints, :cell, layer))
  (above, below) = (weakest(absorbed, joints, top, first), weakest(absorbed, joints, end, bottom))
  if top == first { below } else if end == bottom { above } else { min(above, below) }
}

// Whether `other` is in another cell of this layer's series group.
pub spec fn is_rival(joints: [Joint], layer: Int, other: Int) -> Bool {
  is_with(joints, :group, layer, other) and not is_with(joints, :cell, layer, other)
}

pub proof fn cell_is_inside_group(joints: [Joint], layer: Int) {
  claim first_of(joints, :group, layer) <= first_of(joints, :cell, layer)
  claim end_of(joints, :cell, layer) <= end_of(joints, :group, layer)
}

pub proof fn weakest_other_is_a_rival(absorbed: [Int], joints: [Joint], layer: Int) {
  require 0 <= layer <= joints.size and is_in_series(joints, layer)

  claim every other in 0..=joints.size {
    if is_rival(joints, layer, other) {
      weakest_other(absorbed, joints, layer) <= could_give(absorbed, joints, other)
    }
  }

  claim any other in 0..=joints.size {
    is_rival(joints, layer, other)
      and weakest_other(absorbed, joints, layer) == could_give(absorbed, joints, other)
  }
}

pub proof fn weaker_side_delivers(absorbed: [Int], joints: [Joint], layer: Int) {
  require 0 <= layer <= joints.size and is_in_series(joints, layer)

  claim delivers(absorbed, joints, layer)
    == min(could_give(absorbed, joints, layer), weakest_other(absorbed, joints, layer))
}
