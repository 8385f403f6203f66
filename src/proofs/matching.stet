// As a layer thickens, its own cell can only gain light and the others can only lose it.
part of matching

// `thick` is `thin` with one layer that lets no more of any band through.
spec fn is_darker(book: Workbook, thin: [Layer], thick: [Layer], layer: Int) -> Bool {
  thin.size == thick.size and 0 <= layer < thin.size and every band in 0..book.bands.size {
    optics.is_darker(shares_of(book, thin, band), shares_of(book, thick, band), layer)
  }
}

// All the light that's left below the first `depth` layers.
spec fn left(book: Workbook, layers: [Layer], depth: Int) -> Int {
  range_list(0, book.bands.size).sum(band => left_of_band(book, layers, band, depth))
}

proof fn run_absorbs_the_difference(book: Workbook, layers: [Layer], first: Int, end: Int) {
  require 0 <= first <= end <= layers.size
  decreases end - first

  claim totals(book, layers)[first..end].sum()
    == left(book, layers, first) - left(book, layers, end)

  if first < end {
    run_absorbs_the_difference(book, layers, first, end - 1)
    prove totals(book, layers)[end - 1] == left(book, layers, end - 1) - left(book, layers, end)
  }
}

proof fn darker_layer_dims_the_rest(
  book: Workbook,
  thin: [Layer],
  thick: [Layer],
  layer: Int,
  depth: Int,
) {
  require is_darker(book, thin, thick, layer) and 0 <= depth <= thin.size

  claim left(book, thick, depth) <= left(book, thin, depth)
  claim if depth <= layer { left(book, thick, depth) == left(book, thin, depth) }
  claim if depth != layer and depth < thin.size {
    totals(book, thick)[depth] <= totals(book, thin)[depth]
  }

  prove every band in 0..book.bands.size {
    left_of_band(book, thick, band, depth) <= left_of_band(book, thin, band, depth)
      and (depth > layer
        or left_of_band(book, thick, band, depth) == left_of_band(book, thin, band, depth))
      and (depth == layer
        or depth == thin.size
        or analysis.absorbs(book, thick, band, depth) <= analysis.absorbs(book, thin, band, depth))
  } by {
    optics.darker_layer_dims_the_rest(
      book.bands[band].light,
      shares_of(book, thin, band),
      shares_of(book, thick, band),
      layer,
      depth,
    )
  }
}

// The run gains if it has the layer, since as much light comes in and less goes out.
proof fn run_gains_or_loses(
  book: Workbook,
  thin: [Layer],
  thick: [Layer],
  layer: Int,
  first: Int,
  end: Int,
) {
  require is_darker(book, thin, thick, layer) and 0 <= first <= end <= thin.size

  claim if first <= layer < end {
    totals(book, thin)[first..end].sum() <= totals(book, thick)[first..end].sum()
  } else {
    totals(book, thin)[first..end].sum() >= totals(book, thick)[first..end].sum()
  }

  if first <= layer < end {
    run_absorbs_the_difference(book, thin, first, end)
    run_absorbs_the_difference(book, thick, first, end)
    darker_layer_dims_the_rest(book, thin, thick, layer, first)
    darker_layer_dims_the_rest(book, thin, thick, layer, end)
  } else {
    prove every depth in first..end { totals(book, thick)[depth] <= totals(book, thin)[depth] } by {
      darker_layer_dims_the_rest(book, thin, thick, layer, depth)
    }
  }
}

proof fn thickening_favors_own_cell(
  book: Workbook,
  stack: Stack,
  layer: Int,
  less: Thickness,
  more: Thickness,
) {
  require optics.thicker_is_never_clearer() and less <= more
  require 0 <= layer < stack.layers.size and is_in_series(stack.joints, layer)

  claim own_at(book, stack, layer, less) <= own_at(book, stack, layer, more)
  claim others_at(book, stack, layer, less) >= others_at(book, stack, layer, more)

  (thin, thick, joints) = (resized(stack, layer, less), resized(stack, layer, more), stack.joints)
  run_gains_or_loses(
    book,
    thin,
    thick,
    layer,
    first_of(joints, :cell, layer),
    end_of(joints, :cell, layer),
  )
  prove every other in 0..=joints.size {
    if wiring.is_rival(joints, layer, other) {
      could_give(totals(book, thick), joints, other)
        <= could_give(totals(book, thin), joints, other)
    }
  } by {
    run_gains_or_loses(
      book,
      thin,
      thick,
      layer,
      first_of(joints, :cell, other),
      end_of(joints, :cell, other),
    )
  }

  wiring.weakest_other_is_a_rival(totals(book, thin), joints, layer)
}

// So what holds at one thickness bounds every other.
proof fn one_trial_bounds_the_rest(book: Workbook, stack: Stack, layer: Int, tried: Thickness) {
  require 0 <= layer < stack.layers.size and is_in_series(stack.joints, layer)

  claim every other: Thickness {
    if optics.thicker_is_never_clearer() {
      if other <= tried {
        own_at(book, stack, layer, other) <= own_at(book, stack, layer, tried)
          and others_at(book, stack, layer, other) >= others_at(book, stack, layer, tried)
      } else {
        own_at(book, stack, layer, other) >= own_at(book, stack, layer, tried)
          and others_at(book, stack, layer, other) <= others_at(book, stack, layer, tried)
      }
    }
  } by {
    thickening_favors_own_cell(book, stack, layer, min(other, tried), max(other, tried))
  }
}

// The cell first keeps up at `crossing`, and first could give `most` at `best`.
proof fn search_finds_the_best(
  book: Workbook,
  stack: Stack,
  layer: Int,
  crossing: Thickness,
  most: Int,
  best: Thickness,
) {
  require 0 <= layer < stack.layers.size and is_in_series(stack.joints, layer)
  require crossing > thinnest and is_behind_at(book, stack, layer, crossing - 1)
  require not is_behind_at(book, stack, layer, crossing)
  require most
    == max(own_at(book, stack, layer, crossing - 1), others_at(book, stack, layer, crossing))
  require best == thinnest or own_at(book, stack, layer, best - 1) < most
  require best == thickest or own_at(book, stack, layer, best) >= most

  claim if optics.thicker_is_never_clearer() { is_best(book, stack, layer, best) }

  prove every other: Thickness {
    delivered_at(book, stack, layer, other)
      == min(own_at(book, stack, layer, other), others_at(book, stack, layer, other))
  } by {
    wiring.weaker_side_delivers(totals(book, resized(stack, layer, other)), stack.joints, layer)
  }

  one_trial_bounds_the_rest(book, stack, layer, crossing - 1)
  one_trial_bounds_the_rest(book, stack, layer, crossing)
  one_trial_bounds_the_rest(book, stack, layer, max(best - 1, thinnest))
}
