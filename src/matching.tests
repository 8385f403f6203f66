import ./helpers { DrawnLayers, stack_of }
import ./sample
import ./stack { Layer }
import ./workbook { Band, Material }

fn delivered(book: Workbook, take stack: Stack, layer: Size, thickness: Thickness) -> Int {
  stack.set_thickness(layer, thickness)
  circuit = analyze(book, stack).circuit
  circuit.group_of(circuit.cell_of(layer)).current
}

test "the sample tandem is matched by thinning its top cell" {
  book = sample.book()
  expect suggest(book, book.stacks[0], 0) == Suggestion {
    present: Trial { thickness: 600, own: 23_586, others: 15_618 },
    matched: Trial { thickness: 291, own: 19_601, others: 19_603 },
  }
}

test "it says why there's no match" {
  book = sample.book()
  expect suggest(book, book.stacks[0], 1) fails :always_behind
  expect suggest(book, book.stacks[1], 0) fails :not_in_series

  var upside_down = copy book.stacks[0]
  upside_down.swap_layers(0, 1)
  expect suggest(book, upside_down, 1) fails :always_behind

  // The perovskite is in the dark, so a third cell can't be weaker.
  upside_down.add_below(1, upside_down.layers[0])
  expect suggest(book, upside_down, 2) fails :never_behind
}

test "each layer of the triple junction gets what trying every thickness finds" {
  (book, layer) = (sample.book(), each(0..3))
  currents = List.filled_by(2000, at => delivered(book, book.stacks[2], layer, at + 1))
  suggested = suggest(book, book.stacks[2], layer) catch e {
    expect layer == 1 and e == :always_behind and currents.is_sorted()
    return
  }

  expect currents.find_max_by(current => current) == suggested.matched.thickness - 1
}

test "no thickness beats a suggestion, and none that's thinner is as good" (
  drawn: DrawnLayers,
  other: Thickness,
) {
  (book, stack) = (sample.book(), stack_of(drawn))
  for layer in 0..stack.layers.size { check_suggestion(book, stack, layer, other) }
}

// With so little light, rounding makes long ties and sudden steps.
test "a suggestion is still the best in dim light" (lights: [u8; 2], other: Thickness) {
  bands: List<Band> = [
    Band { wavelength: 500, light: lights[0] },
    Band { wavelength: 900, light: lights[1] },
  ]
  film = Layer { material: 0, thickness: 400 }
  stack = Stack.new("Dim", film, [(:series, film), (:same_cell, film), (:series, film)])
  book = Workbook.new(bands, [Material { name: "Film", absorption: [9000, 700] }], [stack])
  for layer in 0..4 { check_suggestion(book, stack, layer, other) }
}

fn check_suggestion(book: Workbook, stack: Stack, layer: Size, other: Thickness) {
  suggestion = suggest(book, stack, layer) catch NoMatch(_) { return }
  best = suggestion.matched.thickness
  most = delivered(book, stack, layer, best)
  expect most == suggestion.matched.delivered()
  rivals: List<Thickness> = [
    other,
    stack.layers[layer].thickness,
    max(best - 1, thinnest),
    min(best + 1, thickest),
  ]
  for rival in rivals {
    current = delivered(book, stack, layer, rival)
    expect current < most or (current == most and rival >= best)
  }
}
