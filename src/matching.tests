import ./helpers { DrawnLayers, one_material, stack_of }
import ./sample
import ./stack { Joint, Layer }
import ./workbook { Band, Material }

fn delivered(book: Workbook, take stack: Stack, layer: Size, thickness: Thickness) -> Int {
  stack.set_thickness(layer, thickness)
  circuit = analyze(book, stack).circuit
  circuit.group_of(circuit.cell_of(layer)).current
}

test "the sample tandem is matched by thinning its top cell" {
  book = sample.book()
  expect suggest(book, book.stacks[0], 0) == Offer {
    present: Trial { thickness: 600, own: 23_586, others: 15_618 },
    matched: Trial { thickness: 291, own: 19_601, others: 19_603 },
    rounded: :offered(Trial { thickness: 290, own: 19_580, others: 19_624 }),
  }
}

fn rounded_from(thickness: Thickness) -> Rounded {
  var tandem = copy sample.book().stacks[0].value
  tandem.set_thickness(0, thickness)
  suggest(sample.book(), tandem, 0).rounded
}

test "a rounded thickness is offered unless the group delivers more as it is" {
  expect [291, 292].all(present => rounded_from(present) == :delivers_less(290))
  expect [289, 290, 293].all(present => rounded_from(present) == rounded_from(600))
}

test "it says why there's no match" {
  book = sample.book()
  expect suggest(book, book.stacks[0], 1) fails :always_behind
  expect suggest(book, book.stacks[1], 0) fails :not_in_series

  var upside_down = copy book.stacks[0].value
  upside_down.swap_layers(0, 1)
  expect suggest(book, upside_down, 1) fails :always_behind

  // The perovskite is in the dark, so a third cell can't be weaker.
  upside_down.add_below(1, upside_down.layers[0])
  expect suggest(book, upside_down, 2) fails :never_behind
}

test "each layer of the triple junction gets what trying every thickness finds" {
  (book, layer) = (sample.book(), each(0..3))
  currents = List.filled_by(2000, at => delivered(book, book.stacks[2], layer, at + 1))
  suggested = suggest(book, book.stacks[2], layer) catch e {
    expect layer == 1 and e == :always_behind and currents.is_sorted()
    return
  }

  expect currents.find_max_by(current => current) == suggested.matched.thickness - 1
}

test "no thickness beats a suggestion, and none that's thinner is as good" (
  drawn: DrawnLayers,
  other: Thickness,
) {
  (book, stack) = (sample.book(), stack_of(drawn))
  for layer in 0..stack.layers.size { check_offer(book, stack, layer, other) }
}

// With so little light, rounding makes long ties and sudden steps.
test "a suggestion is still the best in dim light" (lights: [u8; 2], other: Thickness) {
  bands: List<Band> = [
    Band { wavelength: 500, light: lights[0] },
    Band { wavelength: 900, light: lights[1] },
  ]
  film = Layer { material: 0, thickness: 400 }
  stack = Stack.new("Dim", film, [(:series, film), (:same_cell, film), (:series, film)])
  book = Workbook.new(bands, [Material { name: "Film", absorption: [9000, 700] }], [stack])
  for layer in 0..4 { check_offer(book, stack, layer, other) }
}

// A unit or two of light makes the currents tie at 1 nm and at 10 mm, where the reasons part.
test "each wiring of three layers gets the right answer, and each answer comes up" {
  film = Layer { material: 0, thickness: 400 }
  var answers = Set<NoMatch?>()
  for light in [0, 1, 2, 3, 4, 1000] {
    for absorption in [0, 1, 9000, 10_000_000] {
      for wiring in 0..9 {
        stack =
          Stack.new("Small", film, [(Joint.all[wiring / 3], film), (Joint.all[wiring % 3], film)])
        book = one_material([Band { wavelength: 500, light }], optics.PerCm(absorption), stack)
        for layer in 0..3 {
          check_offer(book, stack, layer, 5000)
          answers.add(plain_refusal(book, stack, layer))
        }
      }
    }
  }

  expect answers.size == NoMatch.all.size + 1
}

// This uses no circuit, but asks what lies between each pair of layers. It's none if no other cell
// is in series with the layer's.
fn plain_trial(book: Workbook, take stack: Stack, layer: Size, thickness: Thickness) -> Trial? {
  stack.set_thickness(layer, thickness)
  paths = analyze(book, stack).paths
  layers = List.filled_by(stack.layers.size, at => at)
  could_give = layers.map(a => {
    layers
      .filter(b => loosest_between(stack, a, b) == :same_cell)
      .sum(b => paths.sum(path => path[b].absorbed))
  })

  in_series = layers.filter(other => loosest_between(stack, layer, other) == :series)
  Trial { thickness, own: could_give[layer], others: try in_series.map(at => could_give[at]).min() }
}

fn loosest_between(stack: Stack, a: Size, b: Size) -> Joint {
  stack.joints[min(a, b)..max(a, b)].max_by(joint => Int(joint)) else :same_cell
}

fn plain_refusal(book: Workbook, stack: Stack, layer: Size) -> NoMatch? {
  thin = plain_trial(book, stack, layer, 1) else return :not_in_series
  thick = plain_trial(book, stack, layer, 10_000_000) else panic("the wiring is the same")
  if thin.own >= thin.others { return :never_behind }
  if thick.own < thick.others { return :always_behind }
  none
}

// The reason has to be true at any thickness, and not just at the one that it names.
fn check_refusal(book: Workbook, stack: Stack, layer: Size, other: Thickness, reason: NoMatch) {
  expect plain_refusal(book, stack, layer) == reason
  if plain_trial(book, stack, layer, other) is some(trial) {
    expect (trial.own < trial.others) == (reason == :always_behind)
  }
}

fn check_offer(book: Workbook, stack: Stack, layer: Size, other: Thickness) {
  offer = suggest(book, stack, layer) catch reason {
    return check_refusal(book, stack, layer, other, reason)
  }

  best = offer.matched.thickness
  expect plain_refusal(book, stack, layer) is none
  expect plain_trial(book, stack, layer, stack.layers[layer].thickness) == offer.present
  expect plain_trial(book, stack, layer, best) == offer.matched
  check_rounded(book, stack, layer, offer)

  most = delivered(book, stack, layer, best)
  expect most == offer.matched.delivered()
  rivals: List<Thickness> = [
    other,
    stack.layers[layer].thickness,
    max(best - 1, thinnest),
    min(best + 1, thickest),
  ]
  for rival in rivals {
    current = delivered(book, stack, layer, rival)
    expect current < most or (current == most and rival >= best)
  }
}

// This rounds as a person would, by looking at the third digit.
fn plain_rounding(thickness: Thickness) -> Thickness {
  var digits: Int = thickness, zeros = 0, dropped = 0
  while digits > 99 {
    (digits, zeros, dropped) = (digits / 10, zeros + 1, digits % 10)
  }

  if dropped >= 5 { digits += 1 }
  digits * Int(10).pow(zeros)
}

fn check_rounded(book: Workbook, stack: Stack, layer: Size, offer: Offer) {
  thickness = plain_rounding(offer.matched.thickness)
  now = delivered(book, stack, layer, stack.layers[layer].thickness)
  if thickness == offer.matched.thickness {
    expect offer.rounded == :round_already
  } else if delivered(book, stack, layer, thickness) < now {
    expect offer.rounded == :delivers_less(thickness)
  } else {
    expect offer.rounded is :offered(trial) and plain_trial(book, stack, layer, thickness) == trial
  }
}
