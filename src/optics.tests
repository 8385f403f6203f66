fn transmitted(light: Light, absorption: Absorption, thickness: Thickness) -> Light {
  follow(light, [transmittance(absorption, thickness)])[0].transmitted
}

test "one absorption length lets 1/e through" {
  expect transmitted(1_000_000_000, 10_000, 1000) == 367_879_441
  expect transmitted(1_000_000_000, 1, thickest) == 367_879_441
  expect transmitted(1_000_000_000, 0.5, thickest) == 606_530_660
}

// The exact amounts were worked out apart from this program, to 40 digits.
test "light that's close to half a unit is rounded the right way" {
  expect transmitted(16_000, 5000, 20_747) == 0  // 0.4999956
  expect transmitted(5400, 16, 195_348) == 3951  // 3950.5000015
}

// Most drawn layers are opaque, so this thins each one until it's clear.
test "a layer transmits the whole number nearest to the law's" (
  light: Light,
  absorption: Absorption,
  drawn: Thickness,
) {
  for halvings in 0..24 {
    thickness: Thickness = max(drawn >> halvings, thinnest)
    exact = F64(light) * (-F64(absorption.units * thickness) / 1e10).exp()

    // The millionth is for the floats' own error, on a billion units.
    expect (F64(transmitted(light, absorption, thickness)) - exact).abs() <= 0.5 + 1e-6
  }
}

test "the ends of the ranges are clear and opaque" {
  expect transmittance(0, thickest) == transparent
  expect transmittance(10_000_000, thickest) == 0
  expect follow(1_000_000_000, [transparent, 0]).map(passage => passage.absorbed)
    == [0, 1_000_000_000]
}

test "each layer works on what the one above let through" {
  expect follow(1001, [transparent / 2, transparent / 10]) == [
    Passage { incoming: 1001, absorbed: 500, transmitted: 501 },
    Passage { incoming: 501, absorbed: 451, transmitted: 50 },
  ]
}

test "a thicker layer never lets more through" (
  absorption: Absorption,
  a: Thickness,
  b: Thickness,
) {
  expect transmittance(absorption, max(a, b)) <= transmittance(absorption, min(a, b))
}

// A slip in `exp` would show between neighbors, and most of all in the clearest material.
test "one more nanometer never lets more through" (absorption: Absorption, from: Thickness) {
  for thickness in from..min(from + 1000, thickest) {
    expect transmittance(absorption, thickness + 1) <= transmittance(absorption, thickness)
  }
}

test "the clearest material darkens steadily, over every thickness" {
  expect every thickness in thinnest..thickest {
    transmittance(0.001, thickness + 1) <= transmittance(0.001, thickness)
  }
}
