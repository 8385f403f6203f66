// Round thicknesses, which have two significant digits, as a lab's recipe does.
import ./optics { Thickness }

// One in the second digit, so that it suits a film as well as a wafer.
pub table step(thickness: Thickness) -> Int {
  1..=99                => 1
  100..=999             => 10
  1000..=9999           => 100
  10_000..=99_999       => 1000
  100_000..=999_999     => 10_000
  1_000_000..=9_999_999 => 100_000
  10_000_000            => 1_000_000
}

// It's at most two digits, and then zeros.
pub spec fn is_round(thickness: Int) -> Bool {
  units = [1, 10, 100, 1000, 10_000, 100_000, 1_000_000]
  units.any(unit => thickness % unit == 0 and thickness < 100 * unit)
}

// No round thickness is nearer to `exact`, and none that's as near is thicker.
spec fn is_nearest(rounded: Thickness, exact: Thickness) -> Bool {
  is_round(rounded) and every other: Thickness {
    (distance, least) = ((other - exact).abs(), (rounded - exact).abs())
    if is_round(other) { distance > least or (distance == least and other <= rounded) }
  }
}

// Halves round up.
pub fn nearest(exact: Thickness) -> Thickness {
  claim is_nearest(result, exact)
  claim (result == exact) == is_round(exact)
  claim never panics

  unit = step(exact)

  // Any round thickness that's between two steps has fewer digits than `exact`.
  prove every other: Thickness {
    if is_round(other) { other % unit == 0 or other < 10 * unit <= exact }
  }

  (exact + unit / 2) / unit * unit
}
