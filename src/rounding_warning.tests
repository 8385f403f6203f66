// Stack's warning that rounding light to whole units has skewed a current.
import ./driver { Driver, after, opened }
import ./optics { Absorption, Light, Thickness }
import ./stack { Joint, Layer, Stack }
import ./workbook { Band, Material, Workbook }

// One material, with the same light and coefficient in every band.
fn flat(bands: Size, light: Light, absorption: Absorption, stack: Stack) -> Workbook {
  spectrum = List.filled_by(bands, at => Band { wavelength: 280 + at, light })
  film = Material { name: "Film", absorption: List<Absorption>.filled(bands, absorption) }
  Workbook.new(spectrum, [film], [stack])
}

fn films(count: Size, thickness: Thickness, joint: Joint) -> Stack {
  layer = Layer { material: 0, thickness }
  Stack.new("Films", layer, List.filled(count - 1, (joint, layer)))
}

fn Driver.warns(self) -> Bool { @screen.contains("Rounding") }

test "Stack warns of a current that rounding has swallowed or swollen, and changes no figure" {
  (count, could_give) = each((10, "0.000"), (1, "6.000"))
  page = opened(flat(2000, 30, 1000, films(count, 1000 / count, :same_cell)), "")
  expect page.shows("{could_give} {could_give} none")
  expect page.shows("Rounding to whole units skews cell A: it would give 5.710 mA/cm² unrounded.")
}

test "there's no warning in brighter light, or on a new workbook's stacks" {
  for (count, could_give) in [(10, "5714.000"), (1, "5710.000")] {
    page = opened(flat(2000, 30_000, 1000, films(count, 1000 / count, :same_cell)), "")
    expect page.shows("{could_give} {could_give} none") and not page.warns()
  }

  expect ["", "]", "]]"].all(keys => not after(keys).warns())
}
