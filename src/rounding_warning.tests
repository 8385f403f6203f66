// Stack's warning that rounding light to whole units has skewed a current.
import ./analysis { analyze }
import ./app { SaveProblem }
import ./driver { Driver, after, collapsed, down, opened }
import ./helpers { DrawnLayer, even_bands, one_material, stack_of }
import ./optics { Absorption, Light, Thickness }
import ./stack { Joint, Layer, Stack }
import ./units
import ./workbook { Band, Material, Workbook }

// The same light and coefficient in every band.
fn flat(bands: Size, light: Light, absorption: Absorption, stack: Stack) -> Workbook {
  one_material(even_bands(bands, light, shortest: 280), absorption, stack)
}

fn films(count: Size, thickness: Thickness, joint: Joint) -> Stack {
  layer = Layer { material: 0, thickness }
  Stack.new("Films", layer, List.filled(count - 1, (joint, layer)))
}

fn Driver.warns(self) -> Bool { @screen.contains("Rounding") }

test "Stack warns of a current that rounding has swallowed or swollen, and changes no figure" {
  (count, could_give) = each((10, "0.000"), (1, "6.000"))
  page = opened(flat(2000, 30, 1000, films(count, 1000 / count, :same_cell)), "")
  expect page.shows("{could_give} {could_give} none")
  expect page.shows("Rounding to whole units skews cell A: it would give 5.710 mA/cm² unrounded.")
}

test "there's no warning in brighter light, or on a new workbook's stacks" {
  for (count, could_give) in [(10, "5714.000"), (1, "5710.000")] {
    page = opened(flat(2000, 30_000, 1000, films(count, 1000 / count, :same_cell)), "")
    expect page.shows("{could_give} {could_give} none") and not page.warns()
  }

  expect ["", "]", "]]"].all(keys => not after(keys).warns())
}

// The warning that the selected stack should have. It takes each cell's light straight from the
// depth of absorber above it and in it, and not layer by layer as the program does.
fn Driver.expected_warning(self) -> Text? {
  (book, stack) = (@app.book.value, @app.stack())
  for at, cell in analyze(book, stack).circuit.cells {
    var unrounded = 0.0
    for band, entry in book.bands {
      depths = stack.layers.map(
        layer => book.materials[layer.material].absorption[band].units * layer.thickness
      )
      (top, bottom) = (depths[..cell.layers.first].sum(), depths[..cell.layers.end].sum())
      unrounded += F64(entry.light) * ((-F64(top) / 1e10).exp() - (-F64(bottom) / 1e10).exp())
        / 1000.0
    }

    gap = (F64(cell.current) / 1000.0 - unrounded).abs()
    if gap > 0.1 and gap > unrounded / 50.0 {
      return "Rounding to whole units skews cell {units.cell_name(at)}: "
        + "it would give {unrounded.to_fixed(3)} mA/cm² unrounded."
    }
  }

  none
}

fn Driver.check_warning(self) {
  if @expected_warning() is some(warning) {
    expect collapsed(@screen).contains(warning) and @screen.count("Rounding") == 1
  } else {
    expect not @warns()
  }
}

data Film { joint: Joint, material: Bool, tens_of_nm: u8 }
type Films = List<Film> where 1 <= it.size <= 6

// Half of the bands have each light, and each material absorbs one half more than the other.
test "Stack warns of the topmost cell that's too far from its unrounded current, and of no other" (
  drawn: Films,
  blue: u8,
  red: u8,
) {
  bands = List.filled_by(600, at => Band {
    wavelength: 280 + at,
    light: if at < 300 { blue } else { red },
  })

  materials: List<Material> = [
    Material {
      name: "Blue",
      absorption: List<Absorption>.filled(300, 9000) + List<Absorption>.filled(300, 700),
    },
    Material {
      name: "Red",
      absorption: List<Absorption>.filled(300, 0) + List<Absorption>.filled(300, 4000),
    },
  ]
  layers = drawn.map(film => DrawnLayer {
    joint: film.joint,
    material: if film.material { 1 } else { 0 },
    thickness: 10 * Int(film.tens_of_nm) + 1,
  })

  var page = opened(Workbook.new(bands, materials, [stack_of(layers)]), "")
  page.check_warning()

  // It follows each change, and isn't only about the selected cell.
  for keys in [down, "+", "w", "u"] {
    page.press(keys)
    page.check_warning()
  }
}

// A layer of 1 µm absorbs 9.516% of each band, unrounded.
test "the gap has to be over both 0.1 mA/cm² and 2% of the unrounded current" {
  (bands, light, is_too_far) = each(
    (1050, 1, false),    // 0.000 for 0.0999
    (1051, 1, true),     // 0.000 for 0.1000
    (2000, 193, false),  // 1.99% too low, which is 2.04% of the rounded current
    (2000, 206, true),   // 2.02% too high, which is 1.98% of the rounded current
  )
  expect opened(flat(bands, light, 1000, films(1, 1000, :series)), "").warns() == is_too_far
}

test "a cell is named though it's right by itself, if rounding above it has left it too much" {
  (thin, thick) = (Layer { material: 0, thickness: 100 }, Layer { material: 0, thickness: 100_000 })
  stack = Stack.new("Films", thin, List.filled(9, (Joint.series, thin)) + [(Joint.series, thick)])
  page = opened(flat(200, 30, 1000, stack), "")
  expect page.shows("skews cell K: it would give 5.429 mA/cm² unrounded.")
}

test "the warning fits at 80 by 24, and pushes nothing off the page" {
  (count, bands) = (each(1, 2, 3, 10, 40), each(2000, 20_000))
  (thin, top) = (Layer { material: 0, thickness: 100 }, Layer { material: 1, thickness: 10 })
  var book = flat(bands, 30, 1000, films(1, 100, :series))

  // The top cell takes some of one bright band, whose long numbers make its own row wrap.
  book.add_material("Filter")
  book.set_light(0, 1_000_000_000)
  book.set_absorption(0, 0, 0)
  book.set_absorption(1, 0, 1_000_000)
  book.set_stack(0, Stack.new("Films", top, List.filled(count, (Joint.series, thin))))

  var page = opened(book, "")
  if each(false, true) {
    page.app.save_problem = SaveProblem { reason: "a long path ".repeat(14), rescue_file: none }
  }

  for keys in ["", "t10000000\r+", "u{down.repeat(2)}"] {
    page.press(keys)
    expect page.warns()
    page.check_warning()
    expect ["Light in", "▸", "Passed through", "transmitted", "No power figures", "q quit"].all(
      text => page.screen.replace("\u{a0}", " ").contains(text)
    )
  }
}
