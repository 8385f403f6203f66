// What the cells would give if no light were rounded in any layer. It's only used for a warning,
// and no other figure comes from it.
import ./circuit { Circuit }
import ./optics
import ./stack { Layer, Stack }
import ./workbook { Workbook }

// A cell whose current is too far from the unrounded one, which is in µA/cm².
pub data Skew { cell: Size, unrounded: F64 }

// A gap is too large if it's over both of these: 0.1 mA/cm², and 2% of the unrounded current.
const allowed_gap = 100.0
const allowed_share = 0.02

fn is_skewed(current: Int, unrounded: F64) -> Bool {
  gap = (F64(current) - unrounded).abs()
  gap > allowed_gap and gap > allowed_share * unrounded
}

// What each layer would absorb of all the bands.
fn absorbed(book: Workbook, layers: [Layer]) -> List<F64> {
  var beams = book.bands.map(band => F64(band.light))
  layers.map(layer => {
    var total = 0.0
    for band, absorption in book.materials[layer.material].absorption {
      transmitted = beams[band] * optics.beer_lambert(absorption, layer.thickness)
      total += beams[band] - transmitted
      beams[band] = transmitted
    }

    total
  })
}

pub fn topmost_skew(book: Workbook, stack: Stack, circuit: Circuit) -> Skew? {
  by_layer = absorbed(book, stack.layers)
  for at, cell in circuit.cells {
    unrounded = by_layer[cell.layers.first..cell.layers.end].sum()
    if is_skewed(cell.current, unrounded) { return Skew { cell: at, unrounded } }
  }

  none
}
