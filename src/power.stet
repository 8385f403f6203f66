// Where the power of the light goes, given each material's voltage.
//
// Powers are in whole nW/cm², which is one unit of light times one millivolt.
import ./analysis { Analysis }
import ./circuit { Cell }
import ./stack { Stack }
import ./workbook { Voltage, Wavelength, Workbook }

// A photon's energy times its wavelength, in millielectronvolt nanometers.
const photon_energy = 1_239_842

// What one unit of light is worth, to the nearest millivolt, with halves rounded up.
fn unit_worth(wavelength: Wavelength) -> Int { (2 * photon_energy + wavelength) / (2 * wavelength) }

// What this much of each band is worth.
fn worth(book: Workbook, light: fn(Size) -> Int) -> Int {
  List
    .filled_by(book.bands.size, band => light(band) * unit_worth(book.bands[band].wavelength))
    .sum()
}

pub fn incoming(book: Workbook) -> Int { worth(book, band => book.bands[band].light) }

// The lowest among the cell's materials, or none if one of them has none.
pub fn cell_voltage(book: Workbook, stack: Stack, cell: Cell) -> Voltage? {
  var lowest: Voltage? = none
  for layer in stack.layers[cell.layers.first..cell.layers.end] {
    voltage = try book.materials[layer.material].voltage
    lowest = min(lowest else voltage, voltage)
  }

  lowest
}

// Why a stack has no power figures.
pub type NoPower = no_voltage(material: Size) | voltage_too_high(cell: Size)

pub type Power {
  pub readonly incoming: Int,
  pub readonly delivered: Int,
  pub readonly held_back: Int,
  pub readonly heat: Int,
  pub readonly passed_through: Int,
}

// What becomes of the light that one cell absorbs.
data CellPower { delivered: Int, held_back: Int, heat: Int }

// `absorbed` has the worth of what each layer absorbs.
fn CellPower.new(cell: Cell, voltage: Voltage, group_current: Int, absorbed: [Int]) -> CellPower {
  delivered = voltage.units * group_current
  held_back = voltage.units * (cell.current - group_current)
  heat = absorbed[cell.layers.first..cell.layers.end].sum() - delivered - held_back
  CellPower { delivered, held_back, heat }
}

// `results` is the analysis of this stack.
pub fn Power.new(book: Workbook, stack: Stack, results: Analysis) -> Power {
  if stack.layers.first_where(layer => book.materials[layer.material].voltage is none)
      is some(topmost) {
    fail NoPower.no_voltage(topmost.material)
  }

  circuit = results.circuit
  absorbed = List.filled_by(
    stack.layers.size,
    depth => worth(book, band => results.paths[band][depth].absorbed),
  )
  cells = List.filled_by(circuit.cells.size, at => {
    voltage = cell_voltage(book, stack, circuit.cells[at]) else panic("every layer has a voltage")
    CellPower(circuit.cells[at], voltage, circuit.group_of(at).current, absorbed)
  })

  if cells.find_where(cell => cell.heat < 0) is some(at) { fail NoPower.voltage_too_high(at) }
  Power {
    incoming: incoming(book),
    delivered: cells.sum(cell => cell.delivered),
    held_back: cells.sum(cell => cell.held_back),
    heat: cells.sum(cell => cell.heat),
    passed_through: worth(book, band => results.escaped(band)),
  }
}
