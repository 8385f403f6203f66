// Where the power of the light goes, given each material's voltage.
//
// Powers are in whole nW/cm², which is one unit of light times one millivolt.
import ./analysis { Analysis, left_of_band, totals }
import ./circuit { Cell }
import ./stack { Layer, Stack }
import ./wiring
import ./workbook { Voltage, Wavelength, Workbook }

part proofs/power

// A photon's energy times its wavelength, in millielectronvolt nanometers.
const photon_energy = 1_239_842

// What one unit of light is worth, to the nearest millivolt, with halves rounded up.
fn unit_worth(wavelength: Wavelength) -> Int {
  claim -wavelength < 2 * (result * wavelength - 1_239_842) <= wavelength

  (2 * photon_energy + wavelength) / (2 * wavelength)
}

// What this much of each band is worth.
fn worth(book: Workbook, light: fn(Size) -> Int) -> Int {
  List
    .filled_by(book.bands.size, band => light(band) * unit_worth(book.bands[band].wavelength))
    .sum()
}

pub fn incoming(book: Workbook) -> Int {
  claim result == worth_left(book, [], 0)

  worth(book, band => book.bands[band].light)
}

// The lowest among the cell's materials, or none if one of them has none.
pub fn cell_voltage(book: Workbook, stack: Stack, cell: Cell) -> Voltage? {
  claim (result is not none)
    == every depth in cell.layers.first..cell.layers.end { has_voltage(book, stack, depth) }
  claim if result is some(found) {
    found.units == lowest_millivolts(book, stack, cell.layers.first, cell.layers.end)
  }

  var lowest: Voltage? = none
  for depth in cell.layers.first..cell.layers.end {
    invariant (lowest is none) == (depth == cell.layers.first)
    invariant if lowest is some(found) {
      found.units == lowest_millivolts(book, stack, cell.layers.first, depth)
    }

    voltage = try book.materials[stack.layers[depth].material].voltage
    lowest = min(lowest else voltage, voltage)
  }

  lowest
}

// Why a stack has no power figures.
pub type NoPower = no_voltage(material: Size) | voltage_too_high(cell: Size)

pub type Power {
  pub readonly incoming: Int,
  pub readonly delivered: Int,
  pub readonly held_back: Int,
  pub readonly heat: Int,
  pub readonly passed_through: Int,
}
  // No power appears or vanishes, so no stack is over 100% efficient.
  claim @delivered + @held_back + @heat + @passed_through == @incoming
  claim @delivered >= 0 and @held_back >= 0 and @heat >= 0 and @passed_through >= 0

// What becomes of the light that one cell absorbs.
data CellPower { delivered: Int, held_back: Int, heat: Int }

fn CellPower.new(book: Workbook, stack: Stack, results: Analysis, at: Size) -> CellPower {
  proved require results.is_of(book, stack) and at < results.circuit.cells.size

  claim result.delivered == delivered_by(book, stack, results.circuit.cells[at])
  claim result.held_back == held_back_in(book, stack, results.circuit.cells[at])
  claim result.heat == heat_in(book, stack, results.circuit.cells[at])
  claim result.delivered >= 0 and result.held_back >= 0

  (cell, group) = (results.circuit.cells[at], results.circuit.group_of(at))
  (top, bottom) = (cell.layers.first, cell.layers.end - 1)
  voltage = cell_voltage(book, stack, cell) else panic("every layer has a voltage")
  absorbed =
    worth(book, band => results.paths[band][top].incoming - results.paths[band][bottom].transmitted)
  delivered = voltage.units * group.current
  held_back = voltage.units * (cell.current - group.current)

  proof results.circuit.group_is_as_wired(totals(book, stack.layers), stack.joints, group, at, top)
  proof currents_are_not_negative(book, stack, results)
  prove absorbed == worth_left(book, stack.layers, top) - worth_left(book, stack.layers, bottom + 1)
  CellPower { delivered, held_back, heat: absorbed - delivered - held_back }
}

pub fn Power.new(book: Workbook, stack: Stack, results: Analysis) -> Power {
  proved require results.is_of(book, stack)

  // It names the topmost material with no voltage, or else the topmost cell with negative heat.
  claim (fails NoPower.no_voltage(_))
    == any depth in 0..stack.layers.size { not has_voltage(book, stack, depth) }
  claim if fails NoPower.no_voltage(material) {
    any depth, layer in stack.layers {
      layer.material == material
        and not has_voltage(book, stack, depth)
        and every above in 0..depth { has_voltage(book, stack, above) }
    }
  }

  claim if fails NoPower.voltage_too_high(at) {
    results.circuit.cells.find_where(cell => heat_in(book, stack, cell) < 0) == at
  }

  claim if succeeds {
    results.circuit.cells.all(cell => heat_in(book, stack, cell) >= 0)
  }

  claim if succeeds {
    result.incoming == worth_left(book, stack.layers, 0)
      and result.delivered == results.circuit.cells.sum(cell => delivered_by(book, stack, cell))
      and result.held_back == results.circuit.cells.sum(cell => held_back_in(book, stack, cell))
      and result.heat == results.circuit.cells.sum(cell => heat_in(book, stack, cell))
      and result.passed_through == worth_left(book, stack.layers, stack.layers.size)
  }

  if stack.layers.first_where(layer => book.materials[layer.material].voltage is none)
      is some(topmost) {
    fail NoPower.no_voltage(topmost.material)
  }

  cells = List.filled_by(results.circuit.cells.size, at => CellPower(book, stack, results, at))
  if cells.find_where(cell => cell.heat < 0) is some(at) { fail NoPower.voltage_too_high(at) }
  passed_through = worth(book, band => results.escaped(band))

  prove passed_through == worth_left(book, stack.layers, stack.layers.size)
  prove worth_left(book, [], 0) == worth_left(book, stack.layers, 0)
  prove cells.sum(cell => cell.delivered)
    == results.circuit.cells.sum(cell => delivered_by(book, stack, cell))
  prove cells.sum(cell => cell.held_back)
    == results.circuit.cells.sum(cell => held_back_in(book, stack, cell))
  prove cells.sum(cell => cell.heat)
    == results.circuit.cells.sum(cell => heat_in(book, stack, cell))
  proof cells_take_what_is_absorbed(book, stack, results, cells.size)
  Power {
    incoming: incoming(book),
    delivered: cells.sum(cell => cell.delivered),
    held_back: cells.sum(cell => cell.held_back),
    heat: cells.sum(cell => cell.heat),
    passed_through,
  }
}
