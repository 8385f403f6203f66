import ./analysis { analyze }
import ./helpers { DrawnLayers, absorber, even_bands, stack_of }
import ./sample
import ./workbook { Band, Volts }

fn power_of(book: Workbook, stack: Stack) -> Power { Power(book, stack, analyze(book, stack)) }

fn Power.parts(self) -> List<Int> { [@incoming, @delivered, @held_back, @heat, @passed_through] }

test "the series tandem's power goes four ways" {
  expect power_of(sample.book(), sample.book().stacks[0]).parts()
    == [94_409_600, 25_301_160, 7_968_000, 42_356_236, 18_784_204]
}

// 1,239,842 ÷ 4 is 309,960.5.
expect unit_worth(4) == 309_961 and unit_worth(500) == 2480 and unit_worth(99_999) == 12

test "a heat of zero is fine, and a millivolt more is too high" {
  var book = absorber([Band { wavelength: 500, light: 1000 }], 2.48)
  expect power_of(book, book.stacks[0]).parts() == [2_480_000, 2_480_000, 0, 0, 0]
  book.set_voltage(0, 2.481)
  expect power_of(book, book.stacks[0]) fails :voltage_too_high(0)
  book.set_light(0, 0)
  expect power_of(book, book.stacks[0]).parts() == [0, 0, 0, 0, 0]
}

test "the most light in every band that there can be is counted exactly" {
  bands = even_bands(99_999, 1_000_000_000)
  book = absorber(bands, 0.001)
  power = power_of(book, book.stacks[0])
  expect power.delivered == 99_999_000_000_000 and power.heat == power.incoming - power.delivered
}

// The power in and its four parts, as README.md's model gives them. They're worked out from the
// joints and each layer's light, with no circuit.
fn plain_power(book: Workbook, stack: Stack) -> List<Int> {
  var millivolts = List<Int>()
  for layer in stack.layers {
    volts = book.materials[layer.material].voltage else fail NoPower.no_voltage(layer.material)
    millivolts.push(volts.units)
  }

  var cells = List<PlainCell>(), group = 0
  var left = book.bands.map(band => Int(band.light))
  worths = book.bands.map(
    band => (1_239_842.0 / F64(band.wavelength)).round().to_int(0, 2_000_000) else panic("it fits")
  )
  came_in = List.filled_by(left.size, band => left[band] * worths[band]).sum()
  for depth, _ in stack.layers {
    joint = stack.joints.get(depth - 1) else :separate
    if joint == :separate { group += 1 }
    if joint != :same_cell { cells.push(PlainCell { group }) }

    edit cell = cells[cells.size - 1]
    cell.millivolts = min(cell.millivolts, millivolts[depth])
    for band, path in analyze(book, stack).paths {
      left[band] -= path[depth].absorbed
      cell.current += path[depth].absorbed
      cell.worth += path[depth].absorbed * worths[band]
    }
  }

  var delivered = 0, held_back = 0, heat = 0
  for at, cell in cells {
    if cell.worth < cell.millivolts * cell.current { fail NoPower.voltage_too_high(at) }
    flowing =
      cells.filter(other => other.group == cell.group).map(other => other.current).sorted()[0]
    delivered += cell.millivolts * flowing
    held_back += cell.millivolts * (cell.current - flowing)
    heat += cell.worth - cell.millivolts * cell.current
  }

  [
    came_in,
    delivered,
    held_back,
    heat,
    List.filled_by(left.size, band => left[band] * worths[band]).sum(),
  ]
}

data PlainCell { group: Int, millivolts: Int = 5000, current: Int = 0, worth: Int = 0 }

// A drawn voltage is usually too high for sunlight, so lower ones are tried too.
test "any stack at any voltages has the plain model's power, or its reason for none" (
  drawn: DrawnLayers,
  voltages: [Voltage; 5],
  cleared: u8,
) {
  var book = sample.book()
  divisor = each(1, 3, 8)
  for at, voltage in voltages {
    book.set_voltage(
      at,
      if cleared % 10 == at or cleared / 10 == at + 1 {
        none
      } else {
        Volts.units(voltage.units / divisor)
      },
    )
  }

  stack = stack_of(drawn)
  expected = plain_power(book, stack) catch reason {
    expect power_of(book, stack) fails found and found == reason
    return
  }

  expect power_of(book, stack).parts() == expected
}
