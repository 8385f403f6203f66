// What each part of the power has to be, and why the parts add up.
part of power

// The worth of the light that's left below the first `depth` layers.
spec fn worth_left(book: Workbook, layers: [Layer], depth: Int) -> Int {
  range_list(0, book.bands.size).sum(
    band => left_of_band(book, layers, band, depth)
      * unit_worth(book.bands.get(band)?.wavelength else 1)
  )
}

spec fn voltage_at(book: Workbook, stack: Stack, depth: Int) -> Voltage? {
  layer = try stack.layers.get(depth)
  (try book.materials.get(layer.material)).voltage
}

spec fn has_voltage(book: Workbook, stack: Stack, depth: Int) -> Bool {
  voltage_at(book, stack, depth) is not none
}

spec fn millivolts_at(book: Workbook, stack: Stack, depth: Int) -> Int {
  voltage_at(book, stack, depth)?.units else 0
}

spec fn lowest_millivolts(book: Workbook, stack: Stack, first: Int, end: Int) -> Int {
  decreases end - first

  claim every depth in first..end { result <= millivolts_at(book, stack, depth) }
  claim end <= first or any depth in first..end { result == millivolts_at(book, stack, depth) }

  last = millivolts_at(book, stack, end - 1)
  if end - first <= 1 { last } else { min(lowest_millivolts(book, stack, first, end - 1), last) }
}

spec fn group_current(book: Workbook, stack: Stack, cell: Cell) -> Int {
  wiring.delivers(totals(book, stack.layers), stack.joints, cell.layers.first)
}

spec fn delivered_by(book: Workbook, stack: Stack, cell: Cell) -> Int {
  lowest_millivolts(book, stack, cell.layers.first, cell.layers.end)
    * group_current(book, stack, cell)
}

spec fn held_back_in(book: Workbook, stack: Stack, cell: Cell) -> Int {
  lowest_millivolts(book, stack, cell.layers.first, cell.layers.end)
    * (cell.current - group_current(book, stack, cell))
}

spec fn heat_in(book: Workbook, stack: Stack, cell: Cell) -> Int {
  absorbed = worth_left(book, stack.layers, cell.layers.first)
    - worth_left(book, stack.layers, cell.layers.end)
  absorbed - delivered_by(book, stack, cell) - held_back_in(book, stack, cell)
}

proof fn currents_are_not_negative(book: Workbook, stack: Stack, results: Analysis) {
  require results.is_of(book, stack)

  claim results.circuit.cells.all(cell => cell.current >= 0)

  prove every depth in 0..stack.layers.size { totals(book, stack.layers)[depth] >= 0 }
}

// The first `count` cells share the worth of what they take out of the light.
proof fn cells_take_what_is_absorbed(book: Workbook, stack: Stack, results: Analysis, count: Int) {
  require results.is_of(book, stack) and 0 < count <= results.circuit.cells.size
  decreases count

  claim results.circuit.cells[..count].sum(cell => delivered_by(book, stack, cell))
      + results.circuit.cells[..count].sum(cell => held_back_in(book, stack, cell))
      + results.circuit.cells[..count].sum(cell => heat_in(book, stack, cell))
    == worth_left(book, stack.layers, 0)
      - worth_left(book, stack.layers, results.circuit.cells[count - 1].layers.end)

  if count > 1 { cells_take_what_is_absorbed(book, stack, results, count - 1) }
}
