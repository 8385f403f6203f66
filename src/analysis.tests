import ./helpers { DrawnLayers, stack_of }
import ./sample

// The figures were worked out apart from this program, from exp(-coefficient * thickness).
test "the sample stacks give the currents that the Beer-Lambert law does" {
  book = sample.book()
  tandem = analyze(book, book.stacks[0])
  expect tandem.circuit.cells.map(cell => cell.current) == [23586, 15618]
  expect tandem.budget() == Budget { used: 31236, held_back: 7968, passed_through: 20296 }
  expect analyze(book, book.stacks[1]).budget().held_back == 0
  expect analyze(book, book.stacks[2]).circuit.cells.map(cell => cell.current)
    == [18578, 10645, 30277]
}

test "the light that's used, held back and passed through is all the light" (drawn: DrawnLayers) {
  budget = analyze(sample.book(), stack_of(drawn)).budget()
  expect budget.total() == 59_500 and budget.used >= 0 and budget.held_back >= 0
}
