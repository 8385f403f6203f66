import ./helpers { absorber }
import ./sample
import ./stack { Layer }
import ./workbook { Band }

test "every stack with the greatest power is best, and one with no figures never is" {
  var book = sample.book()
  expect best_stacks(book) == [1]
  book.copy_stack(1, "Twin")
  expect best_stacks(book) == [1, 2]
  book.set_voltage(1, 1.46)
  expect best_stacks(book) == [3]
  book.set_voltage(2, none)
  expect best_stacks(book) == []
}

test "no stack is best if none delivers anything" {
  expect best_stacks(absorber([Band { wavelength: 500, light: 0 }], 2.481)) == []
  expect best_stacks(absorber([Band { wavelength: 500, light: 1000 }], 0)) == []
}

test "one nanowatt decides, though the screen can't show it" {
  var book = absorber([Band { wavelength: 500, light: 1 }], 1)
  book.add_material("Better")
  book.set_absorption(1, 0, 10_000_000)
  book.set_voltage(1, 1.001)
  book.copy_stack(0, "Second")
  book.set_stack(1, Stack.new("Second", Layer { material: 1, thickness: 1000 }))
  expect best_stacks(book) == [1]
}
