import ./analysis { analyze }
import ./sample

fn Workbook.currents(self) -> List<List<Int>> {
  @stacks.map(each => analyze(self, each).circuit.cells.map(cell => cell.current))
}

test "a new band goes in order, and changes no current" {
  (wavelength, at) = each((1, 0), (500, 2), (99_999, 9))
  var book = sample.book()
  added = book.add_band(wavelength)
  expect added == at and book.currents() == sample.book().currents()
  expect book.bands[at] == Band { wavelength, light: 0 }
}

test "a band takes its numbers along to a new wavelength" {
  (band, wavelength) = (each(0..9), each(300, 500, 600, 2000))
  before = sample.book()
  var book = sample.book()
  at = book.set_wavelength(band, wavelength)
  expect book.bands[at] == Band { wavelength, light: before.bands[band].light }
  expect book.materials.map(each => each.absorption[at])
    == before.materials.map(each => each.absorption[band])
  expect book.bands.map(each => each.wavelength).is_sorted()
    and book.currents() == before.currents()
}

test "a band can keep its wavelength, but can't take another's" {
  var book = sample.book()
  at = book.set_wavelength(1, 450)
  expect book.set_wavelength(1, 550) fails :wavelength_taken
  expect at == 1 and book == sample.book()
}

test "a material can be added, renamed and removed, but can't take another's name" {
  var book = sample.book()
  expect book.add_material("silicon") fails :name_taken
  expect book.add_material(" ") fails :blank_name
  book.add_material("glass")
  expect book.rename_material(5, "GAAS") fails :name_taken
  book.rename_material(5, "Glass")
  expect book.materials[5] == Material { name: "Glass", absorption: [0, 0, 0, 0, 0, 0, 0, 0, 0] }
  book.remove_material(5)
  expect book == sample.book()
}
