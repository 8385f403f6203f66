// Quantities as people read and type them.
import ./optics { Thickness }

type Thousandths = Decimal(3)
type Millionths = Decimal(6)

pub fn thickness(nanometers: Thickness) -> Text {
  if nanometers < 1000 { return "{nanometers} nm" }
  if nanometers < 1_000_000 {
    return "{Thousandths.units(nanometers).text().without_trailing_zeros()} µm"
  }

  "{Millionths.units(nanometers).text().without_trailing_zeros()} mm"
}

// In mA/cm², with nothing rounded away.
pub fn current(microamps: Int) -> Text { Thousandths.units(microamps).text() }

pub fn percent(part: Int, whole: Int) -> Text {
  if whole == 0 { "-" } else { "{(100.0 * F64(part) / F64(whole)).to_fixed(1)}%" }
}

// Cells are lettered from the top, as a spreadsheet's columns are.
pub fn cell_name(cell: Size) -> Text {
  letter = Char('A' + u8(cell % 26))
  if cell < 26 { "{letter}" } else { "{cell_name(cell / 26 - 1)}{letter}" }
}

pub table Unreadable | message: Str {
  thickness          | "Give a whole number of nanometers, from 1 nm to 10 mm."
}

// Keyboards have both the micro sign and the Greek letter.
table nanometers_in(unit: Str) -> Int? {
  "" or "nm"                      => 1
  "um" or "\u{b5}m" or "\u{3bc}m" => 1000
  "mm"                            => 1_000_000
  else                            => none
}

const number_bytes = ascii_set("0123456789.")

pub fn read_thickness(typed: Str) -> Thickness {
  end = typed.skip(0, number_bytes)
  number = Millionths.read(typed[..end]) else fail Unreadable.thickness
  unit = nanometers_in(typed[end..].trim().lower_ascii()) else fail Unreadable.thickness
  per_nanometer = 1_000_000 / unit
  if number.units % per_nanometer != 0 { fail Unreadable.thickness }
  Thickness.of(number.units / per_nanometer) else fail Unreadable.thickness
}
