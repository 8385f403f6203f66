// Quantities as people read and type them.
import ./optics { Thickness }

type Thousandths = Decimal(3)
type Millionths = Decimal(6)

pub fn thickness(nanometers: Thickness) -> Text {
  if nanometers < 1000 { return "{nanometers} nm" }
  if nanometers < 1_000_000 {
    return "{Thousandths.units(nanometers).text().without_trailing_zeros()} µm"
  }

  "{Millionths.units(nanometers).text().without_trailing_zeros()} mm"
}

// In mA/cm², with nothing rounded away.
pub fn current(microamps: Int) -> Text { Thousandths.units(microamps).text() }

pub fn percent(part: Int, whole: Int) -> Text {
  if whole == 0 { "-" } else { "{(100.0 * F64(part) / F64(whole)).to_fixed(1)}%" }
}

// Cells are lettered from the top, as a spreadsheet's columns are.
pub fn cell_name(cell: Size) -> Text {
  letter = Char('A' + u8(cell % 26))
  if cell < 26 { "{letter}" } else { "{cell_name(cell / 26 - 1)}{letter}" }
}
