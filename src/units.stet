// Quantities as people read and type them.
import ./optics { Absorption, Light, PerCm, Thickness }
import ./workbook { Voltage, Volts, Wavelength }

pub type Tenths = Decimal(1)
type Thousandths = Decimal(3)
type Millionths = Decimal(6)

pub fn thickness(nanometers: Thickness) -> Text {
  if nanometers < 1000 { return "{nanometers} nm" }
  if nanometers < 1_000_000 {
    return "{Thousandths.units(nanometers).text().without_trailing_zeros()} µm"
  }

  "{Millionths.units(nanometers).text().without_trailing_zeros()} mm"
}

pub fn absorption(per_cm: Absorption) -> Text { per_cm.text().without_trailing_zeros() }

pub fn voltage(volts: Voltage?) -> Text {
  if volts is some(known) { "{known.text().without_trailing_zeros()} V" } else { "none" }
}

// In mA/cm², with nothing rounded away.
pub fn current(microamps: Int) -> Text { Thousandths.units(microamps).text() }

// In mW/cm², with halves rounded up.
pub fn power(nanowatts: Int) -> Text { Thousandths.units(nanowatts).div(1000, :half_up).text() }

// The same, with nothing rounded away.
pub fn exact_power(nanowatts: Int) -> Text { Millionths.units(nanowatts).text() }

// In percent, with halves rounded up. There's no share of nothing.
pub fn share(part: Int, whole: Int) -> Tenths? {
  if whole == 0 { return none }
  Tenths.units(part.mul_div(1000, whole, :half_up) else panic("a part is at most the whole"))
}

pub fn percent(part: Int, whole: Int) -> Text {
  if share(part, whole) is some(number) { "{number}%" } else { "-" }
}

// Cells are lettered from the top, as a spreadsheet's columns are.
pub fn cell_name(cell: Size) -> Text {
  letter = Char('A' + u8(cell % 26))
  if cell < 26 { "{letter}" } else { "{cell_name(cell / 26 - 1)}{letter}" }
}

pub table Unreadable | message: Str {
  thickness          | "Give a whole number of nanometers, from 1 nm to 10 mm."
  wavelength         | "Give a whole number of nanometers, from 1 to 99,999."
  light              | "Give a whole number of units, from 0 to a billion."
  absorption         | "Give a coefficient from 0 to 10,000,000, with at most three decimal places."
  voltage            | "Give a voltage from 0 to 5, with at most three decimal places."
}

// Keyboards have both the micro sign and the Greek letter.
table nanometers_in(unit: Str) -> Int? {
  "" or "nm"                      => 1
  "um" or "\u{b5}m" or "\u{3bc}m" => 1000
  "mm"                            => 1_000_000
  else                            => none
}

const number_bytes = ascii_set("0123456789.")

pub fn read_thickness(typed: Str) -> Thickness {
  end = typed.skip(0, number_bytes)
  number = Millionths.read(typed[..end]) else fail Unreadable.thickness
  unit = nanometers_in(typed[end..].trim().lower_ascii()) else fail Unreadable.thickness
  per_nanometer = 1_000_000 / unit
  if number.units % per_nanometer != 0 { fail Unreadable.thickness }
  Thickness.of(number.units / per_nanometer) else fail Unreadable.thickness
}

pub fn read_wavelength(typed: Str) -> Wavelength {
  number = typed.trim_suffix("nm").trim().to_int() else fail Unreadable.wavelength
  Wavelength.of(number) else fail Unreadable.wavelength
}

pub fn read_light(typed: Str) -> Light {
  number = typed.to_int() else fail Unreadable.light
  Light.of(number) else fail Unreadable.light
}

pub fn read_absorption(typed: Str) -> Absorption {
  number = PerCm.read(typed) else fail Unreadable.absorption
  Absorption.of(number) else fail Unreadable.absorption
}

pub fn read_voltage(typed: Str) -> Voltage {
  number = Volts.read(typed.lower_ascii().trim_suffix("v").trim()) else fail Unreadable.voltage
  Voltage.of(number) else fail Unreadable.voltage
}
