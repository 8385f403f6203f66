test "a thickness is shown exactly, in the unit that suits it" {
  expect thickness(999) == "999 nm" and thickness(1000) == "1 µm"
  expect thickness(180_000) == "180 µm" and thickness(1_000_001) == "1.000001 mm"
}

expect current(15_018) == "15.018" and current(0) == "0.000"

expect power(2500) == "0.003" and power(2499) == "0.002" and power(0) == "0.000"

expect cell_name(0) == "A"
  and cell_name(25) == "Z"
  and cell_name(26) == "AA"
  and cell_name(702) == "AAA"

expect percent(1, 3) == "33.3%" and percent(0, 0) == "-"

test "a share that's just halfway rounds up, however large the whole" {
  (tenths, scale) = (each(0..1000), each(1, 7_000_000_000_001))
  (half, whole) = ((2 * tenths + 1) * scale, 2000 * scale)
  expect percent(half, whole) == "{(tenths + 1) / 10}.{(tenths + 1) % 10}%"
  expect percent(half - 1, whole) == "{tenths / 10}.{tenths % 10}%"
}

test "a thickness reads back as it's shown" (nanometers: Thickness) {
  expect read_thickness(thickness(nanometers)) == nanometers
}

expect read_thickness("350") == 350 and read_thickness("1.5UM") == 1500

test "a thickness that's out of range or not whole is refused" {
  typed = each(
    "0",
    "-5",
    "0.5",
    "1.0005 um",
    "10.000001 mm",
    "5 cm",
    "nm",
    "é",
    "1.2.3",
    "99999999999999999999",
  )
  expect read_thickness(typed) fails :thickness
}

test "a coefficient reads back as it's shown" (per_cm: Absorption) {
  expect read_absorption(absorption(per_cm)) == per_cm
}

// A comma could be a decimal mark or a thousands separator.
test "a number that's negative, too large or has a comma is refused" {
  typed = each("-1", "1000000001", "1,500", "much")
  expect read_wavelength(typed) fails :wavelength
  expect read_light(typed) fails :light
  expect read_absorption(typed) fails :absorption
  expect read_voltage(typed) fails :voltage
}

expect read_wavelength("550 nm") == 550 and read_thickness(".5 um") == 500
expect read_absorption("0.0004") fails :absorption

test "a voltage reads back as it's shown" (volts: Voltage) {
  expect read_voltage(voltage(volts)) == volts
}

expect read_voltage("V") fails :voltage
