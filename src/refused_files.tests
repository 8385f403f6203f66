// These tests damage the saved sample, and read what the program says of it.
import json
import server/scenarios { read_file, write_file }
import ./main
import ./sample

test "a workbook with a flaw is left alone, and the message says where the flaw is" with scenarios {
  (good, bad, message) = each(
    (
      "15000.000,0.000,0.000,0.000,0.000,0.000]",
      "15000.000,0.000,0.000,0.000,0.000]",
      `material "GaInP" has 8 coefficients for 9 bands`,
    ),
    (
      `"material":3`,
      `"material":9`,
      `layer 2 from the top of stack "Triple junction" is made of a material that doesn't exist`,
    ),
    (
      `["series","series"]`,
      `["series"]`,
      `stack "Triple junction" has 3 layers and 1 joint, but needs one more layer than joints`,
    ),
    (`"wavelength":550`, `"wavelength":450`, "two bands are at 450 nm"),
    (
      `"wavelength":550`,
      `"wavelength":700`,
      "the bands are out of order: 700 nm comes before 650 nm",
    ),
    ("GaAs", "silicon", `materials 2 and 4 have the same name, "Silicon" and "silicon"`),
    ("GaAs", " ", "material 4 has no name"),
    ("Triple junction", "", "stack 3 has no name"),
  )

  scenarios.run(main.main, autostart: false, () => {
    flawed = json.encode(sample.book().contents()).replace(good, bad)
    write_file("lab.json", flawed)
    run = scenarios.run_command("lab.json")
    expect run.exit_code == 1 and read_file("lab.json") == flawed
    expect run.stderr == "solarstack: can't read the workbook: {message}\n"
  })
}
