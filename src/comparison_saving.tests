// These tests run the real main on a simulated machine, and press s to save the comparison.
import file_details
import server/scenarios { main_host, read_file, write_file }
import ./helpers { old_workbook }
import ./machine { press, quit, start, top_thickness }
import ./main

fn comparison() -> Text { read_file("comparison.csv") else panic("nothing was saved") }

test "s saves a comparison of every stack, in place of the last one" with scenarios {
  scenarios.run(main.main, autostart: false, () => {
    program = start("")
    press(program, "s", "The comparison is saved in comparison.csv.")
    program.type_text("]]wws")
    expect quit(program) == 0

    saved = read_file("comparison.csv") else panic("nothing was saved")
    series = "94.409600,25.301160,7.968000,42.356236,18.784204,26.8,no"
    separate = "94.409600,33.269160,0.000000,42.356236,18.784204,35.2,no"
    triple = "94.409600,34.190910,0.231880,59.986810,0.000000,36.2,yes"
    expect saved.replace("\"", "").lines()[1..] == [
      "Series tandem,A,Perovskite 600 nm,A-B,23.586,15.618,no,31236,7968,20296,1.000,{series}",
      "Series tandem,B,Silicon 180 µm,A-B,15.618,15.618,yes,31236,7968,20296,0.620,{series}",
      "Separate tandem,A,Perovskite 600 nm,A,23.586,23.586,no,39204,0,20296,1.000,{separate}",
      "Separate tandem,B,Silicon 180 µm,B,15.618,15.618,no,39204,0,20296,0.620,{separate}",
      "Triple junction,A,GaInP 900 nm + GaAs 1 µm,A-B,29.223,29.223,yes,58446,1054,0,0.950,{triple}",
      "Triple junction,B,Germanium 150 µm,A-B,30.277,29.223,no,58446,1054,0,0.220,{triple}",
    ]
  })
}

test "s leaves a comparison that has notes added to it, and says so" with scenarios {
  (in_row, at_end) = each(
    ("", "my notes\r\n"),
    ("", "my notes"),
    ("", "my notes{",".repeat(17)}\r\n"),
    (",check this", ""),
  )

  scenarios.run(main.main, autostart: false, () => {
    program = start("")
    press(program, "s", "The comparison is saved")
    rows = comparison().split_text("\r\n").map(row => "{row}")
    noted = ([rows[0], rows[1] + in_row] + rows[2..]).join("\r\n") + at_end
    write_file("comparison.csv", noted)

    press(program, "s", "comparison.csv holds something else, so it wasn't replaced.")
    expect comparison() == noted
  })
}

const headings: Text = "Stack,Cell,Layers,Group,Could give (mA/cm²),Group delivers (mA/cm²),"
  + "Holds back group,Stack's light used,Stack's light held back,Stack's light passed through,"
  + "Cell's voltage (V),Stack's power in (mW/cm²),Stack's power delivered (mW/cm²),"
  + "Stack's power held back (mW/cm²),Stack's power lost as heat (mW/cm²),"
  + "Stack's power passed through (mW/cm²),Stack's efficiency (%),Best"

test "s replaces an empty file, but not its own with other line endings or no byte-order mark"
    with scenarios {
  (from, to) = each(("\r\n", "\n"), ("\u{feff}", ""))
  scenarios.run(main.main, autostart: false, () => {
    write_file("comparison.csv", "")
    program = start("")
    press(program, "s", "The comparison is saved")
    expect comparison().starts_with("\u{feff}{headings}\r\n") and comparison().lines().size == 1 + 7

    changed = comparison().replace(from, to)
    write_file("comparison.csv", changed)
    press(program, "s", "comparison.csv holds something else")
    expect comparison() == changed
  })
}

test "s replaces a comparison that has only a blank row added to it" with scenarios {
  blank = each("\r\n", "\n", " \n", "{",".repeat(17)}\r\n")
  scenarios.run(main.main, autostart: false, () => {
    program = start("")
    press(program, "s", "The comparison is saved")
    untouched = comparison()
    write_file("comparison.csv", untouched + blank)

    program.type_text("s")
    scenarios.wait(100ms)
    expect comparison() == untouched
  })
}

test "s replaces its own comparison, though a name has a comma and quotes" with scenarios {
  scenarios.run(main.main, autostart: false, () => {
    program = start("")
    press(program, "rThin, \"best\" so far\rs", "The comparison is saved")
    press(program, "t291\rs", "291 nm")
    expect comparison().contains(`"Thin, ""best"" so far"`) and comparison().contains("291 nm")
  })
}

// The top of the sample's comparison, as it was saved before there were voltages.
const old_comparison: Text =
  "\u{feff}Stack,Cell,Layers,Group,Could give (mA/cm²),Group delivers (mA/cm²),"
    + "Holds back group,Stack's light used,Stack's light held back,Stack's light passed through\r\n"
    + "Series tandem,A,Perovskite 600 nm,A-B,23.586,15.618,no,31236,7968,20296\r\n"

test "s replaces a comparison from before there were voltages" with scenarios {
  scenarios.run(main.main, autostart: false, () => {
    write_file("solarstack.json", old_workbook)
    write_file("comparison.csv", old_comparison)
    press(start(""), "s", "The comparison is saved")

    rows = (read_file("comparison.csv") else panic("it's gone")).lines()[1..]
    expect rows[0] == "{old_comparison.lines()[1]},,,,,,,,no"
      and rows.all(row => row.ends_with(",,,,,,,,no"))
    expect rows.map(row => row.split(',').list()[4])
      == ["23.586", "15.618", "23.586", "15.618", "18.578", "10.645", "30.277"]
  })
}

test "a comparison never replaces the workbook, and a failure is shown" with scenarios {
  scenarios.run(main.main, autostart: false, () => {
    program = start("lab.json --comparison lab.json")
    program.type_text("+")
    scenarios.wait(1s)
    press(program, "s", "lab.json is the workbook's file")
    expect top_thickness(read_file("lab.json")) == 610

    press(start("--comparison lab.json"), "s", "lab.json holds something else")
    expect top_thickness(read_file("lab.json")) == 610

    press(start("--comparison nowhere/out.csv"), "s", "The comparison wasn't saved")
  })
}

test "a comparison doesn't take the name of a workbook that's yet to be saved" with scenarios {
  (arguments, file) = each(
    ("lab.json --comparison lab.json", "lab.json"),
    ("lab.json --comparison ./lab.json", "lab.json"),
    ("--comparison solarstack.json", "solarstack.json"),
    ("comparison.csv", "comparison.csv"),
  )

  scenarios.run(main.main, autostart: false, () => {
    program = start(arguments)
    program.type_text("s+")
    expect quit(program) == 0 and top_thickness(read_file(file)) == 610
  })
}

fn link(at: Path, target: Path) {
  main_host().edit_disk(disk => with Fs, Disk, FileInfo, FileControl = edit disk {
    file_details.make_symlink(target, at) catch e { panic("{e}") }
  })
}

test "a comparison doesn't take a new workbook's file through a link" with scenarios {
  is_reversed = each(false, true)
  scenarios.run(main.main, autostart: false, () => {
    if is_reversed { link("lab.json", "lab.csv") } else { link("lab.csv", "lab.json") }
    program = start("lab.json --comparison lab.csv")
    press(program, "s", "lab.csv is the workbook's file")
    program.type_text("t300\r")
    expect quit(program) == 0
    press(start("lab.json"), "", "300 nm")
  })
}
