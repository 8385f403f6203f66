// These tests run the real main on a simulated machine, and add to the comparison that it saves.
import server/scenarios { read_file, write_file }
import ./machine { press, start }
import ./main

fn comparison() -> Text { read_file("comparison.csv") else panic("nothing was saved") }

test "s leaves a comparison that has notes added to it, and says so" with scenarios {
  (in_row, at_end) = each(
    ("", "my notes\r\n"),
    ("", "my notes"),
    ("", "my notes{",".repeat(17)}\r\n"),
    (",check this", ""),
  )

  scenarios.run(main.main, autostart: false, () => {
    program = start("")
    press(program, "s", "The comparison is saved")
    rows = comparison().split_text("\r\n").map(row => "{row}")
    noted = ([rows[0], rows[1] + in_row] + rows[2..]).join("\r\n") + at_end
    write_file("comparison.csv", noted)

    press(program, "s", "comparison.csv holds something else, so it wasn't replaced.")
    expect comparison() == noted
  })
}

test "s replaces a comparison that has only a blank row added to it" with scenarios {
  blank = each("\r\n", "\n", " \n", "{",".repeat(17)}\r\n")
  scenarios.run(main.main, autostart: false, () => {
    program = start("")
    press(program, "s", "The comparison is saved")
    untouched = comparison()
    write_file("comparison.csv", untouched + blank)

    program.type_text("s")
    scenarios.wait(100ms)
    expect comparison() == untouched
  })
}

test "s replaces its own comparison, though a name has a comma and quotes" with scenarios {
  scenarios.run(main.main, autostart: false, () => {
    program = start("")
    press(program, "rThin, \"best\" so far\rs", "The comparison is saved")
    press(program, "t291\rs", "291 nm")
    expect comparison().contains(`"Thin, ""best"" so far"`) and comparison().contains("291 nm")
  })
}
