// These tests run the real main on a simulated machine, and see that it saves the workbook as it
// changes.
import server/scenarios { read_file }
import ./machine { press, quit, start, top_thickness, wait_for_save }
import ./main

test "work is saved at the end, and the next run carries on from it" with scenarios {
  scenarios.run(main.main, autostart: false, () => {
    expect quit(start("")) == 0 and read_file("solarstack.json") is none

    first = start("")
    first.type_text("t321\r")
    expect quit(first) == 0
    press(start(""), "", "321 nm")
  })
}

test "work outlasts a hangup, a kill and a power cut" with scenarios {
  scenarios.run(main.main, autostart: false, () => {
    first = start("lab.json")
    press(first, "t321\r", "321 nm")
    first.signal(:hup)
    _ = first.wait_for_exit(5s)
    expect top_thickness(read_file("lab.json")) == 321

    second = start("lab.json")
    press(second, "t432\r", "432 nm")
    scenarios.wait(1s)
    second.signal(:kill)
    scenarios.power_loss()
    expect top_thickness(read_file("lab.json")) == 432
  })
}

test "a change just before Ctrl-Z is saved while the program is suspended" with scenarios {
  scenarios.run(main.main, autostart: false, () => {
    start("lab.json").type_text("t321\r\x1a")
    scenarios.wait(1s)
    expect top_thickness(read_file("lab.json")) == 321
  })
}

test "a change is saved in time, whatever dialog and control key follow it" with scenarios {
  (opening, control) = (each("", "t", "m", "f"), Char(u8(each(0..32))))
  scenarios.run(main.main, autostart: false, () => {
    start("lab.json").type_text("t321\r{opening}{control}")
    wait_for_save()
    takes_match = opening == "f" and control == '\r'
    expect top_thickness(read_file("lab.json")) == if takes_match { 291 } else { 321 }
  })
}

test "a kill or a power cut in the middle of a save leaves the old workbook or the new one"
    with scenarios {
  scenarios.run(main.main, autostart: false, () => {
    program = start("lab.json")
    press(program, "t321\r", "321 nm")
    scenarios.wait(1s)

    simulate(() => {
      program.type_text("t432\r")
      scenarios.wait(1s)
    })

    expect top_thickness(read_file("lab.json")) is 321 | 432
  })
}
