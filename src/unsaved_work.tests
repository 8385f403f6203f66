// These tests run the real main on a simulated machine, and follow work that it can't save.
import server/scenarios { HostProcess, main_host, read_file, write_file }
import ./machine { press, quit, screen, start, top_thickness }
import ./main

// A running copy whose file another copy has since saved, with a top layer of 300 nm.
fn overtaken(arguments: Str) -> HostProcess {
  (slow, quick) = (start(arguments), start(arguments))
  press(quick, "t300\r", "300 nm")
  scenarios.wait(1s)
  slow
}

// Types the top layer's thickness, and waits for as long as a save may take.
fn set_thickness(program: HostProcess, thickness: Int) {
  program.type_text("t{thickness}\r")
  scenarios.wait(600ms)
}

fn output(program: HostProcess) -> Text { program.terminal_output() + program.stderr() }

fn set_disk_full(is_full: Bool) {
  main_host().edit_disk(disk => {
    disk.free_bytes = if is_full { 0 } else { 1_000_000 }
  })
}

test "work that can't be saved outlasts a kill or a hangup, in a rescue file" with scenarios {
  is_killed = each(true, false)
  scenarios.run(main.main, autostart: false, () => {
    program = overtaken("lab.json")
    set_thickness(program, 222)
    expect screen(program).contains("Not saved") and screen(program).contains("lab.rescue-1.json")
    program.signal(if is_killed { :kill } else { :hup })
    _ = program.wait_for_exit(5s)

    expect top_thickness(read_file("lab.json")) == 300
    rescued = screen(start("lab.rescue-1.json"))
    expect rescued.contains("222 nm") and rescued.contains("back to 17.876 mA/cm²")
  })
}

test "a run keeps one rescue file, at the least free number, and names it at the end"
    with scenarios {
  scenarios.run(main.main, autostart: false, () => {
    write_file("lab.rescue-1.json", "mine")
    program = overtaken("lab.json")
    set_thickness(program, 222)
    program.type_text("t291\r")

    expect quit(program) == 1 and top_thickness(read_file("lab.rescue-2.json")) == 291
    expect read_file("lab.rescue-1.json") == "mine" and read_file("lab.rescue-3.json") is none
    expect output(program).contains("can't save the workbook, so it's in lab.rescue-2.json")
    expect not output(program).contains(`"bands"`)
  })
}

test "work is printed if its rescue fails too, and no rescue file is said to have it"
    with scenarios {
  was_rescued_before = each(false, true)
  scenarios.run(main.main, autostart: false, () => {
    program = overtaken("lab.json")
    if was_rescued_before { set_thickness(program, 222) }
    set_disk_full(true)
    set_thickness(program, 291)

    expect screen(program).contains("Not saved") and not screen(program).contains("rescue")
    expect quit(program) == 1 and output(program).contains(`"thickness":291}`)
    expect output(program).contains("can't save the workbook, so it's printed above")
  })
}
