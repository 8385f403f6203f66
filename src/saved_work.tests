// These tests run the real main on a simulated machine, and meddle with a file that it has saved.
import server/scenarios { HostProcess, read_file, remove_file, write_file }
import ./machine { quit, start, top_thickness }
import ./main

// Saves lab.json with its top layer at 600 nm, and returns a copy of it.
fn first_version() -> Text {
  program = start("lab.json")
  program.type_text("+")
  scenarios.wait(600ms)
  program.type_text("u")
  expect quit(program) == 0
  read_file("lab.json") else panic("nothing was saved")
}

fn saved_at_123() -> HostProcess {
  program = start("lab.json")
  program.type_text("t123\r")
  scenarios.wait(600ms)
  expect top_thickness(read_file("lab.json")) == 123
  program
}

type Stop = q | ctrl_c | term | hangup | interrupt

// Returns the exit code.
fn stop(program: HostProcess, how: Stop) -> Int? {
  match how {
    :q => program.type_text("q")
    :ctrl_c => program.type_text("\x03")
    :term => program.signal(:term)
    :hangup => program.signal(:hup)
    :interrupt => program.signal(:int)
  }

  program.wait_for_exit(5s)
}

test "saved work that an older copy has replaced is rescued at the end" with scenarios {
  how = each(Stop.all)
  scenarios.run(main.main, autostart: false, () => {
    older = first_version()
    program = saved_at_123()
    write_file("lab.json", older)

    expect stop(program, how) == match how {
      :q | :ctrl_c => 1
      :term => 143
      :hangup => 129
      :interrupt => 130
    }

    expect (program.terminal_output() + program.stderr()).contains("it's in lab.rescue-1.json")
    expect top_thickness(read_file("lab.rescue-1.json")) == 123 and read_file("lab.json") == older
  })
}

test "saved work whose file has gone is saved again at the end" with scenarios {
  how = each(Stop.all)
  scenarios.run(main.main, autostart: false, () => {
    _ = first_version()
    program = saved_at_123()
    remove_file("lab.json")

    expect (stop(program, how) == 0) == (how == :q)
    expect top_thickness(read_file("lab.json")) == 123 and read_file("lab.rescue-1.json") is none
  })
}

test "a run with no change writes nothing, whatever has become of its file" with scenarios {
  is_deleted = each(false, true)
  scenarios.run(main.main, autostart: false, () => {
    _ = first_version()
    program = start("lab.json")
    if is_deleted { remove_file("lab.json") } else { write_file("lab.json", "mine") }

    before = read_file("lab.json")
    expect quit(program) == 0
    expect read_file("lab.json") == before and read_file("lab.rescue-1.json") is none
  })
}
