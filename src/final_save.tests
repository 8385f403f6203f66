// These tests run the real main on a simulated machine, and meddle with a file that it has saved,
// to see what the check at the end of the run does.
import server/scenarios { HostProcess, read_file, remove_file, write_file }
import ./machine { output, quit, screen, set_thickness, start, top_thickness, wait_for_save }
import ./main

// Saves lab.json with its top layer at 600 nm, and returns a copy of it.
fn first_version() -> Text {
  program = start("lab.json")
  program.type_text("+")
  wait_for_save()
  program.type_text("u")
  expect quit(program) == 0
  read_file("lab.json") else panic("nothing was saved")
}

// A running copy that has saved lab.json with its top layer at this thickness.
fn saved_at(thickness: Int) -> HostProcess {
  program = start("lab.json")
  set_thickness(program, thickness)
  expect top_thickness(read_file("lab.json")) == thickness
  program
}

// Each way to stop the program, and its exit code if the work is in its file or if it isn't.
table Stop  | if_saved: Int | if_rescued: Int {
  q         | 0             | 1
  ctrl_c    | 130           | 1
  term      | 143           | 143
  hangup    | 129           | 129
  interrupt | 130           | 130
}

// Returns the exit code.
fn stop(program: HostProcess, how: Stop) -> Int? {
  match how {
    :q => program.type_text("q")
    :ctrl_c => program.type_text("\x03")
    :term => program.signal(:term)
    :hangup => program.signal(:hup)
    :interrupt => program.signal(:int)
  }

  program.wait_for_exit(5s)
}

test "saved work that an older copy has replaced is rescued at the end" with scenarios {
  how = each(Stop.all)
  scenarios.run(main.main, autostart: false, () => {
    older = first_version()
    program = saved_at(123)
    write_file("lab.json", older)

    expect stop(program, how) == how.if_rescued
    expect output(program).contains("it's in lab.rescue-1.json")
    expect top_thickness(read_file("lab.rescue-1.json")) == 123 and read_file("lab.json") == older
  })
}

test "even an empty line that's added to the file leads to a rescue at the end" with scenarios {
  scenarios.run(main.main, autostart: false, () => {
    program = start("")
    set_thickness(program, 123)
    edited = (read_file("solarstack.json") else panic("nothing was saved")) + "\n"
    write_file("solarstack.json", edited)

    expect quit(program) == 1 and read_file("solarstack.json") == edited
    expect top_thickness(read_file("solarstack.rescue-1.json")) == 123
  })
}

test "saved work whose file has gone is saved again at the end" with scenarios {
  how = each(Stop.all)
  scenarios.run(main.main, autostart: false, () => {
    _ = first_version()
    program = saved_at(123)
    remove_file("lab.json")

    expect stop(program, how) == how.if_saved
    expect top_thickness(read_file("lab.json")) == 123 and read_file("lab.rescue-1.json") is none
  })
}

test "a run with no change writes nothing, whatever has become of its file" with scenarios {
  is_deleted = each(false, true)
  scenarios.run(main.main, autostart: false, () => {
    _ = first_version()
    program = start("lab.json")
    if is_deleted { remove_file("lab.json") } else { write_file("lab.json", "mine") }

    before = read_file("lab.json")
    expect quit(program) == 0
    expect read_file("lab.json") == before and read_file("lab.rescue-1.json") is none
  })
}

// `put_back` is one of the versions that the file has had.
type Event = change | undo | put_back(u8) | delete | other_copy_saves
type Events = List<Event> where it.size <= 6

test "a run's latest work is in its file or a rescue file at the end, and the exit code says which" (
  events: Events,
  how: Stop,
) with scenarios {
  set_time_limit(120s)
  scenarios.run(main.main, autostart: false, () => {
    var versions: List<Text> = [first_version()], thicknesses: List<Int> = [600]
    program = start("lab.json")
    for step, event in events {
      match event {
        :change => {
          thicknesses.push(100 + step)
          program.type_text("t{100 + step}\r")
        }
        :undo => {
          if thicknesses.size > 1 { _ = thicknesses.pop() }
          program.type_text("u")
        }
        :put_back(at) => write_file("lab.json", versions[at % versions.size])
        :delete => remove_file("lab.json")
        :other_copy_saves => write_file("lab.json", versions[0].replace(": 600", ": {200 + step}"))
      }

      wait_for_save()
      if read_file("lab.json") is some(version) { versions.push_unique(version) }
    }

    (found, latest) = (read_file("lab.json"), thicknesses[thicknesses.size - 1])
    is_warned = screen(program).contains("Not saved")
    code = stop(program, how)
    if not events.has(:change) {
      expect code == how.if_saved and read_file("lab.json") == found
      expect read_file("lab.rescue-1.json") is none
    } else if found is none or (top_thickness(found) == latest and not is_warned) {
      expect code == how.if_saved and top_thickness(read_file("lab.json")) == latest
    } else {
      expect code == how.if_rescued and read_file("lab.json") == found
      expect top_thickness(read_file("lab.rescue-1.json")) == latest
    }
  })
}
