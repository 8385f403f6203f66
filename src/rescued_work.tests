// These tests run the real main on a simulated machine, and follow work that it can't save to its
// rescue file.
import server/scenarios { HostProcess, main_host, read_file, write_file }
import ./driver { silicon_at }
import ./machine { output, press, quit, screen, set_thickness, start, top_thickness, wait_for_save }
import ./main

// A running copy whose file another copy has since saved, with a top layer of 300 nm.
fn overtaken(arguments: Str) -> HostProcess {
  (slow, quick) = (start(arguments), start(arguments))
  press(quick, "t300\r", "300 nm")
  scenarios.wait(1s)
  slow
}

fn set_disk_full(is_full: Bool) {
  main_host().edit_disk(disk => {
    disk.free_bytes = if is_full { 0 } else { 1_000_000 }
  })
}

test "of two runs that change one file at once, one saves and the other rescues its work"
    with scenarios {
  scenarios.run(main.main, autostart: false, () => {
    (first, second) = (start("lab.json"), start("lab.json"))
    first.type_text("t1\r")
    second.type_text("t2\r")
    scenarios.wait(2s)

    kept = top_thickness(read_file("lab.json"))
    (winner, loser, lost) = if kept == 1 { (first, second, 2) } else { (second, first, 1) }
    expect screen(loser).contains("Not saved") and not screen(winner).contains("Not saved")
    expect quit(winner) == 0 and quit(loser) == 1
    expect top_thickness(read_file("lab.json")) == kept
    expect top_thickness(read_file("lab.rescue-1.json")) == lost
  })
}

test "a run that couldn't save a match doesn't undo it once another run has" with scenarios {
  scenarios.run(main.main, autostart: false, () => {
    (idle, busy) = (start("lab.json"), start("lab.json"))
    press(busy, "t300\r", "300 nm")
    scenarios.wait(1s)
    press(idle, "f\r", "Not saved")
    press(idle, "u", "600 nm")

    press(busy, "f\r", "291 nm")
    expect quit(busy) == 0
    scenarios.wait(2s)
    expect top_thickness(read_file("lab.json")) == 291 and screen(idle).contains("Not saved")
  })
}

test "work that can't be saved outlasts a kill or a hangup, in a rescue file" with scenarios {
  is_killed = each(true, false)
  scenarios.run(main.main, autostart: false, () => {
    program = overtaken("lab.json")
    set_thickness(program, 222)
    expect screen(program).contains("Not saved") and screen(program).contains("lab.rescue-1.json")
    program.signal(if is_killed { :kill } else { :hup })
    _ = program.wait_for_exit(5s)

    expect top_thickness(read_file("lab.json")) == 300
    rescued = screen(start("lab.rescue-1.json"))
    expect rescued.contains("222 nm") and rescued.contains("back to 17.876 mA/cm²")
  })
}

test "a run keeps one rescue file, at the least free number, and names it at the end"
    with scenarios {
  scenarios.run(main.main, autostart: false, () => {
    write_file("lab.rescue-1.json", "mine")
    program = overtaken("lab.json")
    set_thickness(program, 222)
    program.type_text("t291\r")

    expect quit(program) == 1 and top_thickness(read_file("lab.rescue-2.json")) == 291
    expect read_file("lab.rescue-1.json") == "mine" and read_file("lab.rescue-3.json") is none
    expect output(program).contains("can't save the workbook, so it's in lab.rescue-2.json")
    expect not output(program).contains(`"bands"`)
  })
}

test "work is printed if its rescue fails too, and no rescue file is said to have it"
    with scenarios {
  was_rescued_before = each(false, true)
  scenarios.run(main.main, autostart: false, () => {
    program = overtaken("lab.json")
    if was_rescued_before { set_thickness(program, 222) }
    set_disk_full(true)
    set_thickness(program, 291)

    expect screen(program).contains("Not saved") and not screen(program).contains("rescue")
    expect quit(program) == 1 and output(program).contains(`"thickness":291}`)
    expect output(program).contains("can't save the workbook, so it's printed above")
  })
}

test "a rescue file stays as it is while saving works, and is used again if that fails"
    with scenarios {
  scenarios.run(main.main, autostart: false, () => {
    program = overtaken("")
    set_thickness(program, 222)
    scenarios.remove_file("solarstack.json")
    set_thickness(program, 291)
    expect top_thickness(read_file("solarstack.json")) == 291
    expect top_thickness(read_file("solarstack.rescue-1.json")) == 222

    write_file("solarstack.json", "mine")
    set_thickness(program, 292)
    scenarios.remove_file("solarstack.json")
    program.type_text("t293\r")
    expect quit(program) == 0 and top_thickness(read_file("solarstack.rescue-1.json")) == 292
  })
}

test "a change is rescued in time, however the run stops just after it" with scenarios {
  control = each("", "\x03", "\x1a")
  scenarios.run(main.main, autostart: false, () => {
    program = overtaken("lab.json")
    press(program, "t222\r", "222 nm")
    if control.is_empty() { program.signal(:hup) } else { program.type_text(control) }
    wait_for_save()
    expect top_thickness(read_file("lab.rescue-1.json")) == 222
  })
}

test "the rescue file is named on every page and under every dialog, even in a deep folder"
    with scenarios {
  tallest_offer = "{silicon_at("5")}f"
  (folder, keys) = ("solar-cells/".repeat(12), each("", "\t", "\t\t", "t", "m", "f", tallest_offer))
  scenarios.run(main.main, autostart: false, () => {
    write_file("{folder}notes.txt", "")
    program = overtaken("{folder}lab")
    set_thickness(program, 222)
    program.type_text(keys)
    scenarios.wait(100ms)
    expect screen(program).contains("Not saved") and screen(program).contains("lab.rescue-1.json")
    expect top_thickness(read_file("{folder}lab.rescue-1.json")) == 222
  })
}

// The workbook's file, and then more rescue files than the next test can fill.
const files: List<Text> = ["lab.json"] + List.filled_by(6, at => "lab.rescue-{at + 1}.json")

type Runner = Int where 0 <= it < 2
type EarlyFile = Int where 0 <= it < 4
type Event = change(Runner) | change_both | overwrite(EarlyFile) | delete(EarlyFile) | fill(Bool)
type Events = List<Event> where it.size <= 8

// One copy types even thicknesses, and the other odd ones. This fails for a half-written file.
fn author(contents: Text?) -> Int? {
  if contents is none or contents == "mine" { none } else { top_thickness(contents) % 2 }
}

test "each copy's work is in a file of its own, whatever happens to the folder" (events: Events)
    with scenarios {
  set_time_limit(120s)
  scenarios.run(main.main, autostart: false, () => {
    programs = [start("lab.json"), start("lab.json")]
    var typed = [600, 600], is_full = false
    for step, event in events {
      match event {
        :overwrite(at) => if not is_full { write_file(files[at], "mine") }
        :delete(at) => scenarios.remove_file(files[at])
        :fill(to) => is_full = to
        :change(_) | :change_both => {}
      }

      set_disk_full(is_full)
      before = files.map(name => read_file(name))
      typists = [0, 1].filter(runner => event == :change_both or event == :change(runner))
      for runner in typists {
        typed[runner] = 100 + 2 * step + runner
        programs[runner].type_text("t{typed[runner]}\r")
      }

      scenarios.wait(700ms)
      after = files.map(name => read_file(name))
      for at, was in before {
        if was is not none and after[at] != was {
          expect author(was) is not none and author(after[at]) == author(was)
        }
      }

      for runner, program in programs {
        shown = screen(program)
        rescues = [1, 2, 3, 4, 5, 6].filter(at => author(after[at]) == runner)
        expect rescues.size <= 1
        if shown.contains("Not saved") {
          current = rescues.filter(at => top_thickness(after[at]) == typed[runner])
          expect is_full or current.size == 1
          expect files[1..].filter(name => shown.contains(name)) == current.map(at => files[at])
        } else {
          expect not shown.contains("rescue") and rescues.all(at => after[at] == before[at])
          if typists.has(runner) { expect top_thickness(after[0]) == typed[runner] }
        }
      }
    }
  })
}
