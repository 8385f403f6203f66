// These tests run the real main on a simulated machine, and look at the files that it leaves.
import json
import extra/tui
import server/scenarios { HostProcess, becomes_true, read_file, start_command, write_file }
import ./main
import ./workbook { Workbook }

fn screen(program: HostProcess) -> Text {
  var pane = tui.Pane.new(80, 24, 0)
  _ = pane.push(program.terminal_output().bytes)
  pane.frame(0).text()
}

fn press(program: HostProcess, keys: Str, expected: Str) {
  program.type_text(keys)
  expect becomes_true(3s, () => screen(program).contains(expected))
}

fn start(arguments: Str) -> HostProcess {
  program = start_command(arguments, has_terminal: true)
  press(program, "", "Light in")
  program
}

fn quit(program: HostProcess) -> Int? {
  program.type_text("q")
  program.wait_for_exit(5s)
}

fn top_thickness(saved: Text?) -> Int {
  json.decode_saved<Workbook>(saved else panic("nothing was saved")).stacks[0].layers[0].thickness
}

test "work is saved at the end, and the next run carries on from it" with scenarios {
  scenarios.run(main.main, autostart: false, () => {
    expect quit(start("")) == 0 and read_file("solarstack.json") is none

    first = start("")
    first.type_text("t321\r")
    expect quit(first) == 0
    press(start(""), "", "321 nm")
  })
}

test "work outlasts a hangup, a kill and a power cut" with scenarios {
  scenarios.run(main.main, autostart: false, () => {
    first = start("lab.json")
    press(first, "t321\r", "321 nm")
    first.signal(:hup)
    _ = first.wait_for_exit(5s)
    expect top_thickness(read_file("lab.json")) == 321

    second = start("lab.json")
    press(second, "t432\r", "432 nm")
    scenarios.wait(1s)
    second.signal(:kill)
    scenarios.power_loss()
    expect top_thickness(read_file("lab.json")) == 432
  })
}

test "of two runs that change one file at once, one saves and the other prints its work"
    with scenarios {
  scenarios.run(main.main, autostart: false, () => {
    (first, second) = (start("lab.json"), start("lab.json"))
    first.type_text("t1\r")
    second.type_text("t2\r")
    scenarios.wait(2s)

    kept = top_thickness(read_file("lab.json"))
    (winner, loser, lost) = if kept == 1 { (first, second, 2) } else { (second, first, 1) }
    expect screen(loser).contains("Not saved") and not screen(winner).contains("Not saved")
    expect quit(winner) == 0 and quit(loser) == 1
    expect top_thickness(read_file("lab.json")) == kept
    expect loser.terminal_output().contains("\"thickness\":{lost}}")
  })
}

test "a file that isn't a workbook is left alone" with scenarios {
  scenarios.run(main.main, autostart: false, () => {
    write_file("essay.txt", "On sunlight")
    expect start_command("essay.txt", has_terminal: true).wait_for_exit(1s) == 1
    expect read_file("essay.txt") == "On sunlight"
  })
}
