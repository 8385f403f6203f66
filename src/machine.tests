// Drives copies of the real program on a simulated machine, each on a terminal of 80 by 24.
import json
import extra/tui
import server/scenarios { HostProcess, becomes_true, start_command }
import ./workbook { Contents }

pub fn screen(program: HostProcess) -> Text {
  var pane = tui.Pane.new(80, 24, 0)
  _ = pane.push(program.terminal_output().bytes)
  pane.frame(0).text()
}

pub fn output(program: HostProcess) -> Text { program.terminal_output() + program.stderr() }

pub fn press(program: HostProcess, keys: Str, expected: Str) {
  program.type_text(keys)
  expect becomes_true(3s, () => screen(program).contains(expected))
}

pub fn start(arguments: Str) -> HostProcess {
  program = start_command(arguments, has_terminal: true)
  press(program, "", "Light in")
  program
}

// Waits for as long as a save may take, which is half a second, and a little more.
pub fn wait_for_save() { scenarios.wait(600ms) }

// Types the selected layer's thickness, and waits for the save.
pub fn set_thickness(program: HostProcess, thickness: Int) {
  program.type_text("t{thickness}\r")
  wait_for_save()
}

pub fn quit(program: HostProcess) -> Int? {
  program.type_text("q")
  program.wait_for_exit(5s)
}

pub fn top_thickness(saved: Text?) -> Int {
  book = json.decode_saved<Contents>(saved else panic("nothing was saved")).checked()
  book.stacks[0].layers[0].thickness
}
