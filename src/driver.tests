// Runs the view on the sample workbook, with no terminal.
import extra/term_ui as ui
import ./app { App }
import ./helpers { sample_with }
import ./sample
import ./stack { Stack }
import ./view
import ./workbook { Workbook }

pub const up = "\x1b[A"
pub const down = "\x1b[B"
pub const right = "\x1b[C"
pub const left = "\x1b[D"
pub const shift_up = "\x1b[1;2A"
pub const shift_down = "\x1b[1;2B"
pub const shift_tab = "\x1b[Z"

pub data Driver { app: App, session: ui.Session, screen: Text = "" }

// Types into a program that has just started with a new workbook.
pub fn after(keys: Str, size: (Int, Int) = (80, 24)) -> Driver { opened(sample.book(), keys, size) }

// Starts with this stack in place of the sample's, and selects one of its layers.
pub fn on_layer(stack: Stack, layer: Size) -> Driver {
  opened(sample_with(stack), down.repeat(layer))
}

// Types into a program that has just opened this workbook.
pub fn opened(book: Workbook, keys: Str, size: (Int, Int) = (80, 24)) -> Driver {
  var driver = Driver { app: App.new(book), session: ui.Session.new(size) }
  driver.press(keys)
  driver
}

// The keys that give the sample's silicon a voltage, from the first page and back to it.
pub fn silicon_at(volts: Str) -> Text { "\t{left.repeat(6)}{right.repeat(3)}v{volts}\r\t\t" }

pub fn Driver.press(edit self, keys: Str) {
  @session.send_keys(keys, uses_alt: false)
  @screen = render(edit @session, edit @app)
}

fn render(edit session: ui.Session, edit state: App) -> Text {
  session.render((edit provider) => with ui.View = edit provider { view.show(edit state) }).text()
}

// Whether a row has this text, with each run of spaces counted as one.
pub fn Driver.shows(self, text: Str) -> Bool {
  @screen.lines().any(line => collapsed(line).contains(text))
}

// Has one space for each run of spaces and line breaks, and none at either end.
pub fn collapsed(text: Str) -> Text { text.words().list().join(" ") }
