// The page where the spectrum and the materials are entered: a row for the voltages and for each
// band, and a column for each material.
import extra/term_ui as ui
import extra/tui { Run, Style }
import ./app { App, Field, band_fields }
import ./paint { muted, run, strong }
import ./units

const wavelength_width = 9
const column_width = 10
const swatch = "██"

// The rows that aren't a band: the headings, the voltages, the separator and the explanation.
const caption_rows = 4

// The materials `first..end` are in view, after the wavelength and the light.
type Columns { first: Size, end: Size, width: Size }

fn Columns.row(self, take swatch_run: Run, cell: fn(Field) -> Run) {
  var runs: List<Run> = [swatch_run]
  materials = List.filled_by(@end - @first, at => Field.absorption(@first + at))
  for field in band_fields + materials {
    content = cell(field)
    width = if field == :wavelength { wavelength_width } else { @width }
    text = paint.right_aligned(content.text, width)
    runs += [run(" "), run(text, content.style)]
  }

  ui.styled_text(runs, wraps: false)
}

fn heading(app: App, field: Field) -> Text {
  match field {
    :wavelength => "Band, nm"
    :light => "Light"
    :absorption(material) => app.book.materials[material].name
  }
}

fn voltage_entry(app: App, field: Field) -> Text {
  match field {
    :wavelength => "Voltage"
    :light => ""
    :absorption(material) => units.voltage(app.book.materials[material].voltage)
  }
}

fn explanation(app: App) -> Text {
  wavelength = "{app.book.bands[app.cursor.band].wavelength} nm"
  match app.cursor.field {
    :wavelength =>
      "Band {app.cursor.band + 1} of {app.book.bands.size}, named by its middle wavelength."
    :light => "The light at {wavelength}, in whole units. Each gives 1 µA/cm² if it's absorbed."
    :absorption(material) => "Absorption coefficient per cm at {wavelength}, for "
      + "{app.book.materials[material].name} (material {material + 1} of {app.book.materials.size})."
  }
}

pub fn show(app: App, columns: Size, rows: Size) {
  (first_band, end_band) = paint.window(app.book.bands.size, app.cursor.band, rows - caption_rows)

  // A name may be cut short, but a number never is.
  var width = column_width
  for material in app.book.materials {
    for absorption in material.absorption[first_band..end_band] {
      width = max(width, units.absorption(absorption).size)
    }
  }

  room = (columns - swatch.char_count() - 1 - wavelength_width) / (width + 1) - 1
  selected = if app.cursor.field is :absorption(material) { material } else { 0 }
  (first, end) = paint.window(app.book.materials.size, selected, room)
  shown = Columns { first, end, width }

  shown.row(run("  "), field => run(heading(app, field), strong))
  shown.row(run("  "), field => run(voltage_entry(app, field)))
  for band in first_band..end_band {
    color = paint.band_color(app.book.bands[band].wavelength)
    shown.row(run(swatch, Style { color }), field => {
      entry = app.entry(band, field)
      is_selected = band == app.cursor.band and field == app.cursor.field
      run(entry, Style { reverse: is_selected, dim: entry == "0" and not is_selected })
    })
  }

  ui.separator()
  ui.label(explanation(app), style: muted)
}

pub fn keys(edit app: App) {
  if ui.is_pressed(:up) { app.move(bands: -1) }
  if ui.is_pressed(:down) { app.move(bands: 1) }
  if ui.is_pressed(:left) { app.move(columns: -1) }
  if ui.is_pressed(:right) { app.move(columns: 1) }
  if ui.is_pressed(:enter) { app.ask_entry() }
  for digit in "0123456789.".chars {
    if ui.is_pressed(:char(digit)) { app.ask_entry(typed: "{digit}") }
  }

  if ui.is_pressed(:char('v')) { app.ask_voltage() }
  if ui.is_pressed(:char('a')) { app.ask(:new_band) }
  if ui.is_pressed(:char('d')) { app.remove_band() }
  if ui.is_pressed(:char('n')) { app.ask(:new_material) }
  if ui.is_pressed(:char('r')) { app.ask_material_name() }
  if ui.is_pressed(:char('x')) { app.remove_material() }
}

pub const help: List<(Text, Text)> = [
  ("↑↓←→", "move"),
  ("0-9 Enter", "type a value"),
  ("v", "voltage"),
  ("a d", "add/delete band"),
  ("n r x", "new/rename/delete material"),
]
