// What the user can do to the table of bands and materials.
part of app

pub const first_material_column = 2

pub type Field = wavelength | light | absorption(material: Size)

pub fn field_in(column: Size) -> Field {
  match column {
    0 => :wavelength
    1 => :light
    else => :absorption(column - first_material_column)
  }
}

pub fn App.entry(self, band: Size, column: Size) -> Text {
  match field_in(column) {
    :wavelength => "{@book.bands[band].wavelength}"
    :light => "{@book.bands[band].light}"
    :absorption(material) => units.absorption(@book.materials[material].absorption[band])
  }
}

// The cursor stays with the entry, whose band a new wavelength may move.
fn App.set_entry(edit self, typed: Str) {
  band = @cursor.band
  var moved_to = band
  match field_in(@cursor.column) {
    :wavelength =>
      @change((edit book) => moved_to = book.set_wavelength(band, units.read_wavelength(typed)))
    :light => @change((edit book) => book.set_light(band, units.read_light(typed)))
    :absorption(material) =>
      @change((edit book) => book.set_absorption(material, band, units.read_absorption(typed)))
  }

  @move(bands: moved_to - band)
}

// Where to go once an entry is answered. `onward` lets a whole column be typed in one go: it's the
// next band, except after a wavelength or a blank answer.
pub type Direction = onward | up | down | left | right

// Nothing moves if the answer is refused.
pub fn App.answer_entry(edit self, prompt: Prompt, direction: Direction) {
  @answer(prompt)
  if @dialog is not none { return }
  match direction {
    :onward => if field_in(@cursor.column) != :wavelength and not prompt.trimmed().is_empty() {
      @move(bands: 1)
    }
    :up => @move(bands: -1)
    :down => @move(bands: 1)
    :left => @move(columns: -1)
    :right => @move(columns: 1)
  }
}

fn App.add_band(edit self, typed: Str) {
  var added = 0
  @change((edit book) => added = book.add_band(units.read_wavelength(typed)))
  @cursor = Cursor { ..@cursor, band: added, column: 1 }
}

pub fn App.remove_band(edit self) {
  band = @cursor.band
  @change((edit book) => book.remove_band(band)) catch refusal { @say(refusal.message) }
}

fn App.add_material(edit self, name: Str) {
  column = first_material_column + @book.materials.size
  @change((edit book) => book.add_material(name))
  @cursor = Cursor { ..@cursor, band: 0, column }
}

const no_material = "Move to a material's column first."

pub fn App.ask_material_name(edit self) {
  :absorption(material) = field_in(@cursor.column) else return @say(no_material)
  @ask(:material_name(material))
}

pub fn App.ask_voltage(edit self) {
  :absorption(material) = field_in(@cursor.column) else return @say(no_material)
  @ask(:voltage(material))
}

fn App.set_voltage(edit self, material: Size, typed: Str) {
  voltage: workbook.Voltage? = if typed.is_empty() { none } else { units.read_voltage(typed) }
  @change((edit book) => book.set_voltage(material, voltage))
}

pub fn App.remove_material(edit self) {
  :absorption(material) = field_in(@cursor.column) else return @say(no_material)
  @change((edit book) => book.remove_material(material)) catch refusal { @say(refusal.message) }
}
