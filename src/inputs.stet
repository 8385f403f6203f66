// What the user can do to the table of bands and materials.
part of app

pub const first_material_column = 2

pub type Field = wavelength | light | absorption(material: Size)

pub fn field_in(column: Size) -> Field {
  match column {
    0 => :wavelength
    1 => :light
    else => :absorption(column - first_material_column)
  }
}

pub fn App.entry(self, band: Size, field: Field) -> Text {
  match field {
    :wavelength => "{@book.bands[band].wavelength}"
    :light => "{@book.bands[band].light}"
    :absorption(material) => units.absorption(@book.materials[material].absorption[band])
  }
}

pub fn App.ask_entry(edit self, typed: Str = "") { @ask(:entry(field_in(@cursor.column)), typed) }

// The cursor stays with the entry, whose band a new wavelength may move.
fn App.set_entry(edit self, field: Field, typed: Str) {
  band = @cursor.band
  var moved_to = band
  match field {
    :wavelength =>
      @change((edit book) => moved_to = book.set_wavelength(band, units.read_wavelength(typed)))
    :light => @change((edit book) => book.set_light(band, units.read_light(typed)))
    :absorption(material) =>
      @change((edit book) => book.set_absorption(material, band, units.read_absorption(typed)))
  }

  @move(bands: moved_to - band)
}

fn App.add_band(edit self, typed: Str) {
  var added = 0
  @change((edit book) => added = book.add_band(units.read_wavelength(typed)))
  @cursor = Cursor { ..@cursor, band: added, column: 1 }
}

pub fn App.remove_band(edit self) {
  band = @cursor.band
  @change((edit book) => book.remove_band(band)) catch refusal { @say(refusal.message) }
}

fn App.add_material(edit self, name: Str) {
  column = first_material_column + @book.materials.size
  @change((edit book) => book.add_material(name))
  @cursor = Cursor { ..@cursor, band: 0, column }
}

const no_material = "Move to a material's column first."

pub fn App.ask_material_name(edit self) {
  :absorption(material) = field_in(@cursor.column) else return @say(no_material)
  @ask(:material_name(material))
}

pub fn App.ask_voltage(edit self) {
  :absorption(material) = field_in(@cursor.column) else return @say(no_material)
  @ask(:voltage(material))
}

fn App.set_voltage(edit self, material: Size, voltage: Voltage?) {
  @change((edit book) => book.set_voltage(material, voltage))
}

pub fn App.remove_material(edit self) {
  :absorption(material) = field_in(@cursor.column) else return @say(no_material)
  @change((edit book) => book.remove_material(material)) catch refusal { @say(refusal.message) }
}
