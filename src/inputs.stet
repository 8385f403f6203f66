// What the user can do to the table of bands and materials.
part of app

// A column of the table.
pub type Field = wavelength | light | absorption(material: Size)

// These columns come first, and each material's follows.
pub const band_fields: List<Field> = [:wavelength, :light]

// The column that's this many to the right, or to the left if it's negative. It stops at the ends.
fn Field.moved(self, step: Int, materials: Size) -> Field {
  position = match self {
    :absorption(material) => band_fields.size + material
    :wavelength | :light => band_fields.find(self) else panic("it's listed above")
  }

  to = (position + step).clamp(0, band_fields.size + materials - 1)
  if to < band_fields.size { band_fields[to] } else { :absorption(to - band_fields.size) }
}

pub fn App.entry(self, band: Size, field: Field) -> Text {
  match field {
    :wavelength => "{@book.bands[band].wavelength}"
    :light => "{@book.bands[band].light}"
    :absorption(material) => units.absorption(@book.materials[material].absorption[band])
  }
}

pub fn App.ask_entry(edit self, typed: Str = "") { @ask(:entry(@cursor.field), typed) }

// The cursor stays with the entry, whose band a new wavelength may move.
fn App.set_entry(edit self, field: Field, typed: Str) {
  band = @cursor.band
  var moved_to = band
  match field {
    :wavelength =>
      @change((edit book) => moved_to = book.set_wavelength(band, units.read_wavelength(typed)))
    :light => @change((edit book) => book.set_light(band, units.read_light(typed)))
    :absorption(material) =>
      @change((edit book) => book.set_absorption(material, band, units.read_absorption(typed)))
  }

  @move(bands: moved_to - band)
}

fn App.add_band(edit self, typed: Str) {
  var added = 0
  @change((edit book) => added = book.add_band(units.read_wavelength(typed)))
  @cursor = Cursor { ..@cursor, band: added, field: :light }
}

pub fn App.remove_band(edit self) {
  band = @cursor.band
  @change((edit book) => book.remove_band(band)) catch refusal { @say(refusal.message) }
}

fn App.add_material(edit self, name: Str) {
  field = Field.absorption(@book.materials.size)
  @change((edit book) => book.add_material(name))
  @cursor = Cursor { ..@cursor, band: 0, field }
}

const no_material = "Move to a material's column first."

pub fn App.ask_material_name(edit self) {
  :absorption(material) = @cursor.field else return @say(no_material)
  @ask(:material_name(material))
}

pub fn App.ask_voltage(edit self) {
  :absorption(material) = @cursor.field else return @say(no_material)
  @ask(:voltage(material))
}

fn App.set_voltage(edit self, material: Size, voltage: Voltage?) {
  @change((edit book) => book.set_voltage(material, voltage))
}

pub fn App.remove_material(edit self) {
  :absorption(material) = @cursor.field else return @say(no_material)
  @change((edit book) => book.remove_material(material)) catch refusal { @say(refusal.message) }
}
