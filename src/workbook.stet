// All that a student enters: one spectrum, the materials, and the stacks that are compared under
// it.
import unicode
import ./optics { Absorption, Light }
import ./stack { Stack }

// In nanometers. It names, orders and colors a band, and has no part in the model.
pub type Wavelength = Int where 1 <= it <= 99_999

pub data Band { wavelength: Wavelength, light: Light }

// `absorption` has an entry for each band.
pub data Material { name: Text, absorption: List<Absorption> }

pub type Workbook {
  pub readonly bands: List<Band>,
  pub readonly materials: List<Material>,
  pub readonly stacks: List<Stack>,
}
  claim @bands.size > 0 and @stacks.size > 0
  claim @materials.all(material => material.absorption.size == @bands.size)
  claim @stacks.all(each => each.layers.all(layer => layer.material < @materials.size))

pub fn Workbook.new(
  take bands: List<Band>,
  take materials: List<Material>,
  take stacks: List<Stack>,
) -> Workbook {
  require bands.size > 0 and stacks.size > 0
  require materials.all(material => material.absorption.size == bands.size)
  require stacks.all(each => each.layers.all(layer => layer.material < materials.size))

  Workbook { bands, materials, stacks }
}

pub fn Workbook.set_stack(edit self, at: Size, take changed: Stack) {
  require changed.layers.all(layer => layer.material < @materials.size)

  @stacks[at] = changed
}

pub table Refusal | message: Str {
  name_taken      | "That name is taken."
}

fn is_same_name(a: Str, b: Str) -> Bool { unicode.name_key(a) == unicode.name_key(b) }

// The copy goes just after the original.
pub fn Workbook.copy_stack(edit self, at: Size, name: Str) {
  if @stacks.any(other => is_same_name(other.name, name)) { fail Refusal.name_taken }
  var twin = copy @stacks[at]
  twin.name = name
  @stacks.insert(at + 1, twin)
}

pub fn Workbook.rename_stack(edit self, at: Size, name: Str) {
  if @stacks.find_where(other => is_same_name(other.name, name)) is some(holder) and holder != at {
    fail Refusal.name_taken
  }

  @stacks[at].name = name
}
