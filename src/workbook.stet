// All that a student enters: one spectrum, the materials, and the stacks that are compared under
// it.
import ./optics { Absorption, Light }
import ./stack { Stack }

// In nanometers. It names, orders and colors a band, and has no part in the model.
pub type Wavelength = Int where 1 <= it <= 99_999

pub data Band { wavelength: Wavelength, light: Light }

// `absorption` has an entry for each band.
pub data Material { name: Text, absorption: List<Absorption> }

pub type Workbook {
  pub readonly bands: List<Band>,
  pub readonly materials: List<Material>,
  pub readonly stacks: List<Stack>,
}
  claim @bands.size > 0 and @stacks.size > 0
  claim @materials.all(material => material.absorption.size == @bands.size)
  claim @stacks.all(each => each.layers.all(layer => layer.material < @materials.size))

pub fn Workbook.new(
  take bands: List<Band>,
  take materials: List<Material>,
  take stacks: List<Stack>,
) -> Workbook {
  require bands.size > 0 and stacks.size > 0
  require materials.all(material => material.absorption.size == bands.size)
  require stacks.all(each => each.layers.all(layer => layer.material < materials.size))

  Workbook { bands, materials, stacks }
}

pub fn Workbook.set_stack(edit self, at: Size, take changed: Stack) {
  require changed.layers.all(layer => layer.material < @materials.size)

  @stacks[at] = changed
}
