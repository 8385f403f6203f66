// All that a student enters: one spectrum, the materials, and the stacks that are compared under
// it.
import json { Json }
import unicode
import ./optics { Absorption, Light }
import ./stack { Stack }

// In nanometers. It names, orders and colors a band, and has no part in the model.
pub type Wavelength = Int where 1 <= it <= 99_999

pub data Band { wavelength: Wavelength, light: Light }

// `absorption` has an entry for each band.
pub data Material { name: Text, absorption: List<Absorption> }

pub type Workbook {
  pub readonly bands: List<Band>,
  pub readonly materials: List<Material>,
  pub readonly stacks: List<Stack>,
}
  claim @bands.size > 0 and @stacks.size > 0
  claim @materials.all(material => material.absorption.size == @bands.size)
  claim @stacks.all(each => each.layers.all(layer => layer.material < @materials.size))

// Reading one tests the claims above.
pub Workbook is Json { is_saved = true }

pub fn Workbook.new(
  take bands: List<Band>,
  take materials: List<Material>,
  take stacks: List<Stack>,
) -> Workbook {
  require bands.size > 0 and stacks.size > 0
  require materials.all(material => material.absorption.size == bands.size)
  require stacks.all(each => each.layers.all(layer => layer.material < materials.size))

  Workbook { bands, materials, stacks }
}

pub fn Workbook.set_stack(edit self, at: Size, take changed: Stack) {
  require changed.layers.all(layer => layer.material < @materials.size)

  @stacks[at] = changed
}

pub table Refusal  | message: Str {
  name_taken       | "That name is taken."
  wavelength_taken | "There's already a band at that wavelength."
  last_band        | "The spectrum needs at least one band."
  last_stack       | "There has to be at least one stack."
  material_in_use  | "A layer is made of that material, so it has to stay."
}

fn is_same_name(a: Str, b: Str) -> Bool { unicode.name_key(a) == unicode.name_key(b) }

// The copy goes just after the original.
pub fn Workbook.copy_stack(edit self, at: Size, name: Str) {
  if @stacks.any(other => is_same_name(other.name, name)) { fail Refusal.name_taken }
  var twin = copy @stacks[at]
  twin.name = name
  @stacks.insert(at + 1, twin)
}

pub fn Workbook.rename_stack(edit self, at: Size, name: Str) {
  if @stacks.find_where(other => is_same_name(other.name, name)) is some(holder) and holder != at {
    fail Refusal.name_taken
  }

  @stacks[at].name = name
}

pub fn Workbook.remove_stack(edit self, at: Size) {
  if @stacks.size == 1 { fail Refusal.last_stack }
  @stacks.remove(at)
}

pub fn Workbook.set_light(edit self, band: Size, light: Light) { @bands[band].light = light }

pub fn Workbook.set_absorption(edit self, material: Size, band: Size, absorption: Absorption) {
  @materials[material].absorption[band] = absorption
}

// `larger` is `smaller` with one more band, at this position, and is otherwise the same.
spec fn differs_by_band(larger: Workbook, smaller: Workbook, at: Int) -> Bool {
  0 <= at < larger.bands.size
    and smaller.bands == larger.bands[..at] + larger.bands[at + 1..]
    and smaller.stacks == larger.stacks
    and smaller.materials.size == larger.materials.size
    and every index, material in larger.materials {
      smaller.materials[index].name == material.name
        and smaller.materials[index].absorption
          == material.absorption[..at] + material.absorption[at + 1..]
    }
}

// Adds a dark band that nothing absorbs, in order of wavelength, and returns its position.
pub fn Workbook.add_band(edit self, wavelength: Wavelength) -> Size {
  claim fails == (old @bands).any(band => band.wavelength == wavelength)
  claim if succeeds { differs_by_band(self, old self, result) } else { self == old self }

  if @bands.any(band => band.wavelength == wavelength) { fail Refusal.wavelength_taken }
  at = @bands.find_where(band => band.wavelength > wavelength) else @bands.size
  @bands.insert(at, Band { wavelength, light: 0 })
  for edit material in @materials { material.absorption.insert(at, 0) }
  at
}

pub fn Workbook.remove_band(edit self, at: Size) {
  claim fails == (old @bands.size == 1)
  claim if succeeds { differs_by_band(old self, self, at) } else { self == old self }

  if @bands.size == 1 { fail Refusal.last_band }
  @bands.remove(at)
  for edit material in @materials { material.absorption.remove(at) }
}

// The band takes its numbers along to its new position, which this returns.
pub fn Workbook.set_wavelength(edit self, band: Size, wavelength: Wavelength) -> Size {
  if @bands[band].wavelength == wavelength { return band }
  to = @add_band(wavelength)
  from = if to <= band { band + 1 } else { band }
  @bands[to].light = @bands[from].light
  for edit material in @materials { material.absorption[to] = material.absorption[from] }
  @remove_band(from)
  if from < to { to - 1 } else { to }
}

// Adds a material that absorbs nothing, after the others.
pub fn Workbook.add_material(edit self, name: Str) {
  if @materials.any(other => is_same_name(other.name, name)) { fail Refusal.name_taken }
  @materials.push(Material { name, absorption: List<Absorption>.filled(@bands.size, 0) })
}

pub fn Workbook.rename_material(edit self, at: Size, name: Str) {
  if @materials.find_where(other => is_same_name(other.name, name)) is some(holder)
      and holder != at {
    fail Refusal.name_taken
  }

  @materials[at].name = name
}

pub fn Workbook.remove_material(edit self, at: Size) {
  claim fails == (old @stacks).any(each => each.layers.any(layer => layer.material == at))

  // Every layer is still made of what it was.
  claim @stacks.size == old @stacks.size
  claim every index, before in old @stacks {
    @stacks[index].layers.size == before.layers.size and every depth, layer in before.layers {
      @materials[@stacks[index].layers[depth].material] == (old @materials)[layer.material]
    }
  }

  if @stacks.any(each => each.layers.any(layer => layer.material == at)) {
    fail Refusal.material_in_use
  }

  @materials.remove(at)
  @stacks = @stacks.map(each => each.renumbered_without(at))
}
