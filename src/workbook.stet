// All that a student enters: one spectrum, the materials, and the stacks that are compared under
// it.
import json { Json }
import ./flaw { Flaw, Named }
import ./names { is_name, is_same_name }
import ./optics { Absorption, Light }
import ./stack { SavedStack, Stack }

part contents

// In nanometers. It sets what a band's light is worth, and has no part in what's absorbed.
pub type Wavelength = Int where 1 <= it <= 99_999

pub data Band { wavelength: Wavelength, light: Light }

// A material's working voltage. Its `units` are millivolts.
pub type Volts = Decimal(3)
pub type Voltage = Volts where 0 <= it <= 5

// `absorption` has an entry for each band.
pub data Material { name: Text, absorption: List<Absorption>, voltage: Voltage? = none }

// Undo keeps a workbook for each change. The parts are frozen so that those share whatever the
// change left alone.
pub type Workbook {
  pub readonly bands: Frozen<List<Band>>,
  pub readonly materials: Frozen<List<Material>>,
  pub readonly stacks: List<Frozen<Stack>>,
}
  claim @bands.size > 0 and @stacks.size > 0
  claim @materials.all(material => material.absorption.size == @bands.size)
  claim @stacks.all(each => each.layers.all(layer => layer.material < @materials.size))
  claim is_in_order(@bands) and materials_are_named(@materials) and stacks_are_named(@stacks)

// Wavelengths rise from band to band, so no two are the same.
spec fn is_in_order(bands: [Band]) -> Bool {
  every at, band in bands {
    every earlier in 0..at { bands[earlier].wavelength < band.wavelength }
  }
}

// Each has a name, and no two have the same one.
spec fn materials_are_named(materials: [Material]) -> Bool {
  materials.all(material => is_name(material.name))
    and materials.all_distinct(material => names.key(material.name))
}

spec fn stacks_are_named(stacks: [Frozen<Stack>]) -> Bool {
  stacks.all(each => is_name(each.name)) and stacks.all_distinct(each => names.key(each.name))
}

pub fn Workbook.new(
  take bands: List<Band>,
  take materials: List<Material>,
  take stacks: List<Stack>,
) -> Workbook {
  require bands.size > 0 and stacks.size > 0
  require materials.all(material => material.absorption.size == bands.size)
  require stacks.all(each => each.layers.all(layer => layer.material < materials.size))

  given = Contents { bands, materials, stacks: stacks.map(each => each.to_saved()) }
  given.checked() catch e { panic("{e}") }
}

pub fn Workbook.set_stack(edit self, at: Size, take changed: Stack) {
  require changed.layers.all(layer => layer.material < @materials.size)
  require changed.name == @stacks[at].name

  claim @bands == old @bands and @materials == old @materials
  claim @stacks == (old @stacks).with_item_at(at, Frozen.of(changed))

  @stacks[at] = Frozen.of(changed)
}

pub table Refusal  | message: Str {
  blank_name       | "A name can't be blank."
  name_taken       | "That name is taken."
  wavelength_taken | "There's already a band at that wavelength."
  last_band        | "The spectrum needs at least one band."
  last_stack       | "There has to be at least one stack."
  material_in_use  | "A layer is made of that material, so it has to stay."
}

spec fn is_renamed(before: Stack, after: Stack, name: Str) -> Bool {
  after.name == name and after.layers == before.layers and after.joints == before.joints
}

// The copy goes just after the original.
pub fn Workbook.copy_stack(edit self, at: Size, name: Str) {
  claim succeeds
    == (is_name(name) and (old @stacks).all(other => names.key(other.name) != names.key(name)))
  claim @bands == old @bands and @materials == old @materials
  claim if succeeds {
    @stacks.without(at + 1) == old @stacks and is_renamed((old @stacks)[at], @stacks[at + 1], name)
  } else {
    self == old self
  }

  if not is_name(name) { fail Refusal.blank_name }
  if @stacks.any(other => is_same_name(other.name, name)) { fail Refusal.name_taken }
  var twin = copy @stacks[at].value
  twin.name = name
  @stacks.insert(at + 1, Frozen.of(twin))
}

pub fn Workbook.rename_stack(edit self, at: Size, name: Str) {
  claim succeeds
    == (is_name(name) and every index, other in old @stacks {
      index == at or names.key(other.name) != names.key(name)
    })

  claim @bands == old @bands and @materials == old @materials
  claim if succeeds {
    @stacks == (old @stacks).with_item_at(at, @stacks[at])
      and is_renamed((old @stacks)[at], @stacks[at], name)
  } else {
    self == old self
  }

  if not is_name(name) { fail Refusal.blank_name }
  if @stacks.find_where(other => is_same_name(other.name, name)) is some(holder) and holder != at {
    fail Refusal.name_taken
  }

  @stacks[at].edit_value(renamed => renamed.name = name)
}

pub fn Workbook.remove_stack(edit self, at: Size) {
  claim fails == (old @stacks.size == 1)
  claim @bands == old @bands and @materials == old @materials
  claim if succeeds { @stacks == (old @stacks).without(at) } else { self == old self }

  if @stacks.size == 1 { fail Refusal.last_stack }
  @stacks.remove(at)
}

pub fn Workbook.set_light(edit self, band: Size, light: Light) {
  claim @materials == old @materials and @stacks == old @stacks
  claim @bands == (old @bands).with_item_at(band, Band { ..(old @bands)[band], light })

  @bands.edit_value(bands => bands[band].light = light)
}

pub fn Workbook.set_absorption(edit self, material: Size, band: Size, absorption: Absorption) {
  claim @bands == old @bands and @stacks == old @stacks and @materials.size == old @materials.size
  claim every at, before in old @materials {
    @materials[at].name == before.name
      and @materials[at].voltage == before.voltage
      and @materials[at].absorption
        == if at == material {
          before.absorption.with_item_at(band, absorption)
        } else {
          before.absorption
        }
  }

  @materials.edit_value(materials => materials[material].absorption[band] = absorption)
}

pub fn Workbook.set_voltage(edit self, material: Size, voltage: Voltage?) {
  claim @bands == old @bands and @stacks == old @stacks
  claim @materials
    == (old @materials).with_item_at(material, Material { ..(old @materials)[material], voltage })

  @materials.edit_value(materials => materials[material].voltage = voltage)
}

// `larger` is `smaller` with one more band, at this position, and is otherwise the same.
spec fn differs_by_band(larger: Workbook, smaller: Workbook, at: Int) -> Bool {
  0 <= at < larger.bands.size
    and smaller.bands == larger.bands[..at] + larger.bands[at + 1..]
    and smaller.stacks == larger.stacks
    and smaller.materials.size == larger.materials.size
    and every index, material in larger.materials {
      smaller.materials[index].name == material.name
        and smaller.materials[index].voltage == material.voltage
        and smaller.materials[index].absorption
          == material.absorption[..at] + material.absorption[at + 1..]
    }
}

// Adds a dark band that nothing absorbs, in order of wavelength, and returns its position.
pub fn Workbook.add_band(edit self, wavelength: Wavelength) -> Size {
  claim fails == (old @bands).any(band => band.wavelength == wavelength)
  claim if succeeds { differs_by_band(self, old self, result) } else { self == old self }
  claim if succeeds {
    @bands[result] == Band { wavelength, light: 0 }
      and @materials.all(material => material.absorption[result] == 0)
  }

  if @bands.any(band => band.wavelength == wavelength) { fail Refusal.wavelength_taken }
  at = @bands.find_where(band => band.wavelength > wavelength) else @bands.size
  @bands.edit_value(bands => bands.insert(at, Band { wavelength, light: 0 }))
  @materials.edit_value(
    materials => for edit material in materials { material.absorption.insert(at, 0) }
  )
  at
}

pub fn Workbook.remove_band(edit self, at: Size) {
  claim fails == (old @bands.size == 1)
  claim if succeeds { differs_by_band(old self, self, at) } else { self == old self }

  if @bands.size == 1 { fail Refusal.last_band }
  _ = @bands.edit_value(bands => bands.remove(at))
  @materials.edit_value(
    materials => for edit material in materials { material.absorption.remove(at) }
  )
}

// The band at `from` is now at `to`, with its light and its coefficients. All else is the same.
spec fn moves_band(before: Workbook, after: Workbook, from: Int, to: Int) -> Bool {
  0 <= from < before.bands.size
    and 0 <= to < after.bands.size
    and after.bands[to].light == before.bands[from].light
    and after.bands.without(to) == before.bands.without(from)
    and after.stacks == before.stacks
    and after.materials.size == before.materials.size
    and every index, material in before.materials {
      after.materials[index].name == material.name
        and after.materials[index].voltage == material.voltage
        and after.materials[index].absorption[to] == material.absorption[from]
        and after.materials[index].absorption.without(to) == material.absorption.without(from)
    }
}

// The band takes its numbers along to its new position, which this returns.
pub fn Workbook.set_wavelength(edit self, band: Size, wavelength: Wavelength) -> Size {
  claim fails == any at, other in old @bands { at != band and other.wavelength == wavelength }
  claim if succeeds {
    moves_band(old self, self, band, result) and @bands[result].wavelength == wavelength
  } else {
    self == old self
  }

  if @bands[band].wavelength == wavelength { return band }
  to = @add_band(wavelength)
  from = if to <= band { band + 1 } else { band }
  @bands.edit_value(bands => bands[to].light = bands[from].light)
  @materials.edit_value(
    materials => for edit material in materials {
      material.absorption[to] = material.absorption[from]
    }
  )
  @remove_band(from)
  if from < to { to - 1 } else { to }
}

// Adds a material that absorbs nothing and has no voltage, after the others.
pub fn Workbook.add_material(edit self, name: Str) {
  claim succeeds
    == (is_name(name) and (old @materials).all(other => names.key(other.name) != names.key(name)))
  claim @bands == old @bands and @stacks == old @stacks
  claim if succeeds {
    @materials.last() is some(added)
      and @materials == old @materials + [added]
      and added.name == name
      and added.voltage is none
      and added.absorption.all(coefficient => coefficient == 0)
  } else {
    self == old self
  }

  if not is_name(name) { fail Refusal.blank_name }
  if @materials.any(other => is_same_name(other.name, name)) { fail Refusal.name_taken }
  clear = Material { name, absorption: List<Absorption>.filled(@bands.size, 0) }
  @materials.edit_value(materials => materials.push(clear))
}

pub fn Workbook.rename_material(edit self, at: Size, name: Str) {
  claim succeeds
    == (is_name(name) and every index, other in old @materials {
      index == at or names.key(other.name) != names.key(name)
    })

  claim @bands == old @bands and @stacks == old @stacks
  claim if succeeds {
    @materials == (old @materials).with_item_at(at, Material { ..(old @materials)[at], name })
  } else {
    self == old self
  }

  if not is_name(name) { fail Refusal.blank_name }
  if @materials.find_where(other => is_same_name(other.name, name)) is some(holder)
      and holder != at {
    fail Refusal.name_taken
  }

  @materials.edit_value(materials => materials[at].name = name)
}

pub fn Workbook.remove_material(edit self, at: Size) {
  claim fails == (old @stacks).any(each => each.layers.any(layer => layer.material == at))
  claim @bands == old @bands
  claim if succeeds { @materials == (old @materials).without(at) } else { self == old self }

  // Every layer is still made of what it was.
  claim @stacks.size == old @stacks.size
  claim every index, before in old @stacks {
    @stacks[index].layers.size == before.layers.size and every depth, layer in before.layers {
      @materials[@stacks[index].layers[depth].material] == (old @materials)[layer.material]
    }
  }

  claim every index, before in old @stacks {
    @stacks[index].name == before.name
      and @stacks[index].joints == before.joints
      and every depth, layer in before.layers {
        @stacks[index].layers[depth].thickness == layer.thickness
      }
  }

  if @stacks.any(each => each.layers.any(layer => layer.material == at)) {
    fail Refusal.material_in_use
  }

  _ = @materials.edit_value(materials => materials.remove(at))
  @stacks = @stacks.map(each => Frozen.of(each.renumbered_without(at)))
}
