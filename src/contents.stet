// A workbook as its file has it.
part of workbook

// The file may have been edited by hand. This type has no rules, so that `checked` can say where
// one is broken.
pub type Contents { bands: List<Band>, materials: List<Material>, stacks: List<SavedStack> }

pub Contents is Json { is_saved = true }

pub fn Workbook.contents(self) -> Contents {
  Contents {
    bands: @bands.value,
    materials: @materials.value,
    stacks: @stacks.map(each => each.to_saved()),
  }
}

spec fn Contents.names_of(self, kind: Named) -> [Text] {
  match kind {
    :material => @materials.map(material => material.name)
    :stack => @stacks.map(each => each.name)
  }
}

// Whether all that this flaw says of the file is true.
spec fn Contents.has(self, found: Flaw) -> Bool {
  match found {
    :no_bands => @bands.is_empty()
    :no_stacks => @stacks.is_empty()
    :band_order(earlier, later) => earlier >= later and any at in 1..@bands.size {
      @bands[at - 1].wavelength == earlier and @bands[at].wavelength == later
    }
    :unnamed(kind, at) => @names_of(kind).get(at) is some(name) and not is_name(name)
    :repeated_name(kind, first, second, first_name, second_name) => first != second
      and @names_of(kind).get(first) == first_name
      and @names_of(kind).get(second) == second_name
      and names.key(first_name) == names.key(second_name)
    :coefficient_count(name, count, bands) => bands == @bands.size
      and count != bands
      and @materials.any(material => material.name == name and material.absorption.size == count)
    :unknown_material(name, depth) => any each in @stacks {
      each.name == name
        and each.layers.get(depth) is some(layer)
        and not 0 <= layer.material < @materials.size
    }
    :joint_count(name, layers, joints) => layers != joints + 1 and any each in @stacks {
      each.name == name and each.layers.size == layers and each.joints.size == joints
    }
  }
}

pub fn Contents.checked(take self) -> Workbook {
  // No workbook has any of these flaws, so it never refuses what the program has saved.
  claim if fails Flaw(found) { @has(found) }
  claim if succeeds { result.contents() == self }

  if @bands.is_empty() { fail Flaw.no_bands }
  if @stacks.is_empty() { fail Flaw.no_stacks }
  check_order(@bands)

  // Names come before the flaws that are told by name.
  check_names(:material, @materials.map(material => material.name))
  check_names(:stack, @stacks.map(each => each.name))
  if @materials.first_where(material => material.absorption.size != @bands.size) is some(wrong) {
    fail Flaw.coefficient_count(wrong.name, wrong.absorption.size, @bands.size)
  }

  for each in @stacks { check_stack(each, @materials.size) }

  Contents { bands, materials, stacks } = take self
  Workbook {
    bands: Frozen.of(bands),
    materials: Frozen.of(materials),
    stacks: stacks.map(each => Frozen.of(Stack.from_saved(each))),
  }
}

fn check_order(bands: [Band]) {
  for at in 1..bands.size {
    invariant is_in_order(bands.first_items(at))

    (earlier, later) = (bands[at - 1].wavelength, bands[at].wavelength)
    if earlier >= later { fail Flaw.band_order(earlier, later) }
  }
}

fn check_names(kind: Named, listed: [Text]) {
  if listed.find_where(name => not is_name(name)) is some(at) { fail Flaw.unnamed(kind, at) }
  if names.find_repeat(listed) is some((first, second)) {
    fail Flaw.repeated_name(kind, first, second, listed[first], listed[second])
  }
}

fn check_stack(saved: SavedStack, materials: Size) {
  if saved.layers.size != saved.joints.size + 1 {
    fail Flaw.joint_count(saved.name, saved.layers.size, saved.joints.size)
  }

  if saved.layers.find_where(layer => not 0 <= layer.material < materials) is some(depth) {
    fail Flaw.unknown_material(saved.name, depth)
  }
}
