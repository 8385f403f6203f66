// A stack of layers, from the one that faces the light down, and how neighbors are joined.
import ./optics { Thickness }

// `material` is a position in the workbook's list of materials.
pub data Layer { material: Size, thickness: Thickness }

// How a layer is joined to the one below it, from the closest tie to the loosest.
pub table Joint | title: Str {
  same_cell     | "same cell"
  series        | "in series"
  separate      | "separate"
}

pub fn Joint.next(self) -> Joint { Joint.all[(Int(self) + 1) % Joint.all.size] }

// `joints[at]` is between `layers[at]` and the layer below it.
pub type Stack {
  pub name: Text,
  pub readonly layers: List<Layer>,
  pub readonly joints: List<Joint>,
}
  claim @layers.size == @joints.size + 1

// A stack as a file has it, which may have been edited by hand.
pub data SavedStack { name: Text, layers: List<SavedLayer>, joints: List<Joint> }
pub data SavedLayer { material: Int, thickness: Thickness }

pub fn Stack.to_saved(self) -> SavedStack {
  layers = @layers.map(layer => SavedLayer { material: layer.material, thickness: layer.thickness })
  SavedStack { name: @name, layers, joints: @joints }
}

pub fn Stack.from_saved(saved: SavedStack) -> Stack {
  proved require saved.layers.size == saved.joints.size + 1
  proved require saved.layers.all(layer => Size.of(layer.material) is not none)

  claim result.to_saved() == saved

  layers = saved.layers.map(layer => Layer { material: layer.material, thickness: layer.thickness })
  Stack { name: saved.name, layers, joints: saved.joints }
}

pub fn Stack.new(name: Str, top: Layer, below: [(Joint, Layer)] = []) -> Stack {
  Stack {
    name,
    layers: [top] + below.map(((_, layer)) => layer),
    joints: below.map(((joint, _)) => joint),
  }
}

pub fn Stack.set_thickness(edit self, at: Size, thickness: Thickness) {
  claim @layers == (old @layers).with_item_at(at, Layer { ..(old @layers)[at], thickness })

  @layers[at].thickness = thickness
}

pub fn Stack.set_material(edit self, at: Size, material: Size) {
  claim @layers == (old @layers).with_item_at(at, Layer { ..(old @layers)[at], material })

  @layers[at].material = material
}

pub fn Stack.set_joint(edit self, at: Size, joint: Joint) { @joints[at] = joint }

// The layers trade places, and the wiring stays where it is.
pub fn Stack.swap_layers(edit self, a: Size, b: Size) {
  claim @layers == (old @layers).with_item_at(a, (old @layers)[b]).with_item_at(b, (old @layers)[a])

  @layers.swap(a, b)
}

// The new layer is a cell of its own, in series, unless that would split a cell in two.
pub fn Stack.add_below(edit self, at: Size, layer: Layer) {
  claim @layers == (old @layers)[..at + 1] + [layer] + (old @layers)[at + 1..]

  joint: Joint = if @joints.get(at) == :same_cell { :same_cell } else { :series }
  @layers.insert(at + 1, layer)
  @joints.insert(at, joint)
}

// Keeps the looser of the layer's two joints, so that what was apart stays apart.
pub fn Stack.remove_layer(edit self, at: Size) {
  require at < @layers.size and @layers.size > 1

  claim @layers == (old @layers).without(at)

  drops_upper = at == @joints.size or (at > 0 and Int(@joints[at]) > Int(@joints[at - 1]))
  @layers.remove(at)
  @joints.remove(if drops_upper { at - 1 } else { at })
}

// This stack, once a material that it doesn't use has left the list.
pub fn Stack.renumbered_without(self, material: Size) -> Stack {
  layers = @layers.map(layer => if layer.material > material {
    Layer { ..layer, material: layer.material - 1 }
  } else {
    layer
  })

  Stack { ..self, layers }
}
