fn layer(material: Size) -> Layer { Layer { material, thickness: 100 } }

fn joined_by(joints: [Joint]) -> Stack {
  Stack.new("Test", layer(0), List.filled_by(joints.size, at => (joints[at], layer(at + 1))))
}

fn Stack.order(self) -> List<Size> { @layers.map(each => each.material) }

test "reordering layers leaves the wiring in place" {
  var stack = joined_by([:series, :separate])
  stack.swap_layers(1, 2)
  expect stack.order() == [0, 2, 1] and stack.joints == [:series, :separate]
}

test "a new layer joins the group above it, and never splits a cell" {
  var stack = joined_by([:same_cell, :separate])
  stack.add_below(1, layer(8))
  stack.add_below(0, layer(9))
  expect stack.order() == [0, 9, 1, 8, 2]
  expect stack.joints == [:same_cell, :same_cell, :series, :separate]
}

test "removing a layer never ties its neighbors closer" {
  (at, left) = each(
    (0, [Joint.separate, Joint.same_cell]),
    (1, [Joint.separate, Joint.same_cell]),
    (2, [Joint.series, Joint.separate]),
    (3, [Joint.series, Joint.separate]),
  )
  var stack = joined_by([:series, :separate, :same_cell])
  stack.remove_layer(at)
  expect stack.joints == left and not stack.order().has(at)
}

expect Joint.all.map(joint => joint.next()) == [:series, :separate, :same_cell]
