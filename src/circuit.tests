fn Circuit.delivered(self) -> List<Int> { @groups.map(group => group.current) }

fn Circuit.blamed(self) -> List<Bool> {
  List.filled_by(@cells.size, cell => @holding_back(@group_of(cell)).has(cell))
}

test "the layers of a cell add up, and a series group gives its weakest cell's current" {
  circuit = Circuit.new([5, 7, 9, 2], [:same_cell, :series, :separate])
  expect circuit.cells.map(cell => cell.current) == [12, 9, 2]
  expect circuit.delivered() == [9, 2]
  expect circuit.blamed() == [false, true, false]
  expect circuit.light_used() == 20 and circuit.light_held_back() == 3
}

test "a dark cell stops its own group and no other" {
  expect Circuit.new([8, 0, 4], [:series, :separate]).delivered() == [0, 4]
}

test "cells that tie for weakest are both blamed, unless all are matched" {
  expect Circuit.new([3, 9, 3], [:series, :series]).blamed() == [true, false, true]
  expect Circuit.new([3, 3], [:series]).blamed() == [false, false]
}

test "it agrees with asking of each pair of layers what lies between them" (
  top: u16,
  below: List<(Joint, u16)>,
) {
  joints = below.first_items(20).map(((joint, _)) => joint)
  absorbed = [Int(top)] + below.first_items(20).map(((_, light)) => Int(light))
  layers = List.filled_by(absorbed.size, at => at)
  could_give = layers.map(a => {
    layers
      .filter(b => joints[min(a, b)..max(a, b)].all(joint => joint == :same_cell))
      .sum(b => absorbed[b])
  })

  circuit = Circuit.new(absorbed, joints)
  var used = 0, held_back = 0
  for a in layers {
    wired = layers.filter(b => not joints[min(a, b)..max(a, b)].has(:separate))
    cell = circuit.cell_of(a)
    expect circuit.cells[cell].current == could_give[a]
    delivered = wired.map(b => could_give[b]).min() else panic("it's wired to itself")
    expect delivered == circuit.group_of(cell).current

    // Each cell is counted at its last layer.
    if joints.get(a) != :same_cell {
      used += delivered
      held_back += could_give[a] - delivered
    }
  }

  expect circuit.light_used() == used and circuit.light_held_back() == held_back
}
