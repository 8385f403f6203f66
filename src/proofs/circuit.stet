// A circuit that follows the joints agrees with what wiring.stet says of each layer.
part of circuit

// Which of the spans has this item.
spec fn holder(spans: [Span], item: Int) -> Int {
  claim if covers(spans, spans.last()?.end else 0) and 0 <= item < (spans.last()?.end else 0) {
    0 <= result < spans.size and spans[result].first <= item < spans[result].end
  }

  spans.find_where(span => item < span.end) else 0
}

proof fn spans_rise(spans: [Span], count: Int, a: Int, b: Int) {
  require covers(spans, count) and 0 <= a <= b < spans.size
  decreases b - a

  claim a == b or spans[a].end <= spans[b].first

  if a < b { spans_rise(spans, count, a, b - 1) }
}

spec fn Circuit.spans(self) -> [Span] { @cells.map(cell => cell.layers) }

proof fn Circuit.has_every_layer(self, absorbed: [Int], joints: [Joint], layer: Size) {
  require @follows(absorbed, joints) and layer < absorbed.size

  claim @cell_of(layer) returns _ and @group_of(@cell_of(layer)) returns _

  prove @cells[holder(@spans(), layer)].layers.has(layer)
  prove @groups[holder(@groups.map(group => group.cells), @cell_of(layer))].cells.has(
    @cell_of(layer)
  )
}

pub proof fn Circuit.cell_is_as_wired(
  self,
  absorbed: [Int],
  joints: [Joint],
  cell: Int,
  layer: Int,
) {
  require @follows(absorbed, joints) and 0 <= cell < @cells.size
  require @cells[cell].layers.first <= layer < @cells[cell].layers.end

  claim @cells[cell].layers.first == first_of(joints, :cell, layer)
  claim @cells[cell].layers.end == end_of(joints, :cell, layer)
  claim @cells[cell].current == could_give(absorbed, joints, layer)
}

proof fn run_is_unique(joints: [Joint], unit: wiring.Unit, first: Int, end: Int, layer: Int) {
  require first <= layer < end
  require not wiring.continues(joints, unit, first - 1)
    and not wiring.continues(joints, unit, end - 1)
  require every at in first..end - 1 { wiring.continues(joints, unit, at) }

  claim first == first_of(joints, unit, layer) and end == end_of(joints, unit, layer)
}

// A layer is in a group just when its cell is.
pub proof fn Circuit.group_has_its_layers(
  self,
  absorbed: [Int],
  joints: [Joint],
  group: Group,
  cell: Int,
  layer: Int,
) {
  require @follows(absorbed, joints)
    and @groups.has(group)
    and group.cells.first <= cell < group.cells.end
  require @cells[cell].layers.first <= layer < @cells[cell].layers.end

  claim every at in group.cells.first..group.cells.end {
    wiring.is_with(joints, :group, layer, @cells[at].layers.first)
  }

  claim every other in first_of(joints, :group, layer)..end_of(joints, :group, layer) {
    any at in group.cells.first..group.cells.end {
      @cells[at].layers.first <= other < @cells[at].layers.end
    }
  }

  (spans, top, bottom) = (@spans(), group.cells.first, group.cells.end - 1)
  (first, end) = (spans[top].first, spans[bottom].end)
  prove every at in top..=bottom { first <= spans[at].first and spans[at].end <= end }

  prove every other in first..end {
    top <= holder(spans, other) <= bottom
      and spans[holder(spans, other)].first <= other < spans[holder(spans, other)].end
  } by {
    if holder(spans, other) < top { spans_rise(spans, absorbed.size, holder(spans, other), top) }
  }

  prove every other in first..end - 1 { wiring.continues(joints, :group, other) } by {
    prove @cells[holder(spans, other)].layers.first
      <= other
      < @cells[holder(spans, other)].layers.end
  }

  prove not wiring.continues(joints, :group, first - 1) by {
    if @groups.find(group) is some(index) {
      prove @groups.map(each => each.cells)[index].first == top
    }
  }

  run_is_unique(joints, :group, first, end, layer)
}

pub proof fn Circuit.group_is_as_wired(
  self,
  absorbed: [Int],
  joints: [Joint],
  group: Group,
  cell: Int,
  layer: Int,
) {
  require @follows(absorbed, joints)
    and @groups.has(group)
    and group.cells.first <= cell < group.cells.end
  require @cells[cell].layers.first <= layer < @cells[cell].layers.end

  claim group.current == delivers(absorbed, joints, layer)

  @group_has_its_layers(absorbed, joints, group, cell, layer)
  prove every at in group.cells.first..group.cells.end {
    every other in @cells[at].layers.first..@cells[at].layers.end {
      @cells[at].current == could_give(absorbed, joints, other)
    }
  }

  prove every at in group.cells.first..group.cells.end { group.current <= @cells[at].current }
  prove every at in group.cells.first..group.cells.end {
    delivers(absorbed, joints, layer) <= @cells[at].current
  } by {
    prove @cells[at].current == could_give(absorbed, joints, @cells[at].layers.first)
  }
}

pub proof fn Circuit.others_are_as_wired(
  self,
  absorbed: [Int],
  joints: [Joint],
  group: Group,
  cell: Int,
  layer: Int,
) {
  require @follows(absorbed, joints)
    and @groups.has(group)
    and group.cells.first <= cell < group.cells.end
  require @cells[cell].layers.first <= layer < @cells[cell].layers.end

  claim wiring.is_in_series(joints, layer) == (group.cells.count() > 1)
  claim every at in group.cells.first..group.cells.end {
    at == cell or wiring.weakest_other(absorbed, joints, layer) <= @cells[at].current
  }

  claim group.cells.count() == 1 or any at in group.cells.first..group.cells.end {
    at != cell and wiring.weakest_other(absorbed, joints, layer) == @cells[at].current
  }

  @group_has_its_layers(absorbed, joints, group, cell, layer)
  @cell_is_as_wired(absorbed, joints, cell, layer)
  wiring.cell_is_inside_group(joints, layer)
  prove every at in group.cells.first..group.cells.end {
    at == cell or wiring.is_rival(joints, layer, @cells[at].layers.first)
  } by {
    spans_rise(@spans(), absorbed.size, min(at, cell), max(at, cell))
  }

  prove every at in group.cells.first..group.cells.end {
    every other in @cells[at].layers.first..@cells[at].layers.end {
      @cells[at].current == could_give(absorbed, joints, other)
    }
  } by {
    @cell_is_as_wired(absorbed, joints, at, other)
  }

  if group.cells.count() > 1 {
    prove wiring.is_rival(
      joints,
      layer,
      @cells[if cell == group.cells.first { cell + 1 } else { cell - 1 }].layers.first,
    )
  }

  if wiring.is_in_series(joints, layer) { wiring.weakest_other_is_a_rival(absorbed, joints, layer) }
}
