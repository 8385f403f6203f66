// Groups a stack's layers into cells and its cells into series groups, and finds their currents.
//
// Currents are in µA/cm², one for each unit of light that's absorbed.
import ./stack { Joint }
import ./wiring { could_give, delivers, end_of, first_of }

part proofs/circuit

// The positions `first..end` in a list.
pub data Span { first: Size, end: Size } where first < end

pub fn Span.count(self) -> Size { @end - @first }

pub fn Span.has(self, at: Int) -> Bool { @first <= at < @end }

// `current` is what the cell could give by itself.
pub data Cell { layers: Span, current: Int }

// Cells in series, and the current that they deliver. A cell that's wired separately is a group of
// one.
pub data Group { cells: Span, current: Int }

pub type Circuit { pub readonly cells: List<Cell>, pub readonly groups: List<Group> }
  // A group delivers no more than any of its cells could give, and one of them could give no more.
  claim every group in @groups { is_weakest(group.current, @cells, group.cells) }

spec fn is_weakest(current: Int, cells: [Cell], span: Span) -> Bool {
  span.end <= cells.size
    and cells[span.first..span.end].all(cell => current <= cell.current)
    and cells[span.first..span.end].any(cell => current == cell.current)
}

// The spans cover `0..count` in order, with no gap or overlap.
spec fn covers(spans: [Span], count: Int) -> Bool {
  (spans.last()?.end else 0) == count and every at in 0..spans.size {
    spans[at].first == (if at == 0 { 0 } else { spans[at - 1].end }) and spans[at].end <= count
  }
}

// There's no cut inside the span, and it ends at one or at the last item.
spec fn is_uncut_run(span: Span, is_cut: [Bool]) -> Bool {
  is_cut.get(span.end - 1) != false
    and every at in span.first..span.end - 1 { is_cut.get(at) == false }
}

// Splits a row of items into runs. `is_cut` has an entry for each gap between two items.
fn runs(is_cut: [Bool]) -> List<Span> {
  claim covers(result, is_cut.size + 1)
  claim every span in result { is_uncut_run(span, is_cut) }

  var spans = List<Span>(), first = 0
  for at, ends_run in is_cut {
    if ends_run {
      spans.push(Span { first, end: at + 1 })
      first = at + 1
    }
  }

  spans.push(Span { first, end: is_cut.size + 1 })
  spans
}

fn in_series(cells: [Cell], span: Span) -> Group {
  claim result.cells == span and is_weakest(result.current, cells, span)

  weakest =
    cells[span.first..span.end].min_by(cell => cell.current) else panic("a span isn't empty")
  Group { cells: span, current: weakest.current }
}

// This is the circuit of layers that absorb this much, and have these joints.
pub spec fn Circuit.follows(self, absorbed: [Int], joints: [Joint]) -> Bool {
  // Each layer is in exactly one cell, and each cell is in exactly one group.
  absorbed.size == joints.size + 1
    and covers(@cells.map(cell => cell.layers), absorbed.size)
    and covers(@groups.map(group => group.cells), @cells.size)
    and (every cell in @cells {
      cell.current == absorbed[cell.layers.first..cell.layers.end].sum()
    })
    // Cells and groups end where the joints say, and nowhere else.
    and (every cell in @cells {
      joints.get(cell.layers.end - 1) != :same_cell
        and every at in cell.layers.first..cell.layers.end - 1 { joints[at] == :same_cell }
    })
    and every group in @groups {
      joints.get(@cells[group.cells.end - 1].layers.end - 1) != :series
        and every at in group.cells.first..group.cells.end - 1 {
          joints[@cells[at].layers.end - 1] == :series
        }
    }
}

// `absorbed` has each layer's total over all bands.
pub fn Circuit.new(absorbed: [Int], joints: [Joint]) -> Circuit {
  require absorbed.size == joints.size + 1

  claim result.follows(absorbed, joints)

  cells = runs(joints.map(joint => joint != :same_cell))
    .map(layers => Cell { layers, current: absorbed[layers.first..layers.end].sum() })
  ends_group = cells[..cells.size - 1].map(cell => joints[cell.layers.end - 1] == :separate)
  groups = runs(ends_group).map(span => in_series(cells, span))
  Circuit { cells, groups }
}

pub fn Circuit.cell_of(self, layer: Size) -> Size {
  claim result < @cells.size and @cells[result].layers.has(layer)

  @cells.find_where(cell => cell.layers.has(layer)) else panic("every layer is in a cell")
}

pub fn Circuit.group_of(self, cell: Size) -> Group {
  claim @groups.has(result) and result.cells.has(cell)

  @groups.first_where(group => group.cells.has(cell)) else panic("every cell is in a group")
}

// Every layer has a cell and a group, and their currents are the ones that the joints call for.
pub proof fn Circuit.finds_each_layer(self, absorbed: [Int], joints: [Joint], layer: Size) {
  require @follows(absorbed, joints) and layer < absorbed.size

  claim @cell_of(layer) returns _ and @group_of(@cell_of(layer)) returns _
  claim @cells[@cell_of(layer)].current == could_give(absorbed, joints, layer)
  claim @group_of(@cell_of(layer)).current == delivers(absorbed, joints, layer)

  @has_every_layer(absorbed, joints, layer)
  @group_is_as_wired(absorbed, joints, @group_of(@cell_of(layer)), @cell_of(layer), layer)
}

// The cells that keep another in this group from giving all that it could.
pub fn Circuit.holding_back(self, group: Group) -> List<Size> {
  require @groups.has(group)

  // A cell is blamed just when none in its group is weaker, and one is stronger.
  claim every at: Size {
    result.has(at)
      == (group.cells.has(at)
        and @cells[group.cells.first..group.cells.end].all(
          other => other.current >= @cells[at].current
        )
        and @cells[group.cells.first..group.cells.end].any(
          other => other.current > @cells[at].current
        ))
  }

  var blamed = List<Size>()
  if @cells[group.cells.first..group.cells.end].all(cell => cell.current == group.current) {
    return blamed
  }

  for at in group.cells.first..group.cells.end {
    invariant every cell: Size {
      blamed.has(cell) == (group.cells.first <= cell < at and @cells[cell].current == group.current)
    }

    if @cells[at].current == group.current { blamed.push(at) }
  }

  blamed
}

// The light that ends up as delivered current. In series, that current flows through every cell.
pub fn Circuit.light_used(self) -> Int { @groups.sum(group => group.current * group.cells.count()) }

// The light that's absorbed for nothing, because a weaker cell is in the way.
pub fn Circuit.light_held_back(self) -> Int { @cells.sum(cell => cell.current) - @light_used() }
