// A stack's results, in words.
import extra/tui
import ./analysis { Budget }
import ./circuit { Cell, Circuit, Group }
import ./power { NoPower, Power }
import ./stack { Stack }
import ./units { cell_name, percent }
import ./unrounded { Skew }
import ./workbook { Workbook }

pub fn materials(book: Workbook, stack: Stack, cell: Cell) -> Text {
  stack.layers[cell.layers.first..cell.layers.end]
    .map(layer => book.materials[layer.material].name)
    .join(" + ")
}

pub fn layers(book: Workbook, stack: Stack, cell: Cell) -> Text {
  stack.layers[cell.layers.first..cell.layers.end]
    .map(layer => "{book.materials[layer.material].name} {units.thickness(layer.thickness)}")
    .join(" + ")
}

pub fn layout(book: Workbook, stack: Stack, circuit: Circuit) -> Text {
  List
    .filled_by(
      circuit.cells.size,
      at => "{cell_name(at)}: {layers(book, stack, circuit.cells[at])}",
    )
    .join(", ")
}

pub fn group_name(group: Group) -> Text {
  first = cell_name(group.cells.first)
  if group.cells.count() == 1 { first } else { "{first}-{cell_name(group.cells.end - 1)}" }
}

fn delivery(circuit: Circuit, group: Group) -> Text {
  blamed = circuit.holding_back(group).map(cell_name)
  blame = if blamed.is_empty() { "" } else { ", held back by {blamed.join(" and ")}" }
  "{units.current(group.current)} mA/cm² from {group_name(group)}{blame}"
}

pub fn deliveries(circuit: Circuit) -> Text {
  "Delivers " + circuit.groups.map(group => delivery(circuit, group)).join("; ")
}

// Says which cell holds back the rest of a group.
pub fn verdict(circuit: Circuit, group: Group) -> Text {
  name = group_name(group)
  current = "{units.current(group.current)} mA/cm²"
  if group.cells.count() == 1 {
    return "Cell {name} is wired by itself, and delivers {current}."
  }

  cells = "series group {name}"
  match circuit.holding_back(group).map(cell_name) {
    [] => "The cells of {cells} are matched at {current}."
    [weakest] => "Cell {weakest} holds {cells} back to {current}."
    tied => "Cells {tied.join(", ")} hold {cells} back to {current}."
  }
}

pub fn rounding_warning(skew: Skew) -> Text {
  "Rounding to whole units skews cell {cell_name(skew.cell)}: "
    + "it would give {(skew.unrounded / 1000.0).to_fixed(3)} mA/cm² unrounded."
}

pub fn budget(light: Budget) -> Text {
  total = light.total()
  if total == 0 { return "There's no light." }
  "Of all the light, {percent(light.used, total)} is used, "
    + "{percent(light.held_back, total)} is held back "
    + "and {percent(light.passed_through, total)} passes through."
}

pub fn power_delivered(figures: Power) -> Text {
  efficiency = percent(figures.delivered, figures.incoming)
  whole = if figures.incoming == 0 { "" } else { " of the power in" }
  "Power: {units.power(figures.delivered)} mW/cm². Efficiency: {efficiency}{whole}"
}

// So that the reason fits in one row.
const longest_name = 44

pub fn why_no_power(book: Workbook, reason: NoPower) -> Text {
  match reason {
    :no_voltage(material) =>
      "{tui.truncate(book.materials[material].name, longest_name)} has no voltage"
    :voltage_too_high(cell) =>
      "cell {cell_name(cell)}'s voltage is too high for the light that it absorbs"
  }
}

pub fn no_power(book: Workbook, reason: NoPower) -> Text {
  "No power figures: {why_no_power(book, reason)}."
}

pub fn power_lost(figures: Power) -> Text {
  "Power lost: {percent(figures.held_back, figures.incoming)} held back, "
    + "{percent(figures.heat, figures.incoming)} as heat, "
    + "{percent(figures.passed_through, figures.incoming)} passed through"
}

pub fn best(book: Workbook, stacks: [Size]) -> Text {
  first = stacks.first() else return "No stack is best."
  tie = if stacks.size == 1 { "" } else { ", tied with {stacks.size - 1} more" }
  "Best: {book.stacks[first].name}{tie}"
}
