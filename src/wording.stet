// A stack's results, in words.
import ./analysis { Budget }
import ./circuit { Cell, Circuit, Group }
import ./stack { Stack }
import ./units { cell_name, percent }
import ./workbook { Workbook }

pub fn materials(book: Workbook, stack: Stack, cell: Cell) -> Text {
  stack.layers[cell.layers.first..cell.layers.end]
    .map(layer => book.materials[layer.material].name)
    .join(" + ")
}

// Says which cell holds back the rest of a group.
pub fn verdict(circuit: Circuit, group: Group) -> Text {
  (first, last) = (cell_name(group.cells.first), cell_name(group.cells.end - 1))
  current = "{units.current(group.current)} mA/cm²"
  if group.cells.count() == 1 {
    return "Cell {first} is wired by itself, and delivers {current}."
  }

  cells = "series group {first}-{last}"
  match circuit.holding_back(group).map(cell_name) {
    [] => "The cells of {cells} are matched at {current}."
    [weakest] => "Cell {weakest} holds {cells} back to {current}."
    tied => "Cells {tied.join(", ")} hold {cells} back to {current}."
  }
}

pub fn budget(light: Budget) -> Text {
  total = light.total()
  if total == 0 { return "There's no light." }
  "Of all the light, {percent(light.used, total)} is used, "
    + "{percent(light.held_back, total)} is held back "
    + "and {percent(light.passed_through, total)} passes through."
}
