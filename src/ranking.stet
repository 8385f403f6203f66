// Finds the stacks that give the most power.
import ./analysis { analyze }
import ./power { Power }
import ./stack { Stack }
import ./workbook { Workbook }

// What the stack delivers, or none if it has no power figures.
fn delivered(book: Workbook, stack: Stack) -> Int? {
  Power(book, stack, analyze(book, stack)).delivered catch _ { none }
}

// The positions of the stacks with the greatest power, in order. There are none if that's zero.
pub fn best_stacks(book: Workbook) -> List<Size> {
  powers = book.stacks.map(stack => delivered(book, stack))
  var best = List<Size>(), most = 0
  for at, found in powers {
    nanowatts = found else continue
    if nanowatts > most { (best, most) = ([], nanowatts) }
    if nanowatts == most and most > 0 { best.push(at) }
  }

  best
}

// The best stacks of one version of the workbook.
pub type Ranking { pub readonly book: Frozen<Workbook>, pub readonly best: List<Size> }

pub fn Ranking.new(book: Frozen<Workbook>) -> Ranking {
  Ranking { book, best: best_stacks(book.value) }
}
