// Finds the stacks that give the most power.
import ./analysis { analyze }
import ./power { Power }
import ./stack { Stack }
import ./workbook { Workbook }

// What the stack delivers, or none if it has no power figures.
fn delivered(book: Workbook, stack: Stack) -> Int? {
  claim if result is some(nanowatts) {
    nanowatts == Power(book, stack, analyze(book, stack)).delivered
  } else {
    Power(book, stack, analyze(book, stack)) fails _
  }

  Power(book, stack, analyze(book, stack)).delivered catch _ { none }
}

// The positions of the stacks with the greatest power, in order. There are none if that's zero.
pub fn best_stacks(book: Workbook) -> List<Size> {
  // No stack delivers more than one that's best.
  claim every at in result {
    at < book.stacks.size and every other in book.stacks {
      (delivered(book, other) else 0) <= (delivered(book, book.stacks[at]) else 0)
    }
  }

  claim every at, stack in book.stacks {
    result.has(at)
      == (delivered(book, stack) is some(nanowatts)
        and nanowatts > 0
        and book.stacks.all(other => (delivered(book, other) else 0) <= nanowatts))
  }

  claim result.is_sorted()

  powers = book.stacks.map(stack => delivered(book, stack))
  var best = List<Size>(), most = 0
  for at, found in powers {
    invariant most >= 0 and every earlier in 0..at { (powers[earlier] else 0) <= most }
    invariant most == 0 or any earlier in 0..at { powers[earlier] == most }
    invariant every earlier: Size {
      best.has(earlier) == (earlier < at and most > 0 and powers[earlier] == most)
    }

    nanowatts = found else continue
    if nanowatts > most { (best, most) = ([], nanowatts) }
    if nanowatts == most and most > 0 { best.push(at) }
  }

  best
}

// The best stacks of one version of the workbook.
pub type Ranking { pub readonly book: Frozen<Workbook>, pub readonly best: List<Size> }
  claim @best == best_stacks(@book.value)

pub fn Ranking.new(book: Frozen<Workbook>) -> Ranking {
  Ranking { book, best: best_stacks(book.value) }
}
