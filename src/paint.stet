// The colors and small shapes that the pages are drawn with.
import extra/tui { Color, Run, Style }
import ./workbook { Wavelength }

pub const muted = Style { dim: true }
pub const strong = Style { bold: true }
pub const selected = Style { color: :numbered(255), background: :numbered(24), bold: true }
pub const slab = Style { color: :numbered(255), background: :numbered(238) }

// Bands that the eye can't see are drawn as purple and as fading reds.
pub table band_color(wavelength: Wavelength) -> Color {
  1..=399   => :numbered(135)
  400..=439 => :numbered(99)
  440..=484 => :numbered(33)
  485..=509 => :numbered(44)
  510..=564 => :numbered(40)
  565..=589 => :numbered(220)
  590..=624 => :numbered(208)
  625..=699 => :numbered(202)
  700..=799 => :numbered(196)
  800..=999 => :numbered(167)
  else      => :numbered(138)
}

pub fn run(text: Str, style: Style = Style {}) -> Run { Run { text, style } }

// Pads or cuts the text to exactly this many columns.
pub fn fitted(text: Str, width: Size) -> Text {
  shown = tui.truncate(text, width)
  shown + " ".repeat(width - tui.display_width(shown))
}

pub fn right_aligned(text: Str, width: Size) -> Text {
  fitted(" ".repeat(max(width - tui.display_width(text), 0)) + text, width)
}

pub fn centered(text: Str, width: Size) -> Text {
  fitted(" ".repeat(max(width - tui.display_width(text), 0) / 2) + text, width)
}

// How many rows `ui.text` wraps this into.
pub fn rows_for(text: Str, columns: Size) -> Size { tui.wrap([run(text)], columns).size }

// A ray that's as wide as its share of an odd `width`. Any light at all leaves a thread.
pub fn beam(light: Int, full: Int, width: Size) -> Text {
  if light == 0 { return centered("", width) }
  columns = (light * width + full / 2) / full
  shape = match columns {
    0 => if light * width * 5 >= full { "┃" } else { "│" }
    _ if columns % 2 == 1 => "█".repeat(columns)
    else => "▐{"█".repeat(columns - 1)}▌"
  }

  centered(shape, width)
}

// A bar that's solid for what's used and hollow for what's held back. `full` fills the width.
pub fn bar(used: Int, held_back: Int, full: Int, width: Size, style: Style) -> List<Run> {
  if full == 0 { return [run(" ".repeat(width))] }
  solid = (used * width + full / 2) / full
  end = ((used + held_back) * width + full / 2) / full
  [
    run("■".repeat(solid), style),
    run("□".repeat(end - solid), Style { color: :yellow }),
    run(" ".repeat(width - end)),
  ]
}

// The range of items to show when there's room for only some, with the chosen one in the middle.
pub fn window(count: Size, chosen: Size, room: Int) -> (Size, Size) {
  shown = min(max(room, 1), count)
  first = (chosen - shown / 2).clamp(0, count - shown)
  (first, first + shown)
}

// Says which items a window has, if it leaves some out.
pub fn window_note(first: Size, end: Size, count: Size) -> Text {
  if end - first < count { " ({first + 1}-{end} of {count})" } else { "" }
}
