// The picture of a stack: each band is a beam that narrows as it goes down through the layers.
import extra/term_ui as ui
import extra/tui { Run, Style }
import ./analysis { Analysis }
import ./app { App }
import ./paint { centered, fitted, muted, run, strong }
import ./units

const label_width = 24

// The wavelengths, the light in and the light that passed through.
const number_rows = 3

// One layer, and a row of beams above and below it.
const least_picture_rows = 3

// The beams between two layers grow to this many rows if there's room.
const most_beam_rows = 3

// The bands `first..end` are in view, each `width` columns wide after a space.
type Grid { first: Size, end: Size, width: Size, beam_rows: Size }

// `rows` is the room for layers and beams.
fn grid_for(app: App, columns: Size, rows: Int) -> Grid {
  room = columns - label_width
  widest = app.book.bands.map(band => band.light).max() else panic("there's a band")

  // Beams are symmetric, so the width is odd.
  roomy = min((room / app.book.bands.size - 2) | 1, 11)
  width = max(max(roomy, 5), "{widest}".size | 1)
  (first, end) = paint.window(app.book.bands.size, app.cursor.band, room / (width + 1))
  layers = app.stack().layers.size
  Grid { first, end, width, beam_rows: ((rows - layers) / (layers + 1)).clamp(1, most_beam_rows) }
}

fn Grid.row(self, take label: Run, cell: fn(Size) -> Run) {
  gap = run(" ", Style { background: label.style.background })
  var runs: List<Run> = [label]
  for band in @first..@end { runs += [gap, cell(band)] }
  ui.styled_text(runs, wraps: false)
}

fn Grid.numbers(self, label: Str, number: fn(Size) -> Int) {
  @row(run(fitted(label, label_width)), band => run(centered("{number(band)}", @width)))
}

fn Grid.beams(self, app: App, label: Str, light: fn(Size) -> Int) {
  for line in 0..@beam_rows {
    @row(
      run(fitted(if line == (@beam_rows - 1) / 2 { label } else { "" }, label_width), muted),
      at => {
        band = app.book.bands[at]
        run(paint.beam(light(at), band.light, @width), Style {
          color: paint.band_color(band.wavelength),
        })
      },
    )
  }
}

fn Grid.wavelengths(self, app: App) {
  part = paint.window_note(@first, @end, app.book.bands.size)
  @row(run(fitted("Band, nm{part}", label_width), strong), band => {
    style = Style { bold: true, reverse: band == app.cursor.band }
    run(centered("{app.book.bands[band].wavelength}", @width), style)
  })
}

// A slab, with the light that it absorbs from each band.
fn Grid.slab(self, app: App, analysis: Analysis, at: Size) {
  layer = app.stack().layers[at]
  is_selected = at == app.cursor.layer
  style = if is_selected { paint.selected } else { paint.slab }
  cell = units.cell_name(analysis.circuit.cell_of(at))
  name = "{if is_selected { "▸" } else { " " }}{cell} {app.book.materials[layer.material].name}"
  thickness = " {units.thickness(layer.thickness)} "
  @row(run(fitted(name, label_width - thickness.char_count()) + thickness, style), band => {
    absorbed = analysis.paths[band][at].absorbed
    is_followed = is_selected and band == app.cursor.band
    run(centered(if absorbed == 0 { "·" } else { "{absorbed}" }, @width), Style {
      ..style,
      reverse: is_followed,
    })
  })
}

fn followed_band(app: App, analysis: Analysis) -> Text {
  passage = analysis.paths[app.cursor.band][app.cursor.layer]
  place = "{app.book.bands[app.cursor.band].wavelength} nm in layer {app.cursor.layer + 1} of {app.stack().layers.size}"
  "{place}: {passage.incoming} in = {passage.absorbed} absorbed + {passage.transmitted} transmitted"
}

// The rows that aren't a layer or a beam.
fn caption_rows(app: App, analysis: Analysis, columns: Size) -> Int {
  number_rows + paint.rows_for(followed_band(app, analysis), columns)
}

pub fn least_rows(app: App, analysis: Analysis, columns: Size) -> Int {
  caption_rows(app, analysis, columns) + least_picture_rows
}

// It fits itself to `rows`, by scrolling the layers if it has to.
pub fn show(app: App, analysis: Analysis, columns: Size, rows: Int) {
  picture_rows = rows - caption_rows(app, analysis, columns)
  grid = grid_for(app, columns, picture_rows)
  grid.wavelengths(app)
  grid.numbers("Light in", band => app.book.bands[band].light)

  count = app.stack().layers.size
  room = (picture_rows - grid.beam_rows) / (1 + grid.beam_rows)
  (first, end) = paint.window(count, app.cursor.layer, room)
  above = if first > 0 { "   ↑ {first} more above" } else { "" }
  grid.beams(app, above, band => analysis.paths[band][first].incoming)
  for at in first..end {
    grid.slab(app, analysis, at)
    below = match app.stack().joints.get(at) {
      some(_) if at == end - 1 => "   ↓ {count - end} more below"
      some(joint) => "   {joint.title}"
      none => ""
    }

    grid.beams(app, below, band => analysis.paths[band][at].transmitted)
  }

  grid.numbers("Passed through", band => analysis.escaped(band))
  ui.text(followed_band(app, analysis), style: muted)
}
