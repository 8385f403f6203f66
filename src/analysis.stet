// Shines the spectrum on a stack: where each band ends up, and the currents that follow.
import ./circuit { Circuit }
import ./optics { Light, Passage, Transmittance }
import ./stack { Layer, Stack }
import ./workbook { Workbook }

// `paths[band][layer]` is what became of a band in a layer.
pub data Analysis { paths: List<List<Passage>>, circuit: Circuit }

// The share of a band that each layer lets through.
pub spec fn shares_of(book: Workbook, layers: [Layer], band: Int) -> [Transmittance] {
  layers.map(
    layer => optics.share_through(
      book.materials.get(layer.material)?.absorption.get(band) else 0,
      layer.thickness,
    )
  )
}

// What's left of one band below the first `depth` layers.
pub spec fn left_of_band(book: Workbook, layers: [Layer], band: Int, depth: Int) -> Int {
  optics.left_at(book.bands.get(band)?.light else 0, shares_of(book, layers, band), depth)
}

// What the layer at `depth` absorbs of one band.
pub spec fn absorbs(book: Workbook, layers: [Layer], band: Int, depth: Int) -> Int {
  (light, through) = (book.bands.get(band)?.light else 0, shares_of(book, layers, band))
  optics.left_at(light, through, depth) - optics.left_at(light, through, depth + 1)
}

// What each layer absorbs of all the bands.
pub spec fn totals(book: Workbook, layers: [Layer]) -> [Int] {
  range_list(0, layers.size)
    .map(depth => range_list(0, book.bands.size).sum(band => absorbs(book, layers, band, depth)))
}

fn shares(book: Workbook, layers: [Layer], band: Size) -> List<Transmittance> {
  claim result == shares_of(book, layers, band)

  layers.map(
    layer => optics.transmittance(book.materials[layer.material].absorption[band], layer.thickness)
  )
}

fn follow_bands(book: Workbook, layers: [Layer]) -> List<List<Passage>> {
  claim every band, path in result {
    every depth, passage in path { passage.absorbed == absorbs(book, layers, band, depth) }
  }

  claim every band, path in result {
    every depth, passage in path {
      passage.transmitted == left_of_band(book, layers, band, depth + 1)
    }
  }

  List.filled_by(
    book.bands.size,
    band => optics.follow(book.bands[band].light, shares(book, layers, band)),
  )
}

// This is what becomes of the workbook's light in this stack.
pub spec fn Analysis.is_of(self, book: Workbook, stack: Stack) -> Bool {
  @circuit.follows(totals(book, stack.layers), stack.joints)
    and @paths.size == book.bands.size
    and every band, path in @paths {
      path.size == stack.layers.size and every depth, passage in path {
        passage.incoming == left_of_band(book, stack.layers, band, depth)
          and passage.transmitted == left_of_band(book, stack.layers, band, depth + 1)
      }
    }
}

pub fn analyze(book: Workbook, stack: Stack) -> Analysis {
  // No light appears or vanishes, in any band or layer.
  claim result.paths.size == book.bands.size
  claim every band, path in result.paths {
    path.size == stack.layers.size and optics.is_conserved(book.bands[band].light, path)
  }

  // A cell could give one unit of current for each unit of light that its layers absorb.
  claim every cell in result.circuit.cells {
    cell.current == range_list(cell.layers.first, cell.layers.end)
      .sum(layer => result.paths.sum(path => path.get(layer)?.absorbed else 0))
  }

  // The light is followed through this stack's layers, and the circuit has all of those, wired by
  // this stack's joints.
  claim every band, path in result.paths {
    every depth, passage in path { passage.absorbed == absorbs(book, stack.layers, band, depth) }
  }

  claim result.circuit.follows(totals(book, stack.layers), stack.joints)
  claim result.is_of(book, stack)

  paths = follow_bands(book, stack.layers)
  absorbed = List.filled_by(stack.layers.size, layer => paths.sum(path => path[layer].absorbed))
  prove absorbed == totals(book, stack.layers)
  Analysis { paths, circuit: Circuit.new(absorbed, stack.joints) }
}

// If two stacks are alike down to a layer, it absorbs the same in both, whatever lies below it and
// however they're wired.
pub proof fn lower_layers_are_ignored(book: Workbook, a: Stack, b: Stack, layer: Size, band: Size) {
  require layer < a.layers.size and layer < b.layers.size and band < book.bands.size
  require every at in 0..=layer { a.layers[at] == b.layers[at] }

  claim if analyze(book, a) returns first {
    if analyze(book, b) returns second {
      first.paths[band][layer].absorbed == second.paths[band][layer].absorbed
    }
  }

  optics.lower_shares_are_ignored(
    book.bands[band].light,
    shares(book, a.layers, band),
    shares(book, b.layers, band),
    layer,
  )
}

// In these two workbooks, the stack at `stack` has the same top `depth` layers, of the same
// materials and under the same light.
pub spec fn is_alike_above(before: Workbook, after: Workbook, stack: Int, depth: Int) -> Bool {
  after.bands == before.bands
    and after.materials == before.materials
    and 0 <= stack < before.stacks.size
    and stack < after.stacks.size
    and every at in 0..depth {
      after.stacks[stack].layers.get(at) == before.stacks[stack].layers.get(at)
    }
}

// An edit that leaves the layers above it alike never alters what one of them absorbs.
pub proof fn lower_edits_are_ignored(
  before: Workbook,
  after: Workbook,
  stack: Size,
  depth: Size,
  upper: Size,
  band: Size,
) {
  require is_alike_above(before, after, stack, depth)
  require upper < depth and upper < before.stacks[stack].layers.size and band < before.bands.size

  claim if analyze(before, before.stacks[stack]) returns was {
    if analyze(after, after.stacks[stack]) returns now {
      now.paths[band][upper].absorbed == was.paths[band][upper].absorbed
    }
  }

  optics.lower_shares_are_ignored(
    before.bands[band].light,
    shares(before, before.stacks[stack].layers, band),
    shares(after, after.stacks[stack].layers, band),
    upper,
  )
}

// These two workbooks are the same, but for their materials' voltages.
pub spec fn differ_only_in_voltages(before: Workbook, after: Workbook) -> Bool {
  after.bands == before.bands
    and after.stacks == before.stacks
    and after.materials.size == before.materials.size
    and every at, material in before.materials {
      after.materials[at].name == material.name
        and after.materials[at].absorption == material.absorption
    }
}

// A voltage never alters what a layer absorbs. Every current follows from those totals.
pub proof fn voltages_are_ignored(before: Workbook, after: Workbook, layers: [Layer]) {
  require differ_only_in_voltages(before, after)

  claim every band in 0..before.bands.size {
    every depth in 0..layers.size {
      absorbs(after, layers, band, depth) == absorbs(before, layers, band, depth)
    }
  }

  claim totals(after, layers) == totals(before, layers)
}

// What's left of a band below the last layer.
pub fn Analysis.escaped(self, band: Size) -> Light {
  @paths[band].last()?.transmitted else panic("a stack has a layer")
}

// Where all the light ends up.
pub data Budget { used: Int, held_back: Int, passed_through: Int }

pub fn Budget.total(self) -> Int { @used + @held_back + @passed_through }

pub fn Analysis.budget(self) -> Budget {
  Budget {
    used: @circuit.light_used(),
    held_back: @circuit.light_held_back(),
    passed_through: List.filled_by(@paths.size, band => @escaped(band)).sum(),
  }
}
