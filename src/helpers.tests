// Builds stacks and workbooks for tests, mostly of the sample's materials.
import ./optics { Absorption, Thickness }
import ./sample
import ./stack { Joint, Layer, Stack }
import ./workbook { Band, Material, Voltage, Workbook }

pub type SampleMaterial = Int where 0 <= it < 5
pub data DrawnLayer { joint: Joint, material: SampleMaterial, thickness: Thickness }
pub type DrawnLayers = List<DrawnLayer> where 1 <= it.size <= 6

pub fn stack_of(drawn: DrawnLayers) -> Stack {
  joined =
    drawn.map(each => (each.joint, Layer { material: each.material, thickness: each.thickness }))
  Stack.new("Drawn", joined[0].1, joined[1..])
}

pub fn lit_by(light: u8) -> Frozen<Workbook> {
  var book = sample.book()
  book.set_light(0, light)
  Frozen.of(book)
}

// One stack of one layer, which absorbs all of these bands.
pub fn absorber(bands: [Band], voltage: Voltage) -> Workbook {
  black = Material {
    name: "Black",
    absorption: List<Absorption>.filled(bands.size, 10_000_000),
    voltage,
  }

  Workbook.new(bands, [black], [Stack.new("Absorber", Layer { material: 0, thickness: 1000 })])
}
