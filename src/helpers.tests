// Builds stacks and workbooks of the sample's materials.
import ./optics { Thickness }
import ./sample
import ./stack { Joint, Layer, Stack }
import ./workbook { Workbook }

pub type SampleMaterial = Int where 0 <= it < 5
pub data DrawnLayer { joint: Joint, material: SampleMaterial, thickness: Thickness }
pub type DrawnLayers = List<DrawnLayer> where 1 <= it.size <= 6

pub fn stack_of(drawn: DrawnLayers) -> Stack {
  joined =
    drawn.map(each => (each.joint, Layer { material: each.material, thickness: each.thickness }))
  Stack.new("Drawn", joined[0].1, joined[1..])
}

pub fn lit_by(light: u8) -> Frozen<Workbook> {
  var book = sample.book()
  book.set_light(0, light)
  Frozen.of(book)
}
