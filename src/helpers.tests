// Builds stacks and workbooks for tests, mostly of the sample's materials.
import ./optics { Absorption, Light, Thickness }
import ./sample
import ./stack { Joint, Layer, Stack }
import ./workbook { Band, Material, Voltage, Wavelength, Workbook }

pub type SampleMaterial = Int where 0 <= it < 5
pub data DrawnLayer { joint: Joint, material: SampleMaterial, thickness: Thickness }
pub type DrawnLayers = List<DrawnLayer> where 1 <= it.size <= 6

// There has to be a layer. The top one's joint isn't used.
pub fn stack_of(drawn: [DrawnLayer]) -> Stack {
  joined =
    drawn.map(each => (each.joint, Layer { material: each.material, thickness: each.thickness }))
  Stack.new("Drawn", joined[0].1, joined[1..])
}

// The sample's light and materials, with this as the only stack.
pub fn sample_with(stack: Stack) -> Workbook {
  Workbook.new(sample.book().bands, sample.book().materials, [stack])
}

pub fn lit_by(light: u8) -> Frozen<Workbook> {
  var book = sample.book()
  book.set_light(0, light)
  Frozen.of(book)
}

// Bands that are 1 nm apart, each with the same light.
pub fn even_bands(count: Size, light: Light, shortest: Wavelength = 1) -> List<Band> {
  List.filled_by(count, at => Band { wavelength: shortest + at, light })
}

// One stack and one material, Film, which has the same coefficient in every band.
pub fn one_material(
  bands: [Band],
  absorption: Absorption,
  stack: Stack,
  voltage: Voltage? = none,
) -> Workbook {
  coefficients = List<Absorption>.filled(bands.size, absorption)
  Workbook.new(bands, [Material { name: "Film", absorption: coefficients, voltage }], [stack])
}

// One stack of one layer, which absorbs all of these bands.
pub fn absorber(bands: [Band], voltage: Voltage) -> Workbook {
  stack = Stack.new("Absorber", Layer { material: 0, thickness: 1000 })
  one_material(bands, 10_000_000, stack, voltage)
}

// The sample, as it was saved before there were voltages.
pub const old_workbook = """
  \{"bands":[
    \{"wavelength":350,"light":1400},\{"wavelength":450,"light":5100},
    \{"wavelength":550,"light":6700},\{"wavelength":650,"light":7300},
    \{"wavelength":750,"light":6800},\{"wavelength":850,"light":6400},
    \{"wavelength":950,"light":4400},\{"wavelength":1050,"light":5400},
    \{"wavelength":1450,"light":16000}
  ],"materials":[
    \{"name":"Perovskite","absorption":[400000,200000,80000,35000,15000,0,0,0,0]},
    \{"name":"Silicon","absorption":[1000000,25000,6400,2800,1300,540,160,16,0]},
    \{"name":"GaInP","absorption":[700000,170000,60000,15000,0,0,0,0,0]},
    \{"name":"GaAs","absorption":[700000,250000,70000,35000,17000,7000,0,0,0]},
    \{"name":"Germanium","absorption":[950000,620000,500000,130000,60000,40000,25000,16000,5000]}
  ],"stacks":[
    \{"name":"Series tandem","layers":[
      \{"material":0,"thickness":600},
      \{"material":1,"thickness":180000}
    ],"joints":["series"]},
    \{"name":"Separate tandem","layers":[
      \{"material":0,"thickness":600},
      \{"material":1,"thickness":180000}
    ],"joints":["separate"]},
    \{"name":"Triple junction","layers":[
      \{"material":2,"thickness":900},
      \{"material":3,"thickness":1000},
      \{"material":4,"thickness":150000}
    ],"joints":["series","series"]}
  ]}
  """
