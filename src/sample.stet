// The workbook that a student starts from. The light is close to sunlight at the ground (AM1.5G),
// and the coefficients and voltages are rough figures for teaching.
import ./optics { Thickness }
import ./stack { Layer, Stack }
import ./workbook { Band, Material, Workbook }

const sunlight: List<Band> = [
  Band { wavelength: 350, light: 1400 },
  Band { wavelength: 450, light: 5100 },
  Band { wavelength: 550, light: 6700 },
  Band { wavelength: 650, light: 7300 },
  Band { wavelength: 750, light: 6800 },
  Band { wavelength: 850, light: 6400 },
  Band { wavelength: 950, light: 4400 },
  Band { wavelength: 1050, light: 5400 },
  Band { wavelength: 1450, light: 16_000 },
]

const materials: List<Material> = [
  Material {
    name: "Perovskite",
    absorption: [400_000, 200_000, 80_000, 35_000, 15_000, 0, 0, 0, 0],
    voltage: 1,
  },
  Material {
    name: "Silicon",
    absorption: [1_000_000, 25_000, 6400, 2800, 1300, 540, 160, 16, 0],
    voltage: 0.62,
  },
  Material {
    name: "GaInP",
    absorption: [700_000, 170_000, 60_000, 15_000, 0, 0, 0, 0, 0],
    voltage: 1.3,
  },
  Material {
    name: "GaAs",
    absorption: [700_000, 250_000, 70_000, 35_000, 17_000, 7000, 0, 0, 0],
    voltage: 0.95,
  },
  Material {
    name: "Germanium",
    absorption: [950_000, 620_000, 500_000, 130_000, 60_000, 40_000, 25_000, 16_000, 5000],
    voltage: 0.22,
  },
]

fn layer(name: Str, thickness: Thickness) -> Layer {
  material = materials.find_where(each => each.name == name) else panic("it's listed above")
  Layer { material, thickness }
}

pub fn book() -> Workbook {
  (perovskite, silicon) = (layer("Perovskite", 600), layer("Silicon", 180_000))
  Workbook.new(sunlight, materials, [
    Stack.new("Series tandem", perovskite, [(:series, silicon)]),
    Stack.new("Separate tandem", perovskite, [(:separate, silicon)]),
    Stack.new("Triple junction", layer("GaInP", 900), [
      (:series, layer("GaAs", 1000)),
      (:series, layer("Germanium", 150_000)),
    ]),
  ])
}
