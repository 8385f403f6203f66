// How one band of light fades on its way down. Nothing is reflected, so light meets each layer
// once.

// Whole units of light. One unit gives 1 µA/cm² when it's absorbed, so sunlight is some 60,000.
pub type Light = Int where 0 <= it <= 1_000_000_000

// An absorption coefficient, per centimeter.
pub type PerCm = Decimal(3)
pub type Absorption = PerCm where 0 <= it <= 10_000_000

// In nanometers.
pub const thinnest = 1
pub const thickest = 10_000_000
pub type Thickness = Int where thinnest <= it <= thickest

// The share of a band that a layer lets through, out of `transparent`. A step is a billionth of a
// unit of the brightest band, so light is in effect rounded just once, by `let_through`.
const transparent = 1_000_000_000_000_000_000
pub type Transmittance = Int where 0 <= it <= transparent

// What became of the light that reached one layer.
pub data Passage { incoming: Light, absorbed: Light, transmitted: Light }

// The share of a band that a layer lets through, from 0 to 1.
pub fn beer_lambert(absorption: Absorption, thickness: Thickness) -> F64 {
  per_cm = F64(absorption.units) / 1e3
  centimeters = F64(thickness) / 1e7
  (-per_cm * centimeters).exp()
}

// The same as a whole number, so that the light that's counted is never a float.
pub fn transmittance(absorption: Absorption, thickness: Thickness) -> Transmittance {
  share = beer_lambert(absorption, thickness)
  (share * F64(transparent)).round().to_int(0, transparent) else panic("a share is from 0 to 1")
}

// The same, for claims. The prover knows too little of `exp` to rule out the panic above, so the
// `else` makes this defined for every layer.
pub spec fn share_through(absorption: Absorption, thickness: Thickness) -> Transmittance {
  opaque

  if transmittance(absorption, thickness) returns _ {
    transmittance(absorption, thickness)
  } else {
    0
  }
}

// The proofs about the best thickness take this for granted, and optics.tests tries it.
pub spec fn thicker_is_never_clearer() -> Bool {
  every absorption: Absorption {
    every thin: Thickness {
      every thick: Thickness {
        if thin <= thick {
          share_through(absorption, thick) <= share_through(absorption, thin)
        }
      }
    }
  }
}

// What gets through is rounded to the nearest unit, and the layer absorbs the rest.
fn let_through(incoming: Light, share: Transmittance) -> Light {
  claim result <= incoming
  claim -transparent < 2 * (result * transparent - incoming * share) <= transparent

  Int((i128(incoming) * share + transparent / 2) / transparent)
}

// Each layer receives just what the one above let through, and absorbs or transmits all of it.
pub spec fn is_conserved(light: Int, path: [Passage]) -> Bool {
  (every at in 0..path.size {
    path[at].incoming == (if at == 0 { light } else { path[at - 1].transmitted })
      and path[at].absorbed + path[at].transmitted == path[at].incoming
  }) and path.sum(passage => passage.absorbed) + (path.last()?.transmitted else light) == light
}

// The light that's left below the first `depth` layers.
pub spec fn left_at(light: Light, shares: [Transmittance], depth: Int) -> Light {
  if not 0 < depth <= shares.size { return light }
  let_through(left_at(light, shares, depth - 1), shares[depth - 1])
}

// Follows a band down through layers that let these shares through, from the top.
pub fn follow(light: Light, shares: [Transmittance]) -> List<Passage> {
  claim result.size == shares.size
  claim is_conserved(light, result)
  claim every at in 0..shares.size {
    result[at].absorbed == left_at(light, shares, at) - left_at(light, shares, at + 1)
  }

  claim every at in 0..shares.size { result[at].transmitted == left_at(light, shares, at + 1) }

  var path = List<Passage>(), incoming = light
  for depth, share in shares {
    invariant incoming == (path.last()?.transmitted else light)
    invariant incoming == left_at(light, shares, depth)

    transmitted = let_through(incoming, share)
    path.push(Passage { incoming, absorbed: incoming - transmitted, transmitted })
    incoming = transmitted
  }

  path
}

// What a layer absorbs depends only on itself and the layers above it.
pub proof fn lower_shares_are_ignored(
  light: Light,
  a: [Transmittance],
  b: [Transmittance],
  layer: Size,
) {
  require layer < a.size and layer < b.size
  require every at in 0..=layer { a[at] == b[at] }

  claim follow(light, a)[layer].absorbed == follow(light, b)[layer].absorbed
}

// The shares are the same, but for one that's no greater in `darker`.
pub spec fn is_darker(shares: [Transmittance], darker: [Transmittance], layer: Int) -> Bool {
  darker.size == shares.size and every at, share in shares {
    if at == layer { darker[at] <= share } else { darker[at] == share }
  }
}

// However the light is rounded, no more of it gets past a darker layer, and no other layer gains.
pub proof fn darker_layer_dims_the_rest(
  light: Light,
  shares: [Transmittance],
  darker: [Transmittance],
  layer: Int,
  depth: Int,
) {
  require is_darker(shares, darker, layer) and 0 <= depth <= shares.size
  decreases depth

  claim left_at(light, darker, depth) <= left_at(light, shares, depth)
  claim if depth <= layer {
    left_at(light, darker, depth) == left_at(light, shares, depth)
  }

  claim if depth != layer and depth < shares.size {
    left_at(light, darker, depth) - left_at(light, darker, depth + 1)
      <= left_at(light, shares, depth) - left_at(light, shares, depth + 1)
  }

  if depth > 0 {
    darker_layer_dims_the_rest(light, shares, darker, layer, depth - 1)
  }
}
