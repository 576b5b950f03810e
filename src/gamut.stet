// The colors that a printer can make lie, near enough, inside the convex hull of its chart's
// readings. That says which colors are out of reach without asking any correction.
import math
import ./color { Lab }

// The hull, as far as it's seen from 124 directions.
pub type Gamut { sides: List<Side> }

// No reading lies further than `limit` along `outward`, whose length is 1.
data Side { outward: [F64; 3], limit: F64 }

pub fn Gamut.around(readings: [Lab]) -> Gamut {
  var sides = List<Side>()
  for lightness in -2..=2 {
    for a in -2..=2 {
      for b in -2..=2 {
        length = F64(lightness * lightness + a * a + b * b).sqrt()
        if length == 0.0 { continue }

        outward = [F64(lightness) / length, F64(a) / length, F64(b) / length]
        var limit = -F64.infinity()
        for reading in readings { limit = max(limit, along(outward, reading)) }
        sides.push(Side { outward, limit })
      }
    }
  }

  Gamut { sides }
}

// If this is true, the color is more than `margin` ΔE from every mix of the readings.
pub fn Gamut.excludes(self, color: Lab, margin: F64) -> Bool {
  @sides.any(side => along(side.outward, color) > side.limit + margin)
}

fn along(direction: [F64; 3], color: Lab) -> F64 {
  math.dot(direction, [color.lightness, color.a, color.b])
}
