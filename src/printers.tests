// Simulated printers. They mix inks physically (the Yule-Nielsen form of Neugebauer's model), and
// share no formula with the correction, so a test can print a color on one and see how it looks.
import random
import ./chart { patches }
import ./color { Lab, Rgb, map_channels }
import ./correction { Correction }
import ./measurements { Measured }

// Each column is how much that ink's dots spread on the batch of paper.
pub table Printer | cyan_gain: F64 | magenta_gain: F64 | yellow_gain: F64 {
  glossy          | 0.0            | 0.1               | -0.05
  absorbent       | 0.4            | 0.55              | 0.45
  greenish        | 0.25           | -0.15             | 0.3
}

// Any batch of paper, by how much the dots of cyan, magenta and yellow spread on it.
pub data Paper { gains: [F64; 3] }

// In tenths. The three printers' gains run from -0.15 to 0.55.
pub type Gain = Int where -3 <= it <= 7

pub fn Paper.of(gains: [Gain; 3]) -> Paper {
  Paper { gains: map_channels(gains, gain => F64(gain) / 10.0) }
}

pub fn Printer.paper(self) -> Paper { Paper { gains: [@cyan_gain, @magenta_gain, @yellow_gain] } }

pub fn Printer.print(self, sent: Rgb) -> Lab { @paper().print(sent) }

pub fn Printer.measure(self, seed: u16 = 0) -> List<Measured> { @paper().measure(seed) }

// The paper, and each mix of solid inks. Cyan is bit 0, magenta bit 1 and yellow bit 2.
const solids: [(F64, F64, F64); 8] = [
  (100.0, 0.0, 0.0),
  (60.0, -35.0, -48.0),
  (52.0, 76.0, -8.0),
  (26.0, 25.0, -52.0),
  (93.0, -4.0, 92.0),
  (54.0, -65.0, 32.0),
  (50.0, 70.0, 50.0),
  (10.0, 1.0, -2.0),
]

pub fn Paper.print(self, sent: Rgb) -> Lab {
  var x = 0.0, y = 0.0, z = 0.0
  for inks, (lightness, a, b) in solids {
    var area = 1.0
    for channel, level in sent {
      dots = 1.0 - F64(level) / 255.0
      covered = dots + @gains[channel] * dots * (1.0 - dots)
      area *= if ((inks >> channel) & 1) == 1 { covered } else { 1.0 - covered }
    }

    // These are the cube roots of X, Y and Z, and what mixes by area is their square roots.
    root = (lightness + 16.0) / 116.0
    x += area * (root + a / 500.0).pow(1.5)
    y += area * root.pow(1.5)
    z += area * (root - b / 200.0).pow(1.5)
  }

  (x, y, z) = (x.pow(2.0 / 3.0), y.pow(2.0 / 3.0), z.pow(2.0 / 3.0))
  Lab { lightness: 116.0 * y - 16.0, a: 500.0 * (x - y), b: 200.0 * (y - z) }
}

// Prints the chart, and reads it with a colorimeter that's off by up to 0.4 on each axis.
pub fn Paper.measure(self, seed: u16 = 0) -> List<Measured> {
  var rng = random.new(seed), measured = List<Measured>()
  for patch in patches {
    exact = @print(patch.sent)
    printed = Lab {
      lightness: exact.lightness + 0.8 * rng.float() - 0.4,
      a: exact.a + 0.8 * rng.float() - 0.4,
      b: exact.b + 0.8 * rng.float() - 0.4,
    }

    measured.push(Measured { patch, printed })
  }

  measured
}

// Prints the chart with `print`, and reads it without any noise.
pub fn exact_sheet(print: fn(Rgb) -> Lab) -> List<Measured> {
  patches.map(patch => Measured { patch, printed: print(patch.sent) })
}

// The readings of a printer that needs no correction.
pub fn perfect_sheet() -> List<Measured> { exact_sheet(sent => Lab.of(sent)) }

// Returns how far the nearest color that the printer can make is from `wanted`, by a search that
// takes ever smaller steps.
pub fn Paper.shortfall(self, wanted: Rgb) -> F64 {
  target = Lab.of(wanted)
  var best = wanted, error = @print(wanted).distance(target), step = 32
  while step > 0 {
    from = best
    for direction in 0..27 {
      var next = from
      for channel, turn in [direction % 3, direction / 3 % 3, direction / 9] {
        next[channel] = u8((Int(from[channel]) + (turn - 1) * step).clamp(0, 255))
      }

      next_error = @print(next).distance(target)
      if next_error < error { (best, error) = (next, next_error) }
    }

    if best == from { step /= 2 }
  }

  error
}

// A printer with perfect inks, but for a cast in one channel, whose driver clips strong colors.
pub data Clipper { channel: Int, gamma: F64, max_chroma: F64 }

pub fn Clipper.print(self, sent: Rgb) -> Lab {
  var cast = sent
  level = 255.0 * (F64(sent[@channel]) / 255.0).pow(@gamma)
  cast[@channel] = u8(level.round().to_int_clamped(0, 255))

  color = Lab.of(cast)
  share = @max_chroma / max(color.a.hypot(color.b), @max_chroma)
  Lab { ..color, a: share * color.a, b: share * color.b }
}

// Returns how far `wanted` prints from itself with this correction, in ΔE.
pub fn error_in_print(printer: Printer, correction: Correction, wanted: Rgb) -> F64 {
  printer.print(correction.apply(wanted)).distance(Lab.of(wanted))
}

// Expects a mark on each color that's at least `limit` ΔE out of reach.
pub fn expect_marks_from(limit: F64, paper: Paper, correction: Correction) {
  // Nearly all of these colors lie between the anchors, and between the probes.
  for at in 0..18 * 18 * 18 {
    wanted: Rgb = [u8(at % 18 * 15), u8(at / 18 % 18 * 15), u8(at / 18 / 18 * 15)]
    expect not correction.can_reach(wanted)
      or paper.print(correction.apply(wanted)).distance(Lab.of(wanted)) < limit
      or paper.shortfall(wanted) < limit
  }
}
