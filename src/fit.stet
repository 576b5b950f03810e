// Fits a correction. Each patch shows that to get the color that it printed as, the printer has to
// be sent the color that it was sent, so the cubics are fitted from the first to the second.
import arrays
import ./color { Lab, Rgb, white }
import ./correction { Correction, Cubic, fraction_bits, term_count, term_powers }
import ./least_squares { Problem }
import ./measurements { Measured }

data Example { wanted: Rgb, sent: Rgb, weight: F64 }

// No patch prints in the corners of sRGB that are out of the printer's reach, and there a cubic is
// free to swing back into the printable range, which would hide those colors from the marking. So
// a grid of faint anchors over all of sRGB holds it near the best straight-line correction.
const anchor_levels: [u8] = [0, 64, 128, 191, 255]
const anchor_weight = 0.001

// Returns none if no correction fits, as when the patches all read alike.
pub fn fit(measured: [Measured]) -> Correction? {
  examples = measured.filter(each => is_in_srgb(each.printed)).map(each => Example {
    wanted: each.printed.to_rgb(),
    sent: each.patch.sent,
    weight: F64(each.patch.kind.weight),
  })

  Correction {
    cubics: [try fit_cubic(examples, 0), try fit_cubic(examples, 1), try fit_cubic(examples, 2)],
  }
}

// Some inks go beyond sRGB. No picture asks for those colors, so their patches teach nothing.
pub fn is_in_srgb(printed: Lab) -> Bool { Lab.of(printed.to_rgb()).distance(printed) <= 2.0 }

// Both fits work in differences from white, so that they pass through white exactly.
fn fit_cubic(examples: [Example], channel: Int) -> Cubic? {
  var line = Problem.new<3>(), cubic = Problem.new<term_count>()
  for example in examples {
    target = from_white(example.sent)[channel]
    line.add(from_white(example.wanted), target, example.weight)
    cubic.add(terms_from_white(example.wanted), target, example.weight)
  }

  slopes = try line.solve()
  for anchor in anchors() {
    [red, green, blue] = from_white(anchor)
    on_line = slopes[0] * red + slopes[1] * green + slopes[2] * blue
    cubic.add(terms_from_white(anchor), on_line, anchor_weight)
  }

  to_fixed_point(try cubic.solve())
}

fn anchors() -> List<Rgb> {
  var grid = List<Rgb>()
  for red in anchor_levels {
    for green in anchor_levels {
      for blue in anchor_levels { grid.push([red, green, blue]) }
    }
  }

  grid
}

fn from_white(color: Rgb) -> [F64; 3] { arrays.map(color, level => F64(level) - 255.0) }

fn terms_from_white(color: Rgb) -> [F64; term_count] {
  arrays.map(term_powers, powers => term(color, powers) - term(white, powers))
}

fn term(color: Rgb, powers: [Int; 3]) -> F64 {
  [red, green, blue] = arrays.map(color, level => (F64(level) - 128.0) / 128.0)
  red.powi(powers[0]) * green.powi(powers[1]) * blue.powi(powers[2])
}

fn to_fixed_point(coefficients: [F64; term_count]) -> Cubic? {
  var fixed = [i16(0); term_count]
  for at, coefficient in coefficients {
    fixed[at] = try i16.of(try coefficient.ldexp(fraction_bits).round().to_int())
  }

  Cubic.of(fixed)
}
