// Fits a correction. Each patch shows that to get the color that it printed as, the printer has to
// be sent the color that it was sent, so the cubics are fitted from the first to the second.
import math
import ./chart { Kind }
import ./color { Lab, Rgb, map_channels, white }
import ./correction { Correction, Cubic, fraction_bits, term_count, term_powers }
import ./gamut { Gamut }
import ./least_squares { Problem }
import ./measurements { Measured }

// A patch as the fit sees it. Everything is a difference from white, so that the fit passes through
// white exactly.
data Example { wanted: [F64; 3], terms: [F64; term_count], sent: [F64; 3], kind: Kind, weight: F64 }

type Coefficients = [F64; term_count]

// No patch prints in the corners of sRGB that are out of the printer's reach, and there a cubic is
// free to swing back into the printable range, which would hide those colors from the marking. So
// a grid of anchors over all of sRGB holds it near the best straight-line correction.
const anchors: List<Rgb> = grid_of([0, 64, 128, 191, 255])

// The anchors' weight in each round of fitting. The first rounds are too stiff to bend toward a
// mistyped reading, so it stands out and loses its weight before the cubics are let go.
const anchor_weights: [F64] = [1.0, 0.1, 0.01, 0.001, 0.001, 0.001]

// The anchors are light, so as not to cost accuracy, and a cubic can still swing back between them.
// So the fit is then tried on a finer grid, at the colors that are this many ΔE outside the gamut.
const probes: List<Rgb> = grid_of(List.filled_by(13, step => u8(255 * step / 12)))
const gamut_margin = 4.0

// Such a color has to need this many levels past no ink or full ink, so that the colors between
// the probes are marked too. Each round pulls those that don't toward twice that.
const clearance = 15.0
const pull_weight = 0.02
const max_pull_rounds = 10

// An example that's this many levels from one round's fit has a quarter of its weight in the next.
// Grays and skin are fitted closely, and weigh enough to bend the fit, so they get less room.
table doubtful_miss(kind: Kind) -> F64 {
  :gray or :skin => 11.0
  :other         => 25.0
}

// In ΔE, a good reading is seldom 10 away from the fit.
const max_good_error = 15.0

// Returns none if no correction fits, as when the patches all read alike.
pub fn fit(measured: [Measured]) -> Correction? {
  fit_examples(examples_of(measured), Gamut.around(measured.map(each => each.printed)))
}

fn examples_of(measured: [Measured]) -> List<Example> {
  measured.filter(each => is_in_srgb(each.printed)).map(each => Example {
    wanted: from_white(each.printed.to_rgb()),
    terms: terms_from_white(each.printed.to_rgb()),
    sent: from_white(each.patch.sent),
    kind: each.patch.kind,
    weight: F64(each.patch.kind.weight),
  })
}

fn fit_examples(examples: [Example], gamut: Gamut) -> Correction? {
  var problems = [Problem.new<term_count>(); 3], trusted = copy examples
  for anchor_weight in anchor_weights {
    for channel in 0..3 {
      problems[channel] = try problem_for(trusted, channel, anchor_weight)
    }

    cubics = try solve_each(problems)
    trusted = examples.map(each => Example { ..each, weight: each.weight * trust(each, cubics) })
  }

  [red, green, blue] = try solve_within(gamut, problems)
  Correction {
    cubics: [try to_fixed_point(red), try to_fixed_point(green), try to_fixed_point(blue)],
  }
}

// Returns true if this patch looks mismeasured or mistyped.
pub fn should_name(measured: Measured, correction: Correction) -> Bool {
  // Only strong colors have a reason to print outside sRGB.
  if not is_in_srgb(measured.printed) { return measured.patch.kind != :other }
  error_of(measured, wanted => correction.apply(wanted)) > max_good_error
}

// A patch shows the right color to send for the color that it printed as. This is how far `choose`
// is from that, which takes no second print and no model of the printer.
pub fn error_of(measured: Measured, choose: fn(Rgb) -> Rgb) -> F64 {
  Lab.of(choose(measured.printed.to_rgb())).distance(Lab.of(measured.patch.sent))
}

// Some inks go beyond sRGB. No picture asks for those colors, so their patches teach nothing.
fn is_in_srgb(printed: Lab) -> Bool { Lab.of(printed.to_rgb()).distance(printed) <= 2.0 }

fn problem_for(examples: [Example], channel: Int, anchor_weight: F64) -> Problem<term_count>? {
  var line = Problem.new<3>(), cubic = Problem.new<term_count>()
  for example in examples {
    line.add(example.wanted, example.sent[channel], example.weight)
    cubic.add(example.terms, example.sent[channel], example.weight)
  }

  slopes = try line.solve()
  for anchor in anchors {
    cubic.add(terms_from_white(anchor), math.dot(slopes, from_white(anchor)), anchor_weight)
  }

  cubic
}

fn solve_each(problems: [Problem<term_count>; 3]) -> [Coefficients; 3]? {
  [try problems[0].solve(), try problems[1].solve(), try problems[2].solve()]
}

// Returns cubics that don't take the colors outside the gamut for printable.
fn solve_within(gamut: Gamut, take problems: [Problem<term_count>; 3]) -> [Coefficients; 3]? {
  outside =
    probes.filter(color => gamut.excludes(Lab.of(color), gamut_margin)).map(terms_from_white)

  var cubics = try solve_each(problems)
  for _ in 0..max_pull_rounds {
    var is_clear = true
    for terms in outside {
      // The channel that's furthest from half ink takes the least bending. The cubics count from
      // white, so half ink is -127.5.
      offsets = map_channels(cubics, cubic => math.dot(cubic, terms) + 127.5)
      channel = offsets.find_max_by(offset => offset.abs()) else panic("there are three")
      if offsets[channel].abs() > 127.5 + clearance { continue }

      is_clear = false
      target = if offsets[channel] > 0.0 { 2.0 * clearance } else { -255.0 - 2.0 * clearance }
      problems[channel].add(terms, target, pull_weight)
    }

    if is_clear { break }
    cubics = try solve_each(problems)
  }

  cubics
}

// Returns the share of its weight that an example keeps, by Geman and McClure's rule.
fn trust(example: Example, cubics: [Coefficients; 3]) -> F64 {
  var squared_miss = 0.0
  for channel, cubic in cubics {
    squared_miss += (math.dot(cubic, example.terms) - example.sent[channel]).powi(2)
  }

  (1.0 + squared_miss / doubtful_miss(example.kind).powi(2)).powi(-2)
}

fn grid_of(levels: [u8]) -> List<Rgb> {
  var grid = List<Rgb>()
  for red in levels {
    for green in levels {
      for blue in levels { grid.push([red, green, blue]) }
    }
  }

  grid
}

fn from_white(color: Rgb) -> [F64; 3] { map_channels(color, level => F64(level) - 255.0) }

fn terms_from_white(color: Rgb) -> [F64; term_count] {
  var terms = [0.0; term_count]
  for at, powers in term_powers { terms[at] = term(color, powers) - term(white, powers) }
  terms
}

fn term(color: Rgb, powers: [Int; 3]) -> F64 {
  [red, green, blue] = map_channels(color, level => (F64(level) - 128.0) / 128.0)
  red.powi(powers[0]) * green.powi(powers[1]) * blue.powi(powers[2])
}

fn to_fixed_point(coefficients: Coefficients) -> Cubic? {
  var fixed = [i16(0); term_count]
  for at, coefficient in coefficients {
    fixed[at] = try i16.of(try coefficient.ldexp(fraction_bits).round().to_int())
  }

  Cubic.of(fixed)
}
