// A color correction, and what it does to one pixel in plain fixed-point arithmetic. This is the
// definition that the SIMD code has to match, and the one that a new correction is scored with.
must not panic

import ./color { Rgb, white }

pub const term_count = 19

// The powers of red, green and blue in each term of a cubic. There's no constant term, because the
// constant is whatever keeps white white.
pub const term_powers: [[Int; 3]; term_count] = [
  [1, 0, 0],
  [2, 0, 0],
  [3, 0, 0],
  [2, 1, 0],
  [2, 0, 1],
  [1, 1, 0],
  [1, 2, 0],
  [1, 1, 1],
  [1, 0, 1],
  [1, 0, 2],
  [0, 1, 0],
  [0, 2, 0],
  [0, 3, 0],
  [0, 2, 1],
  [0, 1, 1],
  [0, 1, 2],
  [0, 0, 1],
  [0, 0, 2],
  [0, 0, 3],
]

// A cubic's coefficients and its value are counted in eighths of a level.
pub const fraction_bits = 3

// This keeps every step of the arithmetic within 16 bits, so that a vector holds 16 pixels. It's
// over 14 times what a perfect printer needs, and about twice what a very bad one does.
const max_magnitude = 15_000

// The coefficients of one output channel, in the order of `term_powers`. The cubic's variables are
// (level - 128) / 128, since centering them keeps the coefficients small.
pub type Cubic = [i16; term_count] where magnitude(it) <= max_magnitude, "is too large"

// The cubics that give the red, green and blue to send to the printer.
pub data Correction { cubics: [Cubic; 3] }

// A color counts as reachable if it's at most this many levels past no ink or full ink. The fit is
// no more exact than that, and a smaller margin would mark highlights that print well.
pub const reach_margin = 4

// Returns the color to send to the printer so that it prints `wanted`.
pub fn Correction.apply(self, wanted: Rgb) -> Rgb {
  claim if wanted == white { result == white }

  [
    u8(needed_level(@cubics[0], wanted).clamp(0, 255)),
    u8(needed_level(@cubics[1], wanted).clamp(0, 255)),
    u8(needed_level(@cubics[2], wanted).clamp(0, 255)),
  ]
}

// Returns false if `wanted` would take less than no ink, or more than full ink, in some channel.
pub fn Correction.can_reach(self, wanted: Rgb) -> Bool {
  claim if wanted == white { result }

  is_printable(needed_level(@cubics[0], wanted))
    and is_printable(needed_level(@cubics[1], wanted))
    and is_printable(needed_level(@cubics[2], wanted))
}

// Returns what to add to the cubic so that white comes out as 255, with half a level for rounding.
pub fn constant_term(cubic: Cubic) -> Int {
  (255 << fraction_bits) + (1 << (fraction_bits - 1)) - evaluate(cubic, white)
}

fn is_printable(level: Int) -> Bool { -reach_margin <= level <= 255 + reach_margin }

fn needed_level(cubic: Cubic, wanted: Rgb) -> Int {
  (evaluate(cubic, wanted) + constant_term(cubic)) >> fraction_bits
}

// Horner's rule. Each product is rounded, so the grouping is part of the definition.
fn evaluate(cubic: Cubic, color: Rgb) -> Int {
  [r, rr, rrr, rrg, rrb, rg, rgg, rgb, rb, rbb, g, gg, ggg, ggb, gb, gbb, b, bb, bbb] = cubic
  [red, green, blue] = color

  by_rr = Int(rr) + scale(rrr, red) + scale(rrg, green) + scale(rrb, blue)
  by_rg = Int(rg) + scale(rgg, green) + scale(rgb, blue)
  by_rb = Int(rb) + scale(rbb, blue)
  by_gg = Int(gg) + scale(ggg, green) + scale(ggb, blue)
  by_gb = Int(gb) + scale(gbb, blue)
  by_bb = Int(bb) + scale(bbb, blue)

  by_r = Int(r) + scale(by_rr, red) + scale(by_rg, green) + scale(by_rb, blue)
  by_g = Int(g) + scale(by_gg, green) + scale(by_gb, blue)
  by_b = Int(b) + scale(by_bb, blue)

  scale(by_r, red) + scale(by_g, green) + scale(by_b, blue)
}

// Multiplies by (level - 128) / 128, and rounds halves up.
fn scale(value: Int, level: u8) -> Int {
  require -(1 << 20) <= value <= 1 << 20
  claim result.abs() <= value.abs()

  (value * (Int(level) - 128) + 64) >> 7
}

fn magnitude(coefficients: [i16; term_count]) -> Int {
  coefficients.sum(coefficient => Int(coefficient).abs())
}
