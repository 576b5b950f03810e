// A color correction, and what it does to one pixel in plain fixed-point arithmetic. This is the
// definition that the SIMD code has to match, and the one that a new correction is scored with.
must not panic

import ./color { Rgb, white }

pub const term_count = 19

// The powers of red, green and blue in each term of a cubic. There's no constant term, because the
// constant is whatever keeps white white.
pub const term_powers: [[Int; 3]; term_count] = [
  [1, 0, 0],
  [2, 0, 0],
  [3, 0, 0],
  [2, 1, 0],
  [2, 0, 1],
  [1, 1, 0],
  [1, 2, 0],
  [1, 1, 1],
  [1, 0, 1],
  [1, 0, 2],
  [0, 1, 0],
  [0, 2, 0],
  [0, 3, 0],
  [0, 2, 1],
  [0, 1, 1],
  [0, 1, 2],
  [0, 0, 1],
  [0, 0, 2],
  [0, 0, 3],
]

// A cubic's coefficients and its value are counted in eighths of a level.
pub const fraction_bits = 3

// This keeps every step of the arithmetic within 16 bits, so that a vector holds 16 pixels. It's
// over 14 times what a perfect printer needs, and about twice what a very bad one does.
pub const max_magnitude = 15_000

// The coefficients of one output channel, in the order of `term_powers`. The cubic's variables are
// (level - 128) / 128, since centering them keeps the coefficients small.
pub type Cubic = [i16; term_count] where magnitude(it) <= max_magnitude, "is too large"

// The cubics that give the red, green and blue to send to the printer.
pub data Correction { cubics: [Cubic; 3] }

// A color counts as reachable if it's at most this many levels past no ink or full ink. The fit is
// no more exact than that, and a smaller margin would mark highlights that print well.
pub const reach_margin = 4

// Returns the color to send to the printer so that it prints `wanted`.
pub fn Correction.apply(self, wanted: Rgb) -> Rgb {
  claim if wanted == white { result == white }

  [
    u8(needed_level(@cubics[0], wanted).clamp(0, 255)),
    u8(needed_level(@cubics[1], wanted).clamp(0, 255)),
    u8(needed_level(@cubics[2], wanted).clamp(0, 255)),
  ]
}

// Returns false if `wanted` would take less than no ink, or more than full ink, in some channel.
pub fn Correction.can_reach(self, wanted: Rgb) -> Bool {
  claim if wanted == white { result }

  is_printable(needed_level(@cubics[0], wanted))
    and is_printable(needed_level(@cubics[1], wanted))
    and is_printable(needed_level(@cubics[2], wanted))
}

// Returns what to add to the cubic so that white comes out as 255, with half a level for rounding.
pub fn constant_term(cubic: Cubic) -> Int {
  (255 << fraction_bits) + (1 << (fraction_bits - 1)) - evaluate(cubic, white)
}

fn is_printable(level: Int) -> Bool { -reach_margin <= level <= 255 + reach_margin }

// Returns the level to send in one channel, before it's clipped.
pub fn needed_level(cubic: Cubic, wanted: Rgb) -> Int {
  (evaluate(cubic, wanted) + constant_term(cubic)) >> fraction_bits
}

// Horner's rule. Each product is rounded, so the grouping is part of the definition.
pub fn evaluate(cubic: Cubic, color: Rgb) -> Int {
  claim size(result) <= max_magnitude

  [r, rr, rrr, rrg, rrb, rg, rgg, rgb, rb, rbb, g, gg, ggg, ggb, gb, gbb, b, bb, bbb] = cubic
  proof sizes_fit(cubic)

  by_rr = linear(rr, rrr, rrg, rrb, color)
  by_rg = linear(rg, 0, rgg, rgb, color)
  by_rb = linear(rb, 0, 0, rbb, color)
  by_gg = linear(gg, 0, ggg, ggb, color)
  by_gb = linear(gb, 0, 0, gbb, color)
  by_bb = linear(bb, 0, 0, bbb, color)

  by_r = linear(r, by_rr, by_rg, by_rb, color)
  by_g = linear(g, 0, by_gg, by_gb, color)
  by_b = linear(b, 0, 0, by_bb, color)

  linear(0, by_r, by_g, by_b, color)
}

pub fn linear(constant: Int, by_red: Int, by_green: Int, by_blue: Int, color: Rgb) -> Int {
  proved require size(constant) + size(by_red) + size(by_green) + size(by_blue) <= max_magnitude
  claim size(result) <= size(constant) + size(by_red) + size(by_green) + size(by_blue)

  constant + scale(by_red, color[0]) + scale(by_green, color[1]) + scale(by_blue, color[2])
}

// Multiplies by (level - 128) / 128, and rounds halves up.
pub fn scale(value: Int, level: u8) -> Int {
  proved require size(value) <= max_magnitude
  claim size(result) <= size(value)

  (value * (Int(level) - 128) + 64) >> 7
}

pub fn magnitude(coefficients: [i16; term_count]) -> Int {
  claim result == coefficients.sum(coefficient => size(coefficient))

  coefficients.sum(coefficient => Int(coefficient).abs())
}

// The absolute value. It's opaque so that a proof doesn't try both signs of all 19 coefficients.
pub spec fn size(value: Int) -> Int {
  opaque

  claim -result <= value <= result
  claim if value == 0 { result == 0 }

  value.abs()
}

// Spells out a Cubic's limit, term by term.
pub proof fn sizes_fit(cubic: Cubic) {
  claim size(cubic[0])
      + size(cubic[1])
      + size(cubic[2])
      + size(cubic[3])
      + size(cubic[4])
      + size(cubic[5])
      + size(cubic[6])
      + size(cubic[7])
      + size(cubic[8])
      + size(cubic[9])
      + size(cubic[10])
      + size(cubic[11])
      + size(cubic[12])
      + size(cubic[13])
      + size(cubic[14])
      + size(cubic[15])
      + size(cubic[16])
      + size(cubic[17])
      + size(cubic[18])
    <= max_magnitude
}
