// Corrects rows of pixels with SIMD, 32 at a time in 16-bit lanes. A pixel is three bytes, in BMP's
// order of blue, green and red.
part kernel/plain, kernel/rows, proofs/kernel

import ./color { Rgb, white }
import ./correction as plain
import ./correction {
  Correction, Cubic, constant_term, fraction_bits, max_magnitude, reach_margin, size,
}
import ./darkening { Darkening, darken }
import ./recipe { Recipe, lifted_color, unreachable_color }
import ./shadows { Lift, brightest_of }

// A row of lanes is one vector with AVX-512, and two with AVX2.
const lanes = 32
const block_bytes = 3 * lanes

// Each mark's color, repeated to fill a block.
const unreachable_paint = block_of(unreachable_color)
const lifted_paint = block_of(lifted_color)

fn block_of(color: Rgb) -> [u8; block_bytes] {
  var block = [u8(0); block_bytes]
  for i in 0..block_bytes { block[i] = color[2 - i % 3] }
  block
}

// A recipe with its constants worked out, which would take too long to do for every row.
pub type Kernel { pub readonly recipe: Recipe, constants: [i16; 3], slope: u16 }
  claim @slope == slope_of(@recipe.lift)
  claim every channel in 0..3 {
    @constants[channel] == constant_term(@recipe.correction.cubics[channel])
  }

pub fn Kernel.new(recipe: Recipe) -> Kernel {
  claim result.recipe == recipe

  [to_red, to_green, to_blue] = recipe.correction.cubics
  constants = [
    i16(constant_term(to_red)),
    i16(constant_term(to_green)),
    i16(constant_term(to_blue)),
  ]

  Kernel { recipe, constants, slope: slope_of(recipe.lift) }
}

// Returns floor / knee, with 16 bits after the point. It's rounded up, which makes `lift_amount`
// exact.
fn slope_of(lift: Lift) -> u16 {
  if lift.knee == 0 { 0 } else { u16((lift.floor << 16).ceil_div(lift.knee)) }
}

// Numbers of pixels. One pixel may count in both.
pub data Tally { unreachable: Int = 0, lifted: Int = 0 }

pub fn Tally.add(edit self, other: Tally) {
  @unreachable += other.unreachable
  @lifted += other.lifted
}

// Darkens, lifts and corrects `pixels` in place, and paints their marks in `marked`.
pub fn correct_row(kernel: Kernel, edit pixels: [u8], edit marked: [u8]) -> Tally {
  require pixels.size % 3 == 0, marked.size == pixels.size
  claim are_done(kernel.recipe, old pixels, pixels, old marked, marked, pixels.size / 3)

  claim every p in 0..pixels.size / 3 {
    if pixel_at(old pixels, p) == white { pixel_at(pixels, p) == white }
  }

  claim result.counts(kernel.recipe, old pixels, pixels.size / 3)
  claim same as plain_correct_row

  whole = pixels.size - pixels.size % block_bytes
  var tally = correct_blocks(kernel, edit pixels[..whole], edit marked[..whole])
  tally.add(correct_rest(kernel, edit pixels[whole..], edit marked[whole..]))

  // The second call counts its pixels from `whole`.
  prove every p in whole / 3..pixels.size / 3 {
    q = p - whole / 3
    pixel_at(pixels, p) == pixel_at(pixels[whole..], q)
      and pixel_at(marked, p) == pixel_at(marked[whole..], q)
      and pixel_at(old pixels, p) == pixel_at((old pixels)[whole..], q)
      and pixel_at(old marked, p) == pixel_at((old marked)[whole..], q)
  }

  proof counts_add_up(kernel.recipe, old pixels, (old pixels)[..whole], 0, whole / 3)
  proof counts_add_up(
    kernel.recipe,
    old pixels,
    (old pixels)[whole..],
    whole / 3,
    (pixels.size - whole) / 3,
  )

  tally
}

// Pads a row's last few pixels to a block with white, which is never counted.
fn correct_rest(kernel: Kernel, edit pixels: [u8], edit marked: [u8]) -> Tally {
  require pixels.size < block_bytes, marked.size == pixels.size
  claim are_done(kernel.recipe, old pixels, pixels, old marked, marked, pixels.size / 3)
  proved require pixels.size % 3 == 0
  claim result.counts(kernel.recipe, old pixels, pixels.size / 3)

  if pixels.is_empty() { return Tally {} }

  var block = [u8(255); block_bytes], marked_block = [u8(255); block_bytes]
  block[..pixels.size].copy_from(pixels)
  marked_block[..marked.size].copy_from(marked)

  // The white padding adds nothing to the count.
  spec padded = block
  proof white_is_not_counted(kernel.recipe, padded, pixels.size / 3, lanes)

  tally = correct_blocks(kernel, edit block, edit marked_block)
  pixels.copy_from(block[..pixels.size])
  marked.copy_from(marked_block[..marked.size])

  tally
}

simd fn correct_blocks(kernel: Kernel, edit pixels: [u8], edit marked: [u8]) -> Tally {
  require pixels.size % block_bytes == 0, marked.size == pixels.size
  claim are_done(kernel.recipe, old pixels, pixels, old marked, marked, pixels.size / 3)
  claim result.counts(kernel.recipe, old pixels, pixels.size / 3)

  var tally = Tally {}
  for block in 0..pixels.size / block_bytes {
    invariant are_done(kernel.recipe, old pixels, pixels, old marked, marked, block * lanes)
    invariant tally.counts(kernel.recipe, old pixels, block * lanes)

    invariant every i in block * block_bytes..pixels.size {
      pixels[i] == (old pixels)[i] and marked[i] == (old marked)[i]
    }

    at = block * block_bytes
    spec wanted = pixels[at..at + block_bytes]
    proof counts_add_up(kernel.recipe, old pixels, wanted, block * lanes, lanes)
    if is_white(pixels[at..at + block_bytes]) {
      prove every k in 0..lanes { pixel_at(wanted, k) == white }
      proof white_is_not_counted(kernel.recipe, wanted, 0, lanes)
      continue
    }

    if kernel.recipe.darkening > 0 {
      darken_block(kernel.recipe.darkening, edit pixels[at..at + block_bytes])
    }

    spec darkened = pixels[at..at + block_bytes]
    prove every k in 0..lanes {
      pixel_at(darkened, k) == darken(pixel_at(wanted, k), kernel.recipe.darkening)
    }

    proof darkened_count_alike(kernel.recipe, wanted, darkened, lanes)
    if kernel.recipe.lift.floor > 0 {
      tally.lifted += lift_block(
        kernel,
        edit pixels[at..at + block_bytes],
        edit marked[at..at + block_bytes],
      )
    }

    prove every k in 0..lanes {
      pixel_at(pixels[at..at + block_bytes], k) == kernel.recipe.lift.apply(pixel_at(darkened, k))
    }

    levels = needed_levels(kernel.recipe.correction, kernel.constants, pixels[at..at + block_bytes])
    store_clipped(levels, edit pixels[at..at + block_bytes])

    prove every k in 0..lanes {
      pixel_at(pixels[at..at + block_bytes], k) == kernel.recipe.apply(pixel_at(wanted, k))
    }

    // Most blocks have nothing to mark, and then `marked` isn't even read.
    unreachable = count_unreachable(levels)
    prove every k in 0..lanes {
      is_unreachable(levels, k) == not kernel.recipe.can_reach(pixel_at(wanted, k))
    }

    prove every k in 0..=lanes {
      unreachable_lanes(levels, k) == count_in(:unreachable, kernel.recipe, wanted, k)
    }

    if unreachable > 0 { paint_unreachable(levels, edit marked[at..at + block_bytes]) }
    tally.unreachable += unreachable
  }

  tally
}

// White stays white and is never marked, so a plain background needs no arithmetic.
inline fn is_white(block: [u8]) -> Bool {
  require block.size == block_bytes
  claim if result {
    every i in 0..block_bytes { block[i] == 255 }
  }

  var tinted: u32 = 0
  for k in 0..lanes {
    tinted |= if (block[k] & block[lanes + k] & block[2 * lanes + k]) != 255 {
      u32(1) << k
    } else {
      0
    }
  }

  tinted == 0
}

inline fn darken_block(darkening: Darkening, edit block: [u8]) {
  require block.size == block_bytes
  claim every k in 0..lanes {
    pixel_at(block, k) == darken(pixel_at(old block, k), darkening)
  }

  var amounts = [u8(0); lanes]
  for k in 0..lanes {
    is_pure_white = (block[3 * k] & block[3 * k + 1] & block[3 * k + 2]) == 255
    amounts[k] = if is_pure_white { 0 } else { darkening }
  }

  taken = spread(amounts)
  for i in 0..block_bytes { block[i] = block[i].saturating_sub(taken[i]) }
}

// Lifts a block's dark pixels in place, paints them in `marked`, and returns their number. Any
// darkening has been done already.
inline fn lift_block(kernel: Kernel, edit block: [u8], edit marked: [u8]) -> Int {
  require block.size == block_bytes, marked.size == block_bytes
  claim 0 <= result <= lanes
  claim result == count_in(:lifted, Recipe { ..kernel.recipe, darkening: 0 }, old block, lanes)
  claim every k in 0..lanes {
    color = pixel_at(old block, k)
    pixel_at(block, k) == kernel.recipe.lift.apply(color)
      and pixel_at(marked, k)
        == if kernel.recipe.lift.lifts(color) { lifted_color } else { pixel_at(old marked, k) }
  }

  amounts = lift_amounts(kernel, block)
  lifted = count_lifted(amounts)
  if lifted > 0 { lift_and_paint(amounts, edit block, edit marked) }
  lifted
}

// What's added to each of a block's pixels, or taken from it.
type Amounts = [u8; lanes]

// Repeats each pixel's amount for its three bytes.
inline fn spread(amounts: Amounts) -> [u8; block_bytes] {
  claim every i in 0..block_bytes { result[i] == amounts[i / 3] }

  var bytes = [u8(0); block_bytes]
  for k in 0..lanes {
    invariant every i in 0..3 * k { bytes[i] == amounts[i / 3] }

    (bytes[3 * k], bytes[3 * k + 1], bytes[3 * k + 2]) = (amounts[k], amounts[k], amounts[k])
  }

  bytes
}

inline fn lift_amounts(kernel: Kernel, block: [u8]) -> Amounts {
  require block.size == block_bytes
  claim every k in 0..lanes {
    result[k] == kernel.recipe.lift.amount(brightest_of(pixel_at(block, k)))
  }

  var amounts = [u8(0); lanes]
  for k in 0..lanes {
    amounts[k] = lift_amount(kernel, max(block[3 * k], max(block[3 * k + 1], block[3 * k + 2])))
  }

  amounts
}

// Vectors can't divide, so this takes the high half of a product.
inline fn lift_amount(kernel: Kernel, brightest: u8) -> u8 {
  claim result == kernel.recipe.lift.amount(brightest)

  depth = u8(kernel.recipe.lift.knee).saturating_sub(brightest)
  proof slope_is_exact(kernel.recipe.lift, depth)
  u8((u32(depth) * u32(kernel.slope)) >> 16)
}

inline fn count_lifted(amounts: Amounts) -> Int {
  claim result == lifted_lanes(amounts, lanes)
  claim if result == 0 {
    every k in 0..lanes { amounts[k] == 0 }
  }

  var lifted: u32 = 0
  for k in 0..lanes {
    invariant u64(lifted) >> k == 0 and lifted.count_ones() == lifted_lanes(amounts, k)

    proof one_more_bit(lifted, k)

    lifted |= if amounts[k] != 0 { u32(1) << k } else { 0 }
  }

  lifted.count_ones()
}

inline fn lift_and_paint(amounts: Amounts, edit block: [u8], edit marked: [u8]) {
  require block.size == block_bytes, marked.size == block_bytes
  claim every i in 0..block_bytes { block[i] == (old block)[i] +% amounts[i / 3] }
  claim every k in 0..lanes {
    pixel_at(marked, k) == if amounts[k] != 0 { lifted_color } else { pixel_at(old marked, k) }
  }

  added = spread(amounts)

  // No sum wraps, since none passes the knee.
  for i in 0..block_bytes { block[i] = block[i] +% added[i] }
  for i in 0..block_bytes {
    marked[i] = if added[i] != 0 { lifted_paint[i] } else { marked[i] }
  }
}

type Row = [i16; lanes]

// The red, green and blue that a block needs, before they're clipped.
type Levels = [Row; 3]

inline fn needed_levels(correction: Correction, constants: [i16; 3], block: [u8]) -> Levels {
  require block.size == block_bytes
  proved require every channel in 0..3 {
    constants[channel] == constant_term(correction.cubics[channel])
  }

  claim every channel in 0..3 {
    every k in 0..lanes {
      result[channel][k] == plain.needed_level(correction.cubics[channel], pixel_at(block, k))
    }
  }

  var red = [i16(0); lanes], green = [i16(0); lanes], blue = [i16(0); lanes]
  for k in 0..lanes {
    blue[k] = centered(block[3 * k])
    green[k] = centered(block[3 * k + 1])
    red[k] = centered(block[3 * k + 2])
  }

  [
    channel_levels(correction.cubics[0], constants[0], red, green, blue),
    channel_levels(correction.cubics[1], constants[1], red, green, blue),
    channel_levels(correction.cubics[2], constants[2], red, green, blue),
  ]
}

inline fn channel_levels(cubic: Cubic, constant: i16, red: Row, green: Row, blue: Row) -> Row {
  proved require constant == constant_term(cubic)
  proved require every k in 0..lanes {
    red[k] % 256 == 0 and green[k] % 256 == 0 and blue[k] % 256 == 0
  }

  claim every k in 0..lanes {
    result[k]
      == plain.needed_level(cubic, [level_of(red[k]), level_of(green[k]), level_of(blue[k])])
  }

  var levels = [i16(0); lanes]
  for k in 0..lanes {
    levels[k] = (evaluate(cubic, red[k], green[k], blue[k]) +% constant) >> fraction_bits
  }

  levels
}

inline fn store_clipped(levels: Levels, edit block: [u8]) {
  require block.size == block_bytes
  claim every k in 0..lanes {
    pixel_at(block, k) == [
      u8(levels[0][k].clamp(0, 255)),
      u8(levels[1][k].clamp(0, 255)),
      u8(levels[2][k].clamp(0, 255)),
    ]
  }

  for k in 0..lanes {
    block[3 * k] = u8(levels[2][k].clamp(0, 255))
    block[3 * k + 1] = u8(levels[1][k].clamp(0, 255))
    block[3 * k + 2] = u8(levels[0][k].clamp(0, 255))
  }
}

inline fn count_unreachable(levels: Levels) -> Int {
  claim 0 <= result <= 32
  claim result == unreachable_lanes(levels, lanes)
  claim if result == 0 {
    every k in 0..lanes { not is_unreachable(levels, k) }
  }

  var unreachable: u32 = 0
  for k in 0..lanes {
    invariant u64(unreachable) >> k == 0
      and unreachable.count_ones() == unreachable_lanes(levels, k)

    proof one_more_bit(unreachable, k)

    unreachable |= if is_unreachable(levels, k) { u32(1) << k } else { 0 }
  }

  unreachable.count_ones()
}

inline fn paint_unreachable(levels: Levels, edit block: [u8]) {
  require block.size == block_bytes
  claim every k in 0..lanes {
    pixel_at(block, k)
      == if is_unreachable(levels, k) { unreachable_color } else { pixel_at(old block, k) }
  }

  var masks = [u8(0); block_bytes]
  for k in 0..lanes {
    invariant every j in 0..k {
      pixel_at(masks, j) == if is_unreachable(levels, j) { white } else { [0, 0, 0] }
    }

    mask: u8 = if is_unreachable(levels, k) { 255 } else { 0 }
    (masks[3 * k], masks[3 * k + 1], masks[3 * k + 2]) = (mask, mask, mask)
  }

  for i in 0..block_bytes {
    invariant every j in 0..block_bytes {
      block[j] == if j < i and masks[j] != 0 { unreachable_paint[j] } else { (old block)[j] }
    }

    block[i] = if masks[i] != 0 { unreachable_paint[i] } else { block[i] }
  }
}

inline fn is_unreachable(levels: Levels, k: Int) -> Bool {
  require 0 <= k < lanes

  (red, green, blue) = (levels[0][k], levels[1][k], levels[2][k])
  (min(red, min(green, blue)) < -reach_margin) | (max(red, max(green, blue)) > 255 + reach_margin)
}

// Returns (level - 128) / 128, with 15 bits after the point.
inline fn centered(level: u8) -> i16 {
  claim result == (Int(level) - 128) * 256

  i16.wrap((u16(level) << 8) ^ 0x8000)
}

inline fn evaluate(cubic: Cubic, red: i16, green: i16, blue: i16) -> i16 {
  proved require red % 256 == 0, green % 256 == 0, blue % 256 == 0
  claim result == plain.evaluate(cubic, [level_of(red), level_of(green), level_of(blue)])

  [r, rr, rrr, rrg, rrb, rg, rgg, rgb, rb, rbb, g, gg, ggg, ggb, gb, gbb, b, bb, bbb] = cubic
  proof plain.sizes_fit(cubic)
  color = [red, green, blue]

  by_rr = linear(rr, rrr, rrg, rrb, color)
  by_rg = linear(rg, 0, rgg, rgb, color)
  by_rb = linear(rb, 0, 0, rbb, color)
  by_gg = linear(gg, 0, ggg, ggb, color)
  by_gb = linear(gb, 0, 0, gbb, color)
  by_bb = linear(bb, 0, 0, bbb, color)

  by_r = linear(r, by_rr, by_rg, by_rb, color)
  by_g = linear(g, 0, by_gg, by_gb, color)
  by_b = linear(b, 0, 0, by_bb, color)

  linear(0, by_r, by_g, by_b, color)
}

// No sum here really wraps. The wrapping operators only spare the loop a test after each one.
inline fn linear(constant: i16, by_red: i16, by_green: i16, by_blue: i16, color: [i16; 3]) -> i16 {
  proved require color[0] % 256 == 0, color[1] % 256 == 0, color[2] % 256 == 0
  proved require size(constant) + size(by_red) + size(by_green) + size(by_blue) <= max_magnitude
  claim result == plain.linear(constant, by_red, by_green, by_blue, [
    level_of(color[0]),
    level_of(color[1]),
    level_of(color[2]),
  ])

  (constant +% times(by_blue, color[2])) +% (times(by_green, color[1]) +% times(by_red, color[0]))
}

// Written this way, a row of these compiles to one instruction (vpmulhrsw on x86-64).
inline fn times(value: i16, fraction: i16) -> i16 {
  proved require size(value) <= max_magnitude, fraction % 256 == 0
  claim result == plain.scale(value, level_of(fraction))

  i16.wrap((i32(value) * i32(fraction) + 0x4000) >> 15)
}
