// Corrects rows of pixels with SIMD, 16 at a time in 16-bit lanes. A pixel is three bytes, in BMP's
// order of blue, green and red.
import ./color { Rgb }
import ./correction { Correction, Cubic, constant_term, fraction_bits, reach_margin }

// Unreachable pixels are painted magenta, which no face or background has.
pub const mark_color: Rgb = [255, 0, 255]

const lanes = 16
const block_bytes = 3 * lanes

// Corrects `pixels` in place, paints the unreachable ones in `marked`, and returns their number.
pub fn correct_row(correction: Correction, edit pixels: [u8], edit marked: [u8]) -> Int {
  require pixels.size % 3 == 0, marked.size == pixels.size
  tested claim same as plain_correct_row

  whole = pixels.size - pixels.size % block_bytes
  var unreachable = correct_blocks(correction, edit pixels[..whole], edit marked[..whole])

  // The last few pixels are padded to a block with white, which is never counted as unreachable.
  rest = pixels.size - whole
  if rest > 0 {
    var last = [u8(255); block_bytes], last_marked = [u8(255); block_bytes]
    last[..rest].copy_from(pixels[whole..])
    last_marked[..rest].copy_from(marked[whole..])
    unreachable += correct_blocks(correction, edit last, edit last_marked)
    pixels[whole..].copy_from(last[..rest])
    marked[whole..].copy_from(last_marked[..rest])
  }

  unreachable
}

pub fn plain_correct_row(correction: Correction, edit pixels: [u8], edit marked: [u8]) -> Int {
  require pixels.size % 3 == 0, marked.size == pixels.size

  var unreachable = 0
  for pixel in 0..pixels.size / 3 {
    at = 3 * pixel
    wanted: Rgb = [pixels[at + 2], pixels[at + 1], pixels[at]]
    [red, green, blue] = correction.apply(wanted)
    (pixels[at + 2], pixels[at + 1], pixels[at]) = (red, green, blue)
    if not correction.can_reach(wanted) {
      (marked[at + 2], marked[at + 1], marked[at]) = (mark_color[0], mark_color[1], mark_color[2])
      unreachable += 1
    }
  }

  unreachable
}

simd fn correct_blocks(correction: Correction, edit pixels: [u8], edit marked: [u8]) -> Int {
  require pixels.size % block_bytes == 0, marked.size == pixels.size

  [to_red, to_green, to_blue] = correction.cubics
  constants = [
    i16(constant_term(to_red)),
    i16(constant_term(to_green)),
    i16(constant_term(to_blue)),
  ]

  var unreachable = 0, at: Size = 0
  while at + block_bytes <= pixels.size {
    var red = [i16(0); lanes], green = [i16(0); lanes], blue = [i16(0); lanes]
    for k in 0..lanes {
      blue[k] = centered(pixels[at + 3 * k])
      green[k] = centered(pixels[at + 3 * k + 1])
      red[k] = centered(pixels[at + 3 * k + 2])
    }

    var levels = [[i16(0); lanes]; 3]
    for channel in 0..3 {
      for k in 0..lanes {
        value = evaluate(correction.cubics[channel], red[k], green[k], blue[k])
        levels[channel][k] = (value +% constants[channel]) >> fraction_bits
      }
    }

    var misses: u32 = 0
    for k in 0..lanes {
      misses |= if is_missed(levels[0][k], levels[1][k], levels[2][k]) { u32(1) << k } else { 0 }
    }

    for k in 0..lanes {
      pixels[at + 3 * k] = u8(levels[2][k].clamp(0, 255))
      pixels[at + 3 * k + 1] = u8(levels[1][k].clamp(0, 255))
      pixels[at + 3 * k + 2] = u8(levels[0][k].clamp(0, 255))
    }

    // Most blocks have nothing to mark, and then `marked` isn't even read.
    if misses != 0 {
      var paint = [u8(0); block_bytes]
      for k in 0..lanes {
        mask: u8 = if is_missed(levels[0][k], levels[1][k], levels[2][k]) { 255 } else { 0 }
        (paint[3 * k], paint[3 * k + 1], paint[3 * k + 2]) = (mask, mask, mask)
      }

      for i in 0..block_bytes {
        marked[at + i] = if paint[i] != 0 { mark_block[i] } else { marked[at + i] }
      }

      unreachable += misses.count_ones()
    }

    at += block_bytes
  }

  unreachable
}

const mark_block = block_of(mark_color)

fn block_of(color: Rgb) -> [u8; block_bytes] {
  var block = [u8(0); block_bytes]
  for i in 0..block_bytes { block[i] = color[2 - i % 3] }
  block
}

inline fn is_missed(red: i16, green: i16, blue: i16) -> Bool {
  (min(red, min(green, blue)) < -reach_margin) | (max(red, max(green, blue)) > 255 + reach_margin)
}

// Returns (level - 128) / 128, with 15 bits after the point.
inline fn centered(level: u8) -> i16 { (i16(level) - 128) * 256 }

// No sum here really wraps, because a Cubic's coefficients are small. The wrapping operators only
// spare the loop a test after each one.
inline fn evaluate(cubic: Cubic, red: i16, green: i16, blue: i16) -> i16 {
  [r, rr, rrr, rrg, rrb, rg, rgg, rgb, rb, rbb, g, gg, ggg, ggb, gb, gbb, b, bb, bbb] = cubic

  by_rr = rr +% times(rrr, red) +% times(rrg, green) +% times(rrb, blue)
  by_rg = rg +% times(rgg, green) +% times(rgb, blue)
  by_rb = rb +% times(rbb, blue)
  by_gg = gg +% times(ggg, green) +% times(ggb, blue)
  by_gb = gb +% times(gbb, blue)
  by_bb = bb +% times(bbb, blue)

  by_r = r +% times(by_rr, red) +% times(by_rg, green) +% times(by_rb, blue)
  by_g = g +% times(by_gg, green) +% times(by_gb, blue)
  by_b = b +% times(by_bb, blue)

  times(by_r, red) +% times(by_g, green) +% times(by_b, blue)
}

// Written this way, a row of these compiles to one instruction (vpmulhrsw on x86-64).
inline fn times(value: i16, fraction: i16) -> i16 {
  i16.wrap((i32(value) * i32(fraction) + 0x4000) >> 15)
}
