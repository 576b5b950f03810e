import random
import ./correction { term_count }
import ./samples { example_correction, in_proportion, lift_of, no_correction, scaled_ink }
import ./shadows { Floor, Knee, no_lift }

fn expect_same_as_plain(
  correction: Correction,
  row: [u8],
  lift: Lift = no_lift,
  darkening: Darkening = 0,
) {
  kernel = Kernel.new(Recipe { correction, darkening, lift })
  var pixels = copy row, marked = row.reversed()
  var plain_pixels = copy row, plain_marked = row.reversed()
  tally = correct_row(kernel, edit pixels, edit marked)
  expect tally == plain_correct_row(kernel, edit plain_pixels, edit plain_marked)
  expect pixels == plain_pixels
  expect marked == plain_marked
}

fn noise(width: Int, seed: u16) -> List<u8> {
  var rng = random.new(seed), row = List<u8>()
  for _ in 0..3 * width { row.push(u8(rng.below(256))) }
  row
}

test "SIMD matches the plain version" (rows: [[i16; term_count]; 3], width: u8, seed: u16) {
  expect_same_as_plain(in_proportion(rows), noise(width, seed))
}

test "SIMD matches at each width around a block's edges" {
  expect_same_as_plain(scaled_ink(9), noise(each(0..=2 * lanes + 1), 1))
}

test "SIMD matches at the cube's corners, with the whole limit spent on one coefficient" {
  var row = [i16(0); term_count], corners = List<u8>()
  row[each(0..term_count)] = each(-15_000, 15_000)
  for corner in 0..8 {
    for bit in 0..3 { corners.push(u8(255 * ((corner >> bit) & 1))) }
  }

  expect_same_as_plain(in_proportion([row, row, row]), corners)
}

test "only unreachable pixels are marked, and the mark stays out of the corrected row" {
  var pixels: List<u8> = [255, 255, 255, 200, 210, 220, 255, 255, 100]
  var marked = copy pixels
  expect correct_row(Kernel.new(Recipe { correction: scaled_ink(16) }), edit pixels, edit marked)
    == Tally { unreachable: 1 }
  expect pixels == [255, 255, 255, 145, 165, 185, 255, 255, 0]
  expect marked == [255, 255, 255, 200, 210, 220, 255, 0, 255]
}

test "a block that's white but for one byte is still corrected" {
  var row = List.filled(2 * block_bytes + 3, u8(255))
  row[each(0..row.size)] = each(0, 254)
  expect_same_as_plain(scaled_ink(16), row)
}

test "SIMD matches the plain version with any lift and darkening" (
  rows: [[i16; term_count]; 3],
  darkening: Darkening,
  floor: Floor,
  knee: Knee,
  width: u8,
  seed: u16,
) {
  // Plain noise has few dark pixels, and a generated correction reaches few of them.
  for shift in 0..4 {
    row = noise(width, seed).map(level => level >> shift)
    for correction in [in_proportion(rows), example_correction()] {
      expect_same_as_plain(correction, row, lift_of(floor, knee))
      expect_same_as_plain(correction, row, lift_of(floor, knee), darkening)
      expect_same_as_plain(correction, row, no_lift, darkening)
    }
  }
}

test "a single dark pixel is lifted wherever it is in a white row" {
  var row = List.filled(2 * block_bytes + 3, u8(255))
  at = 3 * each(0..=2 * lanes)
  row[at..at + 3].fill(10)
  expect_same_as_plain(example_correction(), row, lift_of(23, 46))
}

test "a lifted pixel is marked green, or magenta if it's still out of reach" {
  var pixels: List<u8> = [0, 0, 0, 0, 0, 40, 55, 55, 55]
  var marked = copy pixels
  kernel = Kernel.new(Recipe { correction: scaled_ink(9), lift: lift_of(28, 56) })
  expect correct_row(kernel, edit pixels, edit marked) == Tally { unreachable: 1, lifted: 2 }
  expect pixels == [0, 0, 0, 0, 0, 22, 30, 30, 30]
  expect marked == [0, 255, 0, 255, 0, 255, 55, 55, 55]
}

test "a nearly white pixel is darkened wherever it is in a white row, and no other is" {
  var pixels = List.filled(2 * block_bytes + 6, u8(255))
  at = each(0..pixels.size)
  pixels[at] = 254
  original = copy pixels

  var marked = copy original, darkened = copy original
  darkened[at - at % 3..][..3].fill(245)
  darkened[at] = 244

  kernel = Kernel.new(Recipe { correction: no_correction(), darkening: 10 })
  expect correct_row(kernel, edit pixels, edit marked) == Tally {}
  expect pixels == darkened and marked == original
}
