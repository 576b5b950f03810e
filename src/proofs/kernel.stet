// Why working on blocks of lanes gives what kernel/rows.stet describes.
part of kernel

spec fn level_of(fraction: i16) -> u8 { u8(Int(fraction) / 256 + 128) }

spec fn lifted_lanes(amounts: Amounts, count: Int) -> Int {
  require count <= lanes

  if count <= 0 {
    0
  } else {
    lifted_lanes(amounts, count - 1) + Int(amounts[count - 1] != 0)
  }
}

spec fn unreachable_lanes(levels: Levels, count: Int) -> Int {
  require count <= lanes

  if count <= 0 {
    0
  } else {
    unreachable_lanes(levels, count - 1) + Int(is_unreachable(levels, count - 1))
  }
}

// `part` holds `count` of the row's pixels, starting at `first`.
proof fn counts_add_up(recipe: Recipe, row: [u8], part: [u8], first: Int, count: Int) {
  require first >= 0, count >= 0, 3 * count <= part.size, 3 * (first + count) <= row.size
  require every i in 0..3 * count { part[i] == row[3 * first + i] }
  claim every mark: Mark {
    count_in(mark, recipe, row, first + count)
      == count_in(mark, recipe, row, first) + count_in(mark, recipe, part, count)
  }

  if count > 0 { counts_add_up(recipe, row, part, first, count - 1) }
}

proof fn white_is_not_counted(recipe: Recipe, row: [u8], first: Int, end: Int) {
  require 0 <= first <= end, 3 * end <= row.size
  require every p in first..end { pixel_at(row, p) == white }
  claim every mark: Mark {
    count_in(mark, recipe, row, end) == count_in(mark, recipe, row, first)
  }

  if first < end { white_is_not_counted(recipe, row, first, end - 1) }
}

// Lifted pixels can be counted after they've been darkened.
proof fn darkened_count_alike(recipe: Recipe, row: [u8], darkened: [u8], count: Int) {
  require 0 <= count, 3 * count <= row.size, darkened.size == row.size
  require every p in 0..count {
    pixel_at(darkened, p) == darken(pixel_at(row, p), recipe.darkening)
  }

  claim count_in(:lifted, recipe, row, count)
    == count_in(:lifted, Recipe { ..recipe, darkening: 0 }, darkened, count)

  if count > 0 { darkened_count_alike(recipe, row, darkened, count - 1) }
}

// The slope is too large by less than 1 / 65,536, which no depth can make into 1 / knee.
proof fn slope_is_exact(lift: Lift, depth: Int) {
  require 0 <= depth <= lift.knee
  claim if depth > 0 {
    (depth * slope_of(lift)) / 65_536 == lift.floor * depth / lift.knee
  } by {
    cases lift.knee
  }
}

proof fn one_more_bit(bits: u32, k: Int) {
  require 0 <= k < lanes, u64(bits) >> k == 0
  claim (bits | (u32(1) << k)).count_ones() == bits.count_ones() + 1 by bits
}
