// What a corrected row and its tally have to hold. Only claims use this, and it knows nothing of
// lanes or blocks.
part of kernel

pub spec fn pixel_at(row: [u8], pixel: Int) -> Rgb {
  require 0 <= pixel, 3 * pixel + 3 <= row.size

  [row[3 * pixel + 2], row[3 * pixel + 1], row[3 * pixel]]
}

// Says that the first `count` pixels have the plain version's colors and marks.
pub spec fn are_done(
  recipe: Recipe,
  wanted: [u8],
  sent: [u8],
  unmarked: [u8],
  marked: [u8],
  count: Int,
) -> Bool {
  require 3 * count <= min(min(wanted.size, sent.size), min(unmarked.size, marked.size))

  every p in 0..count {
    color = pixel_at(wanted, p)
    pixel_at(sent, p) == recipe.apply(color)
      and pixel_at(marked, p) == recipe.marked(color, pixel_at(unmarked, p))
  }
}

// A Tally has a number for each mark, and a claim about counts says the same of both.
pub type Mark = unreachable | lifted

pub spec fn Mark.includes(self, recipe: Recipe, color: Rgb) -> Bool {
  match self {
    :unreachable => not recipe.can_reach(color)
    :lifted => recipe.lifts(color)
  }
}

pub spec fn Tally.get(self, mark: Mark) -> Int {
  match mark {
    :unreachable => @unreachable
    :lifted => @lifted
  }
}

// Says that this is the tally of the first `count` pixels.
pub spec fn Tally.counts(self, recipe: Recipe, row: [u8], count: Int) -> Bool {
  require 3 * count <= row.size

  @unreachable == count_in(:unreachable, recipe, row, count)
    and @lifted == count_in(:lifted, recipe, row, count)
}

// How many of the first `count` pixels count toward this mark.
pub spec fn count_in(mark: Mark, recipe: Recipe, row: [u8], count: Int) -> Int {
  require 3 * count <= row.size
  claim 0 <= result <= max(count, 0)

  if count <= 0 { return 0 }
  count_in(mark, recipe, row, count - 1) + Int(mark.includes(recipe, pixel_at(row, count - 1)))
}
