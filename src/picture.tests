import random
import ./color { Rgb, white }
import ./correction { term_count }
import ./darkening { Darkening }
import ./kernel { plain_correct_row }
import ./recipe { lifted_color, unreachable_color }
import ./samples { example_correction, in_proportion, lift_of, no_correction, scaled_ink }
import ./shadows { Floor, Knee, no_lift }

type Width = u16 where 1 <= it <= 80
type Height = u16 where 1 <= it <= 4

test "every pixel gets the plain version's color and mark" (
  rows: [[i16; term_count]; 3],
  width: Width,
  height: Height,
  palette: [Rgb; 7],
  floor: Floor,
  knee: Knee,
  darkening: Darkening,
) {
  recipe = Recipe {
    correction: in_proportion(rows),
    darkening: each(0, darkening),
    lift: each(no_lift, lift_of(floor, knee)),
  }

  colors = List.filled_by(Int(width) * height, at => palette[at % 7])
  original = bmp.encode(width, height, 300, (x, y) => colors[y * width + x])

  expect correct(recipe, original) == Corrected {
    to_print: bmp.encode(width, height, 300, (x, y) => recipe.apply(colors[y * width + x])),
    marked: bmp.encode(width, height, 300, (x, y) => {
      color = colors[y * width + x]
      if not recipe.can_reach(color) { return unreachable_color }
      if recipe.lifts(color) { lifted_color } else { color }
    }),
    counts: Counts {
      pixels: colors.size,
      tally: Tally {
        unreachable: colors.count(color => not recipe.can_reach(color)),
        lifted: colors.count(color => recipe.lifts(color)),
      },
    },
  }
}

test "a white picture comes out byte for byte the same" (
  rows: [[i16; term_count]; 3],
  width: Width,
  darkening: Darkening,
) {
  original = bmp.encode(width, 2, 600, (_, _) => white)
  recipe = Recipe { correction: in_proportion(rows), darkening: each(0, darkening) }
  corrected = correct(recipe, original)
  expect corrected.to_print == original and corrected.marked == original
}

test "the header, the padding and what follows the pixels are left alone" {
  var original = bmp.encode(3, 2, 300, (_, _) => [0, 0, 0])
  original.extend("a color profile")

  // This correction turns black into white, and it would do the same to zero padding.
  var expected = bmp.encode(3, 2, 300, (_, _) => white)
  expected.extend("a color profile")
  expect correct(Recipe { correction: scaled_ink(0) }, original).to_print == expected
}

test "a damaged file is refused or corrected, and never panics" (at: u8, byte: u8?) {
  var file = bmp.encode(3, 2, 300, (_, _) => [9, 9, 9])
  index = Int(at) % file.size
  if byte is some(value) { file[index] = value } else { file.truncate(index) }
  corrected = correct(Recipe { correction: no_correction() }, file) catch _ { return }
  expect corrected.to_print == file
}

// The plain version: the whole file, a row at a time and without SIMD.
fn plain_correct(recipe: Recipe, file: [u8]) -> Corrected {
  layout = bmp.layout_of(file)
  var to_print = copy file, marked = copy file, tally = Tally {}
  for y in 0..layout.height {
    row = layout.start + y * layout.stride()
    end = row + 3 * layout.width
    tally.add(plain_correct_row(Kernel.new(recipe), edit to_print[row..end], edit marked[row..end]))
  }

  Corrected { to_print, marked, counts: Counts { pixels: layout.width * layout.height, tally } }
}

fn correct_in_pieces(recipe: Recipe, file: [u8], edit pieces: Pieces) -> Corrected {
  var to_print = List<u8>(), marked = List<u8>(), read_to = 0
  counts = pieces.correct(
    recipe,
    bmp.layout_of(file),
    file.size,
    (at, edit into) => {
      expect at == read_to
      read_to += into.size
      into.copy_from(file[at..read_to])
    },
    (at, to_print_piece, marked_piece) => {
      expect at == to_print.size
      to_print.extend(to_print_piece)
      marked.extend(marked_piece)
    },
  )

  Corrected { to_print, marked, counts }
}

// Everything after the header is noise: a gap, the pixels, their padding and a trailer.
fn noisy_file(width: u16, height: u16, gap: u8, trailer: u8, seed: u16) -> List<u8> {
  var rng = random.new(seed), file = bmp.encode(width, height, 300, (_, _) => white)
  file.grow_by(Int(gap) + trailer, 0)
  file.store_le32(10, u32(bmp.header_size + Int(gap)))
  for edit byte in file[bmp.header_size..] { byte = u8(rng.below(256)) }
  file
}

test "a picture in pieces matches the plain version" (
  rows: [[i16; term_count]; 3],
  width: Width,
  height: Height,
  gap: u8,
  trailer: u8,
  size: u8,
  seed: u16,
) {
  recipe = Recipe { correction: in_proportion(rows), lift: each(no_lift, lift_of(48, 96)) }
  var pieces = Pieces.new(overhang + Int(size))

  // The second picture finds the first one's bytes in the pieces.
  for file in [
    noisy_file(width, height, gap, trailer, seed),
    noisy_file(height, width, 0, 0, seed),
  ] {
    expect correct_in_pieces(recipe, file, edit pieces) == plain_correct(recipe, file)
    expect correct(recipe, file) == plain_correct(recipe, file)
  }
}

test "a piece may end anywhere in a header, a pixel or a row's padding" {
  file = noisy_file(u16(each(1..=4)), 3, 0, u8(each(0..=1)), 1)
  recipe = Recipe { correction: scaled_ink(12) }
  for size in overhang..=file.size + 1 {
    var pieces = Pieces.new(size)
    expect correct_in_pieces(recipe, file, edit pieces) == plain_correct(recipe, file)
  }
}

test "a dark pixel that straddles two pieces is lifted once, and the black padding never" {
  recipe = Recipe { correction: example_correction(), lift: lift_of(23, 46) }
  file = bmp.encode(3, 3, 300, (x, y) => [u8(10 * x), u8(10 * y), 5])
  var pieces = Pieces.new(each(overhang..=file.size))
  corrected = correct_in_pieces(recipe, file, edit pieces)
  expect corrected == plain_correct(recipe, file) and corrected.counts.tally.lifted == 9
}

test "a pixel that straddles two pieces is darkened once, and a white one never" {
  recipe = Recipe { correction: no_correction(), darkening: 8 }
  original: [Rgb] = [[124, 90, 70], white, [254, 255, 255]]
  darkened: [Rgb] = [[116, 82, 62], white, [246, 247, 247]]
  file = bmp.encode(3, 3, 300, (x, _) => original[x])
  var pieces = Pieces.new(each(overhang..=file.size))
  corrected = correct_in_pieces(recipe, file, edit pieces)
  expect corrected.to_print == bmp.encode(3, 3, 300, (x, _) => darkened[x])
  expect corrected.marked == file
}
