import ./color { Rgb, white }
import ./correction { term_count }
import ./samples { in_proportion, scaled_ink }

type Width = u16 where 1 <= it <= 40
type Height = u16 where 1 <= it <= 4

test "every pixel gets the plain version's color and mark" (
  rows: [[i16; term_count]; 3],
  width: Width,
  height: Height,
  palette: [Rgb; 7],
) {
  correction = in_proportion(rows)
  colors = List.filled_by(Int(width) * height, at => palette[at % 7])
  original = bmp.encode(width, height, 300, (x, y) => colors[y * width + x])

  expect correct(correction, original) == Corrected {
    to_print: bmp.encode(width, height, 300, (x, y) => correction.apply(colors[y * width + x])),
    marked: bmp.encode(width, height, 300, (x, y) => {
      color = colors[y * width + x]
      if correction.can_reach(color) { color } else { kernel.mark_color }
    }),
    pixel_count: colors.size,
    unreachable: colors.count(color => not correction.can_reach(color)),
  }
}

test "a white picture comes out byte for byte the same" (
  rows: [[i16; term_count]; 3],
  width: Width,
) {
  original = bmp.encode(width, 2, 600, (_, _) => white)
  corrected = correct(in_proportion(rows), original)
  expect corrected.to_print == original and corrected.marked == original
}

test "the header, the padding and what follows the pixels are left alone" {
  var original = bmp.encode(3, 2, 300, (_, _) => [0, 0, 0])
  original.extend("a color profile")

  // This correction turns black into white, and it would do the same to zero padding.
  var expected = bmp.encode(3, 2, 300, (_, _) => white)
  expected.extend("a color profile")
  expect correct(scaled_ink(0), original).to_print == expected
}

test "a damaged file is refused or corrected, and never panics" (at: u8, byte: u8?) {
  var file = bmp.encode(3, 2, 300, (_, _) => [9, 9, 9])
  index = Int(at) % file.size
  if byte is some(value) { file[index] = value } else { file.truncate(index) }
  corrected = correct(scaled_ink(8), file) catch _ { return }
  expect corrected.to_print == file
}
