// Draws the chart on a sheet of 4 by 6 inches, with each patch's number below it.
import ./bmp
import ./chart { patches }
import ./color { Rgb, white }

const dots_per_inch = 300
const sheet_width = 4 * dots_per_inch
const sheet_height = 6 * dots_per_inch

// Borderless printing crops a little from each edge.
const margin = 60

const columns = 10
const rows = 15
const cell_width = (sheet_width - 2 * margin) / columns
const cell_height = (sheet_height - 2 * margin) / rows

// With its frame, which shows where the palest patches are.
const patch_width = 102
const patch_height = 88

const label_top = patch_height + 3
const ink: Rgb = [0, 0, 0]

// Each digit is five rows of three dots, and each dot is `dot_size` pixels square.
const dot_size = 3

const digits: [u16; 10] = [
  0b111_101_101_101_111,
  0b010_110_010_010_111,
  0b111_001_111_100_111,
  0b111_001_111_001_111,
  0b101_101_111_001_001,
  0b111_100_111_001_111,
  0b111_100_111_101_111,
  0b111_001_001_001_001,
  0b111_101_111_101_111,
  0b111_101_111_001_111,
]

pub fn bmp_file() -> List<u8> {
  bmp.encode(sheet_width, sheet_height, dots_per_inch, pixel_at)
}

fn pixel_at(x: Int, y: Int) -> Rgb {
  (column, row) = ((x - margin).floor_div(cell_width), (y - margin).floor_div(cell_height))
  if not (0 <= column < columns and 0 <= row < rows) { return white }

  patch = patches[row * columns + column]
  (across, down) = ((x - margin) % cell_width, (y - margin) % cell_height)
  if 0 < across < patch_width - 1 and 0 < down < patch_height - 1 { return patch.sent }
  if across < patch_width and down < patch_height { return ink }
  if down >= label_top
      and has_dot("{patch.number}", across / dot_size, (down - label_top) / dot_size) {
    return ink
  }

  white
}

// Digits are set four dots apart, which leaves a gap between them.
fn has_dot(label: Str, x: Int, y: Int) -> Bool {
  if x / 4 >= label.size or x % 4 == 3 or y >= 5 { return false }
  ((digits[label[x / 4] - '0'] >> (14 - 3 * y - x % 4)) & 1) == 1
}
