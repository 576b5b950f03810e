// Uncompressed 24-bit BMP files. A picture is edited inside its file's bytes, so its header, and
// with it the print size, stays as it was.

// Where the pixels are. Each is three bytes: blue, green and red. Rows may run up or down.
pub data Layout { start: u32, width: Side, height: Side }

type Side = Int where 1 <= it <= 1 << 31

pub table Problem | message: Str {
  not_bmp         | "it isn't a BMP file"
  unsupported     | "only uncompressed 24-bit BMP files can be corrected"
  damaged         | "its header is damaged"
  cut_short       | "the file is cut short"
}

const file_header_size = 14
const info_header_size = 40
pub const header_size = file_header_size + info_header_size

// Rows are padded to a multiple of four bytes.
pub fn Layout.stride(self) -> Int {
  claim result % 4 == 0 and 3 * @width <= result < 3 * @width + 4

  (3 * @width + 3) / 4 * 4
}

// Every row lies inside the file, after the header.
pub spec fn Layout.fits(self, file_size: Int) -> Bool {
  header_size <= @start and @start + @height * @stride() <= file_size
}

// Where the pixel in column x of the file's row y starts.
pub spec fn Layout.offset_of(self, x: Int, y: Int) -> Int { @start + y * @stride() + 3 * x }

// Where the pixel that holds this byte starts. It's none for the header, padding or a trailer.
pub spec fn Layout.pixel_holding(self, at: Int) -> Int? {
  opaque

  claim if result is some(pixel) {
    max(at - 2, @start) <= pixel <= at and pixel + 3 <= @offset_of(0, @height)
  }

  if at < @start or at >= @offset_of(0, @height) { return none }
  column = (at - @start) % @stride()
  if column < 3 * @width { at - column % 3 } else { none }
}

// A row is its pixels, and then padding.
pub proof fn row_holds_its_pixels(layout: Layout, y: Int) {
  require 0 <= y < layout.height

  claim every at in layout.offset_of(0, y)..layout.offset_of(0, y + 1) {
    column = at - layout.offset_of(0, y)
    if column < 3 * layout.width {
      layout.pixel_holding(at) is some(pixel) and pixel == at - column % 3
    } else {
      layout.pixel_holding(at) is none
    }
  }
}

// The header is that of an uncompressed 24-bit picture with this layout, and ends before its rows.
spec fn Layout.is_given_by(self, head: [u8]) -> Bool {
  head.size >= 54
    and head.starts_with("BM")
    and head.load_le32(10) == @start
    and 40 <= head.load_le32(14) <= @start - 14
    and i32.wrap(head.load_le32(18)) == @width
    and Int(i32.wrap(head.load_le32(22))).abs() == @height
    and head.load_le16(28) == 24
    and head.load_le32(30) == 0
}

pub fn layout_of(file: [u8]) -> Layout {
  claim never panics
  claim if succeeds { result.is_given_by(file) and result.fits(file.size) }

  // No sound file is refused.
  claim every layout: Layout {
    if layout.is_given_by(file) and layout.fits(file.size) { succeeds and result == layout }
  }

  layout_from(file, file.size)
}

// Like `layout_of`, for a file of which only the first bytes have been read.
pub fn layout_from(head: [u8], file_size: Size) -> Layout {
  require head.size >= min(file_size, header_size)
  claim never panics
  claim if succeeds { result.is_given_by(head) and result.fits(file_size) }
  claim every layout: Layout {
    if layout.is_given_by(head) and layout.fits(file_size) { succeeds and result == layout }
  }

  if not head.starts_with("BM") { fail Problem.not_bmp }
  if file_size < header_size { fail Problem.cut_short }

  // Later versions of the header only add fields to the end.
  info_size = Int(head.load_le32(14))
  bits_per_pixel = head.load_le16(28)
  compression = head.load_le32(30)
  if info_size < info_header_size or bits_per_pixel != 24 or compression != 0 {
    fail Problem.unsupported
  }

  layout = Layout {
    start: head.load_le32(10),
    width: Side.of(Int(i32.wrap(head.load_le32(18)))) else fail Problem.damaged,
    height: Side.of(Int(i32.wrap(head.load_le32(22))).abs()) else fail Problem.damaged,
  }

  if layout.start < file_header_size + info_size { fail Problem.damaged }
  if i128(layout.height) * layout.stride() > file_size - layout.start { fail Problem.cut_short }
  layout
}

// A picture that's streamed has the layout that it would have if it were read whole.
pub proof fn header_is_enough(file: [u8]) {
  require file.size >= header_size

  claim (layout_from(file[..header_size], file.size) succeeds) == (layout_of(file) succeeds)
  claim if layout_of(file) returns layout { layout_from(file[..header_size], file.size) == layout }
}

// Returns a file whose pixel at (x, y), from the top left, has the red, green and blue of `pixel`.
pub fn encode(
  width: u16,
  height: u16,
  dots_per_inch: u16,
  pixel: fn(Int, Int) -> [u8; 3],
) -> List<u8> {
  require 1 <= width <= 30_000, 1 <= height <= 30_000

  stride = Layout { start: header_size, width, height }.stride()
  dots_per_meter = (Int(dots_per_inch) * 10_000 + 127) / 254

  var file = copy "BM".bytes
  for field in [header_size + stride * height, 0, header_size, info_header_size, width, height] {
    file.put_le32(u32(field))
  }

  file.put_le16(1)  // planes
  file.put_le16(24)
  for field in [0, stride * height, dots_per_meter, dots_per_meter, 0, 0] {
    file.put_le32(u32(field))
  }

  for y in reverse 0..height {
    for x in 0..width {
      [red, green, blue] = pixel(x, y)
      file.extend([blue, green, red])
    }

    file.grow_by(stride - 3 * Int(width), 0)
  }

  file
}
