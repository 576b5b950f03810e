// Uncompressed 24-bit BMP files. A picture is edited inside its file's bytes, so its header, and
// with it the print size, stays as it was.

// Where the pixels are. Each is three bytes: blue, green and red. Rows may run up or down.
pub data Layout { start: u32, width: Side, height: Side }

type Side = Int where 1 <= it <= 1 << 31

pub table Problem | message: Str {
  not_bmp         | "it isn't a BMP file"
  unsupported     | "only uncompressed 24-bit BMP files can be corrected"
  damaged         | "its header is damaged"
  cut_short       | "the file is cut short"
}

const file_header_size = 14
const info_header_size = 40
pub const header_size = file_header_size + info_header_size

// Rows are padded to a multiple of four bytes.
pub fn Layout.stride(self) -> Int { (3 * @width + 3) / 4 * 4 }

pub fn layout_of(file: [u8]) -> Layout {
  claim never panics

  layout_from(file, file.size)
}

// Like `layout_of`, for a file of which only the first bytes have been read.
pub fn layout_from(head: [u8], file_size: Size) -> Layout {
  require head.size >= min(file_size, header_size)
  claim never panics

  // Every row lies inside the file, after the header.
  claim if succeeds {
    header_size <= result.start and result.start + result.height * result.stride() <= file_size
  }

  if not head.starts_with("BM") { fail Problem.not_bmp }
  if file_size < header_size { fail Problem.cut_short }

  // Later versions of the header only add fields to the end.
  info_size = Int(head.load_le32(14))
  bits_per_pixel = head.load_le16(28)
  compression = head.load_le32(30)
  if info_size < info_header_size or bits_per_pixel != 24 or compression != 0 {
    fail Problem.unsupported
  }

  layout = Layout {
    start: head.load_le32(10),
    width: Side.of(Int(i32.wrap(head.load_le32(18)))) else fail Problem.damaged,
    height: Side.of(Int(i32.wrap(head.load_le32(22))).abs()) else fail Problem.damaged,
  }

  if layout.start < file_header_size + info_size { fail Problem.damaged }
  if i128(layout.height) * layout.stride() > file_size - layout.start { fail Problem.cut_short }
  layout
}

// Returns a file whose pixel at (x, y), from the top left, has the red, green and blue of `pixel`.
pub fn encode(
  width: u16,
  height: u16,
  dots_per_inch: u16,
  pixel: fn(Int, Int) -> [u8; 3],
) -> List<u8> {
  require 1 <= width <= 30_000, 1 <= height <= 30_000

  stride = Layout { start: header_size, width, height }.stride()
  dots_per_meter = (Int(dots_per_inch) * 10_000 + 127) / 254

  var file = copy "BM".bytes
  for field in [header_size + stride * height, 0, header_size, info_header_size, width, height] {
    file.put_le32(u32(field))
  }

  file.put_le16(1)  // planes
  file.put_le16(24)
  for field in [0, stride * height, dots_per_meter, dots_per_meter, 0, 0] {
    file.put_le32(u32(field))
  }

  for y in reverse 0..height {
    for x in 0..width {
      [red, green, blue] = pixel(x, y)
      file.extend([blue, green, red])
    }

    file.grow_by(stride - 3 * Int(width), 0)
  }

  file
}
