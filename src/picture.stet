// Corrects a picture, whole or a piece at a time.
import ./bmp { Layout }
import ./correction { Correction }
import ./kernel { Kernel, correct_row }

pub data Counts { pixels: Int, unreachable: Int }

// Both files have the original's header, and differ from it only in their pixels.
pub data Corrected {
  to_print: List<u8>,
  marked: List<u8>,  // The original, with its unreachable pixels painted over.
  counts: Counts,
}

pub fn correct(correction: Correction, take file: List<u8>) -> Corrected {
  layout = bmp.layout_of(file)
  var to_print = copy file
  unreachable =
    correct_piece(Kernel.new(correction), layout, 0, file.size, edit to_print, edit file)
  counts = Counts { pixels: layout.width * layout.height, unreachable }
  Corrected { to_print, marked: file, counts }
}

// A pixel that starts in one piece may end this many bytes into the next.
const overhang = 2

// Room for a piece of each result, which is used again for picture after picture.
pub type Pieces { size: PieceSize, to_print: List<u8>, marked: List<u8> }
  where to_print.size == size + overhang, marked.size == to_print.size

pub type PieceSize = Size where overhang <= it <= 1 << 30

pub fn Pieces.new(size: PieceSize) -> Pieces {
  Pieces {
    size,
    to_print: List.filled(size + overhang, 0),
    marked: List.filled(size + overhang, 0),
  }
}

// Gives `write` the two files that `correct` would return, in pieces that start at multiples of
// their size, since that's what a disk's cache takes fastest. `read` fills its slice from an offset
// in the original, and is asked for each byte once, in order.
pub fn Pieces.correct<E>(
  edit self,
  correction: Correction,
  layout: Layout,
  file_size: Size,
  read: fn(Int, edit [u8]) fails E,
  write: fn(Int, [u8], [u8]) fails E,
) -> Counts {
  kernel = Kernel.new(correction)
  var unreachable = 0, at = 0, held = 0
  while at < file_size {
    size = min(@size, file_size - at)
    filled = min(@size + overhang, file_size - at)
    edit to_print = @to_print[..filled]
    edit marked = @marked[..filled]

    read(at + held, edit marked[held..])
    to_print[held..].copy_from(marked[held..])
    unreachable += correct_piece(kernel, layout, at, at + size, edit to_print, edit marked)
    write(at, to_print[..size], marked[..size])

    // The overhang begins the next piece.
    (at, held) = (at + size, filled - size)
    to_print.copy_items(size, 0, held)
    marked.copy_items(size, 0, held)
  }

  Counts { pixels: layout.width * layout.height, unreachable }
}

// Corrects the pixels whose first byte is in `from..to`, and returns how many are unreachable. Both
// slices begin at the file's offset `from`.
fn correct_piece(
  kernel: Kernel,
  layout: Layout,
  from: Int,
  to: Int,
  edit to_print: [u8],
  edit marked: [u8],
) -> Int {
  (start, stride) = (Int(layout.start), layout.stride())

  var unreachable = 0
  for y in max(from - start, 0) / stride..min((to - start).ceil_div(stride), layout.height) {
    row = start + y * stride
    first = row + max(from - row, 0).round_up(3) - from
    end = row + min(to - row, 3 * layout.width).round_up(3) - from
    if first < end {
      unreachable += correct_row(kernel, edit to_print[first..end], edit marked[first..end])
    }
  }

  unreachable
}
