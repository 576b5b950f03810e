// Corrects a whole picture.
import parallel
import ./bmp
import ./correction { Correction }
import ./kernel

// Both files have the original's header, and differ from it only in their pixels.
pub data Corrected {
  to_print: List<u8>,
  marked: List<u8>,  // The original, with its unreachable pixels painted over.
  pixel_count: Int,
  unreachable: Int,
}

pub fn correct(correction: Correction, take file: List<u8>) -> Corrected {
  layout = bmp.layout_of(file)
  (start, stride, row_size) = (Int(layout.start), layout.stride(), 3 * layout.width)

  var marked = copy file, counts = List.filled(layout.height, 0)
  edit rows = file[start..]
  edit marked_rows = marked[start..]
  parallel.each_index(layout.height, y => {
    edit row = rows.chunk(y, stride)
    edit marked_row = marked_rows.chunk(y, stride)
    counts[y] = kernel.correct_row(correction, edit row[..row_size], edit marked_row[..row_size])
  })

  Corrected {
    to_print: file,
    marked,
    pixel_count: layout.width * layout.height,
    unreachable: counts.sum(),
  }
}
