// Corrects a picture, whole or a piece at a time.
part proofs/picture

import ./bmp { Layout }
import ./kernel { Kernel, Mark, Tally, are_done, correct_row, count_in, pixel_at }
import ./recipe { Recipe }
import ./results { Job, color_at, color_in }

pub data Counts { pixels: Int, tally: Tally }

// Both files have the original's header, and differ from it only in their pixels.
pub data Corrected {
  to_print: List<u8>,
  marked: List<u8>,  // The original, with its unreachable and lifted pixels painted over.
  counts: Counts,
}

pub fn correct(recipe: Recipe, take file: List<u8>) -> Corrected {
  claim never panics
  claim succeeds == (bmp.layout_of(old file) succeeds)
  claim if succeeds {
    layout = bmp.layout_of(old file)
    job = Job { recipe, layout, file: old file }
    result.to_print.size == job.file.size
      and job.has(:to_print, 0, result.to_print)
      and result.marked.size == job.file.size
      and job.has(:marked, 0, result.marked)
      and result.counts.pixels == layout.width * layout.height
      and every mark: Mark {
        result.counts.tally.get(mark) == job.count_before(mark, job.file.size)
      }
  }

  layout = bmp.layout_of(file)
  prove have_so_far(Job { recipe, layout, file }, 0, file, file, 0)
  var to_print = copy file
  tally = correct_piece(Kernel.new(recipe), layout, 0, file.size, edit to_print, edit file)
  counts = Counts { pixels: layout.width * layout.height, tally }
  Corrected { to_print, marked: file, counts }
}

// A pixel that starts in one piece may end this many bytes into the next.
const overhang = 2

// Room for a piece of each result, which is used again for picture after picture.
pub type Pieces { size: PieceSize, to_print: List<u8>, marked: List<u8> }
  where to_print.size == size + overhang, marked.size == to_print.size

pub type PieceSize = Size where overhang <= it <= 1 << 30

pub fn Pieces.new(size: PieceSize) -> Pieces {
  Pieces {
    size,
    to_print: List.filled(size + overhang, 0),
    marked: List.filled(size + overhang, 0),
  }
}

// Gives `write` the two files that `correct` would return, in pieces that start at multiples of
// their size, since that's what a disk's cache takes fastest. `read` fills its slice from an offset
// in the original, and is asked for each byte once, in order.
pub fn Pieces.correct<E>(
  edit self,
  recipe: Recipe,
  layout: Layout,
  file_size: Size,
  read: fn(Int, edit [u8]) fails E,
  write: fn(Int, [u8], [u8]) fails E,
) -> Counts {
  // Reads stay inside the file, so any `read` that gives its true bytes meets `was_read`.
  claim before read_piece(_, offset, into) { 0 <= offset and offset + into.size <= file_size }

  // Whatever is written is final, even if a later piece fails.
  claim before write_piece(_, offset, to_print_piece, marked_piece) {
    every file: List<u8> {
      job = Job { recipe, layout, file }
      if file.size == file_size and was_read(file) {
        job.has(:to_print, offset, to_print_piece) and job.has(:marked, offset, marked_piece)
      }
    }
  }

  claim if succeeds {
    is_written_to(file_size) and result.pixels == layout.width * layout.height
  }

  claim every file: List<u8> {
    if succeeds and file.size == file_size and was_read(file) {
      every mark: Mark {
        result.tally.get(mark) == Job { recipe, layout, file }.count_before(mark, file_size)
      }
    }
  }

  kernel = Kernel.new(recipe)
  var tally = Tally {}, at = 0, held = 0
  while at < file_size {
    invariant 0 <= at <= file_size
      and held == if at == 0 { 0 } else { min(overhang, file_size - at) }
    invariant is_written_to(at)
    invariant every file: List<u8> {
      job = Job { recipe, layout, file }
      if file.size == file_size and was_read(file) {
        have_so_far(job, at, @to_print[..held], @marked[..held], at)
          and every mark: Mark { tally.get(mark) == job.count_before(mark, at) }
      }
    }

    size = min(@size, file_size - at)
    filled = min(@size + overhang, file_size - at)
    edit to_print = @to_print[..filled]
    edit marked = @marked[..filled]

    read_piece(read, at + held, edit marked[held..])
    to_print[held..].copy_from(marked[held..])
    prove every file: List<u8> {
      if file.size == file_size and was_read(file) {
        have_so_far(Job { recipe, layout, file }, at, to_print, marked, at)
      }
    }

    tally.add(correct_piece(kernel, layout, at, at + size, edit to_print, edit marked))
    write_piece(write, at, to_print[..size], marked[..size])

    // The overhang begins the next piece.
    (at, held) = (at + size, filled - size)
    to_print.copy_items(size, 0, held)
    marked.copy_items(size, 0, held)
  }

  Counts { pixels: layout.width * layout.height, tally }
}

// A claim can't name a callback's calls, so `Pieces.correct` makes them through these two.
fn read_piece<E>(read: fn(Int, edit [u8]) fails E, at: Int, edit into: [u8]) { read(at, edit into) }

fn write_piece<E>(write: fn(Int, [u8], [u8]) fails E, at: Int, to_print: [u8], marked: [u8]) {
  write(at, to_print, marked)
}

// Every read so far gave what `file` has there.
pub spec fn was_read(file: [u8]) -> Bool {
  every read_piece(_, at, into) returned _ { appears_at(file, into, at) }
}

// Each byte before the offset `end` has been written, in both results.
spec fn is_written_to(end: Int) -> Bool {
  every i in 0..end {
    any write_piece(_, at, to_print, marked) returned _ {
      at <= i < at + to_print.size and marked.size == to_print.size
    }
  }
}

// Corrects the pixels whose first byte is in `from..to`, and returns their tally. Both slices begin
// at the file's offset `from`.
fn correct_piece(
  kernel: Kernel,
  layout: Layout,
  from: Int,
  to: Int,
  edit to_print: [u8],
  edit marked: [u8],
) -> Tally {
  proved require 0 <= from < to, marked.size == to_print.size
  claim every file: List<u8> {
    job = Job { recipe: kernel.recipe, layout, file }
    if have_so_far(job, from, old to_print, old marked, from) {
      have_so_far(job, from, to_print, marked, to) and every mark: Mark {
        result.get(mark) == job.count_before(mark, to) - job.count_before(mark, from)
      }
    }
  }

  (start, stride) = (Int(layout.start), layout.stride())

  var tally = Tally {}
  for y in max(from - start, 0) / stride..min((to - start).ceil_div(stride), layout.height) {
    invariant every file: List<u8> {
      job = Job { recipe: kernel.recipe, layout, file }
      if have_so_far(job, from, old to_print, old marked, from) {
        have_so_far(job, from, to_print, marked, done_at(layout, from, to, y))
          and every mark: Mark {
            tally.get(mark)
              == job.count_before(mark, done_at(layout, from, to, y)) - job.count_before(mark, from)
          }
      }
    }

    row = start + y * stride
    first = row + max(from - row, 0).round_up(3) - from
    end = row + min(to - row, 3 * layout.width).round_up(3) - from

    // This row takes the piece from `done` to `next`, by a run of pixels or by a gap that has none.
    spec done = done_at(layout, from, to, y)
    spec next = done_at(layout, from, to, y + 1)
    spec wanted = to_print
    spec unmarked = marked
    proof row_is_run(layout, from, to, y, from + first, from + end)
    if first < end {
      tally.add(correct_row(kernel, edit to_print[first..end], edit marked[first..end]))
    }

    prove every file: List<u8>, mark: Mark {
      job = Job { recipe: kernel.recipe, layout, file }
      if have_so_far(job, from, wanted, unmarked, done) {
        have_so_far(job, from, to_print, marked, next)
          and job.count_before(mark, next)
            == job.count_before(mark, done)
              + if first < end {
                count_in(mark, kernel.recipe, wanted[first..end], (end - first) / 3)
              } else {
                0
              }
      }
    } by {
      job = Job { recipe: kernel.recipe, layout, file }
      if have_so_far(job, from, wanted, unmarked, done) {
        if first < end {
          run_is_done(job, mark, from, done, next, first, end, wanted, to_print, unmarked, marked)
        } else {
          gap_is_done(job, mark, from, to_print, marked, done, next)
        }
      }
    }
  }

  // No pixel starts after the last row.
  spec done = done_at(layout, from, to, layout.height)
  prove every file: List<u8>, mark: Mark {
    job = Job { recipe: kernel.recipe, layout, file }
    if have_so_far(job, from, to_print, marked, done) {
      have_so_far(job, from, to_print, marked, to)
        and job.count_before(mark, to) == job.count_before(mark, done)
    }
  }

  tally
}
