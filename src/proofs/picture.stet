// Why correcting a piece's rows, and a file's pieces, gives what results.stet describes.
part of picture

// Both results' bytes from the offset `from` on, as far as they're `done`.
spec fn have_so_far(job: Job, from: Int, to_print: [u8], marked: [u8], done: Int) -> Bool {
  job.has_so_far(:to_print, from, to_print, done) and job.has_so_far(:marked, from, marked, done)
}

// The pixels that start in `done..next` lie side by side, and are just the bytes `first..end`.
spec fn is_run(layout: Layout, done: Int, next: Int, first: Int, end: Int) -> Bool {
  opaque

  done <= next
    and (first >= end
      or (done <= first and end <= next + 2 and end - 3 < next and (end - first) % 3 == 0))
    and (every at in first..end {
      layout.pixel_holding(at) is some(pixel) and pixel == at - (at - first) % 3
    })
    and every at in done..next + 2 {
      if layout.pixel_holding(at) is some(pixel) and done <= pixel < next { first <= at < end }
    }
}

// How far `correct_piece` has got when it comes to row y.
spec fn done_at(layout: Layout, from: Int, to: Int, y: Int) -> Int {
  max(from, min(layout.offset_of(0, y), to))
}

proof fn row_is_run(layout: Layout, from: Int, to: Int, y: Int, first: Int, end: Int) {
  require 0 <= y < layout.height, from <= to
  require from < layout.offset_of(0, y + 1), layout.offset_of(0, y) < to
  require first == layout.offset_of(0, y) + (max(from - layout.offset_of(0, y), 0) + 2) / 3 * 3
  require end
    == layout.offset_of(0, y) + (min(to - layout.offset_of(0, y), 3 * layout.width) + 2) / 3 * 3
  claim is_run(layout, done_at(layout, from, to, y), done_at(layout, from, to, y + 1), first, end)

  prove layout.offset_of(0, y + 1) == layout.offset_of(0, y) + layout.stride()

  bmp.row_holds_its_pixels(layout, y)
  if y + 1 < layout.height { bmp.row_holds_its_pixels(layout, y + 1) }
}

// Where no pixel starts, there's nothing to do.
proof fn gap_is_done(
  job: Job,
  mark: Mark,
  from: Int,
  to_print: [u8],
  marked: [u8],
  done: Int,
  next: Int,
) {
  require 0 <= done <= next, have_so_far(job, from, to_print, marked, done)
  require every at in done..next + 2 {
    not (job.layout.pixel_holding(at) is some(pixel) and done <= pixel < next)
  }

  claim have_so_far(job, from, to_print, marked, next)
  claim job.count_before(mark, next) == job.count_before(mark, done)
}

proof fn run_is_done(
  job: Job,
  mark: Mark,
  from: Int,
  done: Int,
  next: Int,
  first: Int,
  end: Int,
  wanted: [u8],
  sent: [u8],
  unmarked: [u8],
  marked: [u8],
) {
  require 0 <= from <= done, 0 <= first < end <= wanted.size
  require sent.size == wanted.size, unmarked.size == wanted.size, marked.size == wanted.size
  require is_run(job.layout, done, next, from + first, from + end)
  require have_so_far(job, from, wanted, unmarked, done)
  require are_done(
    job.recipe,
    wanted[first..end],
    sent[first..end],
    unmarked[first..end],
    marked[first..end],
    (end - first) / 3,
  )
  require every i in 0..wanted.size {
    first <= i < end or (sent[i] == wanted[i] and marked[i] == unmarked[i])
  }

  claim have_so_far(job, from, sent, marked, next)
  claim job.count_before(mark, next)
    == job.count_before(mark, done)
      + count_in(mark, job.recipe, wanted[first..end], (end - first) / 3)

  prove every i in first..end {
    wanted[i] == job.file[from + i] and unmarked[i] == job.file[from + i]
  }

  prove every i in first..end {
    sent[i] == job.byte(:to_print, from + i, next)
      and marked[i] == job.byte(:marked, from + i, next)
  } by {
    p = (i - first) / 3
    color = color_at(job.file, from + first + 3 * p)
    prove pixel_at(wanted[first..end], p) == color and pixel_at(unmarked[first..end], p) == color
  }

  run_is_counted(job, mark, done, next, from + first, wanted[first..end])
}

proof fn run_is_counted(job: Job, mark: Mark, done: Int, next: Int, first: Int, run: [u8]) {
  require done >= 0, run.size > 0, is_run(job.layout, done, next, first, first + run.size)
  require every p in 0..run.size / 3 { pixel_at(run, p) == color_at(job.file, first + 3 * p) }
  claim job.count_before(mark, next)
    == job.count_before(mark, done) + count_in(mark, job.recipe, run, run.size / 3)

  prove every at in done..=next {
    job.count_before(mark, at)
      == job.count_before(mark, done)
        + count_in(mark, job.recipe, run, (min(max(at - first, 0), run.size) + 2) / 3)
  }
}
