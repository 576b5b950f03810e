// What a picture's two results have to hold, byte by byte. Only claims use this, and it knows
// nothing of rows of lanes or of pieces.
import ./bmp { Layout }
import ./color { Rgb, white }
import ./darkening { darken }
import ./kernel { Mark }
import ./recipe { Recipe, unreachable_color }
import ./shadows { no_lift }

pub type Version = to_print | marked

// An original file, and how it's to be corrected.
pub spec data Job { recipe: Recipe, layout: Layout, file: List<u8> }

pub spec fn color_at(file: [u8], at: Int) -> Rgb {
  [file.get(at + 2) else 0, file.get(at + 1) else 0, file.get(at) else 0]
}

pub spec fn color_in(version: Version, recipe: Recipe, wanted: Rgb) -> Rgb {
  match version {
    :to_print => recipe.apply(wanted)
    :marked => recipe.marked(wanted, wanted)
  }
}

// A result's byte at `at`, once the pixels that start before `done` have been corrected.
pub spec fn Job.byte(self, version: Version, at: Int, done: Int) -> u8 {
  if @layout.pixel_holding(at) is some(pixel) and pixel < done {
    color_in(version, @recipe, color_at(@file, pixel))[2 - (at - pixel)]
  } else {
    @file.get(at) else 0
  }
}

// Whether `bytes` are a result's from the offset `from` on, as far as it's `done`.
pub spec fn Job.has_so_far(self, version: Version, from: Int, bytes: [u8], done: Int) -> Bool {
  from + bytes.size <= @file.size
    and every i in 0..bytes.size { bytes[i] == @byte(version, from + i, done) }
}

// Whether `bytes` are a finished result's from the offset `from` on.
pub spec fn Job.has(self, version: Version, from: Int, bytes: [u8]) -> Bool {
  @has_so_far(version, from, bytes, @file.size)
}

// How many of the pixels that start before the offset `end` count toward this mark.
pub spec fn Job.count_before(self, mark: Mark, end: Int) -> Int {
  claim 0 <= result <= max(end, 0)

  if end <= 0 {
    0
  } else {
    @count_before(mark, end - 1) + Int(@has_one_at(mark, end - 1))
  }
}

pub spec fn Job.has_one_at(self, mark: Mark, at: Int) -> Bool {
  @layout.pixel_holding(at) is some(pixel)
    and pixel == at
    and mark.includes(@recipe, color_at(@file, at))
}

// The rest says what that means for the owner, by rows and columns.

// Each pixel is corrected exactly once, and pure white takes no ink and no mark.
pub proof fn every_pixel_is_corrected(job: Job, to_print: [u8], marked: [u8], x: Int, y: Int) {
  require job.layout.fits(job.file.size), 0 <= x < job.layout.width, 0 <= y < job.layout.height
  require to_print.size == job.file.size, job.has(:to_print, 0, to_print)
  require marked.size == job.file.size, job.has(:marked, 0, marked)

  spec at = job.layout.offset_of(x, y)
  spec wanted = color_at(job.file, at)
  claim color_at(to_print, at) == job.recipe.apply(wanted)
  claim color_at(marked, at) == job.recipe.marked(wanted, wanted)
  claim if wanted == white {
    color_at(to_print, at) == white and color_at(marked, at) == white
  }

  prove every i in at..at + 3 { job.layout.pixel_holding(i) is some(pixel) and pixel == at }
}

// A pixel that isn't lifted comes out in both results as it does with no lift, and none with a
// channel at the knee or above, once it's darkened, is lifted.
pub proof fn only_shadows_are_lifted(recipe: Recipe, wanted: Rgb) {
  spec darkened = darken(wanted, recipe.darkening)
  claim if darkened.any(level => level >= recipe.lift.knee) { not recipe.lifts(wanted) }
  claim if not recipe.lifts(wanted) { is_corrected_as(recipe, wanted, darkened) }
  claim if recipe.lift == no_lift { is_corrected_as(recipe, wanted, darkened) }
}

// With a darkening of 0, a pixel is just lifted and corrected.
pub proof fn zero_darkens_nothing(recipe: Recipe, wanted: Rgb) {
  require recipe.darkening == 0
  claim recipe.apply(wanted) == recipe.correction.apply(recipe.lift.apply(wanted))
  claim recipe.can_reach(wanted) == recipe.correction.can_reach(recipe.lift.apply(wanted))
  claim recipe.lifts(wanted) == recipe.lift.lifts(wanted)
}

// The pixel is corrected and judged as `color`, and keeps its own color wherever it has no mark.
spec fn is_corrected_as(recipe: Recipe, wanted: Rgb, color: Rgb) -> Bool {
  is_reached = recipe.correction.can_reach(color)
  color_in(:to_print, recipe, wanted) == recipe.correction.apply(color)
    and color_in(:marked, recipe, wanted) == (if is_reached { wanted } else { unreachable_color })
    and Mark.unreachable.includes(recipe, wanted) == not is_reached
}

// The lift never changes a printed pixel, as of a face, without the marked copy showing it.
pub proof fn no_lift_is_hidden(recipe: Recipe, wanted: Rgb) {
  spec darkened = darken(wanted, recipe.darkening)
  claim if color_in(:to_print, recipe, wanted) != recipe.correction.apply(darkened) {
    color_in(:marked, recipe, wanted) != wanted
  }
}

// The header, each row's padding and whatever follows the rows are copied unchanged.
pub proof fn only_pixels_change(job: Job, version: Version, bytes: [u8], y: Int) {
  require job.layout.fits(job.file.size), 0 <= y < job.layout.height
  require bytes.size == job.file.size, job.has(version, 0, bytes)

  spec layout = job.layout
  claim every at in 0..layout.start { bytes[at] == job.file[at] }
  claim every at in layout.offset_of(layout.width, y)..layout.offset_of(0, y + 1) {
    bytes[at] == job.file[at]
  }

  claim every at in layout.offset_of(0, layout.height)..bytes.size { bytes[at] == job.file[at] }
}
