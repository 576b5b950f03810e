// The plain version of `correct_row`, which takes a pixel at a time. The SIMD code has to match it,
// so neither may call the other.
part of kernel

pub fn plain_correct_row(kernel: Kernel, edit pixels: [u8], edit marked: [u8]) -> Tally {
  require pixels.size % 3 == 0, marked.size == pixels.size
  claim are_done(kernel.recipe, old pixels, pixels, old marked, marked, pixels.size / 3)
  claim result.counts(kernel.recipe, old pixels, pixels.size / 3)

  var tally = Tally {}
  for pixel in 0..pixels.size / 3 {
    invariant tally.counts(kernel.recipe, old pixels, pixel)
    invariant every i in 3 * pixel..pixels.size {
      pixels[i] == (old pixels)[i] and marked[i] == (old marked)[i]
    }

    at = 3 * pixel
    wanted: Rgb = [pixels[at + 2], pixels[at + 1], pixels[at]]
    [red, green, blue] = kernel.recipe.apply(wanted)
    (pixels[at + 2], pixels[at + 1], pixels[at]) = (red, green, blue)
    if kernel.recipe.lifts(wanted) {
      (marked[at + 2], marked[at + 1], marked[at]) =
        (lifted_color[0], lifted_color[1], lifted_color[2])
      tally.lifted += 1
    }

    if not kernel.recipe.can_reach(wanted) {
      (marked[at + 2], marked[at + 1], marked[at]) =
        (unreachable_color[0], unreachable_color[1], unreachable_color[2])
      tally.unreachable += 1
    }
  }

  tally
}
