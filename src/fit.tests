import ./chart { Patch, patches }
import ./printers { Gain, Paper, Printer }
import ./samples { scaled_ink }

// The Monk skin tone scale, which isn't where the chart's tones come from.
pub const skin: [Rgb] = [
  [246, 237, 228],
  [243, 231, 219],
  [247, 234, 208],
  [234, 218, 186],
  [215, 189, 150],
  [160, 126, 86],
  [130, 92, 67],
  [96, 65, 52],
  [58, 49, 42],
  [41, 36, 32],
]

// Every fifth gray that's lighter than the printers' black.
pub const grays: List<Rgb> = List.filled_by(43, i => [u8(40 + 5 * i); 3])

// About the smallest difference that can be seen. Over all seeds, the worst is 1.77.
const worst_error = 2.0

fn fitted(measured: [Measured]) -> Correction {
  fit(measured.filter(each => not each.patch.is_left_out))
    else panic("a real printer can be fitted")
}

pub fn error_in_print(printer: Printer, correction: Correction, wanted: Rgb) -> F64 {
  printer.print(correction.apply(wanted)).distance(Lab.of(wanted))
}

test "a perfect printer gets a correction that changes nothing" {
  perfect = patches.map(patch => Measured { patch, printed: Lab.of(patch.sent) })
  expect fit(perfect) == scaled_ink(8)
}

test "skin and grays print faithfully, and closer than before" (printer: Printer, seed: u16) {
  correction = fitted(printer.measure(seed))
  for wanted in copy skin + grays {
    error = error_in_print(printer, correction, wanted)
    expect error < worst_error
    expect error < error_in_print(printer, scaled_ink(8), wanted)
  }
}

test "a sheet whose noise adds to the cubic's own miss on the pale yellow tone" {
  pale_yellow: Rgb = [247, 234, 208]
  expect error_in_print(:absorbent, fitted(Printer.absorbent.measure(8330)), pale_yellow)
    < worst_error
}

test "the extra weight makes skin and grays print better" {
  (printer, colors) = (each(Printer.all), each(copy skin, grays))

  // On any one sheet, the noise may outweigh the gain.
  var with_weight = 0.0, without = 0.0
  for seed in 0..20 {
    measured = printer.measure(u16(seed))
    weighted = fitted(measured)
    unweighted =
      fitted(measured.map(each => Measured { ..each, patch: Patch { ..each.patch, kind: :other } }))
    with_weight += colors.sum(wanted => error_in_print(printer, weighted, wanted))
    without += colors.sum(wanted => error_in_print(printer, unweighted, wanted))
  }

  expect with_weight < without
}

// Gives every patch the same weight, and repeats each gray and each skin tone instead.
fn fit_repeated(measured: [Measured], grays_times: Size, skin_times: Size) -> Correction? {
  examples = examples_of(measured).flat_map(each => {
    times = match each.kind {
      :gray => grays_times
      :skin => skin_times
      :other => 1
    }

    List.filled(times, Example { ..each, weight: 1.0 })
  })

  fit_examples(examples, Gamut.around(measured.map(each => each.printed)))
}

test "a gray or a skin tone counts as much as eight other patches, and not seven or nine" {
  measured = each(Printer.all).measure().filter(each => not each.patch.is_left_out)
  expect fit_repeated(measured, 8, 8) == fitted(measured)
  for (grays_times, skin_times) in [(7, 8), (9, 8), (8, 7), (8, 9)] {
    expect fit_repeated(measured, grays_times, skin_times) != fitted(measured)
  }
}

test "black hair gets full ink, and grays never get lighter as they darken" {
  printer = each(Printer.all)
  correction = fitted(printer.measure())
  expect correction.apply([0, 0, 0]) == [0, 0, 0]
  ramp = List.filled_by(256, level => printer.print(correction.apply([u8(level); 3])).lightness)
  for level in 1..256 { expect ramp[level - 1] <= ramp[level] }
}

test "colors well out of the printer's reach are marked" {
  printer = each(Printer.all)
  correction = fitted(printer.measure())
  for wanted in anchors {
    if correction.can_reach(wanted) { expect printer.paper().shortfall(wanted) < 5.0 }
  }
}

// Expects a mark on each color that's at least `limit` ΔE out of reach.
pub fn expect_marks_from(limit: F64, paper: Paper, correction: Correction) {
  // Nearly all of these colors lie between the anchors, and between the probes.
  for at in 0..18 * 18 * 18 {
    wanted: Rgb = [u8(at % 18 * 15), u8(at / 18 % 18 * 15), u8(at / 18 / 18 * 15)]
    expect not correction.can_reach(wanted)
      or paper.print(correction.apply(wanted)).distance(Lab.of(wanted)) < limit
      or paper.shortfall(wanted) < limit
  }
}

test "on any paper, a color that's far out of reach is marked" (gains: [Gain; 3], seed: u16) {
  paper = Paper.of(gains)
  expect_marks_from(10.0, paper, fitted(paper.measure(seed)))
}

test "a bright green that prints 40 ΔE off is marked" {
  green: Rgb = [0, 255, 90]
  expect Printer.absorbent.paper().shortfall(green) > 40.0
  expect not fitted(Printer.absorbent.measure()).can_reach(green)
}

test "skin, grays and near whites aren't marked" (printer: Printer, seed: u16) {
  correction = fitted(printer.measure(seed))
  near_whites: List<Rgb> = [[254, 254, 254], [255, 253, 250], [250, 252, 255]]
  for wanted in copy skin + grays + near_whites { expect correction.can_reach(wanted) }
}

test "the darkest skin isn't marked, even on the sheet whose noise takes it nearest" {
  expect fitted(Printer.greenish.measure(23730)).can_reach([41, 36, 32])
}

test "readings that are all alike can't be fitted" {
  reading = Lab.of(each(white, [120, 90, 80]))
  expect fit(patches.map(patch => Measured { patch, printed: reading })) is none
  expect fit([]) is none
}
