import ./chart { Patch, patches }
import ./printers { Gain, Paper, Printer, error_in_print, expect_marks_from, perfect_sheet }
import ./samples { grays, monk_tones, no_correction }

// About the smallest difference that can be seen. Over all seeds, the worst is 1.77.
const worst_error = 2.0

fn correction_from(measured: [Measured]) -> Correction {
  fit(measured.filter(each => not each.patch.is_left_out))
    else panic("a real printer can be fitted")
}

test "a perfect printer gets a correction that changes nothing" {
  expect fit(perfect_sheet()) == no_correction()
}

test "skin and grays print faithfully, and closer than before" (printer: Printer, seed: u16) {
  correction = correction_from(printer.measure(seed))
  for wanted in copy monk_tones + grays {
    error = error_in_print(printer, correction, wanted)
    expect error < worst_error
    expect error < error_in_print(printer, no_correction(), wanted)
  }
}

test "a sheet whose noise adds to the cubic's own miss on the pale yellow tone" {
  pale_yellow: Rgb = [247, 234, 208]
  expect error_in_print(:absorbent, correction_from(Printer.absorbent.measure(8330)), pale_yellow)
    < worst_error
}

test "the extra weight makes skin and grays print better" {
  (printer, colors) = (each(Printer.all), each(copy monk_tones, grays))

  // On any one sheet, the noise may outweigh the gain.
  var with_weight = 0.0, without = 0.0
  for seed in 0..20 {
    measured = printer.measure(u16(seed))
    weighted = correction_from(measured)
    unweighted = correction_from(measured.map(each => Measured {
      ..each,
      patch: Patch { ..each.patch, kind: :other },
    }))

    with_weight += colors.sum(wanted => error_in_print(printer, weighted, wanted))
    without += colors.sum(wanted => error_in_print(printer, unweighted, wanted))
  }

  expect with_weight < without
}

// Gives every patch the same weight, and repeats each gray and each skin tone instead.
fn fit_repeated(measured: [Measured], grays_times: Size, skin_times: Size) -> Correction? {
  examples = examples_of(measured).flat_map(each => {
    times = match each.kind {
      :gray => grays_times
      :skin => skin_times
      :other => 1
    }

    List.filled(times, Example { ..each, weight: 1.0 })
  })

  fit_examples(examples, Gamut.around(measured.map(each => each.printed)))
}

test "a gray or a skin tone counts as much as eight other patches, and not seven or nine" {
  measured = each(Printer.all).measure().filter(each => not each.patch.is_left_out)
  expect fit_repeated(measured, 8, 8) == correction_from(measured)
  for (grays_times, skin_times) in [(7, 8), (9, 8), (8, 7), (8, 9)] {
    expect fit_repeated(measured, grays_times, skin_times) != correction_from(measured)
  }
}

test "black hair gets full ink, and grays never get lighter as they darken" {
  printer = each(Printer.all)
  correction = correction_from(printer.measure())
  expect correction.apply([0, 0, 0]) == [0, 0, 0]
  ramp = List.filled_by(256, level => printer.print(correction.apply([u8(level); 3])).lightness)
  for level in 1..256 { expect ramp[level - 1] <= ramp[level] }
}

test "colors well out of the printer's reach are marked" {
  printer = each(Printer.all)
  correction = correction_from(printer.measure())
  for wanted in anchors {
    if correction.can_reach(wanted) { expect printer.paper().shortfall(wanted) < 5.0 }
  }
}

test "on any paper, a color that's far out of reach is marked" (gains: [Gain; 3], seed: u16) {
  paper = Paper.of(gains)
  expect_marks_from(10.0, paper, correction_from(paper.measure(seed)))
}

test "a bright green that prints 40 ΔE off is marked" {
  green: Rgb = [0, 255, 90]
  expect Printer.absorbent.paper().shortfall(green) > 40.0
  expect not correction_from(Printer.absorbent.measure()).can_reach(green)
}

test "skin, grays and near whites aren't marked" (printer: Printer, seed: u16) {
  correction = correction_from(printer.measure(seed))
  near_whites: List<Rgb> = [[254, 254, 254], [255, 253, 250], [250, 252, 255]]
  for wanted in copy monk_tones + grays + near_whites { expect correction.can_reach(wanted) }
}

test "the darkest skin isn't marked, even on the sheet whose noise takes it nearest" {
  expect correction_from(Printer.greenish.measure(23730)).can_reach([41, 36, 32])
}

test "readings that are all alike can't be fitted" {
  reading = Lab.of(each(white, [120, 90, 80]))
  expect fit(patches.map(patch => Measured { patch, printed: reading })) is none
  expect fit([]) is none
}
