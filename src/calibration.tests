import random
import ./chart { gray_steps, patches }
import ./color { Lab }
import ./printers {
  Clipper, Gain, Paper, Printer, error_in_print, exact_sheet, expect_marks_from, perfect_sheet,
}
import ./samples { grays, monk_tones, no_correction }

fn refusal_of(measured: [Measured]) -> Refusal? {
  calibration = calibrate(measured) catch refusal { return refusal }
  calibration.refusal()
}

// Gives each patch the reading of the patch that `source` names by its index.
fn rearranged(measured: [Measured], source: fn(Int) -> Int) -> List<Measured> {
  List.filled_by(measured.size, at => Measured {
    patch: measured[at].patch,
    printed: measured[source(at)].printed,
  })
}

test "a real printer's correction is accepted" (printer: Printer, seed: u16) {
  calibration = calibrate(printer.measure(seed))
  expect calibration.refusal() is none
  expect calibration.scores.overall.after * 3 < calibration.scores.overall.before
  expect calibration.named_patches == []
}

test "left-out patches have no effect on the fit" (printer: Printer, reading: Rgb) {
  var changed = printer.measure()
  for edit each in changed {
    if each.patch.is_left_out { each.printed = Lab.of(reading) }
  }

  expect calibrate(changed).correction == calibrate(printer.measure()).correction
}

test "a correction that only helps the fitted patches is refused" (printer: Printer) {
  var measured = printer.measure()
  for edit each in measured {
    if each.patch.is_left_out { each.printed = Lab.of(each.patch.sent) }
  }

  expect refusal_of(measured) == :no_better
}

test "a perfect printer's tie is refused" { expect refusal_of(perfect_sheet()) == :no_better }

test "a correction that helps on average but harms skin or grays is refused" {
  kind = each(Kind.skin, Kind.gray)
  var measured = Printer.absorbent.measure()
  for edit each in measured {
    if each.patch.is_left_out and each.patch.kind == kind { each.printed = Lab.of(each.patch.sent) }
  }

  expect refusal_of(measured) == :harms_faces
}

test "readings in a random order are refused" (printer: Printer, seed: u16) {
  var order = List.filled_by(patches.size, at => at), rng = random.new(seed)
  rng.shuffle(edit order)
  expect refusal_of(rearranged(printer.measure(), at => order[at])) is not none
}

test "readings taken by columns, or one patch late, are refused" (printer: Printer) {
  expect refusal_of(rearranged(printer.measure(), at => at % 15 * 10 + at / 15)) is not none
  expect refusal_of(rearranged(printer.measure(), at => min(at + 1, 149))) is not none
}

test "on any paper, only the right way round for a* and b* is accepted" (
  gains: [Gain; 3],
  seed: u16,
) {
  good = Paper.of(gains).measure(seed)
  for mistakes in 0..8 {
    var measured = copy good
    for edit each in measured {
      edit reading = each.printed
      if (mistakes & 1) != 0 { reading.a = -reading.a }
      if (mistakes & 2) != 0 { reading.b = -reading.b }
      if (mistakes & 4) != 0 { (reading.a, reading.b) = (reading.b, reading.a) }
    }

    expect (refusal_of(measured) is none) == (mistakes == 0)
    expect columns.are_mixed_up(measured) == (mistakes != 0)
  }
}

// Returns the most that a gray or a skin tone prints further off once this printer has been fitted,
// whatever the scores say. A refused correction does no harm.
fn harm_on_paper(print: fn(Rgb) -> Lab) -> F64 {
  measured = exact_sheet(print)
  if refusal_of(measured) is not none { return 0.0 }

  correction = calibrate(measured).correction
  tones = patches.filter(patch => patch.kind == :skin).map(patch => patch.sent)
  var harm = 0.0
  for wanted in tones + monk_tones + grays {
    error = print(correction.apply(wanted)).distance(Lab.of(wanted))
    harm = max(harm, error - print(wanted).distance(Lab.of(wanted)))
  }

  harm
}

test "however a printer clips, an accepted correction does little harm to grays or skin" {
  (channel, gamma) = (each(0..3), each(0.8, 0.9, 1.1, 1.2))
  for chroma in 30..100 by 2 {
    clipper = Clipper { channel, gamma, max_chroma: F64(chroma) }
    expect harm_on_paper(sent => clipper.print(sent)) <= 3.5
  }
}

test "on any paper, an accepted correction doesn't tint grays that print with black alone" (
  gains: [Gain; 3],
) {
  paper = Paper.of(gains)
  harm = harm_on_paper(sent => {
    color = paper.print(sent)
    if sent == [sent[0]; 3] { Lab { ..color, a: 0.0, b: 0.0 } } else { color }
  })

  expect harm <= 2.0
}

test "a mistyped reading is named, and doesn't spoil the fit" {
  printer = each(Printer.all)
  var measured = printer.measure()
  edit slip = measured[each(1..patches.size)]
  if slip.patch.kind == :other or slip.printed.lightness < 35.0 { return }
  slip.printed.lightness /= 10.0
  number = slip.patch.number

  calibration = calibrate(measured)
  expect calibration.named_patches == [number]
  expect score(calibration.correction, left_out(printer.measure())).after < 1.5
}

test "a mistyped strong color is named, or else it only counts toward the gamut" {
  good = each(Printer.all).measure()
  for at, patch in patches {
    if patch.kind != :other or patch.is_left_out { continue }

    var measured = copy good
    measured[at].printed.lightness /= 10.0
    calibration = calibrate(measured)

    // If the cubics aren't fitted to this patch, it makes no difference what was sent for it.
    measured[at].patch.sent = [128, 128, 128]
    expect calibration.named_patches == [patch.number]
      or calibration.correction == fit(patches_to_fit(measured))
  }
}

type Slip = lightness_point | b_point | a_sign | b_sign | lightness_digit | b_digit

fn mistyped(reading: Lab, slip: Slip) -> Lab {
  match slip {
    :lightness_point => Lab { ..reading, lightness: reading.lightness / 10.0 }
    :b_point => Lab {
      ..reading,
      b: if reading.b.abs() <= 15.0 { reading.b * 10.0 } else { reading.b / 10.0 },
    }
    :a_sign => Lab { ..reading, a: -reading.a }
    :b_sign => Lab { ..reading, b: -reading.b }
    :lightness_digit => Lab { ..reading, lightness: reading.lightness + 10.0 }
    :b_digit => Lab { ..reading, b: reading.b - 10.0 }
  }
}

test "a slip in the palest yellow skin patch doesn't tint pale faces" {
  printer = each(Printer.all)
  var measured = printer.measure()
  measured[65].printed = mistyped(measured[65].printed, each(Slip.all))
  correction = calibrate(measured).correction
  for wanted in monk_tones[..4] { expect error_in_print(printer, correction, wanted) < 2.5 }
}

// The paper's reading has its own tests, below.
test "after a slip in any other reading, grays and skin still print closer than before" {
  set_time_limit(120s)
  (printer, slip) = (each(Printer.all), each(Slip.all))
  good = printer.measure()
  colors = copy monk_tones + grays
  uncorrected = colors.map(wanted => error_in_print(printer, no_correction(), wanted))

  for at in 1..patches.size {
    var measured = copy good
    measured[at].printed = mistyped(good[at].printed, slip)
    calibration = calibrate(measured)

    // All are accepted but one. Patch 3 is left out, so its slip counts, and the score is 6.03.
    is_past_limit = printer == :absorbent and slip == :lightness_point and patches[at].number == 3
    expect calibration.refusal() == if is_past_limit { :still_far } else { none }

    expect score(calibration.correction, left_out(good)).after < 1.6
    for i, wanted in colors {
      error = error_in_print(printer, calibration.correction, wanted)
      expect error < uncorrected[i] and error < 2.5
    }
  }
}

test "a slip in a strong color widens the hull only so far, and marks no skin or gray" {
  set_time_limit(120s)
  (paper, seed, limit): (Paper, u16, F64) = each(
    (Printer.glossy.paper(), 0, 11.0),
    (Printer.absorbent.paper(), 0, 11.0),
    (Printer.greenish.paper(), 0, 11.0),
    (Paper.of([-1, 7, 7]), 540, 32.0),  // The worst that was found among all the generated papers.
  )

  (good, slip) = (paper.measure(seed), each(Slip.all))
  for at, patch in patches {
    if patch.kind != :other or patch.is_left_out { continue }

    var measured = copy good
    measured[at].printed = mistyped(good[at].printed, slip)
    correction = calibrate(measured).correction
    expect_marks_from(limit, paper, correction)
    for wanted in copy monk_tones + grays { expect correction.can_reach(wanted) }
  }
}

fn shifted(reading: Lab, slip: Lab) -> Lab {
  Lab {
    lightness: reading.lightness + slip.lightness,
    a: reading.a + slip.a,
    b: reading.b + slip.b,
  }
}

// The readings as `fit` gets them, if the paper's is typed this far off.
fn with_paper_off_by(printer: Printer, slip: Lab) -> List<Measured> {
  var measured = printer.measure()
  paper = shifted(measured[0].printed, slip)
  measured[0].printed = paper
  for edit each in measured { each.printed = each.printed.relative_to(paper) }
  measured
}

fn along_each_axis(size: F64) -> Lab {
  signed = each(size, -size)
  each(
    Lab { lightness: signed, a: 0.0, b: 0.0 },
    Lab { lightness: 0.0, a: signed, b: 0.0 },
    Lab { lightness: 0.0, a: 0.0, b: signed },
  )
}

test "a small slip in the paper's reading is named" {
  measured = with_paper_off_by(each(Printer.all), along_each_axis(each(5.0, 6.0, 7.0)))
  expect calibrate(measured).has_named_paper
}

test "a large slip in the paper's reading is named and refused" {
  measured = with_paper_off_by(each(Printer.all), along_each_axis(each(8.0, 10.0, 19.0)))
  expect calibrate(measured).has_named_paper
  expect refusal_of(measured) is not none
}

test "whatever the size of the slip, a sheet whose paper is named is refused" {
  measured = with_paper_off_by(each(Printer.all), along_each_axis(F64(each(0..=16)) / 2.0))
  calibration = calibrate(measured)
  if calibration.has_named_paper { expect calibration.refusal() is not none }
}

test "a printer that lays no ink for the lightest gray is accepted if its paper is trusted" {
  printer = each(Printer.all)
  var measured = printer.measure()
  for step in 1..gray_steps {
    measured[step].printed = printer.print(patches[step - 1].sent)
  }

  expect calibrate(measured).refusal(Trust { paper: true }) is none
}

test "the paper is named and refused past 2.5 ΔE" {
  (miss, refusal): (F64, Refusal?) = each((2.49, none), (2.51, :named_paper))
  var measured = Printer.glossy.measure()
  for step in 0..=4 {
    measured[step].printed = Lab { lightness: 100.0 - 3.0 * F64(step), a: 0.0, b: 0.0 }
  }

  measured[0].printed.b = miss
  expect calibrate(measured).has_named_paper == (refusal is not none)
  expect refusal_of(measured) == refusal
}

test "the first reason to refuse is given, and trust lifts only its own" {
  good = calibrate(Printer.glossy.measure())
  far = Scores { ..good.scores, overall: Score { before: 9, after: 7 } }
  (is_far, has_mixed_columns) = (each(false, true), each(false, true))
  (has_named_paper, has_neutral_grays) = (each(false, true), each(false, true))
  trust = Trust { paper: each(false, true), grays: each(false, true) }

  for named_count in [Int(has_named_paper), 20, 21, 149] {
    calibration = Calibration {
      correction: good.correction,
      scores: if is_far { far } else { good.scores },
      named_patches: List.filled_by(named_count, at => at + if has_named_paper { 1 } else { 2 }),
      has_mixed_columns,
      has_named_paper,
      has_neutral_grays,
    }

    in_order = [
      (is_far, Refusal.still_far),
      (has_mixed_columns, Refusal.mixed_columns),
      (has_named_paper and not trust.paper, Refusal.named_paper),
      (named_count > 20, Refusal.too_many_named),
      (has_neutral_grays and not trust.grays, Refusal.neutral_grays),
    ]

    reasons = in_order.filter(((applies, _)) => applies).map(((_, reason)) => reason)
    expect calibration.refusal(trust) == reasons.first()
  }
}

test "a slip in black is named, though the fit bends to meet it" {
  var measured = each(Printer.all).measure()
  slip = along_each_axis(each(8.0, 9.0, 18.0))
  measured[23].printed = shifted(measured[23].printed, slip)
  expect calibrate(measured).named_patches.has(24)
}

test "two patches whose readings were swapped are both named" {
  swapped =
    rearranged(Printer.glossy.measure(), at => if at == 7 { 79 } else if at == 79 { 7 } else { at })
  expect calibrate(swapped).named_patches == [8, 80]
}

test "a score is the weighted mean of the errors" {
  measured = [
    Measured { patch: patches[23], printed: Lab.of([255, 255, 255]) },  // Black is off by 100.
    Measured { patch: patches[149], printed: Lab.of(patches[149].sent) },
  ]

  expect mean_error(measured, wanted => wanted) == 88.89
}

// Returns what these patches should score, from the words of README.md.
fn plain_score(judges: [Measured], send: fn(Rgb) -> Rgb) -> Text {
  var errors = List<F64>()
  for Measured { patch, printed } in judges {
    error = Lab.of(send(printed.to_rgb())).distance(Lab.of(patch.sent))
    errors.grow_by(if patch.kind == :other { 1 } else { 8 }, error)
  }

  (errors.sum() / F64(errors.size)).to_fixed(2)
}

fn expect_all_to_count(measured: [Measured]) {
  Calibration { correction, scores, .. } = calibrate(measured)
  judges = measured.filter(each => each.patch.is_left_out)
  expect judges.size == 40
  for (got, from, to) in [
    (scores.grays, 0, 6),
    (scores.skin, 6, 16),
    (scores.other, 16, 40),
    (scores.overall, 0, 40),
  ] {
    expect "{got.before}" == plain_score(judges[from..to], wanted => wanted)
    expect "{got.after}" == plain_score(judges[from..to], wanted => correction.apply(wanted))
  }
}

test "each left-out patch counts in the scores, whatever slip it has" {
  (good, slip) = (Printer.glossy.measure(), each(Slip.all))
  for at, patch in patches {
    if not patch.is_left_out { continue }

    var measured = copy good
    measured[at].printed = mistyped(good[at].printed, slip)
    expect_all_to_count(measured)
  }
}

test "all 40 left-out patches count, however many have slips" (
  printer: Printer,
  slips: [Slip?; 40],
) {
  var measured = printer.measure()
  for i, patch in patches.filter(each => each.is_left_out) {
    edit reading = measured[patch.number - 1].printed
    if slips[i] is some(slip) { reading = mistyped(reading, slip) }
  }

  expect_all_to_count(measured)
}

test "the weighted score counts grays and skin eight times" (printer: Printer, seed: u16) {
  scores = calibrate(printer.measure(seed)).scores

  // 6 grays, 10 skin tones and 24 other colors are left out, and each score is rounded by half a
  // unit.
  for (gray, tone, other, overall) in [
    (scores.grays.before, scores.skin.before, scores.other.before, scores.overall.before),
    (scores.grays.after, scores.skin.after, scores.other.after, scores.overall.after),
  ] {
    expect (gray * (8 * 6) + tone * (8 * 10) + other * 24 - overall * 152).abs() <= 1.52
  }
}

test "each limit on the scores is exact" {
  good = Score { before: 9, after: 6 }
  scores = Scores { grays: good, skin: good, other: Score { before: 1, after: 9 }, overall: good }
  expect scores.refusal() is none
  expect Scores { ..scores, overall: Score { before: 9, after: 6.01 } }.refusal() == :still_far
  expect Scores { ..scores, overall: Score { before: 2, after: 1.99 } }.refusal() is none
  expect Scores { ..scores, overall: Score { before: 2, after: 2 } }.refusal() == :no_better
  expect Scores { ..scores, skin: Score { before: 1, after: 1.5 } }.refusal() is none
  expect Scores { ..scores, skin: Score { before: 1, after: 1.51 } }.refusal() == :harms_faces
}

test "any readings in the allowed range get a verdict, and wild ones are refused" (
  seed: u16,
  wild_count: u8,
) {
  var rng = random.new(seed), measured = Printer.glossy.measure()
  for edit each in measured[..min(Int(wild_count), patches.size)] {
    (a, b) = (300.0 * rng.float() - 150.0, 300.0 * rng.float() - 150.0)
    each.printed = Lab { lightness: 110.0 * rng.float(), a, b }
  }

  refusal = refusal_of(measured)
  if Int(wild_count) >= patches.size / 2 { expect refusal is not none }
}
