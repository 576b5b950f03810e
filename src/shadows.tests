import ./calibration { calibrate }
import ./color { Lab }
import ./correction { term_count }
import ./printers { Printer }
import ./samples {
  deep_black, example_correction, in_proportion, lift_of, monk_tones, no_correction, scaled_ink,
  weak_black,
}

expect floor_of(example_correction()) == 23
expect floor_of(weak_black()) == 48
expect floor_of(deep_black()) == 0

// Black needs a level of exactly 0 here, which isn't below it.
expect floor_of(no_correction()) == 0

test "any one channel sets the floor" {
  var correction = no_correction()
  channel = each(0..3)
  correction.cubics[channel] = scaled_ink(9).cubics[channel]
  expect floor_of(correction) == 28
}

test "the lightest clipped gray sets the floor, even if darker ones aren't clipped" {
  // This parabola is below 0 between the grays 8.4 and 42.8.
  var dipping = [i16(0); term_count]
  (dipping[0], dipping[1]) = (1024, 640)
  correction = in_proportion([dipping, dipping, dipping])
  expect not is_clipped(correction, 0)
  expect floor_of(correction) == 43
}

test "the knee is from twice the floor to 96" {
  expect Lift.of(23, each(46, 47, 96)) is not none
  expect Lift.of(23, each(-46, 0, 45, 97)) is none
  expect Lift.of(0, 0) == no_lift
}

test "the lift goes by the brightest channel, and is rounded down" {
  lift = lift_of(23, 46)
  expect lift.apply([0, 0, 0]) == [23, 23, 23]
  expect lift.apply([25, 22, 22]) == [35, 32, 32]
  expect lift.apply([0, 44, 0]) == [1, 45, 1] and lift.lifts([0, 44, 0])

  unlifted: Rgb = each([45, 45, 45], [0, 0, 46], [0, 46, 0], [46, 0, 0], [255, 255, 255])
  expect lift.apply(unlifted) == unlifted and not lift.lifts(unlifted)
}

test "a floor of 0 lifts nothing, whatever the knee" {
  expect not lift_of(0, each(0, 1, 96)).lifts([0, 0, 0])
}

test "the lift keeps dark grays apart in print, and a higher knee keeps more of them" {
  correction = example_correction()
  [clipped, usual, highest] = [no_lift, lift_of(23, 46), lift_of(23, 96)].map(lift => {
    Set.of(List.filled_by(23, gray => correction.apply(lift.apply([u8(gray); 3])))).size
  }) else panic("there are three lifts")

  expect clipped < usual < highest
}

// README.md gives these figures.
test "the two darkest Monk tones' errors: uncorrected, unlifted, at the usual knee and at 96" {
  (printer, tone, errors) = each(
    (Printer.glossy, 9, "12.6 0.6 1.1 5.5"),
    (Printer.absorbent, 9, "6.7 0.6 1.1 5.4"),
    (Printer.greenish, 9, "10.7 0.2 1.0 5.5"),
    (Printer.glossy, 10, "13.1 0.7 4.8 8.2"),
    (Printer.absorbent, 10, "7.6 0.7 4.8 7.9"),
    (Printer.greenish, 10, "11.5 0.4 4.8 8.0"),
  )

  correction = calibrate(printer.measure()).correction
  expect floor_of(correction) == 31

  wanted = monk_tones[tone - 1]
  var sent: List<Rgb> = [wanted]
  for lift in [no_lift, lift_of(31, 62), lift_of(31, 96)] {
    sent.push(correction.apply(lift.apply(wanted)))
  }

  expect sent.map(color => printer.print(color).distance(Lab.of(wanted)).to_fixed(1)).join(" ")
    == errors
}
