import ./calibration { calibrate }
import ./printers { Printer, error_in_print }
import ./samples { grays, monk_tones, no_correction }

expect darken([124, 90, 70], 8) == [116, 82, 62]
expect darken([60, 40, 4], 8) == [52, 32, 0]

test "a darkening of 0 changes nothing" (color: Rgb) { expect darken(color, 0) == color }

test "only pure white is left alone" {
  expect darken(white, 10) == white

  channel = each(0..3)
  var nearly_white = white, darkened: Rgb = [245, 245, 245]
  (nearly_white[channel], darkened[channel]) = (254, 244)
  expect darken(nearly_white, 10) == darkened
}

test "darkened skin and grays print closer to the darkened color than with no correction" (
  printer: Printer,
  seed: u16,
) {
  correction = calibrate(printer.measure(seed)).correction
  for original in copy monk_tones + grays {
    for levels in 1..=max_darkening {
      wanted = darken(original, u8(levels))
      expect error_in_print(printer, correction, wanted)
        < error_in_print(printer, no_correction(), wanted)
    }
  }
}

// README.md gives these figures.
test "a few levels take the darkest Monk tone out of reach" {
  printer = each(Printer.all)
  correction = calibrate(printer.measure()).correction
  darkest = monk_tones[9]
  expect correction.can_reach(darken(darkest, 1)) and not correction.can_reach(darken(darkest, 3))
  expect 4.0 < error_in_print(printer, correction, darken(darkest, 10)) < 5.5
}
