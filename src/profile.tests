import ./calibration
import ./printers { Printer }

fn sample(printer: Printer) -> Profile { Profile.accept(calibration.calibrate(printer.measure())) }

test "a profile reads back the same" (printer: Printer) {
  expect Profile.decode(sample(printer).encode()) == sample(printer)
}

test "a file that's cut short is refused" (size: u16) {
  file = sample(:glossy).encode().trim()
  expect Profile.decode(file[..Int(size) % file.size]) fails json.Error { .. }
}

test "a file with too large a coefficient, or no gain, is refused" {
  profile = sample(:glossy)
  (old_text, new_text) = each(
    ("[[{profile.correction.cubics[0][0]},", "[[32767,"),
    ("\"before\":{profile.scores.overall.before},", "\"before\":{profile.scores.overall.after},"),
  )

  expect Profile.decode(profile.encode().replace(old_text, new_text)) fails json.Error { .. }
}
