import ./color { Rgb }

test "no mix of the readings is excluded" (first: Rgb, second: Rgb, third: Rgb, share: u8) {
  (from, to, part) = (Lab.of(first), Lab.of(second), F64(share) / 255.0)
  mix = Lab {
    lightness: from.lightness + part * (to.lightness - from.lightness),
    a: from.a + part * (to.a - from.a),
    b: from.b + part * (to.b - from.b),
  }

  expect not Gamut.around([from, to, Lab.of(third)]).excludes(mix, 0.001)
}

test "the margin is in ΔE, to within a twentieth in any direction" (reading: Rgb, color: Rgb) {
  gamut = Gamut.around([Lab.of(reading)])
  distance = Lab.of(color).distance(Lab.of(reading))
  expect gamut.excludes(Lab.of(color), 0.95 * distance - 0.001)
  expect not gamut.excludes(Lab.of(color), distance + 0.001)
}
