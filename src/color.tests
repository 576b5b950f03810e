fn is_near(color: Lab, lightness: F64, a: F64, b: F64) -> Bool {
  color.distance(Lab { lightness, a, b }) < 0.05
}

test "sRGB's corners and middle gray have their published D50 values" {
  expect is_near(Lab.of(white), 100.0, 0.0, 0.0)
  expect is_near(Lab.of([0, 0, 0]), 0.0, 0.0, 0.0)
  expect is_near(Lab.of([128, 128, 128]), 53.59, 0.0, 0.0)
  expect is_near(Lab.of([255, 0, 0]), 54.29, 80.81, 69.89)
  expect is_near(Lab.of([0, 255, 0]), 87.82, -79.28, 80.99)
  expect is_near(Lab.of([0, 0, 255]), 29.57, 68.3, -112.03)
}

test "every sRGB color comes back from CIELAB" (color: Rgb) {
  expect Lab.of(color).to_rgb() == color
}

test "a color outside sRGB is clipped" {
  expect Lab { lightness: 110.0, a: 0.0, b: 0.0 }.to_rgb() == white
  expect Lab { lightness: 60.0, a: -35.0, b: -48.0 }.to_rgb()[0] == 0
}

test "tinted paper counts as white, and white paper changes nothing" (color: Rgb) {
  paper = Lab { lightness: 94.0, a: 1.5, b: -6.0 }
  expect paper.relative_to(paper).to_rgb() == white
  expect Lab.of(color).relative_to(Lab.of(white)).to_rgb() == color
}

expect Lab { lightness: 50.0, a: 1.0, b: 2.0 }.distance(Lab { lightness: 52.0, a: -2.0, b: 8.0 })
  == 7.0
