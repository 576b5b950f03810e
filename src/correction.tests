import ./samples { in_proportion, no_correction, scaled_ink }

test "a perfect printer's correction changes nothing, and reaches everything" (color: Rgb) {
  expect no_correction().apply(color) == color
  expect no_correction().can_reach(color)
}

test "white stays white under any correction" (rows: [[i16; term_count]; 3]) {
  expect in_proportion(rows).apply(white) == white
  expect in_proportion(rows).can_reach(white)
}

test "a color that needs more than full ink is clipped, and unreachable past the margin" {
  double = scaled_ink(16)
  expect double.apply([200, 255, 128]) == [145, 255, 1]
  expect double.apply([126, 255, 255]) == [0, 255, 255]
  expect double.can_reach([126, 126, 126])
  expect not double.can_reach(each([125, 255, 255], [255, 125, 255], [255, 255, 125]))
}

test "a color that needs less than no ink is clipped, and unreachable past the margin" {
  inverted = scaled_ink(-8)
  expect inverted.apply([251, 0, 255]) == white
  expect inverted.can_reach([251, 251, 251])
  expect not inverted.can_reach(each([250, 255, 255], [255, 250, 255], [255, 255, 250]))
}

fn exact_value(cubic: Cubic, color: Rgb) -> F64 {
  var total = 0.0
  for term, powers in term_powers {
    var product = F64(cubic[term])
    for channel, level in color {
      product *= ((F64(level) - 128.0) / 128.0).powi(powers[channel])
    }

    total += product
  }

  total
}

test "fixed point follows the true cubic" (rows: [[i16; term_count]; 3], color: Rgb) {
  cubic = in_proportion(rows).cubics[0]

  // Each term's product is rounded once, by at most a half.
  expect (F64(evaluate(cubic, color)) - exact_value(cubic, color)).abs() <= F64(term_count) / 2.0
}

test "coefficients that could overflow 16 bits aren't a Cubic" {
  var row = [i16(0); term_count]
  (row[0], row[18]) = (-7500, 7500)
  expect Cubic.of(row) is not none
  row[9] = -1
  expect Cubic.of(row) is none
}
