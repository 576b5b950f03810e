// Corrections for the tests of several modules.
import ./correction { Correction, Cubic, term_count }

// Multiplies each channel's ink by `eighths` / 8, so 8 changes nothing.
pub fn scaled_ink(eighths: i16) -> Correction {
  var rows = [[i16(0); term_count]; 3]
  (rows[0][0], rows[1][10], rows[2][16]) = (128 * eighths, 128 * eighths, 128 * eighths)
  Correction { cubics: [Cubic(rows[0]), Cubic(rows[1]), Cubic(rows[2])] }
}

// Returns a correction with coefficients in these proportions. Generated coefficients are nearly
// always too large for a Cubic, so those are scaled down to its limit.
pub fn in_proportion(rows: [[i16; term_count]; 3]) -> Correction {
  Correction { cubics: [shrunk(rows[0]), shrunk(rows[1]), shrunk(rows[2])] }
}

fn shrunk(take row: [i16; term_count]) -> Cubic {
  total = row.sum(coefficient => Int(coefficient).abs())
  if total > 15_000 {
    for edit coefficient in row { coefficient = i16(Int(coefficient) * 15_000 / total) }
  }

  Cubic(row)
}
