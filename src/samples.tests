// Colors, corrections and lifts for the tests of several modules.
import ./color { Rgb }
import ./correction { Correction, Cubic, term_count }
import ./shadows { Floor, Knee, Lift }

// The Monk skin tone scale, which isn't where the chart's tones come from.
pub const monk_tones: [Rgb] = [
  [246, 237, 228],
  [243, 231, 219],
  [247, 234, 208],
  [234, 218, 186],
  [215, 189, 150],
  [160, 126, 86],
  [130, 92, 67],
  [96, 65, 52],
  [58, 49, 42],
  [41, 36, 32],
]

// Every fifth gray that's lighter than the printers' black.
pub const grays: List<Rgb> = List.filled_by(43, i => [u8(40 + 5 * i); 3])

// Multiplies each channel's ink by `eighths` / 8.
pub fn scaled_ink(eighths: i16) -> Correction {
  var rows = [[i16(0); term_count]; 3]
  (rows[0][0], rows[1][10], rows[2][16]) = (128 * eighths, 128 * eighths, 128 * eighths)
  Correction { cubics: [Cubic(rows[0]), Cubic(rows[1]), Cubic(rows[2])] }
}

pub fn no_correction() -> Correction { scaled_ink(8) }

// Returns a correction with coefficients in these proportions. Generated coefficients are nearly
// always too large for a Cubic, so those are scaled down to its limit.
pub fn in_proportion(rows: [[i16; term_count]; 3]) -> Correction {
  Correction { cubics: [shrunk(rows[0]), shrunk(rows[1]), shrunk(rows[2])] }
}

fn shrunk(take row: [i16; term_count]) -> Cubic {
  total = row.sum(coefficient => Int(coefficient).abs())
  if total > 15_000 {
    for edit coefficient in row { coefficient = i16(Int(coefficient) * 15_000 / total) }
  }

  Cubic(row)
}

// What examples/readings.csv gives.
pub fn example_correction() -> Correction {
  in_proportion([
    [1348, -560, 427, -309, -202, 499, 33, 16, 175, 30, -214, -102, -15, 30, -76, 26, -40, -31, 19],
    [-105, -97, 74, 85, -1, 218, -243, 32, 59, -78, 1225, -760, 630, -449, 417, 131, -136, -70, -6],
    [12, -77, 1, 21, 132, 29, -58, -40, 65, -123, -243, -161, 25, 148, 519, -370, 1257, -552, 397],
  ])
}

// For a printer whose black is lighter than any floor.
pub fn weak_black() -> Correction {
  in_proportion([
    [1408, -711, 407, -72, -36, 98, -73, 2, 37, -33, -44, 84, -69, -23, 10, 37, -44, 8, 14],
    [-42, -71, 84, 16, 36, 48, -87, -1, -4, 9, 1141, -733, 643, -149, 121, -30, -12, 67, -62],
    [-20, -41, 24, 10, 30, 8, -15, -13, -3, -4, -93, 90, -57, -19, -4, -21, 1320, -277, 327],
  ])
}

// For a printer that reaches every gray.
pub fn deep_black() -> Correction {
  in_proportion([
    [1071, -57, 37, -16, -12, 11, 11, 21, 15, -6, -64, -3, -5, -20, -17, 0, -1, 5, -3],
    [-97, -9, -2, 5, -6, -25, -29, -3, 5, 5, 1124, 107, 80, -12, -13, 6, -38, 3, -6],
    [0, -6, -10, 13, -7, 1, -9, -5, -4, 3, -45, 0, 4, -3, -5, 8, 1094, 59, -17],
  ])
}

// A generated knee that's too low for its floor is raised to the usual one.
pub fn lift_of(floor: Floor, knee: Knee) -> Lift {
  Lift.of(floor, max(knee, 2 * floor)) else panic("that knee is in range")
}
