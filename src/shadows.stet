// Lifts dark pixels into the printer's range, so that black hair keeps its detail. This is the
// plain definition that the SIMD code has to match.
must not panic

import ./color { Rgb }
import ./correction { Correction, needed_level }

const max_floor = 48
pub const max_knee = 96

pub type Floor = Int where 0 <= it <= max_floor
pub type Knee = Int where 0 <= it <= max_knee

// Returns the level from which no dark gray needs more than full ink.
pub fn floor_of(correction: Correction) -> Floor {
  claim result == 0 or is_clipped(correction, u8(result - 1))
  claim every gray in result..48 { not is_clipped(correction, u8(gray)) }

  for gray in reverse 0..max_floor {
    if is_clipped(correction, u8(gray)) { return gray + 1 }
  }

  0
}

// Unlike `can_reach`, this allows no margin.
fn is_clipped(correction: Correction, gray: u8) -> Bool {
  claim result == any channel in 0..3 {
    needed_level(correction.cubics[channel], [gray, gray, gray]) < 0
  }

  correction.cubics.any(cubic => needed_level(cubic, [gray, gray, gray]) < 0)
}

// Black is lifted to the floor, and lighter pixels by less and less, down to nothing at the knee.
pub type Lift { pub readonly floor: Floor, pub readonly knee: Knee }
  claim 2 * @floor <= @knee

pub const no_lift = Lift { floor: 0, knee: 0 }

pub fn lowest_knee(floor: Floor) -> Knee { 2 * floor }

pub fn Lift.of(floor: Floor, knee: Int) -> Lift? {
  claim (result is not none) == (2 * floor <= knee <= 96)
  claim if result is some(lift) { lift.floor == floor and lift.knee == knee }

  if lowest_knee(floor) <= knee <= max_knee { Lift { floor, knee } } else { none }
}

// Returns what's added to each channel of a pixel, given its brightest.
pub fn Lift.amount(self, brightest: u8) -> Int {
  claim 0 <= result <= max(@knee - brightest, 0)
  claim if @floor == 0 { result == 0 }

  if brightest < @knee { @floor * (@knee - brightest) / @knee } else { 0 }
}

pub fn Lift.apply(self, color: Rgb) -> Rgb {
  claim every channel in 0..3 {
    color[channel] <= result[channel] <= max(color[channel], @knee)
  }

  claim if color.any(level => level >= @knee) { result == color }

  added = @amount(brightest_of(color))
  [u8(color[0] + added), u8(color[1] + added), u8(color[2] + added)]
}

pub fn Lift.lifts(self, color: Rgb) -> Bool {
  claim result == (@apply(color) != color)

  @amount(brightest_of(color)) >= 1
}

pub fn brightest_of(color: Rgb) -> u8 { max(color[0], max(color[1], color[2])) }

pub proof fn grays_keep_their_order(lift: Lift, darker: u8, lighter: u8) {
  require darker <= lighter
  claim every channel in 0..3 {
    lift.apply([darker; 3])[channel] <= lift.apply([lighter; 3])[channel]
  }
}
