// All that `apply` does to a pixel, in plain arithmetic.
must not panic

import ./color { Rgb, white }
import ./correction { Correction }

// Unreachable pixels are painted magenta, which no face or background has.
pub const mark_color: Rgb = [255, 0, 255]

pub data Recipe { correction: Correction }

// Returns the color to send to the printer.
pub fn Recipe.apply(self, wanted: Rgb) -> Rgb {
  claim if wanted == white { result == white }

  @correction.apply(wanted)
}

pub fn Recipe.can_reach(self, wanted: Rgb) -> Bool {
  claim if wanted == white { result }

  @correction.can_reach(wanted)
}
