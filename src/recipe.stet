// All that `apply` does to a pixel, in plain arithmetic: it's darkened, lifted and then corrected.
must not panic

import ./color { Rgb, white }
import ./correction { Correction }
import ./darkening { Darkening, darken }
import ./shadows { Lift, no_lift }

// Unreachable pixels are painted magenta, and any other lifted ones green. No face or background
// has either color.
pub const unreachable_color: Rgb = [255, 0, 255]
pub const lifted_color: Rgb = [0, 255, 0]

pub data Recipe { correction: Correction, darkening: Darkening = 0, lift: Lift = no_lift }

// Returns the color to send to the printer.
pub fn Recipe.apply(self, wanted: Rgb) -> Rgb {
  claim if wanted == white { result == white }

  @correction.apply(@lift.apply(darken(wanted, @darkening)))
}

pub fn Recipe.can_reach(self, wanted: Rgb) -> Bool {
  claim if wanted == white { result }

  @correction.can_reach(@lift.apply(darken(wanted, @darkening)))
}

pub fn Recipe.lifts(self, wanted: Rgb) -> Bool { @lift.lifts(darken(wanted, @darkening)) }

// What the marked copy shows for `wanted`, where it held `unmarked`.
pub spec fn Recipe.marked(self, wanted: Rgb, unmarked: Rgb) -> Rgb {
  if not @can_reach(wanted) { return unreachable_color }
  if @lifts(wanted) { lifted_color } else { unmarked }
}
