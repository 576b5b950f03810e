// Takes a washed-out portrait down a few levels. This is the plain definition that the SIMD code
// has to match.
must not panic

import ./color { Rgb, map_channels, white }

pub const max_darkening = 10

// How many levels are taken from each channel.
pub type Darkening = u8 where it <= max_darkening

// Pure white is left alone, so that the background still takes no ink.
pub fn darken(color: Rgb, darkening: Darkening) -> Rgb {
  claim every channel in 0..3 {
    color[channel] - darkening <= result[channel] <= color[channel]
  }

  claim (result == white) == (color == white)
  claim if color != white {
    every channel in 0..3 { result[channel] == max(color[channel] - darkening, 0) }
  }

  if color == white { return white }
  map_channels(color, level => level.saturating_sub(darkening))
}
