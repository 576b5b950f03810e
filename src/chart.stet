// The test chart: which colors it has, and which of them are kept back to judge a correction.
// Measurements name patches by number, so changing this list spoils every sheet already printed.
import ./color { Rgb }

// `weight` is how much a patch's error counts, both in the fit and in its score.
pub table Kind | weight: Int | title: Str {
  gray         | 8           | "grays"
  skin         | 8           | "skin"
  other        | 1           | "other colors"
}

pub data Patch { number: Int, sent: Rgb, kind: Kind, is_left_out: Bool }

// Patch 1 is white, so it's bare paper.
pub const patches: List<Patch> = all_patches()

const gray_steps = 24

// Fourteen lightnesses from L* 20 to 90, each as a reddish, a middle and a yellowish hue.
const skin_tones: [u32] = [
  0x3d2c28, 0x3e2c22, 0x392e23,
  0x4c3731, 0x4d3729, 0x473a2a,
  0x5d423b, 0x5e4231, 0x564532,
  0x6d4d44, 0x6f4d39, 0x65513a,
  0x7e594e, 0x805941, 0x755d42,
  0x8f6559, 0x91654a, 0x856a4c,
  0xa07165, 0xa27154, 0x957756,
  0xb07f71, 0xb27f60, 0xa48562,
  0xbe8d80, 0xc08d6f, 0xb29371,
  0xcb9c8f, 0xce9c7e, 0xc0a280,
  0xd8ab9f, 0xdbab8f, 0xceb191,
  0xe4bbb0, 0xe6bba2, 0xdac0a4,
  0xeeccc3, 0xf0ccb7, 0xe6d0b9,
  0xf6ded7, 0xf8decf, 0xf0e0d0,
]

fn all_patches() -> List<Patch> {
  var chart = List<Patch>()

  // Every fourth gray and skin tone is left out, which spreads them from dark to light.
  for step in 0..gray_steps {
    level = u8(255 - 255 * step / (gray_steps - 1))
    add_patch(edit chart, [level, level, level], :gray, is_left_out: step % 4 == 2)
  }

  for step, tone in skin_tones {
    [_, red, green, blue] = tone.be_bytes()
    add_patch(edit chart, [red, green, blue], :skin, is_left_out: step % 4 == 2)
  }

  // The second grid lies halfway between the points of the first, where a bad fit strays furthest.
  add_grid(edit chart, [255, 170, 85, 0], is_left_out: false)
  add_grid(edit chart, [213, 128, 43], is_left_out: true)
  chart
}

// Adds every mix of these levels, apart from the grays, which have their own patches.
fn add_grid(edit chart: List<Patch>, levels: [u8], is_left_out: Bool) {
  for red in levels {
    for green in levels {
      for blue in levels {
        if red == green and green == blue { continue }
        add_patch(edit chart, [red, green, blue], :other, is_left_out)
      }
    }
  }
}

fn add_patch(edit chart: List<Patch>, sent: Rgb, kind: Kind, is_left_out: Bool) {
  chart.push(Patch { number: chart.size + 1, sent, kind, is_left_out })
}
