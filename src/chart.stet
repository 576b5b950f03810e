// The test chart: which colors it has, and which of them are kept back to judge a correction.
// Measurements name patches by number, so changing this list spoils every sheet already printed.
import ./color { Rgb }

// `weight` is how much a patch's error counts, both in the fit and in its score.
pub table Kind | weight: Int {
  gray         | 8
  skin         | 8
  other        | 1
}

pub data Patch { number: Int, sent: Rgb, kind: Kind, is_left_out: Bool }

pub const patches: List<Patch> = all_patches()

// This patch is white, so it's bare paper.
pub const paper_number = 1

pub const gray_steps = 24

// Fourteen lightnesses from L* 16 to 93, each as a reddish, a middle and a yellowish hue.
const skin_tones: [u32] = [
  0x312522, 0x31251e, 0x2e261e,
  0x43302a, 0x443023, 0x3e3224,
  0x553b34, 0x563b2b, 0x4f3f2c,
  0x67473f, 0x684833, 0x5f4c35,
  0x79544a, 0x7b543c, 0x70593e,
  0x8b6156, 0x8d6247, 0x816749,
  0x9d6f63, 0x9f6f52, 0x927554,
  0xaf7e70, 0xb07e5e, 0xa18560,
  0xbe8e80, 0xbf8e6e, 0xaf9570,
  0xcd9e90, 0xce9f7e, 0xbda580,
  0xdaafa3, 0xdab091, 0xcdb68d,
  0xe7c1b6, 0xe7c2a6, 0xdcc79b,
  0xf1d3cb, 0xf1d5bf, 0xe9d8b2,
  0xf9e7e2, 0xf9e8da, 0xf4ead0,
]

fn all_patches() -> List<Patch> {
  var chart = List<Patch>()

  // Every fourth gray and skin tone is left out, which spreads them from dark to light.
  for step in 0..gray_steps {
    level = u8(255 - 255 * step / (gray_steps - 1))
    add_patch(edit chart, [level, level, level], :gray, is_left_out: step % 4 == 2)
  }

  for step, tone in skin_tones {
    [_, red, green, blue] = tone.be_bytes()
    add_patch(edit chart, [red, green, blue], :skin, is_left_out: step % 4 == 2)
  }

  // The second grid lies halfway between the points of the first, where a bad fit strays furthest.
  add_grid(edit chart, [255, 170, 85, 0], is_left_out: false)
  add_grid(edit chart, [213, 128, 43], is_left_out: true)
  chart
}

// Adds every mix of these levels, apart from the grays, which have their own patches.
fn add_grid(edit chart: List<Patch>, levels: [u8], is_left_out: Bool) {
  for red in levels {
    for green in levels {
      for blue in levels {
        if red == green and green == blue { continue }
        add_patch(edit chart, [red, green, blue], :other, is_left_out)
      }
    }
  }
}

fn add_patch(edit chart: List<Patch>, sent: Rgb, kind: Kind, is_left_out: Bool) {
  chart.push(Patch { number: chart.size + 1, sent, kind, is_left_out })
}
