// Tests run vector code a lane at a time, so this is what tries the real instructions. It has the
// built program correct a picture of all 16,777,216 colors, and compares that with the plain
// version, both with and without a lift.
import exec
import io
import /src/bmp
import /src/calibration
import /src/color { Rgb }
import /src/correction { Correction }
import /src/measurements
import /src/profile { Profile }
import /src/recipe { mark_color }

const readings: [u8] = embed "../examples/readings.csv"
const floor = 23  // For those readings.

// An odd width gives every row both padding and a partial block.
const width = 4099
const height = 4094

fn color_at(x: Int, y: Int) -> Rgb {
  [_, red, green, blue] = u32(y * width + x).be_bytes()
  [red, green, blue]
}

// The lift in the owner's words, which shares no code with the program's.
fn lifted(color: Rgb, knee: Int) -> Rgb {
  brightest = Int(max(max(color[0], color[1]), color[2]))
  if brightest >= knee { return color }
  added = u8(floor * (knee - brightest) / knee)
  [color[0] + added, color[1] + added, color[2] + added]
}

fn run_apply(knee: Int?) -> Text {
  program = Env.get("PROGRAM") else panic("PROGRAM isn't set")
  level =
    knee else return exec.output("{program} apply batch.json all.bmp --out print", timeout: 2m)
  exec.output(
    "{program} apply batch.json all.bmp --out print --replace --shadows-to={level}",
    timeout: 2m,
  )
}

// Says what differs, if anything does.
fn difference(correction: Correction, knee: Int?) -> Str? {
  printed = run_apply(knee)
  to_print =
    bmp.encode(width, height, 300, (x, y) => correction.apply(lifted(color_at(x, y), knee else 0)))
  if io.read("print/all.bmp") != to_print { return "pixels" }

  var unreachable = 0, raised = 0
  marked = bmp.encode(width, height, 300, (x, y) => {
    original = color_at(x, y)
    color = lifted(original, knee else 0)
    if color != original { raised += 1 }
    if correction.can_reach(color) {
      return if color == original { original } else { [0, 255, 0] }
    }

    unreachable += 1
    mark_color
  })

  if io.read("print/marked/all.bmp") != marked { return "marks" }

  line = "all.bmp: corrected, with {unreachable.with_commas()} of 16,781,306 pixels out of reach"
  lines = match knee {
    some(level) =>
      "Shadows: floor {floor}, knee {level}\n{line}, and {raised.with_commas()} lifted\n"
    none => "{line}\n"
  }

  if printed != lines { "lines" } else { none }
}

fn main() -> u8 {
  profile = Profile.accept(calibration.calibrate(measurements.parse(readings.utf8_lossy())))
  io.save("batch.json", profile.encode())
  io.save("all.bmp", bmp.encode(width, height, 300, color_at))

  knees: [Int?] = [none, 46, 71, 96]
  for knee in knees {
    if difference(profile.correction, knee) is some(part) {
      return io.report(1, "the {part} differ with a knee of {knee else 0}")
    }
  }

  0
}
