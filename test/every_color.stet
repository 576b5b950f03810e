// Tests run vector code a lane at a time, so this is what tries the real instructions. It has the
// built program correct a picture of all 16,777,216 colors, and compares that with the plain
// version, both with and without a lift and a darkening.
import exec
import io
import /src/bmp
import /src/calibration
import /src/color { Rgb }
import /src/correction { Correction }
import /src/measurements
import /src/profile { Profile }
import /src/recipe { unreachable_color }

const readings: [u8] = embed "../examples/readings.csv"
const floor = 23  // For those readings.

// An odd width gives every row both padding and a partial block.
const width = 4099
const height = 4094

fn color_at(x: Int, y: Int) -> Rgb {
  [_, red, green, blue] = u32(y * width + x).be_bytes()
  [red, green, blue]
}

// The darkening and the lift, as README.md words them. They share no code with the program's.
fn darkened(color: Rgb, levels: Int) -> Rgb {
  if color == [255, 255, 255] { return color }
  [red, green, blue] = color
  [u8(max(red - levels, 0)), u8(max(green - levels, 0)), u8(max(blue - levels, 0))]
}

fn lifted(color: Rgb, knee: Int) -> Rgb {
  brightest = Int(max(max(color[0], color[1]), color[2]))
  if brightest >= knee { return color }
  added = u8(floor * (knee - brightest) / knee)
  [color[0] + added, color[1] + added, color[2] + added]
}

// What the plain version makes of one color. Working it out for every run would take a minute.
data Answer { sent: Rgb, is_reached: Bool }

fn answers_of(correction: Correction) -> List<Answer> {
  List.filled_by(1 << 24, number => {
    color = color_at(number, 0)
    Answer { sent: correction.apply(color), is_reached: correction.can_reach(color) }
  })
}

fn number_of(color: Rgb) -> Int { (Int(color[0]) << 16) + (Int(color[1]) << 8) + color[2] }

fn run_apply(levels: Int, knee: Int?) -> Text {
  program = Env.get("PROGRAM") else panic("PROGRAM isn't set")
  command: Command = match (levels, knee) {
    (0, none) => "{program} apply batch.json all.bmp --out print"
    (0, some(to)) => "{program} apply batch.json all.bmp --out print --replace --shadows-to={to}"
    (_, none) => "{program} apply batch.json all.bmp --out print --replace --darken={levels}"
    (_, some(to)) =>
      "{program} apply batch.json all.bmp --out print --replace --darken={levels} --shadows-to={to}"
  }

  exec.output(command, timeout: 2m)
}

// Says what differs, if anything does.
fn difference(answers: [Answer], levels: Int, knee: Int?) -> Str? {
  printed = run_apply(levels, knee)
  to_print = bmp.encode(width, height, 300, (x, y) => {
    answers[number_of(lifted(darkened(color_at(x, y), levels), knee else 0))].sent
  })

  if io.read("print/all.bmp") != to_print { return "pixels" }

  var unreachable_count = 0, lifted_count = 0
  marked = bmp.encode(width, height, 300, (x, y) => {
    original = color_at(x, y)
    wanted = darkened(original, levels)
    color = lifted(wanted, knee else 0)
    if color != wanted { lifted_count += 1 }
    if answers[number_of(color)].is_reached {
      return if color == wanted { original } else { [0, 255, 0] }
    }

    unreachable_count += 1
    unreachable_color
  })

  if io.read("print/marked/all.bmp") != marked { return "marks" }

  line =
    "all.bmp: corrected, with {unreachable_count.with_commas()} of 16,781,306 pixels out of reach"
  lines = match knee {
    some(level) =>
      "Shadows: floor {floor}, knee {level}\n{line}, and {lifted_count.with_commas()} lifted\n"
    none => "{line}\n"
  }

  if printed != lines { "lines" } else { none }
}

fn main() -> u8 {
  profile = Profile.accept(calibration.calibrate(measurements.parse(readings.utf8_lossy())))
  io.save("batch.json", profile.encode())
  io.save("all.bmp", bmp.encode(width, height, 300, color_at))

  answers = answers_of(profile.correction)
  runs: [(Int, Int?)] = [(0, none), (0, 46), (0, 71), (0, 96), (10, none), (8, 46)]
  for (levels, knee) in runs {
    if difference(answers, levels, knee) is some(part) {
      return io.report(
        1,
        "the {part} differ with a darkening of {levels} and a knee of {knee else 0}",
      )
    }
  }

  0
}
