// Has the built program correct several batches of pictures with its real threads and syncs, up to
// an uncropped camera picture, and compares every file and line with the plain version's.
import exec
import io
import /src/bmp
import /src/calibration
import /src/color { Rgb, white }
import /src/correction { Correction }
import /src/measurements
import /src/profile { Profile }
import /src/recipe { unreachable_color }

const readings: [u8] = embed "../examples/readings.csv"
const count = 200

fn size_of(number: Int) -> (u16, u16) {
  if number == 3 { (4000, 6000) } else { (u16(413 + number), u16(20 + number % 100)) }
}

// A white background, then a noisy face, then black clothes down to the file's first pixels.
fn color_at(number: Int, x: Int, y: Int) -> Rgb {
  (width, height) = size_of(number)
  noise = u8((7 * x + 13 * y + number) % 9)
  if 3 * y > 2 * Int(height) { return [noise, noise, noise] }
  if 3 * x < width { white } else { [160 + noise, 113, 84 - noise] }
}

fn file_of(number: Int, paint: fn(Rgb) -> Rgb) -> List<u8> {
  (width, height) = size_of(number)
  bmp.encode(width, height, 300, (x, y) => paint(color_at(number, x, y)))
}

// Returns the line that should have been printed, or none if a file is wrong.
fn check_files(correction: Correction, number: Int) -> Text? {
  var pixels = 0, unreachable = 0
  marked = file_of(number, color => {
    pixels += 1
    if correction.can_reach(color) { return color }
    unreachable += 1
    unreachable_color
  })

  if io.read("print/marked/{number}.bmp") != marked { return none }
  if io.read("print/{number}.bmp") != file_of(number, color => correction.apply(color)) {
    return none
  }

  "{number}.bmp: corrected, with {unreachable.with_commas()} of {pixels.with_commas()} pixels out of reach\n"
}

fn main() -> u8 {
  profile = Profile.accept(calibration.calibrate(measurements.parse(readings.utf8_lossy())))
  io.save("batch.json", profile.encode())

  var names = List<Text>()
  for number in 0..count {
    io.save("./{number}.bmp", file_of(number, color => color), durable: false)
    names.push("{number}.bmp")
  }

  program = Env.get("PROGRAM") else panic("PROGRAM isn't set")
  printed =
    exec.output("{program} apply batch.json --out print {exec.any_argument(names)}", timeout: 2m)

  var wanted = ""
  for number in 0..count {
    wanted.add(
      check_files(profile.correction, number) else return io.report(1, "picture {number} differs")
    )
  }

  if printed != wanted { return io.report(1, "the lines differ") }
  if io.list_names("print/marked").size != count { return io.report(1, "a draft was left behind") }
  0
}
