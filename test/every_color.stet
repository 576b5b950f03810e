// Tests run vector code a lane at a time, so this is what tries the real instructions. It has the
// built program correct a picture of all 16,777,216 colors, and compares that with the plain
// version.
import exec
import io
import /src/bmp
import /src/calibration
import /src/color { Rgb }
import /src/measurements
import /src/profile { Profile }
import /src/recipe { mark_color }

const readings: [u8] = embed "../examples/readings.csv"

// An odd width gives every row both padding and a partial block.
const width = 4099
const height = 4094

fn color_at(x: Int, y: Int) -> Rgb {
  [_, red, green, blue] = u32(y * width + x).be_bytes()
  [red, green, blue]
}

fn main() -> u8 {
  profile = Profile.accept(calibration.calibrate(measurements.parse(readings.utf8_lossy())))
  io.save("batch.json", profile.encode())
  io.save("all.bmp", bmp.encode(width, height, 300, color_at))

  program = Env.get("PROGRAM") else panic("PROGRAM isn't set")
  _ = exec.output("{program} apply batch.json all.bmp --out print", timeout: 2m)

  correction = profile.correction
  to_print = bmp.encode(width, height, 300, (x, y) => correction.apply(color_at(x, y)))
  if io.read("print/all.bmp") != to_print { return io.report(1, "the pixels differ") }

  marked = bmp.encode(width, height, 300, (x, y) => {
    if correction.can_reach(color_at(x, y)) { color_at(x, y) } else { mark_color }
  })

  if io.read("print/marked/all.bmp") != marked { return io.report(1, "the marks differ") }
  0
}
