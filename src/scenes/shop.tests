// The profiles and pictures that several files of scenes start from.
import json
import server/scenarios { read_file_bytes, write_file }
import /src/bmp
import /src/calibration { calibrate }
import /src/color { Lab, Rgb, white }
import /src/correction { Correction }
import /src/main { with_tool }
import /src/measurements { Measured }
import /src/printers { Printer }
import /src/profile { Profile }
import /src/samples { example_correction }

pub fn csv_of(measured: [Measured]) -> Text {
  var text = "patch,L,a,b\n"
  for each in measured {
    Lab { lightness, a, b } = each.printed
    text.add("{each.patch.number},{lightness.to_fixed(2)},{a.to_fixed(2)},{b.to_fixed(2)}\n")
  }

  text
}

pub fn profile_of(printer: Printer) -> Profile {
  Profile.accept(calibrate(measurements.parse(csv_of(printer.measure()))))
}

// Saves a profile with this correction, and another printer's scores.
pub fn write_profile(correction: Correction) {
  glossy = profile_of(:glossy)
  write_file(
    "p.json",
    glossy.encode().replace(json.encode(glossy.correction.cubics), json.encode(correction.cubics)),
  )
}

pub fn row_of(colors: [Rgb]) -> List<u8> {
  bmp.encode(u16(colors.size), 1, 300, (x, _) => colors[x])
}

// A white background, a face, and a shirt that's bluer than any ink.
pub const portrait: [Rgb; 3] = [white, [160, 113, 84], [0, 0, 255]]

pub const portrait_line = "corrected, with 1 of 3 pixels out of reach\n"

// The portrait repeated side by side, so that each number has a width of its own.
pub fn crop(number: Int) -> List<u8> {
  bmp.encode(u16(3 * number + 3), 1, 300, (x, _) => portrait[x % 3])
}

// Starts with the glossy printer's profile in batch.json, and three copies of the portrait.
pub fn with_shop(scene: fn()) {
  with_tool(() => {
    write_file("batch.json", profile_of(:glossy).encode())
    for name in ["in/asha.bmp", "in/ravi.bmp", "more/Asha.bmp"] {
      write_file(name, row_of(portrait))
    }

    scene()
  })
}

// Starts with the example's profile in p.json, and a picture that's one row of these colors.
pub fn with_picture(path: Str, colors: [Rgb], scene: fn()) {
  with_tool(() => {
    write_profile(example_correction())
    write_file(path, row_of(colors))
    scene()
  })
}

// Tries both ways of saving the picture at `path`, and returns the path to give to `apply`. An
// ordinary file is saved by drafts. The simulated disk takes a copy in /dev for a device, and that
// is read whole, as a pipe would be.
pub fn either_way(path: Str) -> Text {
  is_read_whole = each(false, true)
  if not is_read_whole { return path }

  (first, last) = path.cut_last('/')
  device = "/dev/{last else first}"
  write_file(device, read_file_bytes(path) else panic("the picture has to be written first"))
  device
}

pub fn either_mode() -> Str { each("", "--replace") }
