// The two ways to describe a color: sRGB, which pictures hold and the printer is sent, and CIELAB,
// which a colorimeter reports and errors are measured in.

// The red, green and blue levels of an sRGB color.
pub type Rgb = [u8; 3]

pub const white: Rgb = [255, 255, 255]

// A CIELAB color under D50.
pub data Lab { lightness: F64, a: F64, b: F64 }

// CIE XYZ as fractions of the reference white's, so that white is [1, 1, 1].
type Xyz = [F64; 3]

type Matrix = [[F64; 3]; 3]

// sRGB's matrices under D50 (Bradford adaptation), scaled to match `Xyz`.
const xyz_from_linear: Matrix = [
  [0.4522564, 0.3993538, 0.1483898],
  [0.2225045, 0.7168786, 0.0606169],
  [0.0168832, 0.1176725, 0.8654443],
]

const linear_from_xyz: Matrix = [
  [3.0217267, -1.6168667, -0.4048601],
  [-0.9437481, 1.9161415, 0.0276066],
  [0.0693711, -0.2289914, 1.1596203],
]

pub fn map_channels<T: Plain, U: Plain>(channels: [T; 3], f: fn(T) -> U) -> [U; 3] {
  [f(channels[0]), f(channels[1]), f(channels[2])]
}

pub fn Lab.of(color: Rgb) -> Lab {
  linear = map_channels(color, level => decode_gamma(F64(level) / 255.0))
  Lab.of_xyz(transform(xyz_from_linear, linear))
}

// Returns the sRGB color, with each channel clipped if this color is outside sRGB.
pub fn Lab.to_rgb(self) -> Rgb {
  linear = transform(linear_from_xyz, @to_xyz())
  map_channels(linear, light => u8((255.0 * encode_gamma(light)).round().to_int_clamped(0, 255)))
}

// Returns ΔE (CIE 1976). A difference of about 2 can just be seen.
pub fn Lab.distance(self, other: Lab) -> F64 {
  ((@lightness - other.lightness).powi(2) + (@a - other.a).powi(2) + (@b - other.b).powi(2)).sqrt()
}

// Returns how this color looks to an eye that takes `paper` for white.
pub fn Lab.relative_to(self, paper: Lab) -> Lab {
  xyz = @to_xyz()
  paper_xyz = paper.to_xyz()
  Lab.of_xyz([xyz[0] / paper_xyz[0], xyz[1] / paper_xyz[1], xyz[2] / paper_xyz[2]])
}

fn Lab.of_xyz(xyz: Xyz) -> Lab {
  [x, y, z] = map_channels(xyz, compress)
  Lab { lightness: 116.0 * y - 16.0, a: 500.0 * (x - y), b: 200.0 * (y - z) }
}

fn Lab.to_xyz(self) -> Xyz {
  y = (@lightness + 16.0) / 116.0
  [expand(y + @a / 500.0), expand(y), expand(y - @b / 200.0)]
}

fn transform(matrix: Matrix, vector: [F64; 3]) -> [F64; 3] {
  map_channels(matrix, row => row[0] * vector[0] + row[1] * vector[1] + row[2] * vector[2])
}

fn decode_gamma(signal: F64) -> F64 {
  if signal <= 0.04045 { signal / 12.92 } else { ((signal + 0.055) / 1.055).pow(2.4) }
}

fn encode_gamma(light: F64) -> F64 {
  if light <= 0.0031308 { light * 12.92 } else { 1.055 * light.pow(1.0 / 2.4) - 0.055 }
}

// CIELAB's cube root, which turns into a straight line near black.
fn compress(light: F64) -> F64 {
  if light > 216.0 / 24389.0 { light.cbrt() } else { (24389.0 / 27.0 * light + 16.0) / 116.0 }
}

fn expand(signal: F64) -> F64 {
  if signal > 6.0 / 29.0 { signal.powi(3) } else { (116.0 * signal - 16.0) * 27.0 / 24389.0 }
}
