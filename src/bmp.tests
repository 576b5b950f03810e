import codec

fn sample() -> List<u8> { encode(1, 2, 300, (_, y) => [1, 2, u8(3 + y)]) }

fn with_field(at: Int, value: Int) -> List<u8> {
  var file = sample()
  file.store_le32(at, u32.wrap(value))
  file
}

test "a file has the standard header, and padded rows from the bottom up" {
  expect codec.hex(sample())
    == "424d3e0000000000000036000000"
      + "280000000100000002000000010018000000000008000000232e0000232e00000000000000000000"
      + "0402010003020100"
}

test "a written file is read back, and has no bytes to spare" {
  width = u16(each(1..=5))
  file = encode(width, 3, 300, (_, _) => [0, 0, 0])
  expect layout_of(file) == Layout { start: 54, width, height: 3 }
  expect layout_of(file[..file.size - 1]) fails Problem.cut_short
}

test "rows may run from the top down" {
  expect layout_of(with_field(22, -2)) == Layout { start: 54, width: 1, height: 2 }
}

test "a version 5 header is read" {
  var file = sample()[..54] + List.filled(84, u8(0)) + sample()[54..]
  file.store_le32(10, 138)
  file.store_le32(14, 124)
  expect layout_of(file) == Layout { start: 138, width: 1, height: 2 }
}

test "other files are refused with the reason" {
  expect layout_of([0xff, 0xd8, 0xff, 0xe0]) fails Problem.not_bmp
  expect layout_of("") fails Problem.not_bmp
  expect layout_of("BM") fails Problem.cut_short
  expect layout_of(with_field(14, 12)) fails Problem.unsupported
  expect layout_of(with_field(28, each(8, 32))) fails Problem.unsupported
  expect layout_of(with_field(30, 4)) fails Problem.unsupported
  expect layout_of(with_field(18, each(0, -1))) fails Problem.damaged
  expect layout_of(with_field(22, 0)) fails Problem.damaged
  expect layout_of(with_field(10, 53)) fails Problem.damaged
  expect layout_of(with_field(each(10, 18, 22), 0x7fff_ffff)) fails Problem.cut_short
  expect layout_of(with_field(22, -0x8000_0000)) fails Problem.cut_short
}
