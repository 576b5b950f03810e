test "the patches fill the grid in reading order, each one flat inside its frame" {
  expect patches.size == columns * rows
  for at, patch in patches {
    (left, top) = (60 + at % 10 * 108, 60 + at / 10 * 112)
    for (x, y) in [(1, 1), (50, 44), (100, 86)] { expect pixel_at(left + x, top + y) == patch.sent }
    expect pixel_at(left, top) == ink
  }
}

test "the margins are bare" (x: u8, y: u16) {
  expect pixel_at(Int(x) % margin, Int(y) % sheet_height) == white
  expect pixel_at(sheet_width - 1 - Int(x) % margin, Int(y) % sheet_height) == white
}

test "a label reads from left to right" {
  drawn = List.filled_by(
    6,
    y => List.filled_by(9, x => if has_dot("24", x, y) { "#" } else { "." }).join(""),
  )
  expect drawn == ["###.#.#..", "..#.#.#..", "###.###..", "#.....#..", "###...#..", "........."]
}
