import ./printers { perfect_sheet }

// The rows that a perfect printer would give, without the header.
fn perfect_rows() -> List<Text> {
  perfect_sheet().map(each => {
    Lab { lightness, a, b } = each.printed
    "{each.patch.number},{lightness.to_fixed(3)},{a.to_fixed(3)},{b.to_fixed(3)}"
  })
}

fn file_of(rows: [Text]) -> Text { "patch,L,a,b\n" + rows.join("\n") }

// Returns why the file is refused when this patch's row is replaced.
fn problem_with(number: Int, row: Str) -> Text {
  var rows = perfect_rows()
  rows[number - 1] = row
  _ = parse(file_of(rows)) catch e { return e.message }
  "accepted"
}

test "rows are matched to patches by number, in any order" {
  measured = parse(file_of(perfect_rows().reversed()))
  expect measured.map(each => each.patch) == patches
  expect measured.all(each => each.printed.to_rgb() == each.patch.sent)
}

test "a spreadsheet's byte-order mark, line ends, spaces and extra columns are fine" {
  rows = perfect_rows().map(row => "x, {row.replace(",", " , ")}\r\n")
  expect parse("\u{feff}note,patch,L,a,b\r\n" + rows.join("")) == parse(file_of(perfect_rows()))
}

test "readings are taken relative to the paper" {
  var rows = perfect_rows()
  (rows[0], rows[1]) = ("1,93,2,-7", "2,93,2,-7")
  expect parse(file_of(rows))[1].printed.to_rgb() == [255, 255, 255]
}

test "each patch has to be there exactly once" {
  expect problem_with(7, "") == "patch 7 is missing"
  expect problem_with(7, "8,50,0,0") == "patch 8 is given twice"
  expect problem_with(7, "0,50,0,0") == "the chart has no patch 0"
  expect problem_with(7, "151,50,0,0") == "the chart has no patch 151"
}

test "a reading that no instrument would give is refused" {
  expect problem_with(7, "7,500,0,0") == "L: must be from 0 to 110, on line 8"
  expect problem_with(7, "7,50,0,-151") == "b: must be from -150 to 150, on line 8"
  expect problem_with(7, "7,50,NaN,0") == "a: must be from -150 to 150, on line 8"
  expect problem_with(1, each("1,0,0,0", "1,9.5,0,0", "1,95,0,-60"))
    == "patch 1 is bare paper, but its reading isn't near white"
}

test "the blank form lists every patch, and is refused until it's filled in" {
  expect blank_form().lines().size == 151
  expect blank_form().starts_with("patch,L,a,b\n1,,,\n2,,,\n")
  expect parse(blank_form()) fails Error { message: "L: is empty, but must be a number, on line 2" }
}
