import ./chart { patches }
import ./measurements

// Every patch reads as the paper does, but for this one.
fn sheet_of(paper: Str, number: Int, reading: Str) -> List<Measured> {
  lines =
    patches.map(patch => "{patch.number},{if patch.number == number { reading } else { paper }}")
  measurements.parse("patch,L,a,b\n" + lines.join("\n"))
}

test "a chroma of exactly 1.5 is neutral, and any one gray past it is a tint" {
  (axes, is_within) = each(
    ("1.5,0", true),
    ("0,-1.5", true),
    ("-0.9,1.2", true),
    ("-1.501,0", false),
    ("0,1.501", false),
    ("1.1,-1.1", false),
  )

  for number in 2..=25 {
    measured = sheet_of("100,0,0", number, "{102 - 4 * number},{axes}")
    expect is_neutral(measured) == (is_within or number == 25)
  }
}

test "grays are neutral relative to a tinted paper" {
  expect is_neutral(sheet_of("95,1,-6", 12, "50,0.6,-3.6"))
  expect not is_neutral(sheet_of("95,1,-6", 12, "50,0,0"))
}
