import ./chart { patches }
import ./printers { exact_sheet }

// With no color in any reading, all eight ways tie.
fn colorless() -> List<Measured> { exact_sheet(sent => Lab { ..Lab.of(sent), a: 0.0, b: 0.0 }) }

// Moves a colorless reading this many ΔE toward its patch's own hue.
fn tint(edit measured: Measured, chroma: F64) {
  own = Lab.of(measured.patch.sent)
  share = chroma / own.a.hypot(own.b)
  measured.printed = Lab { ..own, a: share * own.a, b: share * own.b }
}

test "a tie isn't a mix-up" { expect not are_mixed_up(colorless()) }

test "any colored patch can break a tie, by however little" {
  var measured = colorless()
  chroma = each(0.01, -0.01)
  tint(edit measured[each(chart.gray_steps..patches.size)], chroma)
  expect are_mixed_up(measured) == (chroma < 0.0)
}

test "a skin tone counts no more than another color" {
  var measured = colorless()
  tint(edit measured[48], -1.0)
  tint(edit measured[80], 1.5)  // This red has nearly the same hue.
  expect not are_mixed_up(measured)
}
