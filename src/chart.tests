import crc
import ./color { Lab, white }

test "the chart has 150 different colors, numbered from the bare paper" {
  expect patches.map(patch => patch.number) == List.filled_by(150, i => i + 1)
  expect Set.of(patches.map(patch => patch.sent)).size == 150
  expect patches[0] == Patch { number: 1, sent: white, kind: :gray, is_left_out: false }
}

test "each kind has patches to fit and patches that are left out" {
  (kind, fitted, left_out) = each((Kind.gray, 18, 6), (Kind.skin, 32, 10), (Kind.other, 60, 24))
  expect patches.count(patch => patch.kind == kind and not patch.is_left_out) == fitted
  expect patches.count(patch => patch.kind == kind and patch.is_left_out) == left_out
}

test "skin runs from very dark to very light, in the fit and out of it" {
  is_left_out = each(false, true)
  skin = patches.filter(patch => patch.kind == :skin and patch.is_left_out == is_left_out)
  expect skin.any(patch => Lab.of(patch.sent).lightness < 21.0)
  expect skin.any(patch => Lab.of(patch.sent).lightness > 84.0)
}

test "the chart is the one that has already been printed" {
  expect crc.crc32(0, patches.flat_map(patch => copy patch.sent[..])) == 1_932_198_042
}
