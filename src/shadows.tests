import ./correction { term_count }
import ./samples { deep_black, example_correction, in_proportion, lift_of, scaled_ink, weak_black }

expect floor_of(example_correction()) == 23
expect floor_of(weak_black()) == 48
expect floor_of(deep_black()) == 0

// Black needs a level of exactly 0 here, which isn't below it.
expect floor_of(scaled_ink(8)) == 0

test "any one channel sets the floor" {
  var correction = scaled_ink(8)
  channel = each(0..3)
  correction.cubics[channel] = scaled_ink(9).cubics[channel]
  expect floor_of(correction) == 28
}

test "the lightest clipped gray sets the floor, even if darker ones aren't clipped" {
  // This parabola is below 0 between the grays 8.4 and 42.8.
  var dipping = [i16(0); term_count]
  (dipping[0], dipping[1]) = (1024, 640)
  correction = in_proportion([dipping, dipping, dipping])
  expect not is_clipped(correction, 0)
  expect floor_of(correction) == 43
}

test "the knee is from twice the floor to 96" {
  expect Lift.of(23, each(46, 47, 96)) is not none
  expect Lift.of(23, each(-46, 0, 45, 97)) is none
  expect Lift.of(0, 0) == no_lift
}

test "the lift goes by the brightest channel, and is rounded down" {
  lift = lift_of(23, 46)
  expect lift.apply([0, 0, 0]) == [23, 23, 23]
  expect lift.apply([25, 22, 22]) == [35, 32, 32]
  expect lift.apply([0, 44, 0]) == [1, 45, 1] and lift.raises([0, 44, 0])

  unlifted: Rgb = each([45, 45, 45], [0, 0, 46], [0, 46, 0], [46, 0, 0], [255, 255, 255])
  expect lift.apply(unlifted) == unlifted and not lift.raises(unlifted)
}

test "a floor of 0 lifts nothing, whatever the knee" {
  expect not lift_of(0, each(0, 1, 96)).raises([0, 0, 0])
}
