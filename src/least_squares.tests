test "it finds a parabola from points on it" (a: i8, b: i8, c: i8) {
  var problem = Problem.new<3>()
  for x in [-1.0, -0.25, 0.0, 0.5, 1.0] {
    problem.add([1.0, x, x * x], F64(a) + F64(b) * x + F64(c) * x * x, 1.0)
  }

  [found_a, found_b, found_c] = problem.solve() else panic("five points determine a parabola")
  expect (found_a - F64(a)).abs() + (found_b - F64(b)).abs() + (found_c - F64(c)).abs() < 1e-9
}

test "a heavier equation pulls harder" {
  var problem = Problem.new<1>()
  problem.add([1.0], 0.0, 1.0)
  problem.add([1.0], 8.0, 3.0)
  expect problem.solve() == [6.0]
}

test "too few different equations have no answer" {
  var problem = Problem.new<2>()
  expect problem.solve() is none
  problem.add([0.1, 0.7], 1.0, 1.0)
  problem.add([0.3, 2.1], 2.0, 1.0)
  expect problem.solve() is none
}
