// If a* and b* are swapped or negated on every line, the readings still agree with each other, so
// no score shows it. They're compared with the chart's own colors instead.
import ./color { Lab }
import ./measurements { Measured }

// Returns true if swapping or negating a* and b* would bring the readings closer to their patches.
pub fn are_mixed_up(measured: [Measured]) -> Bool {
  as_given = mean_miss(measured, (a, b) => (a, b))
  others = [
    mean_miss(measured, (a, b) => (a, -b)),
    mean_miss(measured, (a, b) => (-a, b)),
    mean_miss(measured, (a, b) => (-a, -b)),
    mean_miss(measured, (a, b) => (b, a)),
    mean_miss(measured, (a, b) => (b, -a)),
    mean_miss(measured, (a, b) => (-b, a)),
    mean_miss(measured, (a, b) => (-b, -a)),
  ]

  others.any(miss => miss < as_given)
}

// Returns the mean ΔE from the patches' own colors, with each a* and b* put through `arrange`.
fn mean_miss(measured: [Measured], arrange: fn(F64, F64) -> (F64, F64)) -> F64 {
  total = measured.sum(each => {
    (a, b) = arrange(each.printed.a, each.printed.b)
    Lab { ..each.printed, a, b }.distance(Lab.of(each.patch.sent))
  })

  total / F64(measured.size)
}
