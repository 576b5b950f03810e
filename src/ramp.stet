// The grays run in even steps from bare paper to black. The fit can't see a slip at either end: it
// takes the paper for white, and it bends to meet black. So each is compared with the grays beside
// it.
import ./chart { gray_steps }
import ./color { Lab }
import ./measurements { Measured }

// Noise and the ramp's own curve never took a simulated sheet's paper more than 2.2 ΔE off, or its
// black more than 3.1. Black gets more room, since a slip in it does less harm.
table End | max_miss: F64 {
  paper   | 2.5
  black   | 4.5
}

// Returns the numbers of the end patches that look mismeasured or mistyped. `measured` has every
// patch of the chart, in order.
pub fn ends_to_name(measured: [Measured]) -> List<Int> {
  End.all
    .filter(end => end.miss(measured) > end.max_miss)
    .map(end => end.gray(measured, 0).patch.number)
}

// The extra is for rounding, since a reading of exactly 1.5 can come out a hair over once it's been
// taken relative to the paper.
const max_neutral_chroma = 1.5 + 1e-9

// Returns true if no gray has a tint. The driver may then be printing exact grays with black ink
// alone, so that they say nothing of the inks that a corrected gray would get.
pub fn is_neutral(measured: [Measured]) -> Bool {
  measured[..gray_steps].all(each => each.printed.a.hypot(each.printed.b) <= max_neutral_chroma)
}

// Returns how far this end is from where the next four grays point, in ΔE. They're taken as two
// pairs, and the nearer counts, so that a slip in one of them isn't blamed on the end.
fn End.miss(self, measured: [Measured]) -> F64 {
  end = @gray(measured, 0).printed
  min(end.distance(@extended(measured, 1, 3)), end.distance(@extended(measured, 2, 4)))
}

// Returns the gray that's this many steps from the end.
fn End.gray(self, measured: [Measured], steps: Int) -> Measured {
  measured[if self is :paper { steps } else { gray_steps - 1 - steps }]
}

// Returns where a straight line through two of the grays reaches the end.
fn End.extended(self, measured: [Measured], near: Int, far: Int) -> Lab {
  (a, b) = (@gray(measured, near).printed, @gray(measured, far).printed)
  share = F64(near) / F64(far - near)
  Lab {
    lightness: a.lightness + share * (a.lightness - b.lightness),
    a: a.a + share * (a.a - b.a),
    b: a.b + share * (a.b - b.b),
  }
}
