// Fits a correction to some of the chart, and judges it on the rest.
import ./chart { Kind, paper_number }
import ./color { Rgb }
import ./columns
import ./correction { Correction }
import ./fit { error_of, fit, should_name }
import ./measurements { Measured }
import ./ramp
import ./trust { Trust }

// Errors are compared as they're printed, to two places.
pub type DeltaE = Decimal(2)

// The mean error on some left-out patches, without the correction and with it.
pub data Score { before: DeltaE, after: DeltaE }

pub data Scores { grays: Score, skin: Score, other: Score, overall: Score }

pub type Calibration {
  pub readonly correction: Correction,
  pub readonly scores: Scores,
  pub readonly named_patches: List<Int>,  // The numbers of the patches to measure again.
  pub readonly has_mixed_columns: Bool,
  pub readonly has_named_paper: Bool,
  pub readonly has_neutral_grays: Bool,
}
  claim @has_named_paper == @named_patches.has(1)

pub table Refusal | reason: Str {
  no_fit          | "no correction fits the readings, so they may be in the wrong order"
  no_better       | "it doesn't reduce the error on the left-out patches"
  harms_faces     | "it makes grays or skin print worse"
  still_far       | "the error is still large, so the readings may be in the wrong order"
  mixed_columns   | "the a* and b* columns look swapped or negated, so check them"
  named_paper     | "patch 1, the bare paper, disagrees with the lightest grays, so measure it again, and use --trust-paper if it reads the same"
  too_many_named  | "too many patches disagree with the rest, so check the readings, and turn off the driver's color management"
  neutral_grays   | "every gray reads neutral, so turn off black-only grays in the driver and print the chart again, or add --trust-grays if that's already off"
}

// Noise in the readings alone can move a score by about this much.
const noise: DeltaE = 0.5

// Readings in the wrong order start so far off that even a useless correction brings them closer.
// A real printer comes out at about 1 to 3.
const max_error_after: DeltaE = 6

// No cubic can follow a driver that clips strong colors. It bends skin in trying, and the scores
// needn't show that, but many good readings then disagree with it.
const max_named = 20

// `measured` has every patch of the chart, in order.
pub fn calibrate(measured: [Measured]) -> Calibration {
  claim if succeeds { fit(patches_to_fit(measured)) == result.correction }
  claim if succeeds {
    result.scores.overall == score(result.correction, left_out(measured))
      and result.scores.grays == score(result.correction, of_kind(left_out(measured), :gray))
      and result.scores.skin == score(result.correction, of_kind(left_out(measured), :skin))
      and result.scores.other == score(result.correction, of_kind(left_out(measured), :other))
  }

  claim if succeeds { result.has_mixed_columns == columns.are_mixed_up(measured) }
  claim if succeeds { result.has_neutral_grays == ramp.is_neutral(measured) }

  correction = fit(patches_to_fit(measured)) else fail Refusal.no_fit
  judges = left_out(measured)
  scores = Scores {
    grays: score(correction, of_kind(judges, :gray)),
    skin: score(correction, of_kind(judges, :skin)),
    other: score(correction, of_kind(judges, :other)),
    overall: score(correction, judges),
  }

  ends = ramp.ends_to_name(measured)
  named_patches = measured
    .filter(each => should_name(each, correction) or ends.has(each.patch.number))
    .map(each => each.patch.number)
  Calibration {
    correction,
    scores,
    named_patches,
    has_mixed_columns: columns.are_mixed_up(measured),
    has_named_paper: named_patches.has(paper_number),
    has_neutral_grays: ramp.is_neutral(measured),
  }
}

// Returns none if this correction may be used. The scores can't show mixed-up columns, a slip in
// the paper's reading or black-only grays, since those change the left-out patches too.
pub fn Calibration.refusal(self, trust: Trust = Trust {}) -> Refusal? {
  claim (result is none)
    == (@scores.refusal() is none
      and not @has_mixed_columns
      and (trust.paper or not @has_named_paper)
      and @named_patches.size <= 20
      and (trust.grays or not @has_neutral_grays))

  if @scores.refusal() is some(refusal) { return refusal }
  if @has_mixed_columns { return :mixed_columns }
  if @has_named_paper and not trust.paper { return :named_paper }
  if @named_patches.size > max_named { return :too_many_named }
  if @has_neutral_grays and not trust.grays { return :neutral_grays }
  none
}

// Returns none if a correction with these scores may be used.
pub fn Scores.refusal(self) -> Refusal? {
  claim if result is none { @overall.after < @overall.before }

  // A better average never pays for a worse face.
  claim if result is none { not @skin.is_worse() and not @grays.is_worse() }

  if @overall.after >= @overall.before { return :no_better }
  if @skin.is_worse() or @grays.is_worse() { return :harms_faces }
  if @overall.after > max_error_after { return :still_far }
  none
}

fn Score.is_worse(self) -> Bool { @after > @before + noise }

fn patches_to_fit(measured: [Measured]) -> List<Measured> {
  claim every each in result { not each.patch.is_left_out }

  measured.filter(each => not each.patch.is_left_out)
}

fn left_out(measured: [Measured]) -> List<Measured> {
  claim every each in result { each.patch.is_left_out }
  claim identical(result[..], measured.filter(each => each.patch.is_left_out)[..])

  measured.filter(each => each.patch.is_left_out)
}

fn of_kind(measured: [Measured], kind: Kind) -> List<Measured> {
  claim identical(result[..], measured.filter(each => each.patch.kind == kind)[..])

  measured.filter(each => each.patch.kind == kind)
}

// Without a correction, the wanted color itself is sent. With one, this tries the same integer
// arithmetic that pictures get.
fn score(correction: Correction, measured: [Measured]) -> Score {
  claim before mean_error(counted, _) { identical(counted, measured) }
  claim mean_error returned result.before and mean_error returned result.after

  Score {
    before: mean_error(measured, wanted => wanted),
    after: mean_error(measured, wanted => correction.apply(wanted)),
  }
}

fn mean_error(measured: [Measured], choose: fn(Rgb) -> Rgb) -> DeltaE {
  // Every patch counts by its weight, however wrong it looks.
  claim {
    errors = measured.sum(each => F64(each.patch.kind.weight) * error_of(each, choose))
    weights = measured.sum(each => each.patch.kind.weight)
    (100.0 * (errors / F64(weights))).round().to_int() is some(units)
      and result == DeltaE.units(units)
  }

  total = measured.sum(each => F64(each.patch.kind.weight) * error_of(each, choose))
  mean = total / F64(measured.sum(each => each.patch.kind.weight))
  DeltaE.units((100.0 * mean).round().to_int() else panic("the chart leaves out some of each kind"))
}
