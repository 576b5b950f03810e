// An accepted correction for one batch of paper, and the JSON file that keeps it. Only a Profile
// can be saved or applied to a picture.
import json { Json }
import ./calibration { Calibration, Scores }
import ./correction { Correction }

pub type Profile { pub readonly correction: Correction, pub readonly scores: Scores }
  // This is also tested when a file is read.
  claim @scores.overall.after < @scores.overall.before

Profile is Json { is_saved = true }

pub fn Profile.accept(
  calibration: Calibration,
  trusts_paper: Bool = false,
  trusts_grays: Bool = false,
) -> Profile {
  claim succeeds == (calibration.refusal(trusts_paper, trusts_grays) is none)
  claim if succeeds { not calibration.has_mixed_columns }
  claim if succeeds { trusts_paper or not calibration.suspects.has(1) }
  claim if succeeds { calibration.suspects.size <= 20 }
  claim if succeeds { trusts_grays or not calibration.has_neutral_grays }
  claim if succeeds {
    result.correction == calibration.correction and result.scores == calibration.scores
  }

  if calibration.refusal(trusts_paper, trusts_grays) is some(refusal) { fail refusal }
  Profile { correction: calibration.correction, scores: calibration.scores }
}

pub fn Profile.encode(self) -> Text { json.encode(self) + "\n" }

pub fn Profile.decode(file: [u8]) -> Profile { json.decode<Profile>(file) }
