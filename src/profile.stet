// An accepted correction for one batch of paper, and the JSON file that keeps it. Only a Profile
// can be saved or applied to a picture.
import json { Json }
import ./calibration { Calibration, Scores }
import ./correction { Correction }
import ./trust { Trust }

pub type Profile { pub readonly correction: Correction, pub readonly scores: Scores }
  // This is also tested when a file is read.
  claim @scores.overall.after < @scores.overall.before

Profile is Json { is_saved = true }

pub fn Profile.accept(calibration: Calibration, trust: Trust = Trust {}) -> Profile {
  claim succeeds == (calibration.refusal(trust) is none)
  claim if succeeds { not calibration.has_mixed_columns }
  claim if succeeds { trust.paper or not calibration.has_named_paper }
  claim if succeeds { calibration.named_patches.size <= 20 }
  claim if succeeds { trust.grays or not calibration.has_neutral_grays }
  claim if succeeds {
    result.correction == calibration.correction and result.scores == calibration.scores
  }

  if calibration.refusal(trust) is some(refusal) { fail refusal }
  Profile { correction: calibration.correction, scores: calibration.scores }
}

pub fn Profile.encode(self) -> Text { json.encode(self) + "\n" }

pub fn Profile.decode(file: [u8]) -> Profile { json.decode<Profile>(file) }
