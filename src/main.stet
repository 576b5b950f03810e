// printfix: reads the command line and the files, and says what happened.
import cli
import file_details
import io
import printf
import ./batch
import ./calibration { Calibration, Refusal, calibrate }
import ./chart_files { write_chart }
import ./correction { Correction }
import ./darkening { Darkening, max_darkening }
import ./exit { refused, report, stopped }
import ./measurements
import ./output_folder { marked_folder, name_of }
import ./profile { Profile }
import ./recipe { Recipe }
import ./safety { Danger }
import ./shadows { Lift, floor_of, lowest_knee, max_knee, no_lift }
import ./trust { Trust }
import ./whole { Outcome }

// Learns a photo printer's color errors from a test sheet, and corrects portraits for it.
type Command =
  | chart(sheet: cli.File, readings: cli.File)  // write a BMP to print, and a CSV to fill in
  | fit(readings: cli.File, profile: cli.File, Trust)  // learn a correction from the filled-in CSV
  | apply(profile: cli.File, pictures: Pictures, Apply)  // correct BMP portraits

data Apply {
  out: cli.File,  // where the corrected pictures go, with marked copies in FOLDER/marked
  may_replace: Bool,  // replace earlier results, which are known by their names alone
  darkening: Text?,  // take N levels, from 0 to 10, off every color but pure white
  keeps_shadows: Bool,  // lift dark pixels into the printer's range, to keep the detail in hair
  knee: Text?,  // lift them up to level N, from twice the profile's floor (the default) to 96
}

fn Apply.lifts(self) -> Bool { @keeps_shadows or @knee is not none }

type Pictures = List<cli.File> where it.size > 0

Command is cli.Cli

Apply is cli.Cli {
  out as "-o --out FOLDER",
  may_replace as "--replace",
  darkening as "--darken N",
  keeps_shadows as "--keep-shadows",
  knee as "--shadows-to N"
}

fn main() -> u8 {
  command = cli.read<Command>("printfix") catch e { return cli.report(e) }
  run(command) catch e { report(stopped, "{e}") }
}

fn run(command: Command) -> u8 {
  match command {
    :chart(sheet_file, readings) => {
      write_chart(sheet_file, readings)
      0
    }
    :fit(readings, profile_file, trust) => fit_profile(readings, profile_file, trust)
    :apply(profile_file, pictures, options) => apply_profile(profile_file, pictures, options)
  }
}

fn fit_profile(readings: cli.File, profile_file: cli.File, trust: Trust) -> u8 {
  claim before io.save(_, bytes) {
    any Profile.accept(judged, trusted) returned accepted {
      calibrate returned judged and trusted == trust and bytes == accepted.encode().bytes
    }
  }

  claim before io.save(path, _) {
    path == profile_file.path() and holds_something_else(profile_file) returned false
  }

  claim never uses files except [files.read, io.save]

  if holds_something_else(profile_file) {
    return report(stopped, "{profile_file.text()} isn't a profile, so it won't be replaced")
  }

  measured = measurements.parse(io.read_text(readings.path())) catch measurements.Error(e) {
    return report(stopped, "{readings.text()}: {e.message}")
  }

  calibration = calibrate(measured) catch refusal { return report_refusal(refusal) }
  print_scores(calibration)
  profile = Profile.accept(calibration, trust) catch refusal { return report_refusal(refusal) }

  io.save(profile_file.path(), profile.encode())
  Console.print("Accepted, and saved as {profile_file.text()}.")
  0
}

// A slip on the command line mustn't cost the owner a portrait or a sheet's readings. This fails
// for anything but an ordinary file, since reading a pipe could take forever.
fn holds_something_else(profile_file: cli.File) -> Bool {
  file = file_details.open_regular_file(profile_file.path()) catch error {
    if error.reason == :missing { return false }
    fail error
  }

  contents = file.read_all()
  _ = Profile.decode(contents) catch _ { return true }
  false
}

fn print_scores(calibration: Calibration) {
  scores = calibration.scores
  Console.print("Mean error (ΔE) on the left-out patches")
  Console.print("               before   after")
  for (title, score) in [
    ("grays", scores.grays),
    ("skin", scores.skin),
    ("other colors", scores.other),
    ("weighted", scores.overall),
  ] {
    Console.print(title.pad_end(13) + "{score.before}".pad_start(8) + "{score.after}".pad_start(8))
  }

  if not calibration.named_patches.is_empty() {
    numbers = calibration.named_patches.map(number => "{number}").join(", ")
    Console.print("Measure these patches again, since they disagree with the rest: {numbers}")
  }
}

fn report_refusal(refusal: Refusal) -> u8 {
  report(refused, "the correction is refused, and nothing was saved: {refusal.reason}")
}

fn apply_profile(profile_file: cli.File, pictures: [cli.File], options: Apply) -> u8 {
  claim never uses files except [files.read, io.make_folders, batch.correct_all]
  claim before io.make_folders(folder, _) {
    folder == marked_folder(options.out.path())
      and safety.check_run(pictures, options.out, options.may_replace) returned _
  }

  claim before batch.correct_all(recipe, inputs, folder, replacing, _) {
    safety.check_run(pictures, options.out, options.may_replace) returned inputs
      and folder == options.out
      and replacing == options.may_replace
      and chosen_darkening(options) == recipe.darkening
      and any Profile.decode(_) returned decoded {
        recipe.correction == decoded.correction
          and chosen_lift(decoded.correction, options) returned recipe.lift
      }
  }

  darkening = chosen_darkening(options)
    else return report(stopped, "--darken has to be a whole number from 0 to {max_darkening}")

  Apply { out, may_replace, .. } = options
  contents = io.read(profile_file.path())
  profile = Profile.decode(contents) catch e {
    return report(stopped, "{profile_file.text()} isn't a usable profile: {e}")
  }

  lift = chosen_lift(profile.correction, options) catch BadKnee { lowest } {
    limits = "from {lowest} to {max_knee}"
    return report(stopped, "--shadows-to has to be a whole number {limits} for this profile")
  }

  inputs = safety.check_run(pictures, out, may_replace) catch Danger(danger) {
    return report(stopped, danger.message)
  }

  io.make_folders(marked_folder(out.path()))

  lifts = options.lifts()
  if lifts {
    Console.print("Shadows: floor {lift.floor}, knee {lift.knee}")
  }

  // One bad file doesn't hold up the other customers' pictures.
  recipe = Recipe { correction: profile.correction, darkening, lift }
  are_all_saved = batch.correct_all(
    recipe,
    inputs,
    out,
    may_replace,
    (file, outcome) => tell(file, outcome, lifts),
  )
  if are_all_saved { 0 } else { stopped }
}

// N comes as text, so that a fraction or a word is told the limits too.
fn chosen_darkening(options: Apply) -> Darkening? {
  claim if options.darkening is some(text) {
    (result is not none) == (text.to_int() is some(levels) and 0 <= levels <= 10)
      and if result is some(chosen) { text.to_int() == Int(chosen) }
  } else {
    result == 0
  }

  text = options.darkening else return 0
  Darkening.of(try text.to_int())
}

type BadKnee { lowest: Int }

// The knee comes as text, so that a number too large for an Int is told its limits too.
fn chosen_lift(correction: Correction, options: Apply) -> Lift {
  claim if options.knee is some(text) {
    succeeds == (text.to_int() is some(knee) and 2 * floor_of(correction) <= knee <= 96)
      and if succeeds {
        result.floor == floor_of(correction) and text.to_int() == result.knee
      }
  } else if options.keeps_shadows {
    succeeds and result.floor == floor_of(correction) and result.knee == 2 * result.floor
  } else {
    succeeds and result == no_lift
  }

  if not options.lifts() { return no_lift }

  floor = floor_of(correction)
  lowest = lowest_knee(floor)
  knee = match options.knee {
    some(text) => text.to_int() else fail BadKnee { lowest }
    none => lowest
  }

  Lift.of(floor, knee) else fail BadKnee { lowest }
}

fn tell(file: cli.File, outcome: Outcome, counts_lifted: Bool) {
  match outcome {
    :saved(counts) => {
      name = printf.replace_control_chars(name_of(file))
      share = "{counts.tally.unreachable.with_commas()} of {counts.pixels.with_commas()} pixels"
      lifted = if counts_lifted { ", and {counts.tally.lifted.with_commas()} lifted" } else { "" }
      Console.print("{name}: corrected, with {share} out of reach{lifted}")
    }
    :refused(problem) => _ = report(stopped, "{file.text()}: {problem.message}")
    :failed(error) => _ = report(stopped, "{error}")
  }
}
