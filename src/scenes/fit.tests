// What `fit` accepts, what it refuses, in the order of its reasons, and which files it may replace.
import server/scenarios { CommandResult, read_file, run_command, write_file }
import /src/calibration { Refusal }
import /src/chart { patches }
import /src/color { Lab, white }
import /src/main { files_on_disk, make_link, stopped_with, with_tool }
import /src/measurements { Measured }
import /src/printers { Printer, perfect_sheet }
import ./shop { csv_of, profile_of, with_shop }

const example_file: [u8] = embed "../../examples/readings.csv"

fn example() -> Text { example_file.utf8_lossy() }

// These readings are from printers that clip each color's chroma, at 50 and at about 70.
const clips_hard: [u8] = embed "../../test/readings/clips_hard.csv"
const with_21_named: [u8] = embed "../../test/readings/21_named.csv"
const with_20_named: [u8] = embed "../../test/readings/20_named.csv"

const black_only_grays: [u8] = embed "../../test/readings/black_only_grays.csv"

// This printer's grays are all neutral, but patch 10 reads just under the limit.
const balanced: [u8] = embed "../../test/readings/balanced.csv"

fn accepted_with(scores: Str) -> CommandResult {
  CommandResult { stdout: "{scores}Accepted, and saved as p.json.\n" }
}

fn refusal_line(refusal: Refusal) -> Text {
  "printfix: the correction is refused, and nothing was saved: {refusal.reason}\n"
}

// `words` are ones that the refusal's reason has to use.
fn expect_refusal(result: CommandResult, scores: Str, refusal: Refusal, words: [Str] = []) {
  expect result == CommandResult { exit_code: 1, stdout: scores, stderr: refusal_line(refusal) }
  for word in words { expect result.stderr.contains(word) }
  expect read_file("p.json") is none
}

test "fit shows the scores, and saves an accepted correction" with scenarios {
  with_tool(() => {
    write_file("readings.csv", csv_of(Printer.glossy.measure()))
    if each(false, true) { write_file("batch.json", profile_of(:greenish).encode()) }
    expect run_command("fit readings.csv batch.json") == CommandResult {
      stdout: """
        Mean error (ΔE) on the left-out patches
                       before   after
        grays           10.41    1.00
        skin             7.89    0.91
        other colors    30.75    1.62
        weighted        12.30    1.05
        Accepted, and saved as batch.json.

        """,
    }

    expect read_file("batch.json") == profile_of(:glossy).encode()
  })
}

test "fit names a mistyped patch" with scenarios {
  with_tool(() => {
    var measured = Printer.glossy.measure()
    measured[48].printed.a *= -1.0
    write_file("readings.csv", csv_of(measured))
    expect run_command("fit readings.csv batch.json").stdout.contains("with the rest: 49\n")
  })
}

test "a left-out patch that fit names still counts in the scores" with scenarios {
  with_tool(() => {
    write_file("r.csv", example().replace("\n7,71.0,", "\n7,7.1,"))
    expect run_command("fit r.csv p.json") == CommandResult {
      stdout: """
        Mean error (ΔE) on the left-out patches
                       before   after
        grays           15.77   14.20
        skin             4.98    1.02
        other colors    15.52    3.17
        weighted        10.05    5.52
        Measure these patches again, since they disagree with the rest: 7
        Accepted, and saved as p.json.

        """,
    }
  })
}

test "fit accepts 20 named patches" with scenarios {
  with_tool(() => {
    write_file("r.csv", with_20_named)
    expect run_command("fit r.csv p.json") == CommandResult {
      stdout: """
        Mean error (ΔE) on the left-out patches
                       before   after
        grays            4.27    0.56
        skin             5.19    0.70
        other colors     8.20   10.76
        weighted         5.37    2.24
        Measure these patches again, since they disagree with the rest: 69, 78, 80, 81, 85, 90, 93, 100, 106, 108, 115, 121, 124, 129, 137, 138, 141, 144, 146, 150
        Accepted, and saved as p.json.

        """,
    }
  })
}

test "fit refuses a printer that needs no correction" with scenarios {
  with_tool(() => {
    write_file("r.csv", csv_of(patches.map(patch => Measured {
      patch,
      printed: Lab.of(patch.sent),
    })))

    scores = """
      Mean error (ΔE) on the left-out patches
                     before   after
      grays            0.00    0.00
      skin             0.00    0.00
      other colors     0.00    0.00
      weighted         0.00    0.00

      """
    expect_refusal(run_command("fit r.csv p.json"), scores, :no_better, [
      "doesn't reduce the error",
    ])
  })
}

test "fit refuses the example with its a* and b* swapped" with scenarios {
  with_tool(() => {
    write_file("r.csv", example().replace("patch,L,a,b", "patch,L,b,a"))
    scores = """
      Mean error (ΔE) on the left-out patches
                     before   after
      grays            4.92    1.42
      skin             9.68    0.89
      other colors    81.26   10.32
      weighted        19.48    2.54
      Measure these patches again, since they disagree with the rest: 135, 136, 143, 144

      """
    expect_refusal(
      run_command("fit r.csv p.json {each("", "--trust-paper")}"),
      scores,
      :mixed_columns,
      ["columns"],
    )
  })
}

test "fit refuses a slip in the paper's reading, which would tint every picture" with scenarios {
  with_tool(() => {
    var measured = Printer.glossy.measure()
    measured[0].printed.a = 9.0
    write_file("r.csv", csv_of(measured))
    scores = """
      Mean error (ΔE) on the left-out patches
                     before   after
      grays            8.61    1.71
      skin             8.09    1.14
      other colors    30.74    3.02
      weighted        11.83    1.62
      Measure these patches again, since they disagree with the rest: 1, 70

      """
    expect_refusal(run_command("fit r.csv p.json"), scores, :named_paper)

    // No distance is too far to be vouched for.
    expect run_command("fit r.csv p.json --trust-paper") == accepted_with(scores)
  })
}

fn example_with_named_paper() -> Text { example().replace("\n1,95.0,0.9,-3.7", "\n1,95.0,0.9,0.0") }

const named_paper_scores = """
  Mean error (ΔE) on the left-out patches
                 before   after
  grays            5.66    2.03
  skin             6.61    1.24
  other colors    15.55    3.37
  weighted         7.72    1.83
  Measure these patches again, since they disagree with the rest: 1

  """

test "fit refuses the example with the paper's b* typed as 0" with scenarios {
  with_tool(() => {
    write_file("r.csv", example_with_named_paper())
    expect_refusal(run_command("fit r.csv p.json"), named_paper_scores, :named_paper, [
      "measure it again", "--trust-paper",
    ])
  })
}

test "--trust-paper accepts that sheet, and still names the paper" with scenarios {
  with_tool(() => {
    write_file("r.csv", example_with_named_paper())
    expect run_command("fit r.csv p.json --trust-paper") == accepted_with(named_paper_scores)
    expect read_file("p.json") is not none
  })
}

test "fit refuses a printer that clips strong colors, whose skin it would turn green"
    with scenarios {
  with_tool(() => {
    write_file("r.csv", clips_hard)
    scores = """
      Mean error (ΔE) on the left-out patches
                     before   after
      grays            4.27    1.29
      skin             5.19    3.90
      other colors    15.39   21.03
      weighted         6.51    5.78
      Measure these patches again, since they disagree with the rest: 68, 69, 73, 77, 78, 80, 81, 84, 85, 87, 88, 90, 91, 93, 99, 100, 102, 103, 104, 105, 106, 108, 114, 115, 118, 119, 120, 121, 124, 125, 127, 129, 130, 135, 136, 137, 138, 139, 141, 143, 144, 145, 146, 147, 148, 149, 150

      """
    expect_refusal(run_command("fit r.csv p.json"), scores, :too_many_named, [
      "too many",
      "check the readings",
      "turn off the driver's color management",
    ])
  })
}

test "fit refuses 21 named patches, whatever is trusted" with scenarios {
  with_tool(() => {
    write_file("r.csv", with_21_named)
    scores = """
      Mean error (ΔE) on the left-out patches
                     before   after
      grays            4.27    0.66
      skin             5.19    0.63
      other colors     8.09   10.28
      weighted         5.36    2.17
      Measure these patches again, since they disagree with the rest: 69, 78, 80, 81, 85, 90, 93, 95, 100, 106, 108, 115, 121, 124, 129, 137, 138, 141, 144, 146, 150

      """
    expect_refusal(
      run_command("fit r.csv p.json --trust-paper --trust-grays"),
      scores,
      :too_many_named,
      ["too many"],
    )
  })
}

test "fit refuses a printer that prints grays with black alone, since it would tint them"
    with scenarios {
  with_tool(() => {
    write_file("r.csv", black_only_grays)
    scores = """
      Mean error (ΔE) on the left-out patches
                     before   after
      grays            5.10    1.47
      skin             8.87    1.20
      other colors    30.34   10.73
      weighted        11.07    2.79
      Measure these patches again, since they disagree with the rest: 96, 98, 102, 105, 106, 108, 111, 120, 121, 122, 124, 125, 126, 143, 144, 146, 147, 149, 150

      """
    expect_refusal(
      run_command("fit r.csv p.json {each("", "--trust-paper")}"),
      scores,
      :neutral_grays,
      ["turn off black-only grays in the driver", "print the chart again", "--trust-grays"],
    )
  })
}

const balanced_scores = """
  Mean error (ΔE) on the left-out patches
                 before   after
  grays            4.44    0.53
  skin             6.02    0.36
  other colors     5.52    1.18
  weighted         5.44    0.54

  """

test "neutral grays are accepted only if they're trusted, or one has a tint" with scenarios {
  with_tool(() => {
    write_file("r.csv", balanced)
    expect_refusal(run_command("fit r.csv p.json"), balanced_scores, :neutral_grays, [
      "--trust-grays",
    ])

    accepted = accepted_with(balanced_scores)
    expect run_command("fit r.csv p.json --trust-grays") == accepted

    write_file("r.csv", balanced.replace("\n10,58.8,1.0,", "\n10,58.8,1.1,"))
    expect run_command("fit r.csv p.json") == accepted
  })
}

test "a refused correction leaves the old profile alone" with scenarios {
  (measured, refusal) = each(
    (perfect_sheet(), Refusal.no_better),
    (patches.map(patch => Measured { patch, printed: Lab.of(white) }), Refusal.no_fit),
  )

  with_tool(() => {
    write_file("readings.csv", csv_of(measured))
    write_file("batch.json", profile_of(:glossy).encode())
    result = run_command("fit readings.csv batch.json {each("", "--trust-paper")}")
    expect result.exit_code == 1 and result.stderr == refusal_line(refusal)
    expect read_file("batch.json") == profile_of(:glossy).encode()
  })
}

test "fit reads a spreadsheet's file, and won't save over it if the names are swapped"
    with scenarios {
  with_tool(() => {
    rows = example().lines()[1..].reversed().map(row => "x, {row.replace(",", " , ")}\r\n")
    write_file("r.csv", "\u{feff}note,patch,L,a,b\r\n" + rows.join(""))
    expect run_command("fit r.csv p.json") == CommandResult {
      stdout: """
        Mean error (ΔE) on the left-out patches
                       before   after
        grays            5.00    1.72
        skin             4.98    1.02
        other colors    15.52    3.17
        weighted         6.65    1.58
        Accepted, and saved as p.json.

        """,
    }

    before = files_on_disk()
    expect run_command("fit p.json r.csv")
      == stopped_with("r.csv isn't a profile, so it won't be replaced")
    expect files_on_disk() == before
  })
}

test "fit stops at a missing patch, and writes nothing" with scenarios {
  with_tool(() => {
    write_file("r.csv", example().replace("\n77,56.5,53.5,47.4", ""))
    expect run_command("fit r.csv p.json") == stopped_with("r.csv: patch 77 is missing")
    expect files_on_disk().size == 1
  })
}

test "fit stops at bad readings, and never saves over them" with scenarios {
  with_tool(() => {
    expect run_command("fit r.csv p.json") == stopped_with("\"r.csv\": no such file or folder")
    write_file("r.csv", csv_of(Printer.glossy.measure()[..149]))
    expect run_command("fit r.csv p.json") == stopped_with("r.csv: patch 150 is missing")
    write_file("r.csv", csv_of(Printer.glossy.measure()))
    expect run_command("fit r.csv ./r.csv")
      == stopped_with("./r.csv isn't a profile, so it won't be replaced")
    expect read_file("r.csv") == csv_of(Printer.glossy.measure())
  })
}

test "fit stops at a profile that isn't an ordinary file, and writes nothing" with scenarios {
  with_tool(() => {
    write_file("in/r.csv", example())
    write_file("/dev/printer", profile_of(:glossy).encode())
    make_link("/dev/printer", "in", "link.json")
    before = files_on_disk()
    result = run_command("fit in/r.csv {each("in", "/dev/printer", "/dev/null", "in/link.json")}")
    expect result.exit_code == 2 and result.stdout == "" and result.stderr.contains(": it's a ")
    expect files_on_disk() == before
  })
}

test "a crash or a failing disk leaves the old profile or the new one" with scenarios {
  with_shop(() => {
    write_file("readings.csv", csv_of(Printer.greenish.measure()))
    scenarios.check_all_or_nothing("fit readings.csv batch.json")
  })
}

test "apply sees a whole profile while fit replaces it" with scenarios {
  with_shop(() => {
    write_file("readings.csv", csv_of(Printer.greenish.measure()))
    scenarios.check_concurrent(
      "fit readings.csv batch.json",
      "apply batch.json in/asha.bmp -o print",
    )
  })
}
