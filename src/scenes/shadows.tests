// `apply` with --keep-shadows and --shadows-to.
import server/scenarios { CommandResult, run_command }
import /src/color { Rgb, white }
import /src/main { files_on_disk, stopped_with, with_tool }
import /src/recipe { unreachable_color }
import /src/samples { deep_black, example_correction, weak_black }
import ./shop { either_way, row_of, with_picture, write_profile }

// Black, a dark brown, the first gray that isn't lifted, and two blues that no lift brings in
// reach.
const hair: [Rgb] = [[0, 0, 0], [25, 22, 22], [45, 45, 45], [0, 0, 40], [0, 0, 46], white]

const hair_line = "corrected, with 2 of 6 pixels out of reach, and 3 lifted\n"

test "either option lifts shadows, in either way of saving" with scenarios {
  with_picture("in/hair.bmp", hair, () => {
    original = either_way("in/hair.bmp")

    lifted: [Rgb] = [[23, 23, 23], [35, 32, 32], [45, 45, 45], [3, 3, 43], [0, 0, 46], white]
    green: Rgb = [0, 255, 0]
    var wanted = files_on_disk()
    wanted["a/hair.bmp"] = row_of(lifted.map(color => example_correction().apply(color)))
    wanted["a/marked/hair.bmp"] =
      row_of([green, green, [45, 45, 45], unreachable_color, unreachable_color, white])

    options = each("--keep-shadows", "--shadows-to 46", "--shadows-to=46 --keep-shadows")
    expect run_command("apply p.json {original} -o a {options}")
      == CommandResult { stdout: "Shadows: floor 23, knee 46\nhair.bmp: {hair_line}" }
    expect files_on_disk() == wanted
  })
}

test "with a floor of 0, the options change only what's printed" with scenarios {
  with_picture("in/hair.bmp", hair, () => {
    write_profile(deep_black())
    without = run_command("apply p.json in/hair.bmp -o a")
    before = files_on_disk()
    (option, knee) = each(("--keep-shadows", 0), ("--shadows-to 0", 0), ("--shadows-to 96", 96))
    expect run_command("apply p.json in/hair.bmp -o a --replace {option}") == CommandResult {
      stdout: "Shadows: floor 0, knee {knee}\n{without.stdout.trim_end()}, and 0 lifted\n",
    }

    expect files_on_disk() == before
  })
}

test "a bad knee writes nothing, and is told both limits" with scenarios {
  with_picture("in/hair.bmp", hair, () => {
    before = files_on_disk()
    knee = each("45", "97", "0", "-50", "302", "99999999999999999999", "50.0", "5e1", "high", "''")
    expect run_command(
      "apply p.json in/hair.bmp -o a --shadows-to {knee} {each("", "--keep-shadows")}"
    ) == stopped_with("--shadows-to has to be a whole number from 46 to 96 for this profile")
    expect files_on_disk() == before
  })
}

test "another knee replaces results only if asked, and a stopped run prints no line"
    with scenarios {
  with_picture("in/hair.bmp", hair, () => {
    expect run_command("apply p.json in/hair.bmp -o a --keep-shadows").exit_code == 0
    before = files_on_disk()
    result = run_command(
      "apply p.json in/hair.bmp {each("-o a", "-o in", "in/hair.bmp -o b", "-o p.json")} --shadows-to 96"
    )
    expect result.exit_code == 2 and result.stdout == "" and files_on_disk() == before

    expect run_command(
      "apply p.json in/hair.bmp -o a --keep-shadows --shadows-to 96 --replace"
    ).stdout.starts_with("Shadows: floor 23, knee 96\nhair.bmp: corrected")
    expect files_on_disk() != before
  })
}

test "the floor and the knee are printed even if every picture fails" with scenarios {
  with_tool(() => {
    write_profile(weak_black())
    expect run_command("apply p.json gone.bmp -o a --keep-shadows") == CommandResult {
      ..stopped_with("\"gone.bmp\": no such file or folder"),
      stdout: "Shadows: floor 48, knee 96\n",
    }
  })
}
