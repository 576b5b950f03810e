// `apply` with --darken.
import server/scenarios { CommandResult, read_file_bytes, run_command, write_file }
import /src/color { Rgb, white }
import /src/main { files_on_disk, stopped_with }
import /src/recipe { unreachable_color }
import /src/samples { example_correction }
import ./shop { either_way, row_of, with_picture }

const face_row: [Rgb] = [
  [124, 90, 70],
  [60, 40, 4],
  [50, 50, 50],
  [100, 100, 100],
  [58, 49, 42],
  [29, 29, 29],
  [24, 24, 24],
  [3, 3, 3],
]

fn face_line(unreachable: Int) -> Text {
  "face.bmp: corrected, with {unreachable} of 8 pixels out of reach"
}

test "--darken corrects the darkened colors, and marks the original, in either way of saving"
    with scenarios {
  with_picture("face.bmp", face_row, () => {
    original = either_way("face.bmp")

    darkened: [Rgb] = [
      [116, 82, 62],
      [52, 32, 0],
      [42; 3],
      [92; 3],
      [50, 41, 34],
      [21; 3],
      [16; 3],
      [0; 3],
    ]
    var marked = copy face_row
    for at in [1, 6, 7] { marked[at] = unreachable_color }

    var wanted = files_on_disk()
    wanted["a/face.bmp"] = row_of(darkened.map(color => example_correction().apply(color)))
    wanted["a/marked/face.bmp"] = row_of(marked)

    expect run_command("apply p.json {original} -o a --darken 8")
      == CommandResult { stdout: "{face_line(3)}\n" }
    expect files_on_disk() == wanted
  })
}

test "the lift goes by the darkened color, with the same floor and knee" with scenarios {
  with_picture("face.bmp", face_row, () => {
    expect run_command("apply p.json face.bmp -o c --darken 8 --keep-shadows")
      == CommandResult { stdout: "Shadows: floor 23, knee 46\n{face_line(1)}, and 4 lifted\n" }

    lifted: [Rgb] = [
      [116, 82, 62],
      [52, 32, 0],
      [44; 3],
      [92; 3],
      [50, 41, 34],
      [33; 3],
      [31; 3],
      [23; 3],
    ]
    expect read_file_bytes("c/face.bmp")
      == row_of(lifted.map(color => example_correction().apply(color)))

    green: Rgb = [0, 255, 0]
    expect read_file_bytes("c/marked/face.bmp") == row_of([
      face_row[0],
      unreachable_color,
      green,
      face_row[3],
      face_row[4],
      green,
      green,
      green,
    ])
  })
}

test "a darkened portrait's white background takes no ink and no mark" with scenarios {
  with_picture("face.bmp", face_row, () => {
    original = row_of([white, [124, 90, 70], [255, 255, 254]])
    write_file("face.bmp", original)
    expect run_command(
      "apply p.json face.bmp -o a --darken 8 {each("", "--keep-shadows")}"
    ).exit_code == 0

    correction = example_correction()
    expect read_file_bytes("a/face.bmp")
      == row_of([white, correction.apply([116, 82, 62]), correction.apply([247, 247, 246])])
    expect read_file_bytes("a/marked/face.bmp") == original
  })
}

test "--darken 0 changes no byte and no line" with scenarios {
  with_picture("face.bmp", face_row, () => {
    command = "apply p.json face.bmp -o a --replace {each("", "--keep-shadows")}"
    without = run_command(command)
    before = files_on_disk()
    expect run_command("{command} --darken 0") == without and files_on_disk() == before
  })
}

test "of two darkenings, only the last counts" with scenarios {
  with_picture("face.bmp", face_row, () => {
    expect run_command("apply p.json face.bmp -o b --darken {each(1, 11)} --darken 10")
      == CommandResult { stdout: "{face_line(4)}\n" }
  })
}

test "a bad darkening writes nothing, and is told both limits" with scenarios {
  with_picture("face.bmp", face_row, () => {
    before = files_on_disk()
    levels = each("11", "2.5", "-1", "264", "99999999999999999999", "some", "''", "5 --darken 11")
    expect run_command("apply p.json face.bmp -o a --darken {levels} {each("", "--keep-shadows")}")
      == stopped_with("--darken has to be a whole number from 0 to 10")
    expect files_on_disk() == before
  })
}

test "another darkening replaces results only if asked" with scenarios {
  with_picture("face.bmp", face_row, () => {
    expect run_command("apply p.json face.bmp -o a --darken 0")
      == CommandResult { stdout: "{face_line(2)}\n" }

    before = files_on_disk()
    expect run_command("apply p.json face.bmp -o a --darken 8")
      == stopped_with("a/face.bmp already exists, so choose another folder or use --replace")
    expect files_on_disk() == before

    expect run_command("apply p.json face.bmp -o a --darken 8 --replace")
      == CommandResult { stdout: "{face_line(3)}\n" }
    expect files_on_disk() != before
  })
}

test "a missing picture doesn't stop the rest from being darkened" with scenarios {
  with_picture("face.bmp", face_row, () => {
    expect run_command("apply p.json gone.bmp face.bmp -o d --shadows-to 96 --darken 10")
      == CommandResult {
        ..stopped_with("\"gone.bmp\": no such file or folder"),
        stdout: "Shadows: floor 23, knee 96\n{face_line(1)}, and 7 lifted\n",
      }
  })
}
