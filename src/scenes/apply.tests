// `apply` writes each picture's two results, and a bad picture fails by itself.
import server/scenarios { CommandResult, read_file_bytes, run_command, write_file }
import /src/bmp
import /src/color { Rgb, white }
import /src/main { files_on_disk, make_link, stopped_with, with_tool }
import /src/picture
import /src/recipe { Recipe, unreachable_color }
import /src/samples { example_correction }
import ./shop {
  either_mode, either_way, portrait, portrait_line, profile_of, row_of, with_shop, write_profile,
}

test "apply writes each picture corrected, and a marked copy" with scenarios {
  with_shop(() => {
    expect run_command("apply batch.json in/asha.bmp in/ravi.bmp --out print")
      == CommandResult { stdout: "asha.bmp: {portrait_line}ravi.bmp: {portrait_line}" }

    correction = profile_of(:glossy).correction
    [_, face, shirt] = portrait
    for name in ["asha.bmp", "ravi.bmp"] {
      expect read_file_bytes("print/{name}")
        == row_of([white, correction.apply(face), correction.apply(shirt)])
      expect read_file_bytes("print/marked/{name}") == row_of([white, face, unreachable_color])
      expect read_file_bytes("in/{name}") == row_of(portrait)
    }
  })
}

test "either way of saving changes two files, and nothing else on the disk" with scenarios {
  correction = profile_of(:glossy).correction
  with_shop(() => {
    name = each("asha.bmp", "ASHA", ".asha.bmp", "आशा.bmp", "marked.bmp", "a\\b.bmp")
    write_file("in/{name}", row_of(portrait))
    original = either_way("in/{name}")
    for folder in ["print", "print/marked"] {
      write_file("{folder}/ravi.bmp", "another customer's")
    }

    (earlier, option) = each((0, ""), (0, "--replace"), (1, "--replace"), (2, "--replace"))
    for folder in ["print/marked", "print"][..earlier] {
      write_file("{folder}/{name}", "an earlier result")
    }

    [_, face, shirt] = portrait
    var wanted = files_on_disk()
    wanted["print/{name}"] = row_of([white, correction.apply(face), correction.apply(shirt)])
    wanted["print/marked/{name}"] = row_of([white, face, unreachable_color])

    expect run_command("apply batch.json '{original}' -o print {option}")
      == CommandResult { stdout: "{name}: {portrait_line}" }
    expect files_on_disk() == wanted
  })
}

test "apply needs a real profile" with scenarios {
  with_shop(() => {
    result = run_command("apply in/ravi.bmp in/asha.bmp -o print")
    expect result.exit_code == 2
    expect result.stderr.starts_with("printfix: in/ravi.bmp isn't a usable profile: ")
    expect read_file_bytes("print/asha.bmp") is none
  })
}

test "apply reports a bad picture, and goes on to the rest" with scenarios {
  with_shop(() => {
    write_file("in/a.jpg", "JFIF")
    expect run_command("apply batch.json in/a.jpg in/b.bmp in/ravi.bmp -o print") == CommandResult {
      exit_code: 2,
      stdout: "ravi.bmp: {portrait_line}",
      stderr: "printfix: in/a.jpg: it isn't a BMP file\n"
        + "printfix: \"in/b.bmp\": no such file or folder\n",
    }

    expect read_file_bytes("print/a.jpg") is none
  })
}

test "a stray slash after one picture's name doesn't hold up the rest" with scenarios {
  with_shop(() => {
    expect run_command("apply batch.json in/asha.bmp/ in/ravi.bmp -o print") == CommandResult {
      exit_code: 2,
      stdout: "ravi.bmp: {portrait_line}",
      stderr: "printfix: \"in/asha.bmp/\": it isn't a folder\n",
    }
  })
}

test "whatever is wrong with one picture, only that one fails" with scenarios {
  with_shop(() => {
    write_file("in/cut.bmp", row_of(portrait)[..60])
    write_file("locked/mira.bmp", row_of(portrait))
    make_link("loop.bmp", "in", "loop.bmp")
    scenarios.main_host().edit_disk((edit disk) => { disk.denied = ["locked/mira.bmp"] })

    bad = each(
      "in/cut.bmp",
      "in/missing.bmp",
      "missing/mira.bmp",
      "more",
      "more/",
      "more/.",
      "in/loop.bmp",
      "in/loop.bmp/mira.bmp",
      "in/cut.bmp/mira.bmp",
      "locked/mira.bmp",
      "in/{"a".repeat(300)}",
      "missing/../in/cut.bmp",
    )

    var pictures: List<Text> = ["in/asha.bmp", "in/ravi.bmp"]
    pictures.insert(each(0..=2), bad)
    before = files_on_disk()
    result = run_command("apply batch.json {pictures.join(" ")} -o print {either_mode()}")
    expect result.exit_code == 2 and result.stderr.lines().size == 1 and result.stderr.contains(bad)
    expect result.stdout == "asha.bmp: {portrait_line}ravi.bmp: {portrait_line}"
    expect files_on_disk().size == before.size + 4
  })
}

test "a picture that fails alone doesn't hold up the rest, even if its results' names are taken"
    with scenarios {
  with_shop(() => {
    write_file("cut/mira.bmp", row_of(portrait)[..60])
    write_file("jpeg/mira.bmp", "JFIF")
    write_file("locked/mira.bmp", row_of(portrait))
    scenarios.main_host().edit_disk((edit disk) => { disk.denied = ["locked/mira.bmp"] })
    for folder in ["print", "print/marked"] { write_file("{folder}/mira.bmp", "an earlier result") }

    bad = "{each("cut", "jpeg", "locked", "missing")}/mira.bmp"
    before = files_on_disk()
    result = run_command("apply batch.json {bad} in/asha.bmp -o print {either_mode()}")
    expect result.exit_code == 2 and result.stderr.lines().size == 1 and result.stderr.contains(bad)
    expect result.stdout == "asha.bmp: {portrait_line}"
    after = files_on_disk()
    expect before.all((path, bytes) => after.get(path) == bytes)
  })
}

test "paths that lead to no picture don't count as having the same name" with scenarios {
  with_shop(() => {
    bad = each("in/ more/", "in/. more/.", "in/ravi.bmp/ more/Asha.bmp/", "missing/asha.bmp in/")
    result = run_command("apply batch.json {bad} in/asha.bmp -o print")
    expect result.exit_code == 2 and result.stderr.lines().size == 2
    expect result.stdout == "asha.bmp: {portrait_line}"
  })
}

test "a danger stops the whole run, but an unusable picture only fails by itself" with scenarios {
  with_tool(() => {
    colors: [Rgb] = [
      [3, 3, 3],
      [0, 0, 127],
      [58, 49, 42],
      [124, 90, 70],
      [96, 65, 52],
      [100, 100, 100],
    ]
    face = bmp.encode(3, 2, 300, (x, y) => colors[3 * y + x])
    var deep = copy face
    deep[28] = 32  // These are its bits per pixel.

    write_profile(example_correction())
    for path in ["in/face.bmp", "more/Face.bmp", "old/face.bmp"] { write_file(path, face) }
    write_file("in/cut.bmp", face[..face.size - 1])
    write_file("in/deep.bmp", deep)
    write_file("out/cut.bmp", "an earlier result")
    write_file("out/marked/cut.bmp", "its marked copy")

    var wanted = files_on_disk()
    expect run_command("apply p.json in/face.bmp more/Face.bmp -o out")
      == stopped_with("two of the pictures are named Face.bmp")
    expect run_command("apply p.json in/face.bmp -o in --replace")
      == stopped_with("in/face.bmp is inside in, so choose another folder for the results")
    expect run_command("apply p.json in/face.bmp -o old --replace")
      == stopped_with("old/face.bmp isn't an earlier result, so move it or choose another folder")
    expect files_on_disk() == wanted

    result = run_command("apply p.json in/cut.bmp in/deep.bmp in/face.bmp -o out")
    expect result.exit_code == 2 and result.stderr.contains("24-bit")
    expect result.stdout == "face.bmp: corrected, with 2 of 6 pixels out of reach\n"

    corrected = picture.correct(Recipe { correction: example_correction() }, face)
    wanted["out/face.bmp"] = corrected.to_print
    wanted["out/marked/face.bmp"] = corrected.marked
    expect files_on_disk() == wanted
  })
}
