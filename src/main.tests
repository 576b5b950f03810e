// These tests run the real main on a simulated machine.
import sim
import unix { FileControl }
import server/scenarios { CommandResult, read_file, read_file_bytes, run_command, write_file }
import ./bmp
import ./color { Rgb, white }
import ./picture
import ./recipe { unreachable_color }
import ./samples { example_correction }
import ./scenes/shop {
  crop, either_mode, either_way, portrait, portrait_line, profile_of, row_of, with_shop,
  write_profile,
}

pub fn with_tool(scene: fn()) { scenarios.run(main, autostart: false, scene) }

pub fn stopped_with(message: Str) -> CommandResult {
  CommandResult { exit_code: 2, stderr: "printfix: {message}\n" }
}

pub fn files_on_disk() -> Map<Text, List<u8>> {
  scenarios.main_host().edit_disk(disk => copy disk.files)
}

pub fn make_link(target: Path, folder: Path, name: Str) {
  write_file("{folder.display()}/notes.txt", "makes the folder")
  scenarios.main_host().edit_disk((edit disk) => {
    with Disk, FileControl = edit disk {
      :ok(opened) = Disk.open(:path(folder), :manage, :default) else panic("it was just made")
      expect FileControl.symlink_in(target, opened, name) is :done
    }
  })
}

// Tries pausing the command before each of its file operations in turn, while `meanwhile` runs, for
// at most `max_pause`. Returns both results. The second is none if the command ended first.
pub fn run_with_pause<T>(
  command: Str,
  max_operations: Int,
  max_pause: Duration = 1m,
  meanwhile: concurrent fn() -> T,
) -> (CommandResult, T?) {
  operation = each(1..=max_operations)
  (result, outcome) =
    sim.pause_at_file_operation(operation, max_pause, () => run_command(command), _ => meanwhile())

  if operation == max_operations { expect outcome is none }  // So none was left out.
  (result, outcome)
}

// Has someone else save a file, before each of the command's file operations in turn. Returns none
// if the command got to that name first.
pub fn run_while_taking(name: Str, command: Str, max_operations: Int) -> CommandResult? {
  (result, was_taken) = run_with_pause(command, max_operations, () => {
    is_free = read_file_bytes(name) is none
    if is_free { write_file(name, "an hour's work") }
    is_free
  })

  if was_taken == true { result } else { none }
}

test "apply writes each picture corrected, and a marked copy" with scenarios {
  with_shop(() => {
    expect run_command("apply batch.json in/asha.bmp in/ravi.bmp --out print")
      == CommandResult { stdout: "asha.bmp: {portrait_line}ravi.bmp: {portrait_line}" }

    correction = profile_of(:glossy).correction
    [_, face, shirt] = portrait
    for name in ["asha.bmp", "ravi.bmp"] {
      expect read_file_bytes("print/{name}")
        == row_of([white, correction.apply(face), correction.apply(shirt)])
      expect read_file_bytes("print/marked/{name}") == row_of([white, face, unreachable_color])
      expect read_file_bytes("in/{name}") == row_of(portrait)
    }
  })
}

test "either way of saving changes two files, and nothing else on the disk" with scenarios {
  correction = profile_of(:glossy).correction
  with_shop(() => {
    name = each("asha.bmp", "ASHA", ".asha.bmp", "आशा.bmp", "marked.bmp", "a\\b.bmp")
    write_file("in/{name}", row_of(portrait))
    original = either_way("in/{name}")
    for folder in ["print", "print/marked"] {
      write_file("{folder}/ravi.bmp", "another customer's")
    }

    (earlier, option) = each((0, ""), (0, "--replace"), (1, "--replace"), (2, "--replace"))
    for folder in ["print/marked", "print"][..earlier] {
      write_file("{folder}/{name}", "an earlier result")
    }

    [_, face, shirt] = portrait
    var wanted = files_on_disk()
    wanted["print/{name}"] = row_of([white, correction.apply(face), correction.apply(shirt)])
    wanted["print/marked/{name}"] = row_of([white, face, unreachable_color])

    expect run_command("apply batch.json '{original}' -o print {option}")
      == CommandResult { stdout: "{name}: {portrait_line}" }
    expect files_on_disk() == wanted
  })
}

test "apply reports a bad picture, and goes on to the rest" with scenarios {
  with_shop(() => {
    write_file("in/a.jpg", "JFIF")
    expect run_command("apply batch.json in/a.jpg in/b.bmp in/ravi.bmp -o print") == CommandResult {
      exit_code: 2,
      stdout: "ravi.bmp: {portrait_line}",
      stderr: "printfix: in/a.jpg: it isn't a BMP file\n"
        + "printfix: \"in/b.bmp\": no such file or folder\n",
    }

    expect read_file_bytes("print/a.jpg") is none
  })
}

test "a stray slash after one picture's name doesn't hold up the rest" with scenarios {
  with_shop(() => {
    expect run_command("apply batch.json in/asha.bmp/ in/ravi.bmp -o print") == CommandResult {
      exit_code: 2,
      stdout: "ravi.bmp: {portrait_line}",
      stderr: "printfix: \"in/asha.bmp/\": it isn't a folder\n",
    }
  })
}

test "apply won't write over an original" with scenarios {
  with_shop(() => {
    out = each("in", "./in/", ".", "more/../in")
    expect run_command("apply batch.json in/asha.bmp -o {out} {either_mode()}")
      == stopped_with("in/asha.bmp is inside {out}, so choose another folder for the results")
    expect read_file_bytes("in/asha.bmp") == row_of(portrait)
  })
}

test "apply won't write over another day's original that has the same name" with scenarios {
  with_shop(() => {
    write_file("yesterday/ravi.bmp", row_of([white, white, [96, 65, 52]]))
    before = files_on_disk()
    (option, hint) = each(("", " (even --replace won't replace it)"), ("--replace", ""))
    expect run_command("apply batch.json in/asha.bmp in/ravi.bmp -o yesterday {option}")
      == stopped_with(
        "yesterday/ravi.bmp isn't an earlier result, so move it or choose another folder{hint}"
      )
    expect files_on_disk() == before
  })
}

test "apply won't write over an original that was put where a result used to be" with scenarios {
  with_shop(() => {
    expect run_command("apply batch.json in/ravi.bmp -o print").exit_code == 0
    write_file(each("print/ravi.bmp", "print/marked/ravi.bmp"), crop(1))
    before = files_on_disk()
    expect run_command("apply batch.json in/ravi.bmp -o print")
      == stopped_with("print/ravi.bmp already exists, so choose another folder or use --replace")
    expect files_on_disk() == before
  })
}

test "if any result's name is taken, apply names that file and writes nothing" with scenarios {
  with_shop(() => {
    names = ["print/asha.bmp", "print/marked/asha.bmp", "print/ravi.bmp", "print/marked/ravi.bmp"]
    var taken = List<Text>()
    for name in names {
      if each(false, true) { taken.push(name) }
    }

    contents = each(crop(1), concat(["an hour's work"]), [])
    for name in taken { write_file(name, contents) }
    ravi = either_way("in/ravi.bmp")

    before = files_on_disk()
    result = run_command("apply batch.json in/asha.bmp {ravi} -o print")
    if taken.first() is some(name) {
      expect result.exit_code == 2 and result.stdout == ""
      expect files_on_disk() == before
      expect result.stderr.starts_with("printfix: {name} ") and result.stderr.contains("--replace")
    } else {
      expect result.exit_code == 0
    }
  })
}

test "apply keeps a file that takes a result's name while it runs" with scenarios {
  with_shop(() => {
    original = either_way("in/asha.bmp")
    name = each("print/asha.bmp", "print/marked/asha.bmp")
    result = run_while_taking(name, "apply batch.json {original} -o print", max_operations: 100)
      else return
    expect read_file(name) == "an hour's work" and result.exit_code == 2
  })
}

test "wherever its results go, apply changes no file that it didn't write" with scenarios {
  with_shop(() => {
    // The picture may have the name of a portrait, of the readings or of the profile.
    name = each("0001.bmp", "readings.csv", "batch.json")
    write_file("readings.csv", "an hour's work")
    for day, folder in ["monday", "tuesday"] { write_file("{folder}/{name}", crop(day)) }

    mine = files_on_disk()
    for option in [either_mode(), "--replace"] {
      out = each(".", "monday", "tuesday", "print")
      result = run_command("apply batch.json monday/{name} -o {out} {option}")
      expect mine.all((path, bytes) => read_file_bytes(path) == bytes)
      expect result.exit_code == if out == "print" { 0 } else { 2 }
    }
  })
}

test "apply won't let one customer's picture replace another's" with scenarios {
  with_shop(() => {
    expect run_command("apply batch.json in/asha.bmp more/Asha.bmp -o print {either_mode()}")
      == stopped_with("two of the pictures are named Asha.bmp")
    expect read_file_bytes("print/asha.bmp") is none
  })
}

test "no link lets a marked copy land on an original, or on a picture to print" with scenarios {
  with_shop(() => {
    (target, picture): (Path, Str) = each(
      ("../in", "print/marked/asha.bmp"),
      ("../in", "in/asha.bmp"),
      ("../more", "in/asha.bmp ."),
      (".", "in/asha.bmp"),
      ("../print", "in/asha.bmp"),
    )

    make_link(target, "print", "marked")
    before = files_on_disk()
    expect run_command("apply batch.json {picture} -o print {either_mode()}")
      == stopped_with("print/marked has to be a folder of its own, and not a link")
    expect files_on_disk() == before
  })
}

test "a link at a result's name is never followed" with scenarios {
  with_shop(() => {
    write_file("print/marked/ravi.bmp", "a marked copy")
    write_file("print/ravi.bmp", "a picture to print")
    (target, folder): (Path, Path) = each(
      ("../ravi.bmp", "print/marked"),
      ("../asha.bmp", "print/marked"),
      ("../../in/ravi.bmp", "print/marked"),
      ("marked/ravi.bmp", "print"),
      ("marked/asha.bmp", "print"),
      ("../in/ravi.bmp", "print"),
    )

    make_link(target, folder, "asha.bmp")
    before = files_on_disk()
    result = run_command("apply batch.json in/asha.bmp -o print {either_mode()}")
    expect result.exit_code == 2 and result.stdout == ""
    expect before.all((path, bytes) => read_file_bytes(path) == bytes)
  })
}

test "whatever is wrong with one picture, only that one fails" with scenarios {
  with_shop(() => {
    write_file("in/cut.bmp", row_of(portrait)[..60])
    write_file("locked/mira.bmp", row_of(portrait))
    make_link("loop.bmp", "in", "loop.bmp")
    scenarios.main_host().edit_disk((edit disk) => { disk.denied = ["locked/mira.bmp"] })

    bad = each(
      "in/cut.bmp",
      "in/missing.bmp",
      "missing/mira.bmp",
      "more",
      "more/",
      "more/.",
      "in/loop.bmp",
      "in/loop.bmp/mira.bmp",
      "in/cut.bmp/mira.bmp",
      "locked/mira.bmp",
      "in/{"a".repeat(300)}",
      "missing/../in/cut.bmp",
    )

    var pictures: List<Text> = ["in/asha.bmp", "in/ravi.bmp"]
    pictures.insert(each(0..=2), bad)
    before = files_on_disk()
    result = run_command("apply batch.json {pictures.join(" ")} -o print {either_mode()}")
    expect result.exit_code == 2 and result.stderr.lines().size == 1 and result.stderr.contains(bad)
    expect result.stdout == "asha.bmp: {portrait_line}ravi.bmp: {portrait_line}"
    expect files_on_disk().size == before.size + 4
  })
}

test "a picture that fails alone doesn't hold up the rest, even if its results' names are taken"
    with scenarios {
  with_shop(() => {
    write_file("cut/mira.bmp", row_of(portrait)[..60])
    write_file("jpeg/mira.bmp", "JFIF")
    write_file("locked/mira.bmp", row_of(portrait))
    scenarios.main_host().edit_disk((edit disk) => { disk.denied = ["locked/mira.bmp"] })
    for folder in ["print", "print/marked"] { write_file("{folder}/mira.bmp", "an earlier result") }

    bad = "{each("cut", "jpeg", "locked", "missing")}/mira.bmp"
    before = files_on_disk()
    result = run_command("apply batch.json {bad} in/asha.bmp -o print {either_mode()}")
    expect result.exit_code == 2 and result.stderr.lines().size == 1 and result.stderr.contains(bad)
    expect result.stdout == "asha.bmp: {portrait_line}"
    after = files_on_disk()
    expect before.all((path, bytes) => after.get(path) == bytes)
  })
}

test "paths that lead to no picture don't count as having the same name" with scenarios {
  with_shop(() => {
    bad = each("in/ more/", "in/. more/.", "in/ravi.bmp/ more/Asha.bmp/", "missing/asha.bmp in/")
    result = run_command("apply batch.json {bad} in/asha.bmp -o print")
    expect result.exit_code == 2 and result.stderr.lines().size == 2
    expect result.stdout == "asha.bmp: {portrait_line}"
  })
}

test "a picture that couldn't be checked isn't corrected, even if it can be read later"
    with scenarios {
  with_shop(() => {
    // This path leads nowhere until apply makes print/marked, and then into the output folder.
    write_file("print/mira.bmp", row_of(portrait))
    before = files_on_disk()
    expect run_command(
      "apply batch.json print/marked/../mira.bmp -o print {either_mode()}"
    ).exit_code == 2
    expect files_on_disk() == before
  })
}

test "apply won't write over an original on a disk that ignores case" with scenarios {
  with_shop(() => {
    scenarios.main_host().edit_disk((edit disk) => { disk.ignores_case = true })
    expect run_command("apply batch.json in/asha.bmp -o IN {either_mode()}")
      == stopped_with("in/asha.bmp is inside IN, so choose another folder for the results")
    expect read_file_bytes("in/asha.bmp") == row_of(portrait)
  })
}

test "apply needs a real profile" with scenarios {
  with_shop(() => {
    result = run_command("apply in/ravi.bmp in/asha.bmp -o print")
    expect result.exit_code == 2
    expect result.stderr.starts_with("printfix: in/ravi.bmp isn't a usable profile: ")
    expect read_file_bytes("print/asha.bmp") is none
  })
}

test "a danger stops the whole run, but an unusable picture only fails by itself" with scenarios {
  with_tool(() => {
    colors: [Rgb] = [
      [3, 3, 3],
      [0, 0, 127],
      [58, 49, 42],
      [124, 90, 70],
      [96, 65, 52],
      [100, 100, 100],
    ]
    face = bmp.encode(3, 2, 300, (x, y) => colors[3 * y + x])
    var deep = copy face
    deep[28] = 32  // These are its bits per pixel.

    write_profile(example_correction())
    for path in ["in/face.bmp", "more/Face.bmp", "old/face.bmp"] { write_file(path, face) }
    write_file("in/cut.bmp", face[..face.size - 1])
    write_file("in/deep.bmp", deep)
    write_file("out/cut.bmp", "an earlier result")
    write_file("out/marked/cut.bmp", "its marked copy")

    var wanted = files_on_disk()
    expect run_command("apply p.json in/face.bmp more/Face.bmp -o out")
      == stopped_with("two of the pictures are named Face.bmp")
    expect run_command("apply p.json in/face.bmp -o in --replace")
      == stopped_with("in/face.bmp is inside in, so choose another folder for the results")
    expect run_command("apply p.json in/face.bmp -o old --replace")
      == stopped_with("old/face.bmp isn't an earlier result, so move it or choose another folder")
    expect files_on_disk() == wanted

    result = run_command("apply p.json in/cut.bmp in/deep.bmp in/face.bmp -o out")
    expect result.exit_code == 2 and result.stderr.contains("24-bit")
    expect result.stdout == "face.bmp: corrected, with 2 of 6 pixels out of reach\n"

    corrected = picture.correct(Recipe { correction: example_correction() }, face)
    wanted["out/face.bmp"] = corrected.to_print
    wanted["out/marked/face.bmp"] = corrected.marked
    expect files_on_disk() == wanted
  })
}
