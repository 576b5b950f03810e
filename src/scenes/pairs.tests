// A picture to print always has its own marked copy, in either way of saving.
import file_details
import unix { FileControl, FileInfo }
import server/scenarios { read_file_bytes, run_command, write_file }
import /src/color { Rgb }
import /src/main { run_with_pause, stopped_with }
import ./shop { either_mode, either_way, row_of, with_picture }

// Runs with different options give this face different results, both to print and marked.
const dark_face: [Rgb] = [[41, 36, 32]]

const lifting = "--shadows-to 96"

data Pair { to_print: List<u8>?, marked: List<u8>? }

fn pair_on_disk() -> Pair {
  Pair { to_print: read_file_bytes("out/face.bmp"), marked: read_file_bytes("out/marked/face.bmp") }
}

fn lifted_pair() -> Pair {
  Pair { to_print: row_of([[42, 49, 35]]), marked: row_of([[0, 255, 0]]) }
}

fn unlifted_pair() -> Pair {
  Pair { to_print: row_of([[26, 30, 17]]), marked: row_of(dark_face) }
}

fn expect_own_marks() {
  pair = pair_on_disk()
  expect pair.to_print is none or pair == lifted_pair() or pair == unlifted_pair()
}

fn remove_unsynced(folder: Path, name: Str) {
  scenarios.main_host().edit_disk((edit disk) => {
    with Disk, FileControl = edit disk {
      :ok(opened) = Disk.open(:path(folder), :manage, :default) else panic("it holds a result")
      expect FileControl.remove_in(opened, name) is :done
    }
  })
}

test "a run that's killed leaves no lifted face without its green" with scenarios {
  with_picture("in/face.bmp", dark_face, () => {
    expect run_command("apply p.json in/face.bmp -o out {lifting}").exit_code == 0
    expect pair_on_disk() == lifted_pair()

    redo = "apply p.json in/face.bmp -o out --replace"
    _ = run_with_pause(redo, max_operations: 100, () => scenarios.kill())
    expect_own_marks()

    expect run_command(redo).exit_code == 0 and pair_on_disk() == unlifted_pair()
  })
}

test "whatever cuts runs short, a picture to print has its own marks, and a rerun finishes it"
    with scenarios {
  with_picture("in/face.bmp", dark_face, () => {
    command = "apply p.json {either_way("in/face.bmp")} -o out"
    if each(false, true) { expect run_command("{command} {lifting}").exit_code == 0 }

    // The second run may build on what the first left unsynced.
    option = either_mode()
    simulate(() => {
      _ = run_command("{command} {option}")
      expect_own_marks()
      _ = run_command("{command} {lifting} --replace")
    })

    expect_own_marks()
    scenarios.power_loss()
    expect_own_marks()
    expect run_command("{command} --replace").exit_code == 0 and pair_on_disk() == unlifted_pair()
  })
}

test "no power cut brings back an earlier picture to print beside new marks" with scenarios {
  with_picture("in/face.bmp", dark_face, () => {
    command = "apply p.json {either_way("in/face.bmp")} -o out"
    expect run_command("{command} {lifting}").exit_code == 0

    // A killed run may have removed it without a sync, and the owner may have removed both.
    (removed, option) = each((0, "--replace"), (1, "--replace"), (2, ""))
    change = each(0..=24)
    if removed >= 1 { remove_unsynced("out", "face.bmp") }
    if removed == 2 { remove_unsynced("out/marked", "face.bmp") }
    scenarios.main_host().edit_disk((edit disk) => { disk.power_loss_after = change })

    exit_code = run_command("{command} {option}").exit_code
    if change == 24 { expect exit_code == 0 }  // So none was left out.
    seed = each(0..6)
    scenarios.main_host().edit_disk((edit disk) => disk.restart(seed))
    expect_own_marks()
  })
}

test "however two runs overlap, a picture to print has its own marks" with scenarios {
  with_picture("in/face.bmp", dark_face, () => {
    first = "apply p.json {either_way("in/face.bmp")} -o out {lifting} {either_mode()}"
    second = "apply p.json {either_way("in/face.bmp")} -o out --replace"
    (_, result) = run_with_pause(first, max_operations: 100, max_pause: 1s, () => {
      expect_own_marks()
      run_command(second)
    })

    expect result is none or result?.exit_code == 0
    expect pair_on_disk() == lifted_pair() or pair_on_disk() == unlifted_pair()
  })
}

test "without --replace, no marked copy is left beside a file that took the name meanwhile"
    with scenarios {
  with_picture("in/face.bmp", dark_face, () => {
    command = "apply p.json {either_way("in/face.bmp")} -o out"
    (_, was_taken) = run_with_pause(command, max_operations: 100, () => {
      // This is before anything is saved, but may be after the names were checked.
      is_early = scenarios.main_host().edit_disk(disk => not disk.is_folder("out/marked"))
      if is_early { write_file("out/face.bmp", "an hour's work") }
      is_early
    })

    if was_taken != true { return }
    expect pair_on_disk() == Pair { to_print: "an hour's work".bytes, marked: none }
  })
}

test "a missing or unusable picture keeps its earlier results" with scenarios {
  with_picture("in/face.bmp", dark_face, () => {
    expect run_command("apply p.json in/face.bmp -o out {lifting}").exit_code == 0
    write_file("in/face.bmp", row_of(dark_face)[..55])

    picture = if each(false, true) { "gone/face.bmp" } else { either_way("in/face.bmp") }
    expect run_command("apply p.json {picture} -o out --replace").exit_code == 2
    expect pair_on_disk() == lifted_pair()
  })
}

test "if either result is read-only, both are kept" with scenarios {
  with_picture("in/face.bmp", dark_face, () => {
    command = "apply p.json {either_way("in/face.bmp")} -o out"
    expect run_command("{command} {lifting}").exit_code == 0
    path: Path = each("out/face.bmp", "out/marked/face.bmp")
    scenarios.main_host().edit_disk((edit disk) => {
      with Fs, Disk, FileInfo, FileControl = edit disk { file_details.chmod(path, 0o444) }
    })

    expect run_command("{command} --replace").exit_code == 2 and pair_on_disk() == lifted_pair()
  })
}

test "a disk that can't sync its folders still takes results" with scenarios {
  with_picture("in/face.bmp", dark_face, () => {
    scenarios.main_host().edit_disk((edit disk) => { disk.can_sync_folders = false })
    command = "apply p.json {either_way("in/face.bmp")} -o out"
    expect run_command("{command} {lifting}").exit_code == 0 and pair_on_disk() == lifted_pair()
    expect run_command("{command} --replace").exit_code == 0 and pair_on_disk() == unlifted_pair()
  })
}

test "on a disk where runs can't take turns, a picture fails and keeps its results" with scenarios {
  with_picture("in/face.bmp", dark_face, () => {
    command = "apply p.json {either_way("in/face.bmp")} -o out"
    expect run_command("{command} {lifting}").exit_code == 0
    scenarios.main_host().edit_disk((edit disk) => { disk.has_flock = false })
    expect run_command("{command} --replace")
      == stopped_with("\"out/marked/\": the disk or system doesn't support that")
    expect pair_on_disk() == lifted_pair()
  })
}
