// A picture that `apply` calls corrected is saved, whatever fails and whoever else is running.
import tasks
import server/scenarios { CommandResult, read_file_bytes, run_command, write_file }
import /src/main { files_on_disk }
import /src/picture
import /src/recipe { Recipe }
import ./shop { crop, either_mode, portrait, portrait_line, profile_of, row_of, with_shop }

// More pictures than one batch holds, each of its own width. Returns the arguments that name them.
fn write_crops(count: Int) -> Text {
  var names = ""
  for number in 0..count {
    write_file("in/{number}.bmp", crop(number))
    names.add(" in/{number}.bmp")
  }

  names
}

fn crop_line(number: Int) -> Text {
  "{number}.bmp: corrected, with {number + 1} of {3 * number + 3} pixels out of reach\n"
}

test "apply tells of many pictures in order, and they survive a power cut" with scenarios {
  correction = profile_of(:glossy).correction
  with_shop(() => {
    names = write_crops(70)
    write_file("in/20.bmp", crop(20)[..60])
    scenarios.remove_file("in/40.bmp")
    good = List.filled_by(70, number => number).filter(number => number != 20 and number != 40)

    expect run_command("apply batch.json{names} -o print") == CommandResult {
      exit_code: 2,
      stdout: good.map(crop_line).join(""),
      stderr: "printfix: in/20.bmp: the file is cut short\n"
        + "printfix: \"in/40.bmp\": no such file or folder\n",
    }

    scenarios.power_loss()
    for number in good {
      wanted = picture.correct(Recipe { correction }, crop(number))
      expect read_file_bytes("print/{number}.bmp") == wanted.to_print
      expect read_file_bytes("print/marked/{number}.bmp") == wanted.marked
    }
  })
}

test "apply never calls a picture corrected that a crash or a failing disk lost" with scenarios {
  correction = profile_of(:glossy).correction
  with_shop(() => {
    names = write_crops(10)
    before = files_on_disk()
    var result = CommandResult {}
    option = either_mode()
    simulate(() => {
      result = run_command("apply batch.json{names} -o print {option}")
    })

    scenarios.power_loss()
    for number in 0..10 {
      is_told = result.stdout.contains(crop_line(number))
      expect is_told or result.exit_code != 0
      wanted = picture.correct(Recipe { correction }, crop(number))
      for (folder, file) in [("print", wanted.to_print), ("print/marked", wanted.marked)] {
        found = read_file_bytes("{folder}/{number}.bmp")
        expect found == file or (found is none and not is_told)
      }
    }

    // Nothing else has changed, though a crash may leave hidden drafts.
    after = files_on_disk()
    expect before.all((path, bytes) => after.get(path) == bytes)
    for path, _ in after {
      name = path.trim_prefix("print/").trim_prefix("marked/")
      is_result = name.starts_with(".") or before.has("in/{name}")
      expect before.has(path) or (path.starts_with("print/") and is_result)
    }
  })
}

test "a picture whose draft meets one failure is still saved" with scenarios {
  with_shop(() => {
    change = each(0..=20)
    scenarios.main_host().edit_disk((edit disk) => { disk.failing_changes = [change] })
    result = run_command("apply batch.json in/asha.bmp -o print {either_mode()}")

    // Only the making of the folders isn't tried again.
    expect result == CommandResult { stdout: "asha.bmp: {portrait_line}" }
      or result.stderr.starts_with("printfix: \"print/marked\": ")
  })
}

test "of two runs that want the same names at once, only one gets them" with scenarios {
  with_shop(() => {
    write_file("other/asha.bmp", crop(1))
    originals = ["in/asha.bmp", "other/asha.bmp"]
    var codes = List<Int>()
    simulate(only: [], () => {
      codes =
        tasks.map(originals, path => run_command("apply batch.json {path} -o print").exit_code)
    })

    expect codes.sorted() == [0, 2]
    wanted = picture.correct(
      Recipe { correction: profile_of(:glossy).correction },
      if codes[0] == 0 { row_of(portrait) } else { crop(1) },
    )
    expect read_file_bytes("print/asha.bmp") == wanted.to_print
    expect read_file_bytes("print/marked/asha.bmp") == wanted.marked
  })
}

test "two runs may write the same results at once" with scenarios {
  with_shop(() => {
    command = "apply batch.json in/asha.bmp -o print --replace"
    scenarios.check_concurrent(command, command)
  })
}
