// `chart` writes both of its files or neither, and replaces nothing.
import server/scenarios { CommandResult, read_file, read_file_bytes, run_command, write_file }
import /src/bmp
import /src/main {
  files_on_disk, make_link, run_while_taking, run_with_pause, stopped_with, with_tool,
}
import /src/measurements
import /src/sheet

test "chart writes the sheet and the form" with scenarios {
  with_tool(() => {
    expect run_command("chart sheet.bmp readings.csv") == CommandResult {
      stdout: "Print sheet.bmp, and enter each patch's L*a*b* in readings.csv.\n",
    }

    expect read_file("readings.csv") == measurements.blank_form()
    file = read_file_bytes("sheet.bmp") else panic("the sheet wasn't written")
    expect bmp.layout_of(file) == bmp.Layout { start: 54, width: 1200, height: 1800 }
  })
}

test "chart replaces nothing" with scenarios {
  with_tool(() => {
    write_file("mine", "an hour's work")
    expect run_command(each("chart sheet.bmp mine", "chart mine readings.csv"))
      == stopped_with("\"mine\": it already exists")
    expect read_file("mine") == "an hour's work"
    expect read_file_bytes("sheet.bmp") is none and read_file("readings.csv") is none
  })
}

fn needs_two_files() -> CommandResult {
  stopped_with("the sheet and the readings need different files")
}

test "chart says that one name won't do for both files" with scenarios {
  with_tool(() => {
    expect run_command("chart z z") == needs_two_files()
    expect run_command("chart z z/") == stopped_with("\"z/\": it isn't a folder")
    expect files_on_disk().size == 0
  })
}

test "however a file's two names are spelled, chart says that it exists only if it does"
    with scenarios {
  with_tool(() => {
    make_link("..", "mine", "up")
    scenarios.main_host().edit_disk((edit disk) => { disk.ignores_case = true })
    is_there = each(false, true)
    if is_there { write_file("z", "an hour's work") }

    names = ["z", "./z", "Z", "/here/z", "mine/../z", "mine/up/z"]
    (first, second) = (each(names), each(names))
    before = files_on_disk()
    expect run_command("chart {first} {second}")
      == if is_there { stopped_with("\"{first}\": it already exists") } else { needs_two_files() }
    expect files_on_disk() == before
  })
}

test "a chart that failed can be tried again" with scenarios {
  with_tool(() => {
    expect run_command("chart y.bmp nodir/y.csv")
      == stopped_with("\"nodir/y.csv\": no such file or folder")
    expect run_command("chart y.bmp y.csv")
      == CommandResult { stdout: "Print y.bmp, and enter each patch's L*a*b* in y.csv.\n" }
  })
}

test "whichever name is bad, chart leaves the disk as it was" with scenarios {
  with_tool(() => {
    write_file("mine/notes", "an hour's work")
    scenarios.main_host().edit_disk((edit disk) => { disk.denied = ["locked"] })
    bad = each("nodir/y", "mine/notes/y", "y/", "locked", "z", "./z", "mine/../z", "z/y")
    before = files_on_disk()
    expect run_command(each("chart z {bad}", "chart {bad} z")).exit_code == 2
    expect files_on_disk() == before
  })
}

test "wherever the disk fails, chart leaves both files or neither" with scenarios {
  with_tool(() => {
    change = each(0..=12)
    scenarios.main_host().edit_disk((edit disk) => { disk.failing_changes = [change] })
    exit_code = run_command("chart y.bmp y.csv").exit_code
    expect (exit_code, files_on_disk().size) is (0, 2) | (2, 0)
    if change == 12 { expect exit_code == 0 }  // So none was left out.
  })
}

test "a disk that fills up leaves neither of chart's files" with scenarios {
  room = sheet.bmp_file().size + each(-1, 0, 1)
  with_tool(() => {
    scenarios.main_host().edit_disk((edit disk) => { disk.free_bytes = room })
    expect run_command("chart y.bmp y.csv").exit_code == 2
    expect files_on_disk().size == 0
  })
}

test "chart says so if the disk refuses the removal too" with scenarios {
  with_tool(() => {
    change = each(4..=9)
    scenarios.main_host().edit_disk((edit disk) => { disk.failing_changes = [change, 0, 0, 0, 0] })
    result = run_command("chart y.bmp y.csv")
    expect result.exit_code == 2 and result.stderr.contains("may be left behind: \"y.bmp\"")
  })
}

test "chart keeps a file that takes one of its names while it runs, and leaves no other"
    with scenarios {
  with_tool(() => {
    name = each("y.bmp", "y.csv")
    result = run_while_taking(name, "chart y.bmp y.csv", max_operations: 30) else return
    expect result.exit_code == 2 and read_file(name) == "an hour's work"
    expect files_on_disk().size == 1
  })
}

test "a failed chart keeps a file that has taken its sheet's place" with scenarios {
  with_tool(() => {
    (_, were_taken) = run_with_pause("chart y.bmp y.csv", max_operations: 30, () => {
      is_early = read_file("y.csv") is none
      if is_early {
        for name in ["y.bmp", "y.csv"] { write_file(name, "an hour's work") }
      }

      is_early
    })

    expect files_on_disk().size == 2
    if were_taken != true { expect read_file("y.csv") == measurements.blank_form() }
  })
}
