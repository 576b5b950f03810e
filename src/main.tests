// These tests run the real main on a simulated machine.
import server/scenarios { CommandResult, read_file, read_file_bytes, run_command, write_file }
import ./bmp

fn with_tool(scene: fn()) { scenarios.run(main, autostart: false, scene) }

fn stopped_with(message: Str) -> CommandResult {
  CommandResult { exit_code: 2, stderr: "printfix: {message}\n" }
}

test "chart writes the sheet and the form" with scenarios {
  with_tool(() => {
    expect run_command("chart sheet.bmp readings.csv") == CommandResult {
      stdout: "Print sheet.bmp, and enter each patch's L*a*b* in readings.csv.\n",
    }

    expect read_file("readings.csv") == measurements.blank_form()
    file = read_file_bytes("sheet.bmp") else panic("the sheet wasn't written")
    expect bmp.layout_of(file) == bmp.Layout { start: 54, width: 1200, height: 1800 }
  })
}

test "chart replaces nothing" with scenarios {
  with_tool(() => {
    write_file("mine", "an hour's work")
    expect run_command(each("chart sheet.bmp mine", "chart mine readings.csv"))
      == stopped_with("\"mine\": it already exists")
    expect read_file("mine") == "an hour's work"
    expect read_file_bytes("sheet.bmp") is none and read_file("readings.csv") is none
  })
}
