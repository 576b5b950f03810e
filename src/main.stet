// printfix: reads the command line and the files, and says what happened.
import cli
import io
import system
import ./measurements
import ./sheet

// Learns a photo printer's color errors from a test sheet, and corrects portraits for it.
type Command =
  | chart(sheet: cli.File, readings: cli.File)  // write a BMP to print, and a CSV to fill in

Command is cli.Cli

const stopped: u8 = 2

fn main() -> u8 {
  command = cli.read<Command>("printfix") catch e { return cli.report(e) }
  run(command) catch e { report(stopped, "{e}") }
}

fn run(command: Command) -> u8 {
  match command {
    :chart(sheet_file, readings) => write_chart(sheet_file, readings)
  }
}

// Neither file is ever replaced, since the form may have been filled in by now.
fn write_chart(sheet_file: cli.File, readings: cli.File) -> u8 {
  for file in [sheet_file, readings] {
    if io.exists(file.path()) { fail io.error(file.path(), :exists) }
  }

  io.save_new(sheet_file.path(), sheet.bmp_file())
  io.save_new(readings.path(), measurements.blank_form())
  Console.print("Print {sheet_file.text()}, and enter each patch's L*a*b* in {readings.text()}.")
  0
}

fn report(exit_code: u8, message: Str) -> u8 {
  io.report(exit_code, "printfix: {system.unquoted_line(message)}")
}
