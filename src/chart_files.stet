// Writes `chart`'s two files: the sheet to print, and the form to fill in.
import cli
import error as errors
import io
import ./exit { report, stopped }
import ./file_kinds { is_ordinary_file }
import ./measurements
import ./sheet

data NewFile { path: Path, bytes: List<u8> }

// Neither file is ever replaced, since the form may have been filled in by now. A failure leaves
// neither, so that nothing blocks the next try.
pub fn write_chart(sheet_file: cli.File, readings: cli.File) {
  claim never uses files except [files.read, io.save_new, take_back]
  claim before take_back(file) {
    io.exists(file.path) returned false and io.save_new(file.path, file.bytes) called
  }

  new_files = [
    NewFile { path: sheet_file.path(), bytes: sheet.bmp_file() },
    NewFile { path: readings.path(), bytes: measurements.blank_form().into_bytes() },
  ]

  for file in new_files {
    if io.exists(file.path) { fail io.error(file.path, :exists) }
  }

  var made = 0
  {
    for file in new_files {
      if not save_if_free(file) {
        check_two_files(sheet_file, readings)
        fail io.error(file.path, :exists)
      }

      made += 1
    }

    io.write_stdout(
      "Print {sheet_file.text()}, and enter each patch's L*a*b* in {readings.text()}.\n"
    )
  } catch error {
    for file in new_files[..made] { take_back(file) }
    fail error
  }
}

// Returns false if the file's name is taken.
fn save_if_free(file: NewFile) -> Bool {
  io.save_new(file.path, file.bytes) catch error {
    if error.reason == :exists { return false }

    // The disk may have failed only after the file got its name.
    if error.reason == :other { take_back(file) }
    fail error
  }

  true
}

// Fails if both names lead to the sheet. Only the disk knows which names are the same, so this
// can't be asked until the sheet has been saved.
fn check_two_files(sheet_file: cli.File, readings: cli.File) {
  // `is_within` is asked for the sake of its failure. After `chart z z/`, the save finds the name
  // `z/` taken and `is_same_file` returns false, but `is_within` says that it isn't a folder.
  (name, file) = (readings.path(), sheet_file.path())
  if io.is_same_file(name, file) or io.is_within(name, file) {
    fail errors.other("the sheet and the readings need different files")
  }
}

// Removes a file that was just saved, unless it has become someone else's.
fn take_back(file: NewFile) {
  claim never uses files except [files.read, io.remove]
  claim before io.remove(path, _) { path == file.path and io.read(file.path) returned file.bytes }

  {
    if is_ordinary_file(file.path) and io.read(file.path) == file.bytes { io.remove(file.path) }
  } catch error {
    _ = report(stopped, "a new file may be left behind: {error}")
  }
}
