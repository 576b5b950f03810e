// Runs the real main on a simulated machine. The tests that use these helpers are in scenes/, with
// a file for each subject, and the profiles and pictures that they share are in scenes/shop.tests.
import sim
import unix { FileControl }
import server/scenarios { CommandResult, read_file_bytes, run_command, write_file }

pub fn with_tool(scene: fn()) { scenarios.run(main, autostart: false, scene) }

pub fn stopped_with(message: Str) -> CommandResult {
  CommandResult { exit_code: 2, stderr: "printfix: {message}\n" }
}

pub fn files_on_disk() -> Map<Text, List<u8>> {
  scenarios.main_host().edit_disk(disk => copy disk.files)
}

pub fn make_link(target: Path, folder: Path, name: Str) {
  write_file("{folder.display()}/notes.txt", "makes the folder")
  scenarios.main_host().edit_disk((edit disk) => {
    with Disk, FileControl = edit disk {
      :ok(opened) = Disk.open(:path(folder), :manage, :default) else panic("it was just made")
      expect FileControl.symlink_in(target, opened, name) is :done
    }
  })
}

// Tries pausing the command before each of its file operations in turn, while `meanwhile` runs, for
// at most `max_pause`. Returns both results. The second is none if the command ended first.
pub fn run_with_pause<T>(
  command: Str,
  max_operations: Int,
  max_pause: Duration = 1m,
  meanwhile: concurrent fn() -> T,
) -> (CommandResult, T?) {
  operation = each(1..=max_operations)
  (result, outcome) =
    sim.pause_at_file_operation(operation, max_pause, () => run_command(command), _ => meanwhile())

  if operation == max_operations { expect outcome is none }  // So none was left out.
  (result, outcome)
}

// Has someone else save a file, before each of the command's file operations in turn. Returns none
// if the command got to that name first.
pub fn run_while_taking(name: Str, command: Str, max_operations: Int) -> CommandResult? {
  (result, was_taken) = run_with_pause(command, max_operations, () => {
    is_free = read_file_bytes(name) is none
    if is_free { write_file(name, "an hour's work") }
    is_free
  })

  if was_taken == true { result } else { none }
}
