// How a command says that something went wrong.
import io
import system

// Exit codes
pub const refused: u8 = 1
pub const stopped: u8 = 2

// Prints the message to standard error, and returns the exit code.
pub fn report(exit_code: u8, message: Str) -> u8 {
  io.report(exit_code, "printfix: {system.unquoted_line(message)}")
}
