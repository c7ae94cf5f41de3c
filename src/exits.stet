// How a command ends badly: its exit code, and the line that says why.
import io
import system

// As with diff and grep, 1 means that the answer is no, and 2 that there's no answer.
pub const exit_no: u8 = 1
pub const exit_trouble: u8 = 2

// Why a command couldn't do its job, in words for the user.
pub data Trouble { message: Text }

pub fn report(exit_code: u8, message: Str) -> u8 {
  io.report(exit_code, "prefixmap: {system.unquoted_line(message)}")
}
