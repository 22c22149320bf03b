// Why a command stopped, as its user sees it.
import cli
import io

pub table Kind | exit_code: u8 {
  refused      | 1
  file_error   | 2
}

// The message may have several lines.
pub data Failure { kind: Kind, message: Text }

pub fn refused(message: Str) -> Failure { Failure { kind: :refused, message } }

// Puts the file's name before each line of the message.
pub fn problem_in(file: cli.File, message: Str) -> Failure {
  refused(message.lines().map(line => "{file.text()}: {line}").join("\n"))
}

pub fn file_error(error: io.Error) -> Failure {
  Failure { kind: :file_error, message: "{error.unquoted()}" }
}
