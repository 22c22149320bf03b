// Why a command stopped, as its user sees it.

pub table Kind | exit_code: u8 {
  refused      | 1
  file_error   | 2
}

// The message may have several lines.
pub data Failure { kind: Kind, message: Text }

pub fn refused(message: Str) -> Failure { Failure { kind: :refused, message } }
