// Why a command stops, as its user sees it.

pub table Outcome | exit_code: u8 {
  refused         | 1
  bad_input       | 2
  write_failed    | 3
}

pub data Failure { outcome: Outcome, message: Text }
