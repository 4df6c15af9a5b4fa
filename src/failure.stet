// The ways that a command can fail, by what the user should do next.

pub table Cause | exit_code: u8 {
  bad_file      | 1
  bad_setting   | 2
  offline       | 3
  refused       | 4  // the depot said no, and kept nothing
  bad_reply     | 4  // what the depot said can't be right
}

pub data Failure { cause: Cause, message: Text }

pub fn of(cause: Cause, take message: Text) -> Failure { Failure { cause, message } }
