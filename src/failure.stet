// Why a run stops, as the person who ran it is told.
import io

pub table Trouble | exit_code: u8 {
  bad_shot        | 1
  bad_request     | 2
  not_written     | 3
}

pub data Failure { trouble: Trouble, message: Text }

pub fn Failure.new(trouble: Trouble, take message: Text) -> Failure { Failure { trouble, message } }

// A file that the command line names couldn't be read or looked at.
pub fn unreadable(why: io.Error) -> Failure { Failure(:bad_request, "{why.unquoted()}") }
