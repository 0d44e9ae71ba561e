// Why a run ends without its result, and the exit code for each kind of reason.
pub type Failure { pub readonly exit_code: u8, pub readonly message: Text }

pub fn bad_table(message: Str) -> Failure { Failure { exit_code: 1, message } }
pub fn bad_command(message: Str) -> Failure { Failure { exit_code: 2, message } }
pub fn lost_output(message: Str) -> Failure { Failure { exit_code: 3, message } }

// The table and the options are each sound, but that table can't give what they ask for.
pub fn out_of_reach(message: Str) -> Failure { Failure { exit_code: 1, message } }
