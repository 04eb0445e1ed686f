// How the server tells the page that a change to the tasks would hold ready rooms back.
import calls { CallError }

const code_prefix = "holds_back_"

pub fn refusal(count: Int) -> CallError {
  calls.invalid("The number of ready rooms to hold back is now {count}, so nothing was saved.")
    .with_code("{code_prefix}{count}")
}

// Returns none if the call failed for any other reason.
pub fn count_in(error: CallError) -> Int? {
  code = try error.code
  (try code.strip_prefix(code_prefix)).to_int()
}
