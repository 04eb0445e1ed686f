// A refusal can carry a number for the page in its code, after a prefix that says what it counts.
import calls { CallError }

pub fn refusal(message: Str, prefix: Str, count: Int) -> CallError {
  calls.invalid(message).with_code("{prefix}{count}")
}

// Returns none if the call failed for any other reason.
pub fn count_in(error: CallError, prefix: Str) -> Int? {
  code = try error.code
  (try code.strip_prefix(prefix)).to_int()
}
