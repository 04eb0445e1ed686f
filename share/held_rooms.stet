// How the server tells the page that a change to the tasks would hold ready rooms back.
import calls { CallError }
import ./refusal_counts

const prefix = "holds_back_"

pub fn refusal(count: Int) -> CallError {
  message = "The number of ready rooms to hold back is now {count}, so nothing was saved."
  refusal_counts.refusal(message, prefix, count)
}

pub fn count_in(error: CallError) -> Int? { refusal_counts.count_in(error, prefix) }
