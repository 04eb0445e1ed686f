// Asks an instructor before a change to the tasks holds ready rooms back.
import calls { CallError }
import widgets/dialog
import ../../share/held_rooms
import ./submit_question { SubmitQuestion }

const detail = "A room that hasn't passed a safety task goes back to “To inspect”, and takes no guest until an instructor releases it."
const accept = "Save and hold back"

fn question(count: Int) -> Text {
  "This will hold back {count.with_noun("ready room", "ready rooms")}"
}

// A change is first sent with a count of 0, and this is given its refusal. It returns the count to
// send it again with, or none if the instructor cancels. Any other error is passed on. This is for
// buttons, and a form draws HoldBackQuestion instead.
pub fn ask_to_hold_back(error: CallError) -> Int? {
  count = held_rooms.count_in(error) else fail error
  if await dialog.confirm(question(count), detail: detail, accept: accept) { count } else { none }
}

// Returns the count for a form to ask about. It passes on any other error, and any at all if the
// instructor had just agreed to a count.
pub fn count_to_ask(error: CallError, agreed: Int?) -> Int {
  if agreed is not none { fail error }
  held_rooms.count_in(error) else fail error
}

pub view HoldBackQuestion(count: Int, on.cancel) {
  <SubmitQuestion title={question(count)} detail={detail} accept={accept} on.cancel={on.cancel()}/>
}
