// Asks an instructor before a change to the tasks holds ready rooms back.
import calls { CallError }
import widgets/dialog
import ../../share/held_rooms

// A change is first sent with a count of 0, and this is given its refusal. It returns the count to
// send it again with, or none if the instructor cancels. Any other error is passed on.
pub fn ask_to_hold_back(error: CallError) -> Int? {
  count = held_rooms.count_in(error) else fail error
  question = "This will hold back {count.with_noun("ready room", "ready rooms")}"
  detail = "A room that hasn't passed a safety task goes back to “To inspect”, and takes no guest until an instructor releases it."
  if await dialog.confirm(question, detail: detail, accept: "Save and hold back") {
    count
  } else {
    none
  }
}
