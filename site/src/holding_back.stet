// Asks an instructor before a change to the tasks holds ready rooms back. The change is first sent
// with a count of 0. If it's refused, they're asked, and it's sent with the count that they accept.
import calls { CallError }
import widgets/dialog
import ../../share/held_rooms
import ./submit_question { SubmitQuestion }

const detail = "A room that hasn't passed a safety task goes back to “To inspect”, and takes no guest until an instructor releases it."
const accept = "Save and hold back"

fn question(count: Int) -> Text {
  "This will hold back {count.with_noun("ready room", "ready rooms")}"
}

// For a button. `save` is given the count to send.
pub fn save_asking_first(save: fn(Int) fails CallError) {
  await save(0) catch error {
    count = held_rooms.count_in(error) else fail error
    if await dialog.confirm(question(count), detail: detail, accept: accept) { await save(count) }
  }
}

// For a form, which makes the call itself and then draws HoldBackQuestion. Returns the count to ask
// about. It passes on any other error, and any at all if the instructor had just agreed to a count.
pub fn count_to_ask(error: CallError, agreed: Int?) -> Int {
  if agreed is not none { fail error }
  held_rooms.count_in(error) else fail error
}

pub view HoldBackQuestion(count: Int, on.cancel) {
  <SubmitQuestion title={question(count)} detail={detail} accept={accept} on.cancel={on.cancel()}/>
}
