// What an instructor knows of a room's serious repairs while they mark its sheet. That's a count of
// how often one has been reported or closed there, and the server only saves with the present one.
import calls { CallError }
import ../../share/sheet_refusals
import ./sheet_marks { sheet_marks }

pub helper known_repairs(marks: sheet_marks, present_changes: Int) {
  // A sheet with no tasks is saved with no marks, so it goes by when it was opened.
  var without_marks = present_changes

  // The count to send with the sheet.
  pub live changes = marks.repair_changes else @without_marks

  // Returns the new count if a save failed because the repairs have changed.
  pub fn news_in(error: CallError) -> Int? {
    // The page stops a press by itself if the sheet has changed, and doesn't say how.
    if error.code == "changed_elsewhere" and present_changes != @changes { return present_changes }
    sheet_refusals.repair_changes_in(error)
  }

  // Call this as the instructor is told of a new count, so that their next press goes through.
  pub fn store_as_told(count: Int) {
    @without_marks = count
    marks.set_repair_changes(count)
  }
}
