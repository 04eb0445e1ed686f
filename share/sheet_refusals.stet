// How the server tells the page that an instructor has to hear something before a sheet is saved.
import calls { CallError }
import ./refusal_counts

const repairs_prefix = "repair_changes_"

// `count` is the number to send with the sheet, once the instructor has been shown this.
pub fn repairs_changed(count: Int) -> CallError {
  message = "This room's repairs have changed, so nothing was saved. Look through the sheet again."
  refusal_counts.refusal(message, repairs_prefix, count)
}

pub fn repair_changes_in(error: CallError) -> Int? {
  refusal_counts.count_in(error, repairs_prefix)
}

const begun_code = "begun_by_another"

pub fn begun_by(name: Str) -> CallError {
  calls.invalid("{name} began this inspection").with_code(begun_code)
}

pub fn is_begun_by_another(error: CallError) -> Bool { error.code == begun_code }
