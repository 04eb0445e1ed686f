// How the server tells the page that an instructor has to hear something before a sheet is saved.
import calls { CallError }

const repairs_prefix = "repair_changes_"

// `count` is the number to send with the sheet, once the instructor has been shown this.
pub fn repairs_changed(count: Int) -> CallError {
  calls.invalid(
    "This room's repairs have changed, so nothing was saved. Look through the sheet again."
  ).with_code("{repairs_prefix}{count}")
}

// Returns none if the call failed for any other reason.
pub fn repair_changes_in(error: CallError) -> Int? {
  code = try error.code
  (try code.strip_prefix(repairs_prefix)).to_int()
}

const begun_code = "begun_by_another"

pub fn begun_by(name: Str) -> CallError {
  calls.invalid("{name} began this inspection").with_code(begun_code)
}

pub fn is_begun_by_another(error: CallError) -> Bool { error.code == begun_code }
