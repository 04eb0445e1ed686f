// The marks that an instructor's browser keeps for a sheet until it's saved. Only this file knows
// how they're stored. They're in a storage slot and not an autosaved draft, since the sheet's rows
// can change while it's open.
import json { Json }
import storage
import ../../share/task_details { Title }

pub type Mark = pass | send_back | needs_repair

// This has the task's title so that it can still be shown if the task is retired.
pub data Marking { title: Title, mark: Mark, note: Text }

pub data SheetId { job_id: Text, round: Int }

// Browsers already have marks in this layout, which repeats the sheet's one count in each entry.
// The oldest have no count.
data Entry { title: Title, mark: Mark, note: Text, repair_changes: Int = 0 }

Mark is Json
Entry is Json

// A view that uses this needs a `key` that changes with the sheet.
pub helper sheet_marks(sheet: SheetId) {
  live slot = storage.slot(storage_key(sheet), Map<Text, Entry>())

  // These are by task id, so that they survive a change to the sheet.
  pub live markings = markings_in(@slot.value)

  // The room's count of changes to its repairs that the marks go by, if there are any marks.
  pub live repair_changes = @slot.value.values().map(it => it.repair_changes).min()

  // The first mark also stores the count as it is now.
  pub fn set(task_id: Text, marking: Marking, present_changes: Int) {
    Marking { title, mark, note } = marking
    entry = Entry { title, mark, note, repair_changes: @repair_changes else present_changes }
    @slot.change(it => it[task_id] = entry)
  }

  pub fn set_repair_changes(count: Int) {
    @slot.change(it => for _, edit entry in it { entry.repair_changes = count })
  }

  pub fn remove(task_id: Text) { @slot.change(it => it.retain((id, _) => id != task_id)) }

  pub fn clear() { _ = Storage.set(:local, storage_key(sheet), none) }
}

// Every sheet that this browser has stored marks for.
pub fn stored_sheets() -> List<SheetId> {
  Storage.keys(:local).filter_map(key => {
    ["inspection", job_id, round] = key.split(' ').list() else return none
    SheetId { job_id, round: try round.to_int() }
  })
}

fn storage_key(sheet: SheetId) -> Text { "inspection {sheet.job_id} {sheet.round}" }

fn markings_in(entries: Map<Text, Entry>) -> Map<Text, Marking> {
  var markings = Map<Text, Marking>()
  for task_id, entry in entries {
    markings[task_id] = Marking { title: entry.title, mark: entry.mark, note: entry.note }
  }

  markings
}
