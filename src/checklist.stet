// The tasks that go into preparing a room, which instructors list. Each change takes `held_count`,
// the number of ready rooms that the instructor has agreed to hold back.
import calls { Edit, Seen }
import unicode
import server/backend { Staff, Tx }
import ../share/task_details { TaskDetails }
import ./holding_back
import ./standard_tasks { standard_tasks }
import ./state { State, Task }

pub data ListedTask { key id: Text, details: TaskDetails, is_retired: Bool }

// Every task, by area and then in the order that they were added.
pub fn in_order(db: State) -> List<ListedTask> {
  claim every id: Text {
    if db.tasks.row(id) is not none {
      any task in result { task.id == id }
    }
  }

  claim every task in result {
    db.tasks.row(task.id) is some(saved)
      and saved.details == task.details
      and saved.is_retired == task.is_retired
  }

  claim result.all_distinct(task => task.id)

  var listed = db.tasks.all().keys().map(id => listing(db, id))
  prove every id: Text {
    if db.tasks.row(id) is not none { listed.has(listing(db, id)) }
  }

  listed.sort_by(task => Int(task.details.area))
  prove every id: Text {
    if db.tasks.row(id) is not none { listed.has(listing(db, id)) }
  }

  listed
}

fn listing(db: State, id: Str) -> ListedTask {
  task = db.tasks.get(id) else panic("that's the id of a saved task")
  ListedTask { id, details: task.details, is_retired: task.is_retired }
}

export query list(_: Staff, db: State) -> List<ListedTask> { in_order(db) }

export mutation add(
  _: Staff,
  edit db: State,
  edit tx: Tx,
  held_count: Int,
  details: TaskDetails,
) -> Text {
  id = tx.new_id()
  check_title_is_free(db, id, details.title)
  db.tasks.insert(id, Task { details })
  holding_back.as_agreed(edit db, tx.now, held_count)
  id
}

export mutation add_standard(_: Staff, edit db: State, edit tx: Tx, held_count: Int) {
  if db.tasks.size() > 0 { fail calls.invalid("Someone has already started the list.") }
  for details in standard_tasks { db.tasks.insert(tx.new_id(), Task { details }) }
  holding_back.as_agreed(edit db, tx.now, held_count)
}

export mutation update(
  _: Staff,
  edit db: State,
  edit tx: Tx,
  held_count: Int,
  id: Text,
  change: Edit<TaskDetails>,
) -> TaskDetails {
  saved = find(db, id)
  details = change.over(saved.details)
  check_title_is_free(db, id, details.title)
  db.tasks.put(id, Task { ..saved, details })
  holding_back.as_agreed(edit db, tx.now, held_count)
  details
}

// This takes what was seen, so that nobody retires a task unaware that it now affects safety.
export mutation set_retired(
  _: Staff,
  edit db: State,
  edit tx: Tx,
  held_count: Int,
  seen: Seen<ListedTask>,
  is_retired: Bool,
) {
  id = seen.value.id
  saved = find(db, id)
  seen.check_unchanged(ListedTask { id, details: saved.details, is_retired: saved.is_retired })
  db.tasks.put(id, Task { ..saved, is_retired })
  holding_back.as_agreed(edit db, tx.now, held_count)
}

fn find(db: State, id: Str) -> Task {
  db.tasks.get(id) else fail calls.not_found("There's no such task.")
}

fn check_title_is_free(db: State, id: Str, title: Str) {
  for other in in_order(db) {
    if other.id != id and unicode.name_key(other.details.title) == unicode.name_key(title) {
      kind = if other.is_retired { "a retired task" } else { "a task" }
      fail calls.invalid("There's already {kind} with that name.")
    }
  }
}
