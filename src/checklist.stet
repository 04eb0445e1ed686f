// The tasks that go into preparing a room, which instructors list.
import calls
import unicode
import server/backend { Staff, Tx }
import ../share/task_details { TaskDetails }
import ./state { State, Task }

pub data ListedTask { key id: Text, details: TaskDetails, is_retired: Bool }

// Every task, by area and then in the order that they were added.
pub fn in_order(db: State) -> List<ListedTask> {
  var listed = List<ListedTask>()
  for row in db.tasks.all() {
    Task { details, is_retired } = row.value()
    listed.push(ListedTask { id: row.key(), details, is_retired })
  }

  listed.sorted_by(task => Int(task.details.area))
}

export query list(_: Staff, db: State) -> List<ListedTask> { in_order(db) }

export mutation add(_: Staff, edit db: State, edit tx: Tx, details: TaskDetails) -> Text {
  id = tx.new_id()
  check_title_is_free(db, id, details.title)
  db.tasks.insert(id, Task { details })
  id
}

fn check_title_is_free(db: State, id: Str, title: Str) {
  for other in in_order(db) {
    if other.id != id and unicode.name_key(other.details.title) == unicode.name_key(title) {
      kind = if other.is_retired { "a retired task" } else { "a task" }
      fail calls.invalid("There's already {kind} with that name.")
    }
  }
}
