// The repairs that an inspection opens. repairs.stet has those that people report.
import calls
import server/backend { Tx, User }
import ./findings { Finding }
import ./sheets { Sheet }
import ./state { Repair, State }

// Opens a serious repair for each task that needs one, unless it already has one in this room.
pub fn open_repairs(
  edit db: State,
  edit tx: Tx,
  instructor: User,
  room_id: Str,
  due: Sheet,
  findings: [Finding],
) {
  proved require every task_id in due.tasks_under_repair {
    db.is_task_under_repair(room_id, task_id)
  }

  claim has_only_opened(old db, db, instructor.id, room_id, due)
  claim if succeeds { have_repairs(db, room_id, findings) }

  for done, finding in findings {
    invariant has_only_opened(old db, db, instructor.id, room_id, due)
    invariant have_repairs(db, room_id, findings[..done])

    if not finding.needs_repair or due.tasks_under_repair.has(finding.task_id) { continue }
    note = finding.repair_note else fail calls.invalid("Say what needs repair.")
    db.repairs.insert(tx.new_id(), Repair {
      room_id,
      note,
      severity: :serious,
      task_id: finding.task_id,
      reporter_id: instructor.id,
      reported_at: tx.now,
    })
  }
}

spec fn have_repairs(db: State, room_id: Str, findings: [Finding]) -> Bool {
  every finding in findings {
    if finding.needs_repair { db.is_task_under_repair(room_id, finding.task_id) }
  }
}

spec fn has_only_opened(
  before: State,
  after: State,
  reporter_id: Str,
  room_id: Str,
  due: Sheet,
) -> Bool {
  every id: Text {
    identical(after.repairs.row(id), before.repairs.row(id))
      or (before.repairs.row(id) is none
        and after.repairs.row(id) is some(repair)
        and repair.room_id == room_id
        and repair.reporter_id == reporter_id
        and repair.closed is none
        and repair.task_id is some(task_id)
        and not due.tasks_under_repair.has(task_id))
  }
}
