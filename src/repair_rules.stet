// What the rules about repairs mean. These are written apart from the code that reports and closes
// them, so that one slip can't change both.
part of state

// A repair begins open, and all that can then happen to it is that it's closed.
fn is_opened_or_closed(was: Repair?, now: Repair?) -> Bool {
  later = now else return false
  earlier = was else return later.closed is none
  earlier.closed is none and later == Repair { ..earlier, closed: later.closed }
}

// All that a student can do about repairs: report one in a room that they have, while it isn't
// ready.
fn State.is_report_in_own_room(self, was: Repair?, now: Repair?, user_id: Str) -> Bool {
  (none, some(repair)) = (was, now) else return false
  @rooms.get(repair.room_id)?.use is some(:assigned(job_id))
    and @jobs.get(job_id) is some(job)
    and job.student_id == user_id
    and job.stage is not :ready
}

fn repairs_keep_rooms(before: State, after: State) -> Bool {
  after.repairs.all_new_values(before.repairs, it => it.room_id, id => after.rooms.has(id))
    and after.rooms.all_changes(before.rooms, (id, _, now) => {
      now is not none or after.repairs.count_by(it => it.room, id) == 0
    })
}
