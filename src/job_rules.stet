// The rules about who has a room and who finished it, and what they mean. These are written apart
// from the code that assigns and finishes rooms, so that one slip can't change both. That a room
// has one student at a time is in `State.invariants`.
part of state

// ## Who has a room

fn holder_rules(before: State, after: State, edit tx: saved_state.Tx) {
  // Otherwise a room could be made ready by pointing it at some earlier job. Undoing a check-in
  // only goes back to the one that the check-in ended.
  starts_afresh = after.rooms.all_changes(before.rooms, (id, was, now) => {
    some(:assigned(job_id)) = now?.use else return true
    was?.use == now?.use
      or was?.check_in?.job_id == job_id
      or (after.jobs.get(job_id) is some(job) and job.room_id == id and job.first_finish is none)
  })

  kept_afresh = tx.keeps_rule("each preparation starts afresh", starts_afresh)
  proved require kept_afresh

  only_own_jobs = after.jobs.all_old_rows(before.jobs, job => job.student_id == tx.user_id)
    and after.jobs.all_new_values(before.jobs, job => job.student_id, id => id == tx.user_id)
  kept_own_jobs = tx.keeps_rule(
    "a student works only on their own rooms",
    is_by_instructor(tx) or only_own_jobs or only_holds_or_queues(before, after, tx),
  )
  proved require kept_own_jobs

  remembers = after.jobs.all_changes(before.jobs, (_, was, now) => remembers_students(was, now))
  kept_students = tx.keeps_rule("a room remembers each student who has had it", remembers)
  proved require kept_students
}

// Whether all that this change does to the jobs is what a safety task or a serious repair calls
// for. The server holds rooms back by itself as it starts, so that takes no role.
fn only_holds_or_queues(before: State, after: State, tx: saved_state.Tx) -> Bool {
  after.jobs.all_changes(before.jobs, (_, was, now) => after.is_held_back(was, now))
    or (is_by_desk(tx) and after.jobs.all_changes(before.jobs, (_, was, now) => {
      is_moved_by_repair(before, after, was, now)
    }))
}

fn remembers_students(was: Job?, now: Job?) -> Bool {
  (some(earlier), some(later)) = (was, now) else return true
  (later.student_id == earlier.student_id or later.handed_on_by.has(earlier.student_id))
    and earlier.handed_on_by.all(student_id => later.handed_on_by.has(student_id))
}

// ## Who finished it

// The rules about whose work a room is go by `first_finish` and `also_finished_by`.
fn finisher_rules(before: State, after: State, edit tx: saved_state.Tx) {
  is_own_finish = after.jobs.all_changes(before.jobs, (_, was, now) => {
    finish = now?.first_finish else return true
    was?.first_finish is not none
      or (was?.student_id == tx.user_id
        and finish.student_id == tx.user_id
        and finish.at == after.last_stamp)
  })

  kept_finish = tx.keeps_rule("a room is finished by the student who has it", is_own_finish)
  proved require kept_finish

  has_finishers =
    after.jobs.all_changes(before.jobs, (_, was, now) => remembers_finishers(was, now))
  kept_finishers = tx.keeps_rule("a room remembers who finished it", has_finishers)
  proved require kept_finishers
}

// Whoever has a room as it joins the queue for its first inspection has finished it. Nobody else
// is ever added, and nobody is removed.
fn remembers_finishers(was: Job?, now: Job?) -> Bool {
  later = now else return true
  earlier = was else return later.also_finished_by.is_empty()
  is_another = earlier.stage is :preparing | :correcting
    and later.stage is :waiting
    and earlier.inspections.is_empty()
    and earlier.first_finish is not none
    and not earlier.was_finished_by(earlier.student_id)
  if is_another {
    later.also_finished_by == earlier.also_finished_by + [earlier.student_id]
  } else {
    later.also_finished_by == earlier.also_finished_by
  }
}

fn Job.was_finished_by(self, student_id: Str) -> Bool {
  @first_finish?.student_id == student_id or @also_finished_by.has(student_id)
}
