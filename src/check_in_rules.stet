// What the rules about undoing a check-in mean. These are written apart from the code that checks
// guests in and undoes that, so that one slip can't change both.
part of state

// A check-in is saved as its guest arrives, with what the room then was, and is never edited.
fn is_true_check_in(was: Room?, now: Room?, time: Moment, stamp: Moment) -> Bool {
  check_in = now?.check_in else return true
  room = was else return false
  room.check_in == check_in
    or (room.use == Use.assigned(check_in.job_id)
      and check_in.assigned_at == room.since
      and check_in.was_guest_waiting == room.is_guest_waiting
      and check_in.at == time
      and check_in.stamp == stamp)
}

// Any way for an occupied room to have a job again counts as undoing its check-in.
fn is_undoing(was: Room?, now: Room?) -> Bool {
  was?.use == Use.occupied and now?.use is some(:assigned(_))
}

// The room's own check-in is undone in time, and the room is then as that remembers it.
fn is_fair_undoing(was: Room?, now: Room?, time: Moment) -> Bool {
  (some(earlier), some(later)) = (was, now) else return false
  check_in = earlier.check_in else return false
  check_in.at - 1m <= time < check_in.at + 10m
    and later.use == Use.assigned(check_in.job_id)
    and later.since == check_in.assigned_at
    and later.is_guest_waiting == check_in.was_guest_waiting
}

// Whatever the other rules say, a check-in that's undone is no way round a repair or a safety task.
fn undoing_releases_nothing(before: State, after: State) -> Bool {
  after.rooms.all_changes(before.rooms, (id, was, now) => {
    if not is_undoing(was, now) or not after.is_ready(now) { return true }
    was?.check_in is some(check_in)
      and not after.has_serious_repair(id)
      and not after.was_repaired_since(id, check_in)
      and after.is_safe_for_guest(now)
  })
}

// A student's totals and recent rooms come from the records, and the jobs' inspections. A job that
// stays ready doesn't change at all, so it keeps its time of release.
fn undoing_spares_students(before: State, after: State) -> Bool {
  after.rooms.all_changes(before.rooms, (_, was, now) => not is_undoing(was, now))
    or (after.draws.all_changes(before.draws, (_, _, _) => false)
      and after.records.all_changes(before.records, (_, _, _) => false)
      and after.jobs.all_changes(before.jobs, (_, was, now) => {
        (some(earlier), some(later)) = (was, now) else return false
        later.stage is not :ready
          and later == Job { ..earlier, stage: later.stage, since: later.since }
      }))
}
