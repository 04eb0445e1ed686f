// What the rules about undoing a check-in mean. These are written apart from the code that checks
// guests in and undoes that, so that one slip can't change both.
part of state

// A check-in is saved as its guest arrives, with what the room then was, and is never edited.
fn is_true_check_in(was: Room?, now: Room?, time: Moment, stamp: Moment) -> Bool {
  check_in = now?.check_in else return true
  room = was else return false
  room.check_in == check_in
    or (room.use == Use.assigned(check_in.job_id)
      and check_in.assigned_at == room.since
      and check_in.was_guest_waiting == room.is_guest_waiting
      and check_in.at == time
      and check_in.stamp == stamp)
}
