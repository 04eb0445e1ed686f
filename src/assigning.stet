// Who prepares which room.
import calls { Seen }
import extra/text_order
import server/backend { Staff, Tx, User }
import server/members { Member }
import ./access
import ./account
import ./jobs { Holder }
import ./roles { Role }
import ./state { database, Job, Room, State }

pub data Student { key id: Text, name: Text }

// The students who can be given a room, by name.
export query students(_: Staff) -> List<Student> { enrolled() }

pub fn enrolled() -> List<Student> {
  var found = database.members()
    .list().items
    .filter(is_enrolled)
    .map(member => Student { id: member.id, name: account.name_of(database.state(), member.id) })
  text_order.sort_by(edit found, student => student.name)
  found
}

fn is_enrolled(member: Member) -> Bool {
  member.role == Role.student.rank() and not member.disabled and not member.invited
}

// Returns the new job's id, as `assign` does.
export mutation take_room(user: User, edit db: State, edit tx: Tx, room_id: Text) -> Text {
  access.check_duty(user, :prepare)
  start_job(edit db, edit tx, room_id, user.id)
}

export mutation assign(
  _: Staff,
  edit db: State,
  edit tx: Tx,
  room_id: Text,
  student_id: Text,
) -> Text {
  check_enrolled(tx, student_id)
  start_job(edit db, edit tx, room_id, student_id)
}

export mutation hand_over(
  staff: Staff,
  edit db: State,
  edit tx: Tx,
  seen: Seen<Holder>,
  student_id: Text,
) {
  job = job_as_seen(db, User.of_staff(staff), seen)
  jobs.check_not_at_rest(job)
  if job.stage is :waiting {
    fail calls.invalid("That room is finished, so inspect it first.")
  }

  check_enrolled(tx, student_id)
  var handed_on_by = copy job.handed_on_by
  if not handed_on_by.has(job.student_id) { handed_on_by.push(job.student_id) }
  db.jobs.put(seen.value.job_id, Job { ..job, student_id, handed_on_by })
}

// Puts a room back on the board, for any student to take.
export mutation give_up(user: User, edit db: State, edit tx: Tx, seen: Seen<Holder>) {
  job = job_as_seen(db, user, seen)
  if job.first_finish is not none {
    fail calls.invalid("That room has been declared finished, so it can only be handed over.")
  }

  room = access.room(db, job.room_id)
  db.jobs.remove(seen.value.job_id)
  db.rooms.put(job.room_id, Room { ..room, use: :to_prepare, since: tx.now })
}

fn job_as_seen(db: State, user: User, seen: Seen<Holder>) -> Job {
  job_id = seen.value.job_id
  job = access.job(db, user, job_id)
  seen.check_unchanged(Holder { job_id, student_id: job.student_id })
  job
}

fn check_enrolled(tx: Tx, student_id: Str) {
  if tx.members.get(student_id) is some(member) and is_enrolled(member) { return }
  fail calls.invalid("Choose one of the current students.")
}

fn start_job(edit db: State, edit tx: Tx, room_id: Str, student_id: Str) -> Text {
  room = access.room(db, room_id)
  if room.use is :assigned(_) {
    fail calls.invalid("Someone already has room {room.number}.")
  }

  if room.use is not :to_prepare {
    fail calls.invalid("Room {room.number} doesn't need preparing.")
  }

  id = tx.new_id()
  db.jobs.insert(id, Job { room_id, student_id, since: tx.now })
  db.rooms.put(room_id, Room { ..room, use: :assigned(id), since: tx.now })
  id
}
