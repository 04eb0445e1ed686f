// One preparation of a room, and the student's checklist for it.
import calls
import server/backend { User }
import ../share/room_status { Status }
import ../share/task_details { TaskDetails }
import ./access
import ./account
import ./checklist
import ./state { Job, State, Use }

// Who has a job, as an instructor saw it when they chose to change that.
pub data Holder { job_id: Text, student_id: Text }

// A job is over once its room has moved on, and its `status` is then how it ended. Its two times
// are the same as a tile's.
pub data Summary {
  holder: Holder,
  room_id: Text,
  number: Text,
  student: Text,
  status: Status,
  since: Moment,
  taken_back_at: Moment?,
  inspector: Text?,
  is_over: Bool,
  is_own: Bool,
  may_inspect: Bool,
  may_give_up: Bool,
  may_hand_over: Bool,
  may_report: Bool,
}

export query summary(user: User, db: State, id: Text) -> Summary {
  job = access.job(db, user, id)
  room = access.room(db, job.room_id)
  is_over = room.use != Use.assigned(id)
  Summary {
    holder: Holder { job_id: id, student_id: job.student_id },
    room_id: job.room_id,
    number: room.number,
    student: account.name_of(db, job.student_id),
    status: access.status_of(job.stage),
    since: access.status_since(room, job),
    taken_back_at: access.taken_back_at(user, job),
    inspector: job.inspector_id.map(it => account.name_of(db, it)),
    is_over,
    is_own: access.is_own(user, job),
    may_inspect: access.may_inspect(user, job),
    may_give_up: job.first_finish is none,
    may_hand_over: access.has_duty(user, :instruct) and job.stage is :preparing | :correcting,
    may_report: not is_over and access.may_report(db, user, room),
  }
}

pub data Step {
  key task_id: Text,
  details: TaskDetails,
  is_ticked: Bool,
  was_missed_last_time: Bool,
}

export query steps(user: User, db: State, id: Text) -> List<Step> {
  job = access.job(db, user, id)
  current = checklist.in_order(db).filter(task => not task.is_retired)
  current.map(task => Step {
    task_id: task.id,
    details: task.details,
    is_ticked: job.ticked.has(task.id),
    was_missed_last_time: access.record(db, user, job.student_id, task.id).was_missed_last_time(),
  })
}

export mutation set_ticked(user: User, edit db: State, task_id: Text, id: Text, is_ticked: Bool) {
  var job = access.own_job(db, user, id)
  check_not_at_rest(job)
  if not db.tasks.has(task_id) { fail calls.not_found("There's no such task.") }
  job.ticked.retain(other => other != task_id)
  if is_ticked { job.ticked.push(task_id) }
  db.jobs.put(id, job)
}

// Refuses any more work in a room that's ready or awaiting repair.
pub fn check_not_at_rest(job: Job) {
  if job.stage is :ready { fail calls.invalid("That room is already ready.") }
  if job.stage is :awaiting_repair { fail calls.invalid("That room is awaiting repair.") }
}
