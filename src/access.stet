// Who may see and do what. Queries and mutations get their rows from these functions, and don't
// test the user themselves. An export that takes `Staff` is only for instructors and admins.
import calls
import server/backend { Staff, User }
import server/members { Member }
import server/private_rows
import ../share/room_status { Status }
import ../share/sheet_refusals
import ../share/trust { Record }
import ./account
import ./draw { Pick }
import ./roles { Role }
import ./state { Inspection, Job, Repair, Room, Stage, State }

pub type Duty = prepare | front_desk | instruct

table is_duty_of(role: Role, duty: Duty) -> Bool {
  :student              | :prepare                 => true
  :reception            | :front_desk              => true
  :instructor or :admin | :front_desk or :instruct => true
  _                     | _                        => false
}

// No role both prepares rooms and inspects them.
claim every role: Role {
  not (is_duty_of(role, :prepare) and is_duty_of(role, :instruct))
}

pub fn has_duty(user: User, duty: Duty) -> Bool { is_duty_of(roles.with_rank(user.role), duty) }

pub fn check_duty(user: User, duty: Duty) {
  if has_duty(user, duty) { return }
  fail calls.forbidden(match duty {
    :prepare => "Only students prepare rooms."
    :front_desk => "Only reception and instructors can do that."
    :instruct => "Only instructors can do that."
  })
}

// ## People

// Only an admin gives out roles, so nobody else can undo an invitation that has one.
pub fn is_left_to_admins(staff: Staff, member: Member) -> Bool {
  member.invited and member.role != Role.student.rank() and staff.role < Role.admin.rank()
}

pub fn check_may_change(staff: Staff, member: Member?) {
  if member is some(found) and is_left_to_admins(staff, found) {
    fail calls.forbidden("Only an admin can change an invitation that isn't a student's.")
  }
}

// ## Rooms

// Everyone who is signed in may see every room.
pub fn room(db: State, id: Str) -> Room {
  db.rooms.get(id) else fail calls.not_found("That room has been removed.")
}

// Returns a room's status as `user` may know it, and when that began. Those who don't follow the
// job see only that it's being prepared, since the steps would show that it had been sent back.
pub fn room_status(db: State, user: User, saved: Room) -> (Status, Moment) {
  match saved.use {
    :to_prepare => (:to_prepare, saved.since)
    :occupied => (:occupied, saved.since)
    :out_of_service => (:out_of_service, saved.since)
    :assigned(job_id) => {
      current = db.saved_job(job_id)
      if current.stage.is_at_rest() or follows(user, current) {
        (status_of(current.stage), status_since(saved, current))
      } else {
        (:preparing, saved.since)
      }
    }
  }
}

pub table status_of(stage: Stage) -> Status {
  :preparing       => :preparing
  :waiting         => :waiting
  :correcting      => :correcting
  :ready           => :ready
  :awaiting_repair => :awaiting_repair
}

// ## A job's two times

// When its status began. Taking a room back returns it to a status that it had before, and doesn't
// begin that again, so this isn't always the job's own `since`.
pub fn status_since(saved: Room, current: Job) -> Moment {
  match current.stage {
    :preparing => saved.since
    :correcting => current.inspections.last()?.at else panic("an inspection sent it back")
    :waiting | :ready | :awaiting_repair => current.since
  }
}

// When it was taken back, until it's finished again. A student who takes a room over isn't told
// this, since it's about another's work.
pub fn taken_back_at(user: User, saved: Job) -> Moment? {
  claim if result is not none {
    saved.taken_back_by == user.id or user.role >= Role.instructor.rank()
  }

  student_id = try saved.taken_back_by
  if student_id == user.id or has_duty(user, :instruct) { saved.since } else { none }
}

// ## Jobs

// Whether `user` may see who has this job, and how it's going.
pub fn follows(user: User, saved: Job) -> Bool {
  saved.student_id == user.id or has_duty(user, :instruct)
}

pub fn is_own(user: User, saved: Job) -> Bool {
  saved.student_id == user.id and has_duty(user, :prepare)
}

pub fn job(db: State, user: User, id: Str) -> Job {
  if db.jobs.get(id) is some(saved) and follows(user, saved) { return saved }
  fail calls.not_found("That room has been put back on the board, or someone else has it.")
}

pub fn own_job(db: State, user: User, id: Str) -> Job {
  saved = job(db, user, id)
  if not is_own(user, saved) {
    fail calls.forbidden("Only the student who has this room can do that.")
  }

  saved
}

// A student sees only the verdicts on their own work. After a handover, one inspection can have
// both their corrections and a first look at the work of those who finished the room before them.
pub fn inspections(user: User, saved: Job) -> List<Inspection> {
  if has_duty(user, :instruct) { return saved.inspections }
  var own = List<Inspection>()
  for round, inspection in saved.inspections {
    is_named = inspection.student_id == user.id or inspection.shared_with.has(user.id)
    verdicts = inspection.verdicts.filter(verdict => {
      is_correction = saved.inspections[..round].any(it => it.has_verdict_on(verdict.task_id))
      if is_correction { is_named } else { saved.finisher_ids().has(user.id) }
    })

    if is_named or not verdicts.is_empty() { own.push(Inspection { ..inspection, verdicts }) }
  }

  own
}

// A student's jobs whose first inspections were saved last, for that student and for instructors.
pub fn inspected_jobs(db: State, user: User, student_id: Str, limit: Int) -> List<Job> {
  if user.id != student_id and not has_duty(user, :instruct) {
    fail calls.forbidden("Only a student and their instructors can see their results.")
  }

  db.jobs.all_by(it => it.inspected).under(student_id).reversed().limit(limit).values()
}

// A student who has since become an instructor still can't inspect what they prepared.
pub fn may_inspect(user: User, saved: Job) -> Bool {
  has_duty(user, :instruct) and not saved.student_ids().has(user.id)
}

pub fn job_to_inspect(db: State, user: User, id: Str) -> Job {
  check_duty(user, :instruct)
  saved = job(db, user, id)
  if not may_inspect(user, saved) { fail calls.forbidden("You can't inspect your own work.") }
  match saved.stage {
    :waiting => saved
    :preparing => fail calls.invalid("The student is still working on that room.")
    :correcting | :ready => fail calls.invalid("That room has already been inspected.")
    :awaiting_repair => fail calls.invalid("That room is awaiting repair.")
  }
}

pub fn has_saved(staff: Staff, saved: Inspection) -> Bool { saved.instructor_id == staff.id }

// Whoever began may have found something that's only in their browser.
pub fn check_not_begun_by_another(db: State, user: User, saved: Job) {
  if saved.inspector_id is some(id) and id != user.id {
    fail sheet_refusals.begun_by(account.name_of(db, id))
  }
}

// ## Repairs

// Reception and instructors can report a repair in any room, and a student in one that they have,
// while it isn't ready.
pub fn may_report(db: State, user: User, saved: Room) -> Bool {
  if has_duty(user, :front_desk) { return true }
  :assigned(job_id) = saved.use else return false
  current = db.saved_job(job_id)
  is_own(user, current) and current.stage is not :ready
}

pub fn room_to_report(db: State, user: User, id: Str) -> Room {
  saved = room(db, id)
  if not may_report(db, user, saved) {
    fail calls.forbidden("You can only report a repair in a room that you have, until it's ready.")
  }

  saved
}

// The ids of a repair's reporter and its task, which are only for instructors. The one would say
// who has the room, and the other what was drawn there.
pub fn repair_origin(user: User, saved: Repair) -> (Text?, Text?) {
  claim if user.role < Role.instructor.rank() { result.0 is none and result.1 is none }

  if has_duty(user, :instruct) { (saved.reporter_id, saved.task_id) } else { (none, none) }
}

// ## Private rows

// The tasks that were drawn for a job.
pub fn picks(db: State, user: User, job_id: Str) -> List<Pick> {
  claim if succeeds { user.role >= Role.instructor.rank() }
  claim if succeeds { db.drawn(job_id) == result }

  check_duty(user, :instruct)
  db.drawn(job_id) else panic("a finished room has a draw")
}

// A student's record of one task, for that student and for instructors.
pub fn record(db: State, user: User, student_id: Str, task_id: Str) -> Record {
  claim succeeds == (user.id == student_id or user.role >= Role.instructor.rank())
  claim if succeeds { db.record_of(student_id, task_id) == result }
  claim if succeeds {
    result.was_missed_last_time() == db.missed_last_time(student_id, task_id)
  }

  if user.id != student_id { check_duty(user, :instruct) }
  stored = db.records.get((student_id, task_id)) else return Record {}
  stored.read(private_rows.read_as(student_id)) else panic("a record belongs to its student")
}
