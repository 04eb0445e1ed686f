// What the server saves. Rows are held in memory, and each change is synced to a log on disk before
// the reply is sent. rules.stet has the rules that every change has to follow.
part draw_rules
part guest_rules
part inspection_rules
part invariants
part job_rules
part older_jobs
part record_rules
part repair_rules
part rules

import unicode
import server/members
import server/private_rows { Private }
import server/saved_state
import server/store
import ../share/repair_details { RepairNote, Severity }
import ../share/task_details { TaskDetails }
import ../share/trust { Record }
import ./draw { Pick, Reason }
import ./roles { Role }

// A form shows the message that follows each `where`.
pub type UserName = Text
  where not it.is_blank() and it.char_count() <= 100, "Enter a name of up to 100 characters."

// A task is retired and never removed, since past inspections refer to it.
pub data Task { details: TaskDetails, is_retired: Bool = false }

pub type RoomNumber = Text where not it.is_blank() and it.char_count() <= 20
pub type Floor = Int where -9 <= it <= 200, "Enter a floor from -9 to 200."

// An assigned room has the id of its job, and stays assigned while it's ready or awaiting repair.
pub type Use = to_prepare | assigned(Text) | occupied | out_of_service

// A guest's arrival. The last three fields are what the room was until then, for undoing it.
pub data CheckIn {
  id: Text,
  at: Moment,
  stamp: Moment,
  job_id: Text,
  assigned_at: Moment,
  was_guest_waiting: Bool,
}

// If the clock has been set back to well before a check-in, there's no telling how old that is. The
// store's time stands still through a step back of up to a minute, so it may be that far ahead.
pub fn CheckIn.is_recent(self, now: Moment) -> Bool { @at - 1m <= now < @at + 10m }

// `since` is when its use last changed, not counting a check-in that was undone.
pub data Room {
  number: RoomNumber,
  floor: Floor,
  use: Use = :to_prepare,
  since: Moment,
  is_guest_waiting: Bool = false,
  check_in: CheckIn? = none,  // An older build didn't save this.
} where check_in is none or use is :occupied

pub data RoomIndexes { number: store.Index<Text> }

pub RoomIndexes is store.Indexes<Text, Room> {
  fn add_keys(edit self, _id: Text, room: Room) {
    @number.add_unique(unicode.name_key(room.number))
  }
}

pub type Stage = preparing | waiting | correcting | ready | awaiting_repair

// Whether there's nothing for a student or an instructor to do. Only then can the front desk move
// the room on, which leaves its job at that stage for good, unless a check-in is undone.
pub fn Stage.is_at_rest(self) -> Bool { self is :ready | :awaiting_repair }

// Who first declared a room finished, and its stamp.
pub data Finish { student_id: Text, at: Moment }

pub type Fault = Text
  where not it.is_blank() and it.char_count() <= 300,
    "Say what to correct, in up to 300 characters."

// A task that has a fault was sent back. One that needs repair is neither a pass nor a miss.
pub data Verdict { task_id: Text, reason: Reason, fault: Fault?, needs_repair: Bool = false }
  where not (needs_repair and fault is not none)

pub fn Verdict.is_pass(self) -> Bool { @fault is none and not @needs_repair }

// `student_id` says whose work was inspected, and a first inspection may have others too.
pub data Inspection {
  student_id: Text,
  shared_with: List<Text> = [],
  instructor_id: Text,
  at: Moment,
  stamp: Moment? = none,  // An older build didn't save this.
  verdicts: List<Verdict>,
}

pub fn Inspection.has_faults(self) -> Bool { @verdicts.any(it => it.fault is not none) }

// One preparation of one room. `since` is when its stage last changed.
pub data Job {
  room_id: Text,
  student_id: Text,
  handed_on_by: List<Text> = [],  // the ids of the students who had it before
  stage: Stage = :preparing,
  since: Moment,
  ticked: List<Text> = [],  // the ids of the tasks that the student has ticked
  first_finish: Finish? = none,
  also_finished_by: List<Text> = [],  // any others who finished it before its first inspection
  inspector_id: Text? = none,         // whoever is inspecting it now
  inspections: List<Inspection> = [],
  taken_back_by: Text? = none,  // until it's finished again
}
  where (first_finish is not none or (stage is :preparing and inspections.is_empty()))
    and are_distinct(also_finished_by)
    and also_finished_by.all(id => first_finish is some(finish) and finish.student_id != id)

fn are_distinct(ids: [Text]) -> Bool {
  claim result == ids.all_distinct(id => id)

  for position, id in ids {
    if ids[..position].has(id) { return false }
  }

  true
}

// Everyone who has had the room, perhaps more than once. A job that an older build saved names only
// the student who has it and the one who first finished it.
pub fn Job.student_ids(self) -> List<Text> {
  var ids = copy @handed_on_by
  ids.push(@student_id)
  if @first_finish is some(finish) { ids.push(finish.student_id) }
  ids
}

// The students who declared the room finished before its first inspection, each of them once.
pub fn Job.finisher_ids(self) -> List<Text> {
  finish = @first_finish else return []
  [finish.student_id] + @also_finished_by
}

pub fn Job.add_inspection(edit self, inspection: Inspection, has_serious_repair: Bool) {
  require @first_finish is not none
  proved require has_serious_repair or inspection.verdicts.all(it => not it.needs_repair)
  claim (@stage is :correcting) == inspection.verdicts.any(it => it.fault is not none)
  claim if inspection.verdicts.any(it => it.needs_repair) {
    @stage is :correcting | :awaiting_repair
  }

  claim @first_finish == old @first_finish
  claim @inspections == old @inspections + [inspection]
  claim if @stage is :ready {
    every task_id: Text {
      if (old self).has_passed(task_id) or inspection.has_verdict_on(task_id) {
        @has_passed(task_id)
      }
    }
  }

  @stage = if inspection.has_faults() {
    :correcting
  } else if has_serious_repair {
    :awaiting_repair
  } else {
    :ready
  }

  @since = inspection.at
  @inspector_id = none
  @inspections.push(inspection)
}

pub fn Job.last_verdict(self, task_id: Str) -> Verdict? {
  claim (result is not none) == @has_verdict_on(task_id)
  claim (result is some(last) and last.is_pass()) == @has_passed(task_id)

  for inspection in reverse @inspections {
    if inspection.verdicts.last_where(it => it.task_id == task_id) is some(verdict) {
      return verdict
    }
  }

  none
}

// The last two are by each student whom the first inspection names.
pub data JobIndexes {
  room: store.Index<Text>,
  inspected: store.Index<(Text, Moment)>,  // and then by when it was first inspected
  right_first_time: store.Index<Text>,
}

pub JobIndexes is store.Indexes<Text, Job> {
  fn add_keys(edit self, _id: Text, job: Job) {
    claim every room_id: Text {
      @room.has(room_id) == ((old @room).has(room_id) or room_id == job.room_id)
    }

    @room.add(job.room_id)
    first = job.inspections.first() else return
    for student_id in [first.student_id] + first.shared_with {
      @inspected.add((student_id, first.stamp else first.at))
      if not first.has_faults() { @right_first_time.add(student_id) }
    }
  }
}

pub data Closing { at: Moment, stamp: Moment }

// `task_id` is there if an inspection found it.
pub data Repair {
  room_id: Text,
  note: RepairNote,
  severity: Severity,
  task_id: Text? = none,
  reporter_id: Text,
  reported_at: Moment,
  closed: Closing? = none,
}

// The first three are by room.
pub data RepairIndexes {
  room: store.Index<Text>,
  open: store.Index<Text>,
  open_and_serious: store.Index<Text>,
  closed: store.Index<Moment>,  // by stamp
}

pub RepairIndexes is store.Indexes<Text, Repair> {
  fn add_keys(edit self, _id: Text, repair: Repair) {
    claim every room_id: Text {
      @open_and_serious.has(room_id)
        == ((old @open_and_serious).has(room_id)
          or (room_id == repair.room_id and repair.severity is :serious and repair.closed is none))
    }

    claim every room_id: Text {
      @room.has(room_id) == ((old @room).has(room_id) or room_id == repair.room_id)
    }

    @room.add(repair.room_id)
    if repair.closed is some(closing) {
      @closed.add(closing.stamp)
      return
    }

    @open.add(repair.room_id)
    if repair.severity is :serious { @open_and_serious.add(repair.room_id) }
  }
}

pub data Draw { picks: List<Pick> }

// The owner of every draw. It's no account's id.
const instructors = "instructors"

pub type State {
  // By user id. Show these to others, and not email addresses.
  pub names: store.Table<Text, UserName> = store.Table(),
  pub tasks: store.Table<Text, Task> = store.Table(),                               // by id
  pub rooms: store.Table<Text, Room, store.InMemory, RoomIndexes> = store.Table(),  // by id
  pub jobs: store.Table<Text, Job, store.InMemory, JobIndexes> = store.Table(),     // by id

  // By job id. Other modules can't reach this table, so they can't even compare a row with a guess.
  draws: store.Table<Text, Private<Draw>> = store.Table(),

  // By student id and task id. Each belongs to its student.
  pub records: store.Table<(Text, Text), Private<Record>> = store.Table(),

  // By id, which is the order that they were reported in.
  pub repairs: store.Table<Text, Repair, store.InMemory, RepairIndexes> = store.Table(),

  pub readonly last_stamp: Moment = Moment.epoch(),
}

pub State is store.Tables

// The time to save with a first finish, an inspection, a miss, a check-in or the closing of a
// repair. Their order says which passes clear a miss, what's recent and what was repaired since a
// check-in, so stamps keep going up even if the clock is set back. Don't show one.
pub fn State.new_stamp(edit self, now: Moment) -> Moment {
  @last_stamp = max(now, @last_stamp + 1ms)
  @last_stamp
}

pub fn State.current_task_ids(self) -> List<Text> {
  // The rules and the code both call this, so only this claim would notice a task left out.
  claim every id: Text {
    if @tasks.row(id) is some(task) and not task.is_retired { result.has(id) }
  }

  claim every id in result { @tasks.row(id) is some(task) and not task.is_retired }

  @tasks.all().keys().filter(id => @tasks.get(id)?.is_retired == false)
}

pub fn State.is_safety_task(self, id: Str) -> Bool {
  claim if @tasks.row(id) is some(task) { result == task.details.is_safety }

  @tasks.get(id)?.details.is_safety == true
}

// Whether this room has a serious repair that's still open.
pub fn State.has_serious_repair(self, room_id: Str) -> Bool {
  // The rules and the code both call this, so only this claim would notice a repair left out.
  claim result == @is_under_repair(room_id)

  @repairs.count_by(it => it.open_and_serious, room_id) > 0
}

// Whether a serious repair in this room has been closed since this check-in.
pub fn State.was_repaired_since(self, room_id: Str, check_in: CheckIn) -> Bool {
  // The rules and the code both call this too.
  claim result == any id: Text {
    @repairs.row(id) is some(repair)
      and repair.room_id == room_id
      and repair.severity is :serious
      and repair.closed is some(closing)
      and closing.stamp >= check_in.stamp
  }

  @repairs.all_with_key(it => it.room, room_id).values().any(repair => {
    repair.severity is :serious and repair.closed is some(it) and it.stamp >= check_in.stamp
  })
}

// How many times a serious repair has been reported or closed in this room. It never goes down, so
// a repair that has come and gone still shows in it.
pub fn State.repair_changes(self, room_id: Str) -> Int {
  all = @repairs.all_with_key(it => it.room, room_id).values()
  all.count(it => it.severity is :serious)
    + all.count(it => it.severity is :serious and it.closed is not none)
}

// The ids of the tasks that have an open repair in this room.
pub fn State.tasks_under_repair(self, room_id: Str) -> List<Text> {
  // The rules and the code both call this too.
  claim every task_id: Text {
    result.has(task_id) == @is_task_under_repair(room_id, task_id)
  }

  @repairs
    .all_with_key(it => it.open_and_serious, room_id)
    .values()
    .filter_map(it => copy it.task_id)
}

pub fn State.add_draw(edit self, job_id: Str, picks: [Pick]) {
  @draws.insert(job_id, Private(instructors, Draw { picks }))
}

// These two are for the proofs in secrecy.stet.
pub fn State.without_draws(self) -> State { @with_draws_of(State {}) }

pub fn State.with_draws_of(self, other: State) -> State {
  claim identical(result.draws, other.draws)
  claim identical(
    (result.names, result.tasks, result.rooms, result.jobs, result.records, result.last_stamp),
    (@names, @tasks, @rooms, @jobs, @records, @last_stamp),
  )

  claim identical(result.repairs, @repairs)

  var twin = copy self
  twin.draws = copy other.draws
  twin
}

// For an id that came from a saved row, and not from a caller.
pub fn State.saved_job(self, id: Str) -> Job { @jobs.get(id) else panic("a room's job is saved") }

// For a job id that came from this room's row. The rules only give a room a job of its own, but a
// proof starts from any rows at all, so this tests it.
pub fn State.job_of_room(self, room_id: Str, job_id: Str) -> Job {
  job = @saved_job(job_id)
  if job.room_id != room_id { panic("a room's job is for that room") }
  job
}

pub const database = saved_state.Database<State>.new()

// Users sign in with an email address that they've shown is theirs. Their session is in a cookie.
pub const store_options: saved_state.Options = saved_state.Options {
  members: members.Options {
    token_transport: :cookie,
    names: :confirmed_emails,
    // So that an admin who leaves can be removed by another. Any admin can then demote or disable
    // the rest, so say that in your README.
    top_role: Role.admin.rank(),
  },
}
