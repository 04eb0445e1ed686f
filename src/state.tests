// What the tests of the rules share. Each file of rules has a file of tests, which breaks each of
// its rules on purpose. The mutations never do, so nothing else would notice if a rule were
// weakened or removed.

table role_of(user_id: Str) -> Role {
  "ines" => :instructor
  "rex"  => :reception
  else   => :student
}

// Returns the name of the rule that this edit breaks, or "" if it's allowed.
fn broken(before: State, user_id: Str, make_edit: fn(edit State)) -> Text {
  var after = copy before
  var tx = saved_state.fake_tx(user_id, Moment.epoch(), role_of(user_id).rank())
  make_edit(edit after)
  saved_state.run_rules(before, after, edit tx)
  if tx.broken_rule is some(rule) { "{rule.text()}" } else { "" }
}

// ## A hotel

fn task(is_safety: Bool) -> Task {
  Task { details: TaskDetails { title: "A task", standard: "", is_safety } }
}

fn room(use: Use) -> Room { Room { number: "101", floor: 1, use, since: Moment.epoch() } }

const anns_job = Job { room_id: "101", student_id: "ann", since: Moment.epoch() }

// Ann is preparing room 101.
fn hotel() -> State {
  var db = State {}
  db.tasks.insert("alarm", task(is_safety: true))
  db.tasks.insert("bed", task(is_safety: false))
  db.rooms.insert("101", room(:assigned("job")))
  db.rooms.insert("102", Room { ..room(:to_prepare), number: "102" })
  db.jobs.insert("job", anns_job)
  db
}

// ## Finishing

const anns_finish = Finish { student_id: "ann", at: Moment.epoch() }
const waiting_job = Job { ..anns_job, stage: :waiting, first_finish: anns_finish }

// Ann finished the room and took it back, and then Bo finished it.
const shared_job = Job {
  ..waiting_job,
  student_id: "bo",
  handed_on_by: ["ann"],
  also_finished_by: ["bo"],
}

fn declare(edit db: State, drawn_ids: [Str]) {
  picks = drawn_ids.map(task_id => Pick { task_id, reason: :spot_check })
  db.draws.put("job", Private(instructors, Draw { picks }))
  db.jobs.put("job", waiting_job)
}

fn hotel_with_draw(drawn_ids: [Str]) -> State {
  var db = hotel()
  declare(edit db, drawn_ids)
  db
}

// ## Inspecting

const empty_inspection = Inspection {
  student_id: "ann",
  instructor_id: "ines",
  at: Moment.epoch(),
  stamp: Moment.epoch(),
  verdicts: [],
}

const bed_passed = Verdict { task_id: "bed", reason: :spot_check, fault: none }
const bed_missed = Verdict { ..bed_passed, fault: "Do it again." }

fn release(edit db: State, passed_ids: [Str], missed_ids: [Str] = []) {
  verdicts = passed_ids.map(task_id => Verdict { task_id, reason: :spot_check, fault: none })
    + missed_ids.map(task_id => Verdict { task_id, reason: :spot_check, fault: "Do it again." })
  inspection = Inspection { ..empty_inspection, verdicts }
  db.jobs.put("job", Job { ..waiting_job, stage: :ready, inspections: [inspection] })
  for task_id in passed_ids { set_record(edit db, "ann", task_id, one_pass) }
  for task_id in missed_ids { set_record(edit db, "ann", task_id, one_miss) }
}

// Adds an inspection, and leaves the records alone.
fn add_round(edit db: State, verdicts: [Verdict], stage: Stage) {
  var job = db.saved_job("job")
  job.inspections.push(
    if job.inspections.is_empty() {
      Inspection { ..empty_inspection, shared_with: job.also_finished_by, verdicts }
    } else {
      Inspection { ..empty_inspection, student_id: job.student_id, verdicts }
    }
  )

  db.jobs.put("job", Job { ..job, stage })
}

fn set_stage(edit db: State, stage: Stage) {
  db.jobs.put("job", Job { ..db.saved_job("job"), stage })
}

// Returns the rule that's broken by giving this verdict on the bed, and saving these records of it.
fn broken_by_verdict(before: State, verdict: Verdict, records: [(Str, Record)]) -> Text {
  broken(before, "ines", db => {
    add_round(edit db, [copy verdict], :correcting)
    for (student_id, record) in records { set_record(edit db, student_id, "bed", record) }
  })
}

// ## Records

const one_pass = Record { run: 1, passes: 1 }
const one_miss = Record { misses: 1, missed_at: Moment.epoch() }

fn set_record(edit db: State, student_id: Str, task_id: Str, record: Record) {
  db.records.put((student_id, task_id), Private(student_id, record))
}

fn miss_bed(edit db: State) {
  db.records.put(("ann", "bed"), Private("ann", Record {}.after_miss(Moment.epoch())))
}

// ## Repairs

const leak = Repair {
  room_id: "101",
  note: "It leaks.",
  severity: :minor,
  reporter_id: "rex",
  reported_at: Moment.epoch(),
}

const a_closing = Closing { at: Moment.epoch(), stamp: Moment.epoch() }
const mended_leak = Repair { ..leak, closed: a_closing }
const flood = Repair { ..leak, severity: :serious }
const mended_flood = Repair { ..flood, closed: a_closing }
