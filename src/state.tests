// These tests break each rule in rules.stet on purpose. The mutations never do, so nothing else
// would notice if a rule were weakened or removed.

fn task(is_safety: Bool) -> Task {
  Task { details: TaskDetails { title: "A task", standard: "", is_safety } }
}

const anns_job = Job { room_id: "101", student_id: "ann", since: Moment.epoch() }

// Ann is preparing room 101.
fn hotel() -> State {
  var db = State {}
  db.tasks.insert("alarm", task(is_safety: true))
  db.tasks.insert("bed", task(is_safety: false))
  db.rooms.insert("101", room(:assigned("job")))
  db.rooms.insert("102", Room { ..room(:to_prepare), number: "102" })
  db.jobs.insert("job", anns_job)
  db
}

fn room(use: Use) -> Room { Room { number: "101", floor: 1, use, since: Moment.epoch() } }

table role_of(user_id: Str) -> Role {
  "ines" => :instructor
  "rex"  => :reception
  else   => :student
}

// Returns the name of the rule that this edit breaks, or "" if it's allowed.
fn broken(before: State, user_id: Str, make_edit: fn(edit State)) -> Text {
  var after = copy before
  var tx = saved_state.fake_tx(user_id, Moment.epoch(), role_of(user_id).rank())
  make_edit(edit after)
  saved_state.run_rules(before, after, edit tx)
  if tx.broken_rule is some(rule) { "{rule.text()}" } else { "" }
}

test "only an instructor sets someone else's name" {
  expect broken(hotel(), each("ann", "ines"), db => db.names.put("ann", "Ann")) == ""
  expect broken(hotel(), each("bo", "rex"), db => db.names.put("ann", "Ann")).contains("name")
}

test "only an instructor changes the tasks" {
  relaxed = task(is_safety: false)
  expect broken(hotel(), "ines", db => db.tasks.put("alarm", relaxed)) == ""
  expect broken(hotel(), each("ann", "rex"), db => db.tasks.put("alarm", relaxed)).contains("tasks")
}

test "only an instructor lists the rooms" {
  expect broken(hotel(), "ines", db => db.rooms.remove("102")) == ""
  expect broken(hotel(), each("ann", "rex"), db => db.rooms.remove("102"))
    .contains("lists the rooms")
}

test "a student works only on their own rooms" {
  for_bo = Job { ..anns_job, student_id: "bo", handed_on_by: ["ann"] }
  expect broken(hotel(), "ines", db => db.jobs.put("job", for_bo)) == ""
  expect broken(hotel(), each("ann", "bo"), db => db.jobs.put("job", for_bo)).contains("their own")
}

test "a room remembers each student who has had it" {
  var before = hotel()
  before.jobs.put("job", Job { ..anns_job, handed_on_by: ["cy"] })
  forgetful = Job { ..anns_job, student_id: "bo", handed_on_by: [each("ann", "cy")] }
  expect broken(before, "ines", db => db.jobs.put("job", forgetful)).contains("remembers")
}

test "a room has one student at a time" {
  expect broken(hotel(), "ines", db => db.jobs.put("second", anns_job)).contains("one student")
  expect broken(hotel(), "ines", db => db.rooms.put("101", room(:to_prepare)))
    .contains("one student")
}

const anns_finish = Finish { student_id: "ann", at: Moment.epoch() }
const waiting_job = Job { ..anns_job, stage: :waiting, first_finish: anns_finish }

fn declare(edit db: State, drawn_ids: [Str]) {
  picks = drawn_ids.map(task_id => Pick { task_id, reason: :spot_check })
  db.draws.put("job", Private(instructors, Draw { picks }))
  db.jobs.put("job", waiting_job)
}

fn hotel_with_draw(drawn_ids: [Str]) -> State {
  var db = hotel()
  declare(edit db, drawn_ids)
  db
}

fn miss_bed(edit db: State) {
  db.records.put(("ann", "bed"), Private("ann", Record {}.after_miss(Moment.epoch())))
}

test "a room's tasks are drawn once" {
  drawn = hotel_with_draw(["alarm", "bed"])
  expect broken(drawn, each("ann", "ines"), db => declare(edit db, ["alarm"])).contains("once")
  expect broken(drawn, "ann", db => db.draws.remove("job")).contains("once")
  expect broken(drawn, "ann", db => db.jobs.remove("job")).contains("once")
  expect broken(drawn, "ann", db => db.jobs.put("job", anns_job)).contains("once")
}

test "nothing is drawn until a room is finished" {
  early = Private(instructors, Draw { picks: [] })
  expect broken(hotel(), each("ann", "ines"), db => db.draws.put("job", early))
    .contains("until a room is finished")
}

test "every safety task and missed task is drawn" {
  var before = hotel()
  expect broken(before, "ann", db => declare(edit db, ["alarm"])) == ""
  expect broken(before, "ann", db => declare(edit db, ["bed"])).contains("is drawn")
  expect broken(before, "ann", db => db.jobs.put("job", waiting_job)).contains("is drawn")
  miss_bed(edit before)
  expect broken(before, "ann", db => declare(edit db, ["alarm"])).contains("is drawn")
}

const empty_inspection = Inspection {
  student_id: "ann",
  instructor_id: "ines",
  at: Moment.epoch(),
  stamp: Moment.epoch(),
  verdicts: [],
}

fn release(edit db: State, passed_ids: [Str], missed_ids: [Str] = []) {
  verdicts = passed_ids.map(task_id => Verdict { task_id, reason: :spot_check, fault: none })
    + missed_ids.map(task_id => Verdict { task_id, reason: :spot_check, fault: "Do it again." })
  inspection = Inspection { ..empty_inspection, verdicts }
  db.jobs.put("job", Job { ..waiting_job, stage: :ready, inspections: [inspection] })
  for task_id in passed_ids { set_record(edit db, "ann", task_id, one_pass) }
  for task_id in missed_ids { set_record(edit db, "ann", task_id, one_miss) }
}

const one_pass = Record { run: 1, passes: 1 }
const one_miss = Record { misses: 1, missed_at: Moment.epoch() }

fn set_record(edit db: State, student_id: Str, task_id: Str, record: Record) {
  db.records.put((student_id, task_id), Private(student_id, record))
}

test "only an instructor passes or fails anything" {
  drawn = hotel_with_draw(["alarm"])
  expect broken(drawn, "ines", db => release(edit db, ["alarm"])) == ""
  expect broken(drawn, "ann", db => release(edit db, ["alarm"])).contains("passes or fails")
  expect broken(drawn, each("ann", "rex"), db => miss_bed(edit db)).contains("passes or fails")
}

test "a verdict is never changed or removed" {
  var ready = hotel_with_draw(["alarm"])
  release(edit ready, ["alarm"])
  expect broken(ready, "ines", db => release(edit db, ["alarm", "bed"])).contains("verdict")
  expect broken(ready, "ines", db => db.jobs.put("job", waiting_job)).contains("verdict")
}

test "a room is finished by the student who has it" {
  expect broken(hotel(), "ines", db => declare(edit db, ["alarm"])).contains("is finished by")
  forged = each(
    Finish { ..anns_finish, student_id: "bo" },
    Finish { ..anns_finish, at: anns_finish.at + 1h },
  )
  expect broken(hotel(), "ann", db => {
    declare(edit db, ["alarm"])
    db.jobs.put("job", Job { ..waiting_job, first_finish: forged })
  }).contains("is finished by")
}

test "stamps never go back" {
  var before = hotel()
  _ = before.new_stamp(Moment.epoch() + 1h)
  expect broken(before, "ines", db => { _ = db.new_stamp(Moment.epoch()) }) == ""
  expect broken(before, "ines", db => db.last_stamp = Moment.epoch()).contains("never go back")
}

const begun_job = Job { ..waiting_job, inspector_id: "ines" }

test "a room isn't taken back once its inspection has begun" {
  var before = hotel_with_draw(["alarm"])
  expect broken(before, "ann", db => db.jobs.put("job", Job { ..waiting_job, stage: :preparing }))
    == ""

  before.jobs.put("job", begun_job)
  expect broken(before, "ann", db => db.jobs.put("job", Job { ..begun_job, ticked: ["bed"] })) == ""
  for dodge in [Job { ..begun_job, stage: :preparing }, waiting_job] {
    expect broken(before, "ann", db => db.jobs.put("job", dodge)).contains("has begun")
  }

  handed_over = Job { ..begun_job, student_id: "bo", handed_on_by: ["ann"] }
  expect broken(before, "ines", db => db.jobs.put("job", handed_over)).contains("has begun")
}

test "nobody inspects their own work" {
  var before = hotel_with_draw(["alarm"])
  expect broken(before, "ines", db => db.jobs.put("job", begun_job)) == ""

  // Ines was a student when she had the room.
  hers = each(
    Job { ..waiting_job, handed_on_by: ["ines"] },
    Job { ..waiting_job, student_id: "ines" },
    Job { ..waiting_job, first_finish: Finish { ..anns_finish, student_id: "ines" } },
  )

  before.jobs.put("job", hers)
  expect broken(before, "ines", db => db.jobs.put("job", Job { ..hers, inspector_id: "ines" }))
    .contains("own work")
  expect broken(before, "ines", db => db.jobs.put("job", Job { ..hers, stage: :ready }))
    .contains("own work")
}

test "a ready room has passed what was drawn, sent back, missed last time or is for safety" {
  expect broken(hotel_with_draw(["bed"]), "ines", db => release(edit db, [each("alarm", "bed")]))
    .contains("a ready room")

  var before = hotel_with_draw(["alarm"])
  expect broken(before, "ines", db => release(edit db, ["alarm"], ["bed"])).contains("a ready room")
  miss_bed(edit before)
  expect broken(before, "ines", db => release(edit db, ["alarm"])).contains("a ready room")
}

test "a ready room has passed what was missed last time by anyone who has had it" {
  var before = hotel_with_draw(["alarm"])
  job = each(Job { ..waiting_job, student_id: "bo" }, Job { ..waiting_job, handed_on_by: ["bo"] })
  before.jobs.put("job", job)
  set_record(edit before, "bo", "bed", one_miss)
  expect broken(before, "ines", db => {
    release(edit db, ["alarm"])
    inspections = db.saved_job("job").inspections
    db.jobs.put("job", Job { ..job, stage: :ready, inspections })
  }).contains("every safety task and missed task")
}

const bed_passed = Verdict { task_id: "bed", reason: :spot_check, fault: none }
const bed_missed = Verdict { ..bed_passed, fault: "Do it again." }

// Adds an inspection, and leaves the records alone.
fn add_round(edit db: State, verdicts: [Verdict], stage: Stage) {
  var job = db.saved_job("job")
  job.inspections.push(
    if job.inspections.is_empty() {
      Inspection { ..empty_inspection, shared_with: job.also_finished_by, verdicts }
    } else {
      Inspection { ..empty_inspection, student_id: job.student_id, verdicts }
    }
  )

  db.jobs.put("job", Job { ..job, stage })
}

test "a pass that's overturned doesn't make a room ready, or keep it so" {
  var before = hotel_with_draw(["alarm", "bed"])
  stage = each(Stage.waiting, Stage.ready)
  add_round(edit before, [Verdict { ..bed_passed, task_id: "alarm" }, bed_passed], stage)
  expect broken(before, "ines", db => add_round(edit db, [], :ready)) == ""
  expect broken(before, "ines", db => {
    add_round(edit db, [bed_missed], :ready)
    set_record(edit db, "ann", "bed", one_miss)
  }).contains("drawn or sent back")
}

// Returns the rule that's broken by giving this verdict on the bed, and saving these records of it.
fn broken_by_verdict(before: State, verdict: Verdict, records: [(Str, Record)]) -> Text {
  broken(before, "ines", db => {
    add_round(edit db, [copy verdict], :correcting)
    for (student_id, record) in records { set_record(edit db, student_id, "bed", record) }
  })
}

test "a first look counts once, for the student who finished the room" {
  before = hotel_with_draw(["alarm", "bed"])
  (verdict, right, wrong) = each((bed_passed, one_pass, one_miss), (bed_missed, one_miss, one_pass))
  expect broken_by_verdict(before, verdict, [("ann", right)]) == ""
  expect broken_by_verdict(before, verdict, []).contains("right student")
  expect broken_by_verdict(before, verdict, [("bo", right)]).contains("right student")
  expect broken_by_verdict(before, verdict, [("ann", wrong)]).contains("right student")
  expect broken_by_verdict(before, verdict, [("ann", Record { ..right, run: 2 })])
    .contains("right student")
  expect broken_by_verdict(before, verdict, [("ann", right), ("bo", right)])
    .contains("only by a verdict")
}

// Ann finished the room and took it back, and then Bo finished it.
const shared_job = Job {
  ..waiting_job,
  student_id: "bo",
  handed_on_by: ["ann"],
  also_finished_by: ["bo"],
}

test "a room remembers just those who finished it before its first inspection" {
  var before = hotel_with_draw(["alarm"])
  handed_over = Job { ..shared_job, stage: :preparing, also_finished_by: [] }
  before.jobs.put("job", handed_over)
  expect broken(before, "bo", db => db.jobs.put("job", shared_job)) == ""
  wrong = each(
    Job { ..shared_job, also_finished_by: [] },
    Job { ..shared_job, also_finished_by: ["bo", "cy"] },
    Job { ..shared_job, stage: :preparing },
  )

  expect broken(before, "bo", db => db.jobs.put("job", wrong)).contains("who finished it")
  before.jobs.put("job", shared_job)
  expect broken(before, "bo", db => db.jobs.put("job", handed_over)).contains("who finished it")
}

test "a first look at shared work is a miss for each student, or a pass for none" {
  var before = hotel_with_draw(["alarm", "bed"])
  before.jobs.put("job", shared_job)
  student_id = each("ann", "bo")
  expect broken_by_verdict(before, bed_missed, [("ann", one_miss), ("bo", one_miss)]) == ""
  expect broken_by_verdict(before, bed_missed, [(student_id, one_miss)]).contains("right student")
  expect broken_by_verdict(before, bed_passed, []) == ""
  expect broken_by_verdict(before, bed_passed, [(student_id, one_pass)])
    .contains("only by a verdict")

  // The rule above is the first to object, so this asks the other one directly.
  var after = copy before
  add_round(edit after, [bed_passed], :correcting)
  set_record(edit after, student_id, "bed", one_pass)
  expect not trust_is_earned_alone(before, after)
}

test "an older job is shared only if its student must have finished it before any inspection" {
  (stage, rounds, is_shared) = each(
    (Stage.waiting, 0, true),
    (Stage.ready, 1, true),
    (Stage.preparing, 0, false),
    (Stage.correcting, 1, false),
    (Stage.waiting, 1, false),
    (Stage.ready, 2, false),
  )

  student_id = each("ann", "bo")
  older = JobV1 {
    room_id: "101",
    student_id,
    stage,
    since: Moment.epoch(),
    first_finish: anns_finish,
    inspections: List.filled(rounds, empty_inspection),
  }

  expect Job.upgrade(older).finisher_ids().join(" ")
    == if is_shared and student_id == "bo" { "ann bo" } else { "ann" }
}

test "a correction counts only if it's missed, and for the student who made it" {
  var before = hotel_with_draw(["alarm", "bed"])
  add_round(edit before, [bed_missed], :waiting)
  before.jobs.put("job", Job { ..before.saved_job("job"), student_id: "bo" })
  expect broken_by_verdict(before, bed_missed, [("bo", one_miss)]) == ""
  expect broken_by_verdict(before, bed_missed, [("ann", one_miss)]).contains("right student")
  expect broken_by_verdict(before, bed_passed, []) == ""
  expect broken_by_verdict(before, bed_passed, [(each("ann", "bo"), one_pass)])
    .contains("only by a verdict")
}

test "only later work clears a miss" {
  var before = hotel_with_draw(["alarm", "bed"])
  miss_bed(edit before)
  still_missed = Record { ..one_miss, passes: 1 }
  expect broken_by_verdict(before, bed_passed, [("ann", still_missed)]) == ""
  expect broken_by_verdict(before, bed_passed, [("ann", Record { ..still_missed, run: 1 })])
    .contains("right student")
  expect broken(before, "ines", db => db.records.remove(("ann", "bed")))
    .contains("only by a verdict")
}

test "an inspection says who made it, and of whose work" {
  fair = empty_inspection
  inspections = each(
    [Inspection { ..fair, student_id: "bo" }][..],
    [Inspection { ..fair, shared_with: ["bo"] }][..],
    [Inspection { ..fair, instructor_id: "ivo" }][..],
    [Inspection { ..fair, stamp: none }][..],
    [fair, fair][..],
  )
  expect broken(hotel_with_draw(["alarm"]), "ines", db => db.jobs.put("job", Job {
    ..waiting_job,
    inspections,
  })).contains("who made it")
}

test "a task is never removed, and only a listed one is drawn or inspected" {
  expect broken(hotel(), "ines", db => db.tasks.remove("bed")).contains("never removed")
  expect broken(hotel(), "ann", db => declare(edit db, ["alarm", "moat"])).contains("on the list")
  expect broken(hotel_with_draw(["alarm"]), "ines", db => release(edit db, ["alarm", "moat"]))
    .contains("on the list")
}

test "a guest only gets a room that's ready" {
  var before = hotel_with_draw(["alarm"])
  expect broken(before, "rex", db => db.rooms.put("101", room(:occupied))).contains("a guest")
  release(edit before, ["alarm"])
  expect broken(before, "rex", db => db.rooms.put("101", room(:occupied))) == ""
}

test "a guest's room has passed every safety task that's on the checklist by then" {
  var before = hotel_with_draw(["alarm"])
  release(edit before, ["alarm"])
  task_id = each("bed", "lock")
  before.tasks.put(task_id, task(is_safety: true))
  expect broken(before, "rex", db => db.rooms.put("101", room(:occupied))).contains("safety task")
  before.tasks.put(task_id, Task { ..task(is_safety: true), is_retired: true })
  expect broken(before, "rex", db => db.rooms.put("101", room(:occupied))) == ""
}

test "a ready room is only held back for a safety task, and not once it has a guest" {
  var before = hotel_with_draw(["alarm"])
  release(edit before, ["alarm"])
  held = Job { ..before.saved_job("job"), stage: :waiting }
  expect broken(before, "ines", db => db.jobs.put("job", held)).contains("only held back")

  // That takes no instructor, but leaves no room for any other change.
  before.tasks.put("lock", task(is_safety: true))
  expect broken(before, each("ines", ""), db => db.jobs.put("job", held)) == ""
  ticked = Job { ..held, ticked: ["bed"] }
  expect broken(before, "ines", db => db.jobs.put("job", ticked)).contains("only held back")
  expect broken(before, "bo", db => db.jobs.put("job", ticked)).contains("their own")
  expect broken(before, "bo", db => {
    db.jobs.put("job", held)
    miss_bed(edit db)
  }).contains("passes or fails")

  before.rooms.put("101", room(:occupied))
  expect broken(before, "ines", db => db.jobs.put("job", held)).contains("one student")
}

test "each preparation starts afresh" {
  var vacated = hotel_with_draw(["alarm"])
  release(edit vacated, ["alarm"])
  vacated.rooms.put("101", room(:to_prepare))
  expect broken(vacated, "rex", db => db.rooms.put("101", room(:assigned("job"))))
    .contains("afresh")
}

test "a student can't work the front desk" {
  var before = hotel_with_draw(["alarm"])
  release(edit before, ["alarm"])
  moved = each(room(:occupied), room(:to_prepare), room(:out_of_service), Room {
    ..room(:assigned("job")),
    is_guest_waiting: true,
  })

  expect broken(before, each("rex", "ines"), db => db.rooms.put("101", moved)) == ""
  expect broken(before, "ann", db => db.rooms.put("101", moved)).contains("front desk")

  before.rooms.put("101", room(:occupied))
  expect broken(before, "ann", db => db.rooms.put("101", room(:to_prepare))).contains("front desk")
}

test "a room isn't closed while someone has it" {
  var before = hotel()
  before.rooms.put("101", room(each(Use.assigned("job"), Use.occupied)))
  expect broken(before, "rex", db => db.rooms.put("101", room(:out_of_service))).contains("closed")
}

const leak = Repair {
  room_id: "101",
  note: "It leaks.",
  severity: :minor,
  reporter_id: "rex",
  reported_at: Moment.epoch(),
}

const a_closing = Closing { at: Moment.epoch(), stamp: Moment.epoch() }
const mended_leak = Repair { ..leak, closed: a_closing }

test "a repair is never edited, reopened or removed" {
  var before = hotel()
  expect broken(before, "rex", db => db.repairs.put("leak", mended_leak)).contains("never edited")
  before.repairs.put("leak", leak)
  expect broken(before, each("rex", "ines"), db => db.repairs.put("leak", mended_leak)) == ""
  edited = each(Repair { ..leak, note: "It drips." }, Repair { ..mended_leak, severity: :serious })
  expect broken(before, "ines", db => db.repairs.put("leak", edited)).contains("never edited")
  expect broken(before, "ines", db => db.repairs.remove("leak")).contains("never edited")
  before.repairs.put("leak", mended_leak)
  expect broken(before, "ines", db => db.repairs.put("leak", leak)).contains("never edited")
}

test "a repair says who reported it, and a student only reports one in their own room" {
  var before = hotel_with_draw(["alarm"])
  (anns, bos) = (Repair { ..leak, reporter_id: "ann" }, Repair { ..leak, reporter_id: "bo" })
  expect broken(before, "ann", db => db.repairs.put("leak", anns)) == ""
  expect broken(before, "rex", db => db.repairs.put("leak", anns)).contains("who reported")
  expect broken(before, "bo", db => db.repairs.put("leak", bos)).contains("only reports")
  before.repairs.put("leak", leak)
  expect broken(before, "ann", db => db.repairs.put("leak", mended_leak)).contains("only reports")
  release(edit before, ["alarm"])
  expect broken(before, "ann", db => db.repairs.put("late", anns)).contains("only reports")
}

test "a repair's room is never removed" {
  var before = hotel()
  expect broken(before, "rex", db => db.repairs.put("leak", Repair { ..leak, room_id: "none" }))
    .contains("repair's room")
  before.repairs.put("leak", Repair { ..mended_leak, room_id: "102" })
  expect broken(before, "ines", db => db.rooms.remove("102")).contains("repair's room")
}

const flood = Repair { ..leak, severity: :serious }
const mended_flood = Repair { ..flood, closed: a_closing }

fn set_stage(edit db: State, stage: Stage) {
  db.jobs.put("job", Job { ..db.saved_job("job"), stage })
}

test "a guest's room has no open serious repair" {
  var before = hotel_with_draw(["alarm"])
  release(edit before, ["alarm"])
  before.repairs.put("other", each(leak, mended_flood, Repair { ..flood, room_id: "102" }))
  expect broken(before, "rex", db => db.rooms.put("101", room(:occupied))) == ""
  before.repairs.put("flood", flood)
  expect broken(before, "rex", db => db.rooms.put("101", room(:occupied)))
    .contains("serious repair")
}

test "a room is only released after its serious repairs are closed" {
  var before = hotel_with_draw(["alarm"])
  before.repairs.put("flood", flood)
  expect broken(before, "ines", db => release(edit db, ["alarm"])).contains("only released")
  expect broken(before, "ines", db => {
    db.repairs.put("flood", mended_flood)
    release(edit db, ["alarm"])
  }).contains("only released")

  before.repairs.put("flood", mended_flood)
  expect broken(before, "ines", db => release(edit db, ["alarm"])) == ""
}

test "a ready room only awaits a serious repair, and does until the last one is closed" {
  var before = hotel_with_draw(["alarm"])
  release(edit before, ["alarm"])
  before.repairs.put("leak", leak)
  expect broken(before, "ines", db => set_stage(edit db, :awaiting_repair))
    .contains("only held back")
  before.repairs.put("flood", flood)
  expect broken(before, "rex", db => set_stage(edit db, :awaiting_repair)) == ""
  expect broken(before, "ann", db => set_stage(edit db, :awaiting_repair))
    .contains("passes or fails")

  set_stage(edit before, :awaiting_repair)
  stage = each(Stage.preparing, Stage.waiting, Stage.ready)
  expect broken(before, "ines", db => set_stage(edit db, stage)).contains("awaits repair")
  expect broken(before, each("rex", "ines"), db => {
    db.repairs.put("flood", mended_flood)
    set_stage(edit db, stage)
  }).is_empty() == (stage is :waiting)

  expect broken(before, "rex", db => db.rooms.put("101", room(:occupied))).contains("that's ready")
  moved = each(room(:to_prepare), room(:out_of_service))
  expect broken(before, "rex", db => db.rooms.put("101", moved)) == ""
  expect broken(before, "ann", db => db.rooms.put("101", moved)).contains("front desk")
}

const bed_broken = Verdict { ..bed_passed, needs_repair: true }
const broken_slat = Repair { ..flood, task_id: "bed", reporter_id: "ines" }

test "a task that needs repair has one open repair, and can't pass until that's closed" {
  var before = hotel_with_draw(["alarm", "bed"])
  expect broken_by_verdict(before, bed_broken, []).contains("needs repair")
  before.repairs.put("slat", broken_slat)
  expect broken_by_verdict(before, bed_broken, []) == ""
  expect broken_by_verdict(before, bed_missed, [("ann", one_miss)]) == ""
  expect broken_by_verdict(before, bed_passed, [("ann", one_pass)]).contains("needs repair")
  expect broken(before, "ines", db => db.repairs.put("again", broken_slat)).contains("no second")
  before.repairs.put(
    "slat",
    each(Repair { ..broken_slat, closed: a_closing }, Repair { ..broken_slat, room_id: "102" }),
  )
  expect broken_by_verdict(before, bed_passed, [("ann", one_pass)]) == ""
  expect broken(before, "ines", db => db.repairs.put("again", broken_slat)) == ""
}

test "a repair changes no record or draw" {
  expect broken(hotel(), "ann", db => {
    declare(edit db, ["alarm"])
    db.repairs.put("leak", Repair { ..leak, reporter_id: "ann" })
  }).contains("no record or draw")

  var before = hotel_with_draw(["alarm", "bed"])
  before.repairs.put("slat", broken_slat)
  record = each(one_pass, one_miss)
  expect broken_by_verdict(before, bed_broken, [("ann", record)]).contains("only by a verdict")

  // The rule above is the first to object, so this asks the other one directly.
  var after = copy before
  add_round(edit after, [bed_broken], :awaiting_repair)
  expect not after.saved_job("job").has_passed("bed") and repairs_spare_students(before, after)
  set_record(edit after, "ann", "bed", record)
  expect not repairs_spare_students(before, after)
}

const arrival = CheckIn {
  id: "first",
  at: Moment.epoch(),
  stamp: Moment.epoch(),
  job_id: "job",
  assigned_at: Moment.epoch(),
  was_guest_waiting: false,
}

fn occupy(edit db: State, check_in: CheckIn) {
  db.rooms.put("101", Room { ..room(:occupied), check_in })
}

test "a check-in remembers what the room was, and is never edited" {
  var before = hotel_with_draw(["alarm"])
  release(edit before, ["alarm"])
  expect broken(before, "rex", db => occupy(edit db, arrival)) == ""
  later = Moment.epoch() + 1m
  forged = each(
    CheckIn { ..arrival, at: later },
    CheckIn { ..arrival, stamp: later },
    CheckIn { ..arrival, job_id: "another" },
    CheckIn { ..arrival, assigned_at: later },
    CheckIn { ..arrival, was_guest_waiting: true },
  )

  expect broken(before, "rex", db => occupy(edit db, forged)).contains("what the room was")
  occupy(edit before, forged)
  expect broken(before, "rex", db => occupy(edit db, arrival)).contains("what the room was")
}

fn hotel_with_guest(check_in: CheckIn = arrival) -> State {
  var db = hotel_with_draw(["alarm"])
  release(edit db, ["alarm"])
  occupy(edit db, check_in)
  db
}

fn undo(edit db: State, stage: Stage = :ready) {
  db.rooms.put("101", room(:assigned("job")))
  if stage is not :ready { set_stage(edit db, stage) }
}

test "only the desk undoes a check-in, in its first ten minutes, and back to what the room was" {
  var before = hotel_with_guest(CheckIn { ..arrival, at: Moment.epoch() - 10m + 1ms })
  expect broken(before, each("rex", "ines"), db => undo(edit db)) == ""
  expect broken(before, "ann", db => undo(edit db)).contains("front desk")

  unfit = each(
    some(CheckIn { ..arrival, at: Moment.epoch() - 10m }),
    some(CheckIn { ..arrival, at: Moment.epoch() + 2m }),
    some(CheckIn { ..arrival, job_id: "another" }),
    some(CheckIn { ..arrival, assigned_at: Moment.epoch() - 1h }),
    some(CheckIn { ..arrival, was_guest_waiting: true }),
    none,
  )

  before.rooms.put("101", Room { ..room(:occupied), check_in: unfit })
  expect broken(before, "rex", db => undo(edit db)).contains("present check-in")
}

test "undoing a check-in is no way round a repair or a safety task" {
  var before = hotel_with_guest()
  before.repairs.put("leak", mended_leak)
  expect broken(before, "rex", db => undo(edit db)) == ""
  expect broken(before, "ines", db => undo(edit db, :waiting)).contains("only held back")

  (repair, stage) = each<(Repair?, Stage)>(
    (some(flood), Stage.awaiting_repair),
    (some(mended_flood), Stage.waiting),
    (none, Stage.waiting),
  )

  if repair is some(it) {
    before.repairs.put("flood", it)
  } else {
    before.tasks.put("lock", task(is_safety: true))
  }

  expect broken(before, "rex", db => undo(edit db)).contains("no way round")
  expect broken(before, "rex", db => undo(edit db, stage)) == ""
}

test "a repair is closed with the latest stamp" {
  var before = hotel()
  before.repairs.put("leak", leak)
  _ = before.new_stamp(Moment.epoch())
  expect broken(before, "rex", db => db.repairs.put("leak", mended_leak)).contains("latest stamp")
}

test "undoing a check-in changes no draw, verdict or record" {
  part = each("draw", "verdict", "record", "time of release")
  expect broken(hotel_with_guest(), "ines", db => {
    undo(edit db)
    match part {
      "draw" => db.draws.remove("job")
      "verdict" => add_round(edit db, [], :waiting)
      "record" => miss_bed(edit db)
      else => db.jobs.put("job", Job { ..db.saved_job("job"), since: Moment.epoch() + 1m })
    }
  }).contains("changes no draw")
}
