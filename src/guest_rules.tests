// ## A guest arrives

test "a guest only gets a room that's ready" {
  var before = hotel_with_draw(["alarm"])
  expect broken(before, "rex", db => db.rooms.put("101", room(:occupied))).contains("a guest")
  release(edit before, ["alarm"])
  expect broken(before, "rex", db => db.rooms.put("101", room(:occupied))) == ""
}

test "a guest's room has passed every safety task that's on the checklist by then" {
  var before = hotel_with_draw(["alarm"])
  release(edit before, ["alarm"])
  task_id = each("bed", "lock")
  before.tasks.put(task_id, task(is_safety: true))
  expect broken(before, "rex", db => db.rooms.put("101", room(:occupied))).contains("safety task")
  before.tasks.put(task_id, Task { ..task(is_safety: true), is_retired: true })
  expect broken(before, "rex", db => db.rooms.put("101", room(:occupied))) == ""
}

test "a guest's room has no open serious repair" {
  var before = hotel_with_draw(["alarm"])
  release(edit before, ["alarm"])
  before.repairs.put("other", each(leak, mended_flood, Repair { ..flood, room_id: "102" }))
  expect broken(before, "rex", db => db.rooms.put("101", room(:occupied))) == ""
  before.repairs.put("flood", flood)
  expect broken(before, "rex", db => db.rooms.put("101", room(:occupied)))
    .contains("serious repair")
}

const arrival = CheckIn {
  id: "first",
  at: Moment.epoch(),
  stamp: Moment.epoch(),
  job_id: "job",
  assigned_at: Moment.epoch(),
  was_guest_waiting: false,
}

fn occupy(edit db: State, check_in: CheckIn) {
  db.rooms.put("101", Room { ..room(:occupied), check_in })
}

test "a check-in remembers what the room was, and is never edited" {
  var before = hotel_with_draw(["alarm"])
  release(edit before, ["alarm"])
  expect broken(before, "rex", db => occupy(edit db, arrival)) == ""
  later = Moment.epoch() + 1m
  forged = each(
    CheckIn { ..arrival, at: later },
    CheckIn { ..arrival, stamp: later },
    CheckIn { ..arrival, job_id: "another" },
    CheckIn { ..arrival, assigned_at: later },
    CheckIn { ..arrival, was_guest_waiting: true },
  )

  expect broken(before, "rex", db => occupy(edit db, forged)).contains("what the room was")
  occupy(edit before, forged)
  expect broken(before, "rex", db => occupy(edit db, arrival)).contains("what the room was")
}

// ## The desk's other work

test "a room isn't closed while someone has it" {
  var before = hotel()
  before.rooms.put("101", room(each(Use.assigned("job"), Use.occupied)))
  expect broken(before, "rex", db => db.rooms.put("101", room(:out_of_service))).contains("closed")
}

test "a student can't work the front desk" {
  var before = hotel_with_draw(["alarm"])
  release(edit before, ["alarm"])
  moved = each(room(:occupied), room(:to_prepare), room(:out_of_service), Room {
    ..room(:assigned("job")),
    is_guest_waiting: true,
  })

  expect broken(before, each("rex", "ines"), db => db.rooms.put("101", moved)) == ""
  expect broken(before, "ann", db => db.rooms.put("101", moved)).contains("front desk")

  before.rooms.put("101", room(:occupied))
  expect broken(before, "ann", db => db.rooms.put("101", room(:to_prepare))).contains("front desk")
}

// ## Undoing a check-in

fn hotel_with_guest(check_in: CheckIn = arrival) -> State {
  var db = hotel_with_draw(["alarm"])
  release(edit db, ["alarm"])
  occupy(edit db, check_in)
  db
}

fn undo(edit db: State, stage: Stage = :ready) {
  db.rooms.put("101", room(:assigned("job")))
  if stage is not :ready { set_stage(edit db, stage) }
}

test "only the desk undoes a check-in, in its first ten minutes, and back to what the room was" {
  var before = hotel_with_guest(CheckIn { ..arrival, at: Moment.epoch() - 10m + 1ms })
  expect broken(before, each("rex", "ines"), db => undo(edit db)) == ""
  expect broken(before, "ann", db => undo(edit db)).contains("front desk")

  unfit = each(
    some(CheckIn { ..arrival, at: Moment.epoch() - 10m }),
    some(CheckIn { ..arrival, at: Moment.epoch() + 2m }),
    some(CheckIn { ..arrival, job_id: "another" }),
    some(CheckIn { ..arrival, assigned_at: Moment.epoch() - 1h }),
    some(CheckIn { ..arrival, was_guest_waiting: true }),
    none,
  )

  before.rooms.put("101", Room { ..room(:occupied), check_in: unfit })
  expect broken(before, "rex", db => undo(edit db)).contains("present check-in")
}

test "undoing a check-in is no way round a repair or a safety task" {
  var before = hotel_with_guest()
  before.repairs.put("leak", mended_leak)
  expect broken(before, "rex", db => undo(edit db)) == ""
  expect broken(before, "ines", db => undo(edit db, :waiting)).contains("only held back")

  (repair, stage) = each<(Repair?, Stage)>(
    (some(flood), Stage.awaiting_repair),
    (some(mended_flood), Stage.waiting),
    (none, Stage.waiting),
  )

  if repair is some(it) {
    before.repairs.put("flood", it)
  } else {
    before.tasks.put("lock", task(is_safety: true))
  }

  expect broken(before, "rex", db => undo(edit db)).contains("no way round")
  expect broken(before, "rex", db => undo(edit db, stage)) == ""
}

test "undoing a check-in changes no draw, verdict or record" {
  part = each("draw", "verdict", "record", "time of release")
  expect broken(hotel_with_guest(), "ines", db => {
    undo(edit db)
    match part {
      "draw" => db.draws.remove("job")
      "verdict" => add_round(edit db, [], :waiting)
      "record" => miss_bed(edit db)
      else => db.jobs.put("job", Job { ..db.saved_job("job"), since: Moment.epoch() + 1m })
    }
  }).contains("changes no draw")
}
