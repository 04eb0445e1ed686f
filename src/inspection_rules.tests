// ## Inspecting

test "only an instructor passes or fails anything" {
  drawn = hotel_with_draw(["alarm"])
  expect broken(drawn, "ines", db => release(edit db, ["alarm"])) == ""
  expect broken(drawn, "ann", db => release(edit db, ["alarm"])).contains("passes or fails")
  expect broken(drawn, each("ann", "rex"), db => miss_bed(edit db)).contains("passes or fails")
}

test "a verdict is never changed or removed" {
  var ready = hotel_with_draw(["alarm"])
  release(edit ready, ["alarm"])
  expect broken(ready, "ines", db => release(edit db, ["alarm", "bed"])).contains("verdict")
  expect broken(ready, "ines", db => db.jobs.put("job", waiting_job)).contains("verdict")
}

test "an inspection says who made it, and of whose work" {
  fair = empty_inspection
  inspections = each(
    [Inspection { ..fair, student_id: "bo" }][..],
    [Inspection { ..fair, shared_with: ["bo"] }][..],
    [Inspection { ..fair, instructor_id: "ivo" }][..],
    [Inspection { ..fair, stamp: none }][..],
    [fair, fair][..],
  )
  expect broken(hotel_with_draw(["alarm"]), "ines", db => db.jobs.put("job", Job {
    ..waiting_job,
    inspections,
  })).contains("who made it")
}

const begun_job = Job { ..waiting_job, inspector_id: "ines" }

test "a room isn't taken back once its inspection has begun" {
  var before = hotel_with_draw(["alarm"])
  expect broken(before, "ann", db => db.jobs.put("job", Job { ..waiting_job, stage: :preparing }))
    == ""

  before.jobs.put("job", begun_job)
  expect broken(before, "ann", db => db.jobs.put("job", Job { ..begun_job, ticked: ["bed"] })) == ""
  for dodge in [Job { ..begun_job, stage: :preparing }, waiting_job] {
    expect broken(before, "ann", db => db.jobs.put("job", dodge)).contains("has begun")
  }

  handed_over = Job { ..begun_job, student_id: "bo", handed_on_by: ["ann"] }
  expect broken(before, "ines", db => db.jobs.put("job", handed_over)).contains("has begun")
}

test "nobody inspects their own work" {
  var before = hotel_with_draw(["alarm"])
  expect broken(before, "ines", db => db.jobs.put("job", begun_job)) == ""

  // Ines was a student when she had the room.
  hers = each(
    Job { ..waiting_job, handed_on_by: ["ines"] },
    Job { ..waiting_job, student_id: "ines" },
    Job { ..waiting_job, first_finish: Finish { ..anns_finish, student_id: "ines" } },
  )

  before.jobs.put("job", hers)
  expect broken(before, "ines", db => db.jobs.put("job", Job { ..hers, inspector_id: "ines" }))
    .contains("own work")
  expect broken(before, "ines", db => db.jobs.put("job", Job { ..hers, stage: :ready }))
    .contains("own work")
}

// ## Releasing a room, and holding it back

test "a ready room is only held back for a safety task, and not once it has a guest" {
  var before = hotel_with_draw(["alarm"])
  release(edit before, ["alarm"])
  held = Job { ..before.saved_job("job"), stage: :waiting }
  expect broken(before, "ines", db => db.jobs.put("job", held)).contains("only held back")

  // That takes no instructor, but leaves no room for any other change.
  before.tasks.put("lock", task(is_safety: true))
  expect broken(before, each("ines", ""), db => db.jobs.put("job", held)) == ""
  ticked = Job { ..held, ticked: ["bed"] }
  expect broken(before, "ines", db => db.jobs.put("job", ticked)).contains("only held back")
  expect broken(before, "bo", db => db.jobs.put("job", ticked)).contains("their own")
  expect broken(before, "bo", db => {
    db.jobs.put("job", held)
    miss_bed(edit db)
  }).contains("passes or fails")

  before.rooms.put("101", room(:occupied))
  expect broken(before, "ines", db => db.jobs.put("job", held)).contains("one student")
}

test "a ready room has passed what was drawn, sent back, missed last time or is for safety" {
  expect broken(hotel_with_draw(["bed"]), "ines", db => release(edit db, [each("alarm", "bed")]))
    .contains("a ready room")

  var before = hotel_with_draw(["alarm"])
  expect broken(before, "ines", db => release(edit db, ["alarm"], ["bed"])).contains("a ready room")
  miss_bed(edit before)
  expect broken(before, "ines", db => release(edit db, ["alarm"])).contains("a ready room")
}

test "a ready room has passed what was missed last time by anyone who has had it" {
  var before = hotel_with_draw(["alarm"])
  job = each(Job { ..waiting_job, student_id: "bo" }, Job { ..waiting_job, handed_on_by: ["bo"] })
  before.jobs.put("job", job)
  set_record(edit before, "bo", "bed", one_miss)
  expect broken(before, "ines", db => {
    release(edit db, ["alarm"])
    inspections = db.saved_job("job").inspections
    db.jobs.put("job", Job { ..job, stage: :ready, inspections })
  }).contains("every safety task and missed task")
}

test "a pass that's overturned doesn't make a room ready, or keep it so" {
  var before = hotel_with_draw(["alarm", "bed"])
  stage = each(Stage.waiting, Stage.ready)
  add_round(edit before, [Verdict { ..bed_passed, task_id: "alarm" }, bed_passed], stage)
  expect broken(before, "ines", db => add_round(edit db, [], :ready)) == ""
  expect broken(before, "ines", db => {
    add_round(edit db, [bed_missed], :ready)
    set_record(edit db, "ann", "bed", one_miss)
  }).contains("drawn or sent back")
}
