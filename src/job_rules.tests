// ## Who has a room

test "each preparation starts afresh" {
  var vacated = hotel_with_draw(["alarm"])
  release(edit vacated, ["alarm"])
  vacated.rooms.put("101", room(:to_prepare))
  expect broken(vacated, "rex", db => db.rooms.put("101", room(:assigned("job"))))
    .contains("afresh")
}

test "a student works only on their own rooms" {
  for_bo = Job { ..anns_job, student_id: "bo", handed_on_by: ["ann"] }
  expect broken(hotel(), "ines", db => db.jobs.put("job", for_bo)) == ""
  expect broken(hotel(), each("ann", "bo"), db => db.jobs.put("job", for_bo)).contains("their own")
}

test "a room remembers each student who has had it" {
  var before = hotel()
  before.jobs.put("job", Job { ..anns_job, handed_on_by: ["cy"] })
  forgetful = Job { ..anns_job, student_id: "bo", handed_on_by: [each("ann", "cy")] }
  expect broken(before, "ines", db => db.jobs.put("job", forgetful)).contains("remembers")
}

// ## Who finished it

test "a room is finished by the student who has it" {
  expect broken(hotel(), "ines", db => declare(edit db, ["alarm"])).contains("is finished by")
  forged = each(
    Finish { ..anns_finish, student_id: "bo" },
    Finish { ..anns_finish, at: anns_finish.at + 1h },
  )
  expect broken(hotel(), "ann", db => {
    declare(edit db, ["alarm"])
    db.jobs.put("job", Job { ..waiting_job, first_finish: forged })
  }).contains("is finished by")
}

test "a room remembers just those who finished it before its first inspection" {
  var before = hotel_with_draw(["alarm"])
  handed_over = Job { ..shared_job, stage: :preparing, also_finished_by: [] }
  before.jobs.put("job", handed_over)
  expect broken(before, "bo", db => db.jobs.put("job", shared_job)) == ""
  wrong = each(
    Job { ..shared_job, also_finished_by: [] },
    Job { ..shared_job, also_finished_by: ["bo", "cy"] },
    Job { ..shared_job, stage: :preparing },
  )

  expect broken(before, "bo", db => db.jobs.put("job", wrong)).contains("who finished it")
  before.jobs.put("job", shared_job)
  expect broken(before, "bo", db => db.jobs.put("job", handed_over)).contains("who finished it")
}
