test "stamps never go back" {
  var before = hotel()
  _ = before.new_stamp(Moment.epoch() + 1h)
  expect broken(before, "ines", db => { _ = db.new_stamp(Moment.epoch()) }) == ""
  expect broken(before, "ines", db => db.last_stamp = Moment.epoch()).contains("never go back")
}

test "a first look counts once, for the student who finished the room" {
  before = hotel_with_draw(["alarm", "bed"])
  (verdict, right, wrong) = each((bed_passed, one_pass, one_miss), (bed_missed, one_miss, one_pass))
  expect broken_by_verdict(before, verdict, [("ann", right)]) == ""
  expect broken_by_verdict(before, verdict, []).contains("right student")
  expect broken_by_verdict(before, verdict, [("bo", right)]).contains("right student")
  expect broken_by_verdict(before, verdict, [("ann", wrong)]).contains("right student")
  expect broken_by_verdict(before, verdict, [("ann", Record { ..right, run: 2 })])
    .contains("right student")
  expect broken_by_verdict(before, verdict, [("ann", right), ("bo", right)])
    .contains("only by a verdict")
}

test "a first look at shared work is a miss for each student, or a pass for none" {
  var before = hotel_with_draw(["alarm", "bed"])
  before.jobs.put("job", shared_job)
  student_id = each("ann", "bo")
  expect broken_by_verdict(before, bed_missed, [("ann", one_miss), ("bo", one_miss)]) == ""
  expect broken_by_verdict(before, bed_missed, [(student_id, one_miss)]).contains("right student")
  expect broken_by_verdict(before, bed_passed, []) == ""
  expect broken_by_verdict(before, bed_passed, [(student_id, one_pass)])
    .contains("only by a verdict")

  // The rule above is the first to object, so this asks the other one directly.
  var after = copy before
  add_round(edit after, [bed_passed], :correcting)
  set_record(edit after, student_id, "bed", one_pass)
  expect not trust_is_earned_alone(before, after)
}

test "a correction counts only if it's missed, and for the student who made it" {
  var before = hotel_with_draw(["alarm", "bed"])
  add_round(edit before, [bed_missed], :waiting)
  before.jobs.put("job", Job { ..before.saved_job("job"), student_id: "bo" })
  expect broken_by_verdict(before, bed_missed, [("bo", one_miss)]) == ""
  expect broken_by_verdict(before, bed_missed, [("ann", one_miss)]).contains("right student")
  expect broken_by_verdict(before, bed_passed, []) == ""
  expect broken_by_verdict(before, bed_passed, [(each("ann", "bo"), one_pass)])
    .contains("only by a verdict")
}

test "only later work clears a miss" {
  var before = hotel_with_draw(["alarm", "bed"])
  miss_bed(edit before)
  still_missed = Record { ..one_miss, passes: 1 }
  expect broken_by_verdict(before, bed_passed, [("ann", still_missed)]) == ""
  expect broken_by_verdict(before, bed_passed, [("ann", Record { ..still_missed, run: 1 })])
    .contains("right student")
  expect broken(before, "ines", db => db.records.remove(("ann", "bed")))
    .contains("only by a verdict")
}
