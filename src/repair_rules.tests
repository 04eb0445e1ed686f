// ## Reporting and closing

test "a repair is never edited, reopened or removed" {
  var before = hotel()
  expect broken(before, "rex", db => db.repairs.put("leak", mended_leak)).contains("never edited")
  before.repairs.put("leak", leak)
  expect broken(before, each("rex", "ines"), db => db.repairs.put("leak", mended_leak)) == ""
  edited = each(Repair { ..leak, note: "It drips." }, Repair { ..mended_leak, severity: :serious })
  expect broken(before, "ines", db => db.repairs.put("leak", edited)).contains("never edited")
  expect broken(before, "ines", db => db.repairs.remove("leak")).contains("never edited")
  before.repairs.put("leak", mended_leak)
  expect broken(before, "ines", db => db.repairs.put("leak", leak)).contains("never edited")
}

test "a repair is closed with the latest stamp" {
  var before = hotel()
  before.repairs.put("leak", leak)
  _ = before.new_stamp(Moment.epoch())
  expect broken(before, "rex", db => db.repairs.put("leak", mended_leak)).contains("latest stamp")
}

test "a repair says who reported it, and a student only reports one in their own room" {
  var before = hotel_with_draw(["alarm"])
  (anns, bos) = (Repair { ..leak, reporter_id: "ann" }, Repair { ..leak, reporter_id: "bo" })
  expect broken(before, "ann", db => db.repairs.put("leak", anns)) == ""
  expect broken(before, "rex", db => db.repairs.put("leak", anns)).contains("who reported")
  expect broken(before, "bo", db => db.repairs.put("leak", bos)).contains("only reports")
  before.repairs.put("leak", leak)
  expect broken(before, "ann", db => db.repairs.put("leak", mended_leak)).contains("only reports")
  release(edit before, ["alarm"])
  expect broken(before, "ann", db => db.repairs.put("late", anns)).contains("only reports")
}

test "a repair's room is never removed" {
  var before = hotel()
  expect broken(before, "rex", db => db.repairs.put("leak", Repair { ..leak, room_id: "none" }))
    .contains("repair's room")
  before.repairs.put("leak", Repair { ..mended_leak, room_id: "102" })
  expect broken(before, "ines", db => db.rooms.remove("102")).contains("repair's room")
}

// ## What a repair does to a room, a task and a student

test "a ready room only awaits a serious repair, and does until the last one is closed" {
  var before = hotel_with_draw(["alarm"])
  release(edit before, ["alarm"])
  before.repairs.put("leak", leak)
  expect broken(before, "ines", db => set_stage(edit db, :awaiting_repair))
    .contains("only held back")
  before.repairs.put("flood", flood)
  expect broken(before, "rex", db => set_stage(edit db, :awaiting_repair)) == ""
  expect broken(before, "ann", db => set_stage(edit db, :awaiting_repair))
    .contains("passes or fails")

  set_stage(edit before, :awaiting_repair)
  stage = each(Stage.preparing, Stage.waiting, Stage.ready)
  expect broken(before, "ines", db => set_stage(edit db, stage)).contains("awaits repair")
  expect broken(before, each("rex", "ines"), db => {
    db.repairs.put("flood", mended_flood)
    set_stage(edit db, stage)
  }).is_empty() == (stage is :waiting)

  expect broken(before, "rex", db => db.rooms.put("101", room(:occupied))).contains("that's ready")
  moved = each(room(:to_prepare), room(:out_of_service))
  expect broken(before, "rex", db => db.rooms.put("101", moved)) == ""
  expect broken(before, "ann", db => db.rooms.put("101", moved)).contains("front desk")
}

test "a room is only released after its serious repairs are closed" {
  var before = hotel_with_draw(["alarm"])
  before.repairs.put("flood", flood)
  expect broken(before, "ines", db => release(edit db, ["alarm"])).contains("only released")
  expect broken(before, "ines", db => {
    db.repairs.put("flood", mended_flood)
    release(edit db, ["alarm"])
  }).contains("only released")

  before.repairs.put("flood", mended_flood)
  expect broken(before, "ines", db => release(edit db, ["alarm"])) == ""
}

const bed_broken = Verdict { ..bed_passed, needs_repair: true }
const broken_slat = Repair { ..flood, task_id: "bed", reporter_id: "ines" }

test "a task that needs repair has one open repair, and can't pass until that's closed" {
  var before = hotel_with_draw(["alarm", "bed"])
  expect broken_by_verdict(before, bed_broken, []).contains("needs repair")
  before.repairs.put("slat", broken_slat)
  expect broken_by_verdict(before, bed_broken, []) == ""
  expect broken_by_verdict(before, bed_missed, [("ann", one_miss)]) == ""
  expect broken_by_verdict(before, bed_passed, [("ann", one_pass)]).contains("needs repair")
  expect broken(before, "ines", db => db.repairs.put("again", broken_slat)).contains("no second")
  before.repairs.put(
    "slat",
    each(Repair { ..broken_slat, closed: a_closing }, Repair { ..broken_slat, room_id: "102" }),
  )
  expect broken_by_verdict(before, bed_passed, [("ann", one_pass)]) == ""
  expect broken(before, "ines", db => db.repairs.put("again", broken_slat)) == ""
}

test "a repair changes no record or draw" {
  expect broken(hotel(), "ann", db => {
    declare(edit db, ["alarm"])
    db.repairs.put("leak", Repair { ..leak, reporter_id: "ann" })
  }).contains("no record or draw")

  var before = hotel_with_draw(["alarm", "bed"])
  before.repairs.put("slat", broken_slat)
  record = each(one_pass, one_miss)
  expect broken_by_verdict(before, bed_broken, [("ann", record)]).contains("only by a verdict")

  // The rule above is the first to object, so this asks the other one directly.
  var after = copy before
  add_round(edit after, [bed_broken], :awaiting_repair)
  expect not after.saved_job("job").has_passed("bed") and repairs_spare_students(before, after)
  set_record(edit after, "ann", "bed", record)
  expect not repairs_spare_students(before, after)
}
