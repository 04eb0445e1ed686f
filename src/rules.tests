test "only an instructor sets someone else's name" {
  expect broken(hotel(), each("ann", "ines"), db => db.names.put("ann", "Ann")) == ""
  expect broken(hotel(), each("bo", "rex"), db => db.names.put("ann", "Ann")).contains("name")
}

test "only an instructor changes the tasks" {
  relaxed = task(is_safety: false)
  expect broken(hotel(), "ines", db => db.tasks.put("alarm", relaxed)) == ""
  expect broken(hotel(), each("ann", "rex"), db => db.tasks.put("alarm", relaxed)).contains("tasks")
}

test "only an instructor lists the rooms" {
  expect broken(hotel(), "ines", db => db.rooms.remove("102")) == ""
  expect broken(hotel(), each("ann", "rex"), db => db.rooms.remove("102"))
    .contains("lists the rooms")
}

// ## Invariants

test "a room has one student at a time" {
  expect broken(hotel(), "ines", db => db.jobs.put("second", anns_job)).contains("one student")
  expect broken(hotel(), "ines", db => db.rooms.put("101", room(:to_prepare)))
    .contains("one student")
}

test "a task is never removed, and only a listed one is drawn or inspected" {
  expect broken(hotel(), "ines", db => db.tasks.remove("bed")).contains("never removed")
  expect broken(hotel(), "ann", db => declare(edit db, ["alarm", "moat"])).contains("on the list")
  expect broken(hotel_with_draw(["alarm"]), "ines", db => release(edit db, ["alarm", "moat"]))
    .contains("on the list")
}
