test "a room's tasks are drawn once" {
  drawn = hotel_with_draw(["alarm", "bed"])
  expect broken(drawn, each("ann", "ines"), db => declare(edit db, ["alarm"])).contains("once")
  expect broken(drawn, "ann", db => db.draws.remove("job")).contains("once")
  expect broken(drawn, "ann", db => db.jobs.remove("job")).contains("once")
  expect broken(drawn, "ann", db => db.jobs.put("job", anns_job)).contains("once")
}

test "nothing is drawn until a room is finished" {
  early = Private(instructors, Draw { picks: [] })
  expect broken(hotel(), each("ann", "ines"), db => db.draws.put("job", early))
    .contains("until a room is finished")
}

test "every safety task and missed task is drawn" {
  var before = hotel()
  expect broken(before, "ann", db => declare(edit db, ["alarm"])) == ""
  expect broken(before, "ann", db => declare(edit db, ["bed"])).contains("is drawn")
  expect broken(before, "ann", db => db.jobs.put("job", waiting_job)).contains("is drawn")
  miss_bed(edit before)
  expect broken(before, "ann", db => declare(edit db, ["alarm"])).contains("is drawn")
}
