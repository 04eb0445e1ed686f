test "an older job is shared only if its student must have finished it before any inspection" {
  (stage, rounds, is_shared) = each(
    (Stage.waiting, 0, true),
    (Stage.ready, 1, true),
    (Stage.preparing, 0, false),
    (Stage.correcting, 1, false),
    (Stage.waiting, 1, false),
    (Stage.ready, 2, false),
  )

  student_id = each("ann", "bo")
  older = JobV1 {
    room_id: "101",
    student_id,
    stage,
    since: Moment.epoch(),
    first_finish: anns_finish,
    inspections: List.filled(rounds, empty_inspection),
  }

  expect Job.upgrade(older).finisher_ids().join(" ")
    == if is_shared and student_id == "bo" { "ann bo" } else { "ann" }
}
