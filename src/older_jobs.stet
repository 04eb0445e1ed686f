// Reading the jobs that were saved before a room could count for several students.
part of state

pub Job is store.Row {
  version = 2

  fn upgrade(take was: JobV1) -> Job {
    // Only at these two points is whoever has the room sure to have finished it before its first
    // inspection. One that's already saved still counts for just the student whom it names.
    has_finished = (was.stage, was.inspections.size) is (:waiting, 0) | (:ready, 1)
    is_other = was.first_finish is some(finish) and finish.student_id != was.student_id
    Job {
      room_id: was.room_id,
      student_id: was.student_id,
      handed_on_by: was.handed_on_by,
      stage: was.stage,
      since: was.since,
      ticked: was.ticked,
      first_finish: was.first_finish,
      also_finished_by: if has_finished and is_other { [was.student_id] } else { [] },
      inspector_id: was.inspector_id,
      inspections: was.inspections,
    }
  }
}

data JobV1 {
  room_id: Text,
  student_id: Text,
  handed_on_by: List<Text> = [],
  stage: Stage = :preparing,
  since: Moment,
  ticked: List<Text> = [],
  first_finish: Finish? = none,
  inspector_id: Text? = none,
  inspections: List<Inspection> = [],
} where first_finish is not none or (stage is :preparing and inspections.is_empty())

pub JobV1 is store.Row
