// What is true of all the saved rows. The guards in `State.invariants` test it when a new build
// starts, and `State.rules` proves that each change keeps it, so other proofs may rest on it.
part of state

// Each job that isn't over is the one that its room names. A room names only one, so it has only
// one student.
spec fn State.has_one_job_per_room(self) -> Bool {
  every id: Text {
    if @jobs.row(id) is some(job) and job.stage is not :ready {
      @rooms.row(job.room_id)?.use == Use.assigned(id)
    }
  }
}

pub proof fn new_state_is_valid() { claim State {}.has_one_job_per_room() }

fn State.is_named_by_room_or_over(self, job_id: Str, saved: Job?) -> Bool {
  job = saved else return true
  job.stage is :ready or @rooms.get(job.room_id)?.use == Use.assigned(job_id)
}
