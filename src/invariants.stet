// What is true of all the saved rows. The guards in `State.invariants` test it when a new build
// starts, and `State.rules` proves that each change keeps it, so other proofs may rest on it.
part of state

// Each job that isn't over is the one that its room names. A room names only one, so it has only
// one student.
pub spec fn State.has_one_job_per_room(self) -> Bool {
  every id: Text {
    if @jobs.row(id) is some(job) and not job.stage.is_at_rest() {
      @rooms.row(job.room_id)?.use == Use.assigned(id)
    }
  }
}

// A sheet is made from the list of tasks, so it would leave out one that was no longer there.
pub spec fn State.lists_drawn_tasks(self) -> Bool {
  every id: Text {
    if @drawn(id) is some(picks) {
      every pick in picks { @tasks.row(pick.task_id) is not none }
    }
  }
}

pub spec fn State.lists_inspected_tasks(self) -> Bool {
  every id: Text {
    if @jobs.row(id) is some(job) {
      every inspection in job.inspections {
        every verdict in inspection.verdicts { @tasks.row(verdict.task_id) is not none }
      }
    }
  }
}

// Each room that the board shows as ready has passed every safety task on the checklist.
pub spec fn State.has_safe_ready_rooms(self) -> Bool {
  every id: Text { @is_safe_if_ready(@rooms.row(id)) }
}

pub spec fn State.is_safe_if_ready(self, room: Room?) -> Bool {
  some(:assigned(job_id)) = room?.use else return true
  job = @jobs.row(job_id) else return true
  job.stage is not :ready or @is_safe(job)
}

pub spec fn State.is_safe(self, job: Job) -> Bool {
  every id: Text {
    if @tasks.row(id) is some(task) and task.details.is_safety and not task.is_retired {
      job.has_passed(id)
    }
  }
}

// No room that's ready has an open serious repair, and each that's awaiting repair has one.
pub spec fn State.has_stages_that_fit_repairs(self) -> Bool {
  every id: Text {
    if @jobs.row(id) is some(job)
        and job.stage.is_at_rest()
        and @rooms.row(job.room_id)?.use == Use.assigned(id) {
      (job.stage is :awaiting_repair) == @is_under_repair(job.room_id)
    }
  }
}

pub spec fn State.is_under_repair(self, room_id: Str) -> Bool {
  any id: Text {
    @repairs.row(id) is some(repair)
      and repair.room_id == room_id
      and repair.severity is :serious
      and repair.closed is none
  }
}

pub spec fn State.is_task_under_repair(self, room_id: Str, task_id: Str) -> Bool {
  any id: Text {
    @repairs.row(id) is some(repair)
      and repair.room_id == room_id
      and repair.task_id == task_id
      and repair.severity is :serious
      and repair.closed is none
  }
}

pub proof fn new_state_is_valid() {
  claim State {}.has_stages_that_fit_repairs()
  claim State {}.has_safe_ready_rooms()
  claim State {}.has_one_job_per_room()
  claim State {}.lists_drawn_tasks()
  claim State {}.lists_inspected_tasks()
}

fn State.is_named_by_room_or_over(self, job_id: Str, saved: Job?) -> Bool {
  job = saved else return true
  job.stage.is_at_rest() or @rooms.get(job.room_id)?.use == Use.assigned(job_id)
}

fn State.has_drawn_tasks(self, saved: Private<Draw>?) -> Bool {
  stored = saved else return true
  draw = stored.read(private_rows.read_as(instructors)) else return true
  draw.picks.all(pick => @tasks.has(pick.task_id))
}

fn State.has_inspected_tasks(self, saved: Job?) -> Bool {
  job = saved else return true
  job.inspections.all(it => it.verdicts.all(verdict => @tasks.has(verdict.task_id)))
}
