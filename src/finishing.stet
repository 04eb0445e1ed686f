// Declaring a room finished, which is when its tasks are drawn.
import calls { Seen }
import server/backend { After, Tx, User }
import ../share/room_status { shown_time }
import ./access
import ./draw { Candidate, Pick }
import ./jobs
import ./state { Draw, Finish, Job, Stage, State }

// `seen` is the time that the job's page shows, so nobody declares corrections done that they
// haven't read.
export mutation finish(_: User, id: Text, seen: Seen<Moment>) -> After<Declaration, ()> {
  // Nothing that the student knows or chooses goes into the seed.
  claim if succeeds {
    last Random.bytes(32) returned fresh and result.value.seed == fresh
  }

  After(Declaration { id, seen, seed: Random.bytes(32) })
}

pub data Declaration { id: Text, seen: Seen<Moment>, seed: List<u8> }

pub Declaration is backend.Change {
  fn save(self, user: User, edit db: State, edit tx: Tx) {
    claim if succeeds and (old db).jobs.row(@id) is some(was) and was.first_finish is none {
      every task_id: Text {
        db.was_drawn(@id, task_id) == is_in_draw(old db, user.id, task_id, @seed)
      }
    }

    job = access.own_job(db, user, @id)
    if job.stage is :waiting { return }
    jobs.check_not_at_rest(job)
    since = access.status_since(access.room(db, job.room_id), job)
    @seen.check_unchanged(shown_time(since, access.taken_back_at(user, job)))

    if job.first_finish is none {
      picks = draw_for(db, user, @seed)
      db.add_draw(@id, picks)
    }

    first_finish = job.first_finish else Finish { student_id: user.id, at: db.new_stamp(tx.now) }
    var also_finished_by = copy job.also_finished_by
    if job.inspections.is_empty()
        and first_finish.student_id != user.id
        and not also_finished_by.has(user.id) {
      also_finished_by.push(user.id)
    }

    db.jobs.put(@id, Job {
      ..job,
      stage: :waiting,
      since: tx.now,
      first_finish,
      also_finished_by,
      taken_back_by: none,
    })
  }
}

// Whether this task is on the checklist and comes up, going by this student's saved record of it.
spec fn is_in_draw(db: State, student_id: Str, task_id: Str, seed: [u8]) -> Bool {
  task = db.tasks.row(task_id) else return false
  record = db.record_of(student_id, task_id) else return false
  not task.is_retired
    and draw.comes_up(seed, task_id, db.must_inspect(student_id, task_id), record.run)
}

fn draw_for(db: State, student: User, seed: [u8]) -> List<Pick> {
  // A refusal could give the draw away.
  claim succeeds

  claim if succeeds {
    every task_id in db.current_task_ids() {
      if db.must_inspect(student.id, task_id) {
        any pick in result { pick.task_id == task_id }
      }
    }
  }

  claim if succeeds {
    every task_id: Text {
      if is_in_draw(db, student.id, task_id, seed) {
        any pick in result { pick.task_id == task_id }
      }
    }
  }

  claim if succeeds {
    every pick in result { is_in_draw(db, student.id, pick.task_id, seed) }
  }

  task_ids = db.current_task_ids()
  var candidates = List<Candidate>()
  for done, task_id in task_ids {
    invariant candidates.size == done
    invariant every i in 0..done {
      candidates[i].task_id == task_ids[i]
        and db.record_of(student.id, task_ids[i]) == candidates[i].record
        and (candidates[i].required_reason() is not none)
          == db.must_inspect(student.id, task_ids[i])
    }

    record = access.record(db, student, student.id, task_id)
    candidates.push(Candidate { task_id, is_safety: db.is_safety_task(task_id), record })
  }

  draw.pick(candidates, seed)
}

// For a student who remembers something while the room waits. The draw stays as it is.
export mutation take_back(user: User, edit db: State, edit tx: Tx, id: Text) {
  job = access.own_job(db, user, id)
  if job.stage is not :waiting {
    fail calls.invalid("That room isn't waiting for inspection.")
  }

  if job.inspector_id is not none { fail calls.invalid("The inspection has begun.") }

  // A room that was held back or repaired has been inspected, but has nothing to correct.
  has_faults = job.inspections.last() is some(latest) and latest.has_faults()
  stage: Stage = if has_faults { :correcting } else { :preparing }
  db.jobs.put(id, Job { ..job, stage, since: tx.now, taken_back_by: user.id })
}
