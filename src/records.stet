// Adding an inspection's verdicts to the students' records.
import server/backend { User }
import server/private_rows { Private }
import ./access
import ./state { Finish, Job, State, Verdict }

pub fn add_to_records(
  edit db: State,
  instructor: User,
  job: Job,
  finish: Finish,
  verdicts: [Verdict],
  stamp: Moment,
) {
  proved require job.first_finish == finish and verdicts.all_distinct(it => it.task_id)
  claim if succeeds { has_added(old db, db, job, finish, verdicts, stamp) }
  claim if succeeds { has_added_no_more(old db, db, job, verdicts) }

  // Only a pass of what one student finished alone earns any trust.
  claim if succeeds {
    has_only_gained_if(old db, db, (student_id, task_id) => {
      finish.student_id == student_id
        and job.also_finished_by.is_empty()
        and any verdict in verdicts { verdict.task_id == task_id and verdict.is_pass() }
    })
  }

  for done, verdict in verdicts {
    invariant has_added(old db, db, job, finish, verdicts[..done], stamp)
    invariant has_added_no_more(old db, db, job, verdicts[..done])

    add_to_record(edit db, instructor, job, finish, verdict, stamp)
  }
}

// A first look at a task counts for those who finished the room, and a later one for whoever has
// it. A pass earns nothing unless it's a first look at what one student did alone.
fn add_to_record(
  edit db: State,
  instructor: User,
  job: Job,
  finish: Finish,
  verdict: Verdict,
  stamp: Moment,
) {
  proved require job.first_finish == finish
  claim if succeeds {
    every student_id: Text {
      if job.counts_for(verdict, student_id) {
        has_added_to(old db, db, student_id, finish, verdict, stamp)
      }
    }
  }

  claim if succeeds {
    every student_id: Text {
      every task_id: Text {
        is_same_record(old db, db, student_id, task_id)
          or (task_id == verdict.task_id and job.counts_for(verdict, student_id))
      }
    }
  }

  if verdict.needs_repair { return }
  (is_correction, is_pass) = (job.last_verdict(verdict.task_id) is not none, verdict.is_pass())
  student_ids: List<Text> = if is_correction { [job.student_id] } else { job.finisher_ids() }
  if is_pass and (is_correction or student_ids.size > 1) { return }

  for done, student_id in student_ids {
    invariant every id in student_ids[..done] {
      has_added_to(old db, db, id, finish, verdict, stamp)
    }

    invariant every id: Text {
      every task_id: Text {
        is_same_record(old db, db, id, task_id)
          or (task_id == verdict.task_id and student_ids[..done].has(id))
      }
    }

    record = access.record(db, instructor, student_id, verdict.task_id)
    updated = if is_pass { record.after_pass(finish.at) } else { record.after_miss(stamp) }
    db.records.put((student_id, verdict.task_id), Private(student_id, updated))
  }
}

// ## What the claims mean

spec fn has_added(
  before: State,
  after: State,
  job: Job,
  finish: Finish,
  verdicts: [Verdict],
  stamp: Moment,
) -> Bool {
  every verdict in verdicts {
    every student_id: Text {
      if job.counts_for(verdict, student_id) {
        has_added_to(before, after, student_id, finish, verdict, stamp)
      }
    }
  }
}

spec fn has_added_to(
  before: State,
  after: State,
  student_id: Str,
  finish: Finish,
  verdict: Verdict,
  stamp: Moment,
) -> Bool {
  state.adds_verdict(
    before.record_of(student_id, verdict.task_id),
    after.record_of(student_id, verdict.task_id),
    verdict,
    finish,
    stamp,
  )
}

spec fn has_added_no_more(before: State, after: State, job: Job, verdicts: [Verdict]) -> Bool {
  every student_id: Text {
    every task_id: Text {
      is_same_record(before, after, student_id, task_id) or any verdict in verdicts {
        verdict.task_id == task_id and job.counts_for(verdict, student_id)
      }
    }
  }
}

// Whether no run has grown and no miss has been cleared, except for a student and a task that
// `is_earned` allows.
pub spec fn has_only_gained_if(
  before: State,
  after: State,
  is_earned: fn(Str, Str) -> Bool,
) -> Bool {
  every student_id: Text {
    every task_id: Text {
      is_same_record(before, after, student_id, task_id)
        or (state.has_gained(before, after, student_id, task_id) is some(gained)
          and (not gained or is_earned(student_id, task_id)))
    }
  }
}

spec fn is_same_record(before: State, after: State, student_id: Str, task_id: Str) -> Bool {
  identical(after.records.row((student_id, task_id)), before.records.row((student_id, task_id)))
}
