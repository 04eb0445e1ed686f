// The rules about students' records, and what they mean. These are written apart from the code that
// keeps the records, so that one slip can't change both.
part of state

fn record_rules(before: State, after: State, edit tx: saved_state.Tx) {
  // A finish and a miss are both given the latest stamp, so no miss seems older than work that
  // was finished before it.
  kept_order = tx.keeps_rule("stamps never go back", after.last_stamp >= before.last_stamp)
  proved require kept_order

  kept_credit = tx.keeps_rule(
    "each verdict goes in the right student's record",
    verdicts_reach_records(before, after, after.last_stamp),
  )
  proved require kept_credit

  kept_misses =
    tx.keeps_rule("what's sent back is missed last time", faults_become_misses(before, after))
  proved require kept_misses

  kept_records =
    tx.keeps_rule("a record changes only by a verdict", records_follow_verdicts(before, after))
  proved require kept_records

  kept_trust =
    tx.keeps_rule("trust comes only from one's own work", trust_is_earned_alone(before, after))
  proved require kept_trust
}

// This is for rules and claims. It's none if the row has the wrong owner.
pub fn State.record_of(self, student_id: Str, task_id: Str) -> Record? {
  stored = @records.get((student_id, task_id)) else return Record {}
  stored.read(private_rows.read_as(student_id))
}

// Whose record a new verdict goes in. A first look at a task counts for the students who finished
// the room before its first inspection, but if there are several, only if it's a miss. A second
// look counts only if it's a miss, and for the student who has the room. A task that needs
// repair counts for nobody.
pub fn Job.counts_for(self, verdict: Verdict, student_id: Str) -> Bool {
  if verdict.needs_repair { return false }
  if @has_verdict_on(verdict.task_id) {
    verdict.fault is not none and student_id == @student_id
  } else {
    @was_finished_by(student_id) and (verdict.fault is not none or @also_finished_by.is_empty())
  }
}

// Whether `later` is `earlier` with just this verdict added.
pub fn adds_verdict(
  earlier: Record?,
  later: Record?,
  verdict: Verdict,
  finish: Finish,
  at: Moment,
) -> Bool {
  (some(was), some(now)) = (earlier, later) else return false
  if verdict.fault is not none {
    return now.run == 0
      and now.passes == was.passes
      and i128(now.misses) == i128(was.misses) + 1
      and now.missed_at == at
  }

  is_after_miss = was.missed_at is none or (was.missed_at is some(missed) and missed < finish.at)
  i128(now.passes) == i128(was.passes) + 1
    and now.misses == was.misses
    and now.missed_at == was.missed_at
    and i128(now.run) == i128(was.run) + (if is_after_miss { 1 } else { 0 })
}

fn verdicts_reach_records(before: State, after: State, at: Moment) -> Bool {
  after.jobs.all_changes(before.jobs, (_, was, now) => {
    (some(job), some(inspection)) = (was, new_inspection(was, now)) else return true
    finish = job.first_finish else return false
    student_ids = [job.student_id, finish.student_id] + job.also_finished_by
    inspection.verdicts.all(verdict => student_ids.all(student_id => {
      not job.counts_for(verdict, student_id)
        or adds_verdict(
          before.record_of(student_id, verdict.task_id),
          after.record_of(student_id, verdict.task_id),
          verdict,
          finish,
          at,
        )
    }))
  })
}

fn records_follow_verdicts(before: State, after: State) -> Bool {
  after.records.all_changes(before.records, ((student_id, task_id), _, _) => {
    has_no_verdict = after.jobs.all_changes(before.jobs, (_, was, now) => {
      (some(job), some(inspection)) = (was, new_inspection(was, now)) else return true
      not inspection.verdicts.any(it => it.task_id == task_id and job.counts_for(it, student_id))
    })

    not has_no_verdict
  })
}

// Whatever the counts say, a student is never left free of a task that they've just got wrong.
fn faults_become_misses(before: State, after: State) -> Bool {
  after.jobs.all_changes(before.jobs, (_, was, now) => after.has_faults_as_misses(was, now))
}

pub fn State.has_faults_as_misses(self, was: Job?, now: Job?) -> Bool {
  (some(job), some(inspection)) = (was, new_inspection(was, now)) else return true
  inspection.verdicts.all(verdict => @has_fault_as_miss(job, verdict))
}

pub fn State.has_fault_as_miss(self, job: Job, verdict: Verdict) -> Bool {
  finish = job.first_finish else return false
  task_id = verdict.task_id
  if verdict.fault is none { return true }
  if job.has_verdict_on(task_id) { return @missed_last_time(job.student_id, task_id) }
  @missed_last_time(finish.student_id, task_id)
    and job.also_finished_by.all(student_id => @missed_last_time(student_id, task_id))
}

// Whatever the counts say, nobody's run grows and nobody's miss is cleared, except by a pass in a
// room that they alone finished before its first inspection.
fn trust_is_earned_alone(before: State, after: State) -> Bool {
  after.records.all_changes(before.records, ((student_id, task_id), _, _) => {
    gained = has_gained(before, after, student_id, task_id) else return false
    has_no_pass = after.jobs.all_changes(before.jobs, (_, was, now) => {
      not is_own_pass(was, now, student_id, task_id)
    })

    not (gained and has_no_pass)
  })
}

// This is none if the record has the wrong owner.
pub fn has_gained(before: State, after: State, student_id: Str, task_id: Str) -> Bool? {
  earlier = try before.record_of(student_id, task_id)
  later = try after.record_of(student_id, task_id)
  (later.run > 0 and later.run > earlier.run)
    or (earlier.was_missed_last_time() and not later.was_missed_last_time())
}

pub fn is_own_pass(was: Job?, now: Job?, student_id: Str, task_id: Str) -> Bool {
  (some(job), some(inspection)) = (was, new_inspection(was, now)) else return false
  job.first_finish?.student_id == student_id
    and job.also_finished_by.is_empty()
    and inspection.verdicts.any(
      it => it.task_id == task_id and it.fault is none and not it.needs_repair
    )
}
