// The rules that every change has to follow. All of them are checked as each change is saved, and
// `stet prove` shows that no mutation can break one that has a `proved require`. Where that's under
// `if not tx.skips_proof`, which only tests skip, its proof rests on a fact in invariants.stet.
part of state

pub State is saved_state.Stored {
  keeps_members = true
  keeps_jobs = true
  staff_role = Role.instructor.rank()  // The lowest rank for an export that takes `Staff`.

  // If a change breaks several rules, the log names the first.
  fn rules(before: State, after: State, edit tx: saved_state.Tx) {
    // A new table won't compile until it's listed here, as a reminder to give it rules.
    State {
      names: _,
      tasks: _,
      rooms: _,
      jobs: _,
      draws: _,
      records: _,
      repairs: _,
      last_stamp: _,
    } = after

    listing_rules(before, after, edit tx)

    // Guests, in guest_rules.stet
    arrival_rules(before, after, edit tx)
    desk_rules(before, after, edit tx)
    undoing_rules(before, after, edit tx)

    // Students' work, in job_rules.stet and draw_rules.stet
    holder_rules(before, after, edit tx)
    finisher_rules(before, after, edit tx)
    draw_rules(before, after, edit tx)

    // Verdicts, in inspection_rules.stet and record_rules.stet
    inspection_rules(before, after, edit tx)
    release_rules(before, after, edit tx)
    record_rules(before, after, edit tx)

    // Repairs, in repair_rules.stet
    reporting_rules(before, after, edit tx)
    repair_effect_rules(before, after, edit tx)

    // Each change keeps the facts in invariants.stet true.
    if not tx.skips_proof {
      proved require if before.has_one_job_per_room() { after.has_one_job_per_room() }
      proved require if before.has_safe_ready_rooms() { after.has_safe_ready_rooms() }
      proved require if before.has_one_job_per_room() and before.has_stages_that_fit_repairs() {
        after.has_stages_that_fit_repairs()
      }

      proved require if before.lists_drawn_tasks() { after.lists_drawn_tasks() }
      proved require if before.lists_inspected_tasks() { after.lists_inspected_tasks() }
    }
  }

  fn invariants(before: State, after: State, edit checks: saved_state.Checks) {
    jobs_have_rooms =
      after.jobs.all_changes(before.jobs, (id, _, now) => after.is_named_by_room_or_over(id, now))
    checks.guard_rule("a room has one student at a time", jobs_have_rooms)
    proved require if before.has_one_job_per_room() and checks.have_passed() {
      after.has_one_job_per_room()
    }

    rooms_keep_jobs = after.rooms.all_old_rows(before.rooms, room => {
      :assigned(job_id) = room.use else return true
      after.is_named_by_room_or_over(job_id, after.jobs.get(job_id))
    })

    checks.guard_rule("a room has one student at a time, until it's ready", rooms_keep_jobs)

    tasks_stay = after.tasks.all_changes(before.tasks, (_, _, now) => now is not none)
    kept_tasks = checks.keeps_rule("a task is retired, and never removed", tasks_stay)
    proved require kept_tasks

    draws_are_listed =
      after.draws.all_changes(before.draws, (_, _, now) => after.has_drawn_tasks(now))
    checks.guard_rule("a drawn task is on the list", draws_are_listed)

    verdicts_are_listed =
      after.jobs.all_changes(before.jobs, (_, _, now) => after.has_inspected_tasks(now))
    checks.guard_rule("an inspected task is on the list", verdicts_are_listed)
  }
}

fn is_by_desk(tx: saved_state.Tx) -> Bool { tx.role >= Role.reception.rank() }
fn is_by_instructor(tx: saved_state.Tx) -> Bool { tx.role >= Role.instructor.rank() }

// Who may change the lists of people, tasks and rooms.
fn listing_rules(before: State, after: State, edit tx: saved_state.Tx) {
  only_own_name = after.names.all_changes(before.names, (id, _, _) => id == tx.user_id)
  tx.guard_rule(
    "only an instructor sets someone else's name",
    only_own_name or is_by_instructor(tx),
  )

  same_tasks = after.tasks.all_changes(before.tasks, (_, _, _) => false)
  kept_tasks =
    tx.keeps_rule("only an instructor changes the tasks", same_tasks or is_by_instructor(tx))
  proved require kept_tasks

  same_rooms = after.rooms.all_changes(before.rooms, (_, was, now) => was?.number == now?.number)
  kept_rooms =
    tx.keeps_rule("only an instructor lists the rooms", same_rooms or is_by_instructor(tx))
  proved require kept_rooms
}
