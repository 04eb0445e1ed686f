// The rules that every change has to follow. `stet prove` shows that no mutation can break one that
// has a `proved require`. All of them are also checked as each change is saved.
// check_in_rules.stet, inspection_rules.stet, record_rules.stet, repair_rules.stet and
// invariants.stet say what the longer ones mean.
part of state

pub State is saved_state.Stored {
  keeps_members = true
  keeps_jobs = true
  staff_role = Role.instructor.rank()  // The lowest rank for an export that takes `Staff`.

  fn rules(before: State, after: State, edit tx: saved_state.Tx) {
    State { names, tasks, rooms, jobs, draws, records, repairs, last_stamp } = after
    works_desk = tx.role >= Role.reception.rank()
    is_instructor = tx.role >= Role.instructor.rank()

    only_own_name = names.all_changes(before.names, (id, _, _) => id == tx.user_id)
    tx.guard_rule("only an instructor sets someone else's name", only_own_name or is_instructor)

    same_tasks = tasks.all_changes(before.tasks, (_, _, _) => false)
    kept_tasks = tx.keeps_rule("only an instructor changes the tasks", same_tasks or is_instructor)
    proved require kept_tasks

    same_rooms = rooms.all_changes(before.rooms, (_, was, now) => was?.number == now?.number)
    kept_rooms = tx.keeps_rule("only an instructor lists the rooms", same_rooms or is_instructor)
    proved require kept_rooms

    only_ready_rooms = rooms.all_changes(before.rooms, (_, was, now) => {
      now?.use != Use.occupied or was?.use == Use.occupied or before.is_ready(was)
    })

    kept_guests = tx.keeps_rule("a guest only gets a room that's ready", only_ready_rooms)
    proved require kept_guests

    only_safe_rooms = rooms.all_changes(before.rooms, (_, was, now) => {
      now?.use != Use.occupied or was?.use == Use.occupied or after.is_safe_for_guest(was)
    })

    tx.guard_rule("a guest's room has passed every safety task", only_safe_rooms)

    only_sound_rooms = rooms.all_changes(before.rooms, (id, was, now) => {
      now?.use != Use.occupied or was?.use == Use.occupied or not after.has_serious_repair(id)
    })

    tx.guard_rule("a guest's room has no open serious repair", only_sound_rooms)

    closes_empty_rooms = rooms.all_changes(before.rooms, (_, was, now) => {
      now?.use != Use.out_of_service
        or was?.use is some(:to_prepare | :out_of_service)
        or before.is_at_rest(was)
    })

    kept_open = tx.keeps_rule("a room isn't closed while someone has it", closes_empty_rooms)
    proved require kept_open

    leaves_desk_alone = works_desk
      or rooms.all_changes(before.rooms, (_, was, now) => before.is_taking_or_giving_up(was, now))
    tx.guard_rule("a student can't work the front desk", leaves_desk_alone)

    has_true_check_ins = rooms.all_changes(before.rooms, (_, was, now) => {
      is_true_check_in(was, now, tx.now, last_stamp)
    })

    kept_check_ins = tx.keeps_rule("a check-in remembers what the room was", has_true_check_ins)
    proved require kept_check_ins

    undoes_fairly = rooms.all_changes(before.rooms, (_, was, now) => {
      not is_undoing(was, now) or (works_desk and is_fair_undoing(was, now, tx.now))
    })

    kept_undoing =
      tx.keeps_rule("the desk undoes a room's present check-in, within ten minutes", undoes_fairly)
    proved require kept_undoing

    kept_held = tx.keeps_rule(
      "undoing a check-in is no way round a repair or a safety task",
      undoing_releases_nothing(before, after),
    )
    proved require kept_held

    kept_spared = tx.keeps_rule(
      "undoing a check-in changes no draw, verdict or record",
      undoing_spares_students(before, after),
    )
    proved require kept_spared

    // Otherwise a room could be made ready by pointing it at some earlier job. Undoing a check-in
    // only goes back to the one that the check-in ended.
    starts_afresh = rooms.all_changes(before.rooms, (id, was, now) => {
      some(:assigned(job_id)) = now?.use else return true
      was?.use == now?.use
        or was?.check_in?.job_id == job_id
        or (jobs.get(job_id) is some(job) and job.room_id == id and job.first_finish is none)
    })

    kept_afresh = tx.keeps_rule("each preparation starts afresh", starts_afresh)
    proved require kept_afresh

    // The server does this by itself as it starts, so it takes no instructor.
    only_holds_back = jobs.all_changes(before.jobs, (_, was, now) => after.is_held_back(was, now))

    only_follows_repairs = works_desk
      and jobs.all_changes(
        before.jobs,
        (_, was, now) => is_moved_by_repair(before, after, was, now),
      )

    only_own_jobs = jobs.all_old_rows(before.jobs, job => job.student_id == tx.user_id)
      and jobs.all_new_values(before.jobs, job => job.student_id, id => id == tx.user_id)
    kept_own_jobs = tx.keeps_rule(
      "a student works only on their own rooms",
      only_own_jobs or only_holds_back or only_follows_repairs or is_instructor,
    )
    proved require kept_own_jobs

    remembers = jobs.all_changes(before.jobs, (_, was, now) => remembers_students(was, now))
    kept_students = tx.keeps_rule("a room remembers each student who has had it", remembers)
    proved require kept_students

    is_drawn_once = draws.all_old_rows(before.draws, _ => false)
      and jobs.all_changes(before.jobs, (_, was, now) => {
        was?.first_finish is none or was?.first_finish == now?.first_finish
      })

    kept_draws = tx.keeps_rule("a room's tasks are drawn once", is_drawn_once)
    proved require kept_draws

    // So there's nothing to learn before a student finishes.
    is_drawn_at_finish = draws.all_changes(before.draws, (id, _, _) => {
      before.jobs.get(id)?.first_finish is none and jobs.get(id)?.first_finish is not none
    })

    kept_late = tx.keeps_rule("nothing is drawn until a room is finished", is_drawn_at_finish)
    proved require kept_late

    // A finish and a miss are both given the latest stamp, so no miss seems older than work that
    // was finished before it.
    kept_order = tx.keeps_rule("stamps never go back", last_stamp >= before.last_stamp)
    proved require kept_order

    // Every later rule about whose work a room is goes by `first_finish` and `also_finished_by`.
    is_own_finish = jobs.all_changes(before.jobs, (_, was, now) => {
      finish = now?.first_finish else return true
      was?.first_finish is not none
        or (was?.student_id == tx.user_id
          and finish.student_id == tx.user_id
          and finish.at == last_stamp)
    })

    kept_finish = tx.keeps_rule("a room is finished by the student who has it", is_own_finish)
    proved require kept_finish

    has_finishers = jobs.all_changes(before.jobs, (_, was, now) => remembers_finishers(was, now))
    kept_finishers = tx.keeps_rule("a room remembers who finished it", has_finishers)
    proved require kept_finishers

    kept_required = tx.keeps_rule(
      "every safety task and missed task is drawn",
      draws_have_required_tasks(before, after),
    )
    proved require kept_required

    same_results = records.all_changes(before.records, (_, _, _) => false)
      and (only_holds_back
        or only_follows_repairs
        or jobs.all_changes(before.jobs, (_, was, now) => results_of(was) == results_of(now)))
    kept_results =
      tx.keeps_rule("only an instructor passes or fails anything", same_results or is_instructor)
    proved require kept_results

    verdicts_stand = jobs.all_changes(before.jobs, (_, was, now) => keeps_inspections(was, now))
    kept_verdicts = tx.keeps_rule("a verdict is never changed or removed", verdicts_stand)
    proved require kept_verdicts

    stays_ready = jobs.all_changes(before.jobs, (_, was, now) => {
      was?.stage != Stage.ready
        or now?.stage == Stage.ready
        or after.is_held_back(was, now)
        or is_moved_by_repair(before, after, was, now)
    })

    kept_released =
      tx.keeps_rule("a room is only held back for a safety task or a serious repair", stays_ready)
    proved require kept_released

    is_signed = jobs.all_changes(before.jobs, (_, was, now) => {
      is_signed_by(was, now, tx.user_id, tx.now, last_stamp)
    })

    kept_signed = tx.keeps_rule("an inspection says who made it, and of whose work", is_signed)
    proved require kept_signed

    kept_credit = tx.keeps_rule(
      "each verdict goes in the right student's record",
      verdicts_reach_records(before, after, last_stamp),
    )
    proved require kept_credit

    kept_misses =
      tx.keeps_rule("what's sent back is missed last time", faults_become_misses(before, after))
    proved require kept_misses

    kept_records =
      tx.keeps_rule("a record changes only by a verdict", records_follow_verdicts(before, after))
    proved require kept_records

    kept_trust =
      tx.keeps_rule("trust comes only from one's own work", trust_is_earned_alone(before, after))
    proved require kept_trust

    stays_put = jobs.all_changes(before.jobs, (_, was, now) => stays_with_inspector(was, now))
    kept_begun = tx.keeps_rule("a room isn't taken back once its inspection has begun", stays_put)
    proved require kept_begun

    is_impartial = jobs.all_changes(before.jobs, (_, was, now) => {
      not is_inspection_step(was, now) or (is_instructor and is_others_work(was, tx.user_id))
    })

    kept_impartial = tx.keeps_rule("nobody inspects their own work", is_impartial)
    proved require kept_impartial

    kept_ready = tx.keeps_rule(
      "a ready room has passed every safety task and missed task",
      ready_rooms_passed_required(before, after),
    )
    proved require kept_ready

    passed_draw = ready_rooms_passed_draw(before, after)
    tx.guard_rule("a ready room has passed all that was drawn or sent back", passed_draw)

    repairs_stand =
      repairs.all_changes(before.repairs, (_, was, now) => is_opened_or_closed(was, now))
    kept_repairs = tx.keeps_rule("a repair is never edited, reopened or removed", repairs_stand)
    proved require kept_repairs

    // So no repair seems to have been closed before a check-in that came first.
    stamps_closings = repairs.all_changes(before.repairs, (_, _, now) => {
      now?.closed is none or now?.closed?.stamp == last_stamp
    })

    kept_closings = tx.keeps_rule("a repair is closed with the latest stamp", stamps_closings)
    proved require kept_closings

    names_reporter =
      repairs.all_new_values(before.repairs, it => it.reporter_id, id => id == tx.user_id)
    kept_reporter = tx.keeps_rule("a repair says who reported it", names_reporter)
    proved require kept_reporter

    only_own_reports = repairs.all_changes(before.repairs, (_, was, now) => {
      before.is_report_in_own_room(was, now, tx.user_id)
    })

    kept_reports = tx.keeps_rule(
      "a student only reports repairs, in their own rooms",
      works_desk or only_own_reports,
    )
    proved require kept_reports

    keeps_repaired_rooms = rooms.all_changes(before.rooms, (id, _, now) => {
      now is not none or repairs.count_by(it => it.room, id) == 0
    })

    kept_listed = tx.keeps_rule("a repair's room is never removed", keeps_repaired_rooms)
    proved require kept_listed

    names_room = repairs.all_new_values(before.repairs, it => it.room_id, id => rooms.has(id))
    tx.guard_rule("a repair's room is on the list", names_room)

    stays_for_repair = jobs.all_changes(before.jobs, (_, was, now) => {
      was?.stage != Stage.awaiting_repair
        or was == now
        or is_moved_by_repair(before, after, was, now)
    })

    kept_awaiting =
      tx.keeps_rule("a room awaits repair until its last serious one is closed", stays_for_repair)
    proved require kept_awaiting

    kept_repaired = tx.keeps_rule(
      "a room is only released after its serious repairs are closed",
      releases_follow_repairs(before, after),
    )
    proved require kept_repaired

    kept_marks = tx.keeps_rule(
      "a task that needs repair can't pass until that's closed",
      verdicts_fit_repairs(before, after),
    )
    proved require kept_marks

    kept_single =
      tx.keeps_rule("a task gets no second open repair", opens_no_second_repair(before, after))
    proved require kept_single

    kept_fair =
      tx.keeps_rule("a repair changes no record or draw", repairs_spare_students(before, after))
    proved require kept_fair

    // These proofs rest on what's true of the rows that a change doesn't read. Only tests skip
    // them.
    if not tx.skips_proof {
      proved require if before.has_one_job_per_room() { after.has_one_job_per_room() }
      proved require if before.has_one_job_per_room() { leaves_desk_alone }
      proved require if before.has_one_job_per_room() { names_room }
      proved require if before.has_safe_ready_rooms() { after.has_safe_ready_rooms() }
      proved require if before.has_safe_ready_rooms() { only_safe_rooms }
      proved require if before.has_one_job_per_room() and before.has_stages_that_fit_repairs() {
        after.has_stages_that_fit_repairs()
      }

      proved require if before.has_stages_that_fit_repairs() { only_sound_rooms }
      proved require if before.lists_drawn_tasks() { after.lists_drawn_tasks() }
      proved require if before.lists_inspected_tasks() { after.lists_inspected_tasks() }
      proved require if before.lists_drawn_tasks() and before.lists_inspected_tasks() {
        passed_draw
      }
    }
  }

  fn invariants(before: State, after: State, edit checks: saved_state.Checks) {
    jobs_have_rooms =
      after.jobs.all_changes(before.jobs, (id, _, now) => after.is_named_by_room_or_over(id, now))
    checks.guard_rule("a room has one student at a time", jobs_have_rooms)
    proved require if before.has_one_job_per_room() and checks.have_passed() {
      after.has_one_job_per_room()
    }

    rooms_keep_jobs = after.rooms.all_old_rows(before.rooms, room => {
      :assigned(job_id) = room.use else return true
      after.is_named_by_room_or_over(job_id, after.jobs.get(job_id))
    })

    checks.guard_rule("a room has one student at a time, until it's ready", rooms_keep_jobs)

    tasks_stay = after.tasks.all_changes(before.tasks, (_, _, now) => now is not none)
    kept_tasks = checks.keeps_rule("a task is retired, and never removed", tasks_stay)
    proved require kept_tasks

    draws_are_listed =
      after.draws.all_changes(before.draws, (_, _, now) => after.has_drawn_tasks(now))
    checks.guard_rule("a drawn task is on the list", draws_are_listed)

    verdicts_are_listed =
      after.jobs.all_changes(before.jobs, (_, _, now) => after.has_inspected_tasks(now))
    checks.guard_rule("an inspected task is on the list", verdicts_are_listed)
  }
}

fn State.is_ready(self, room: Room?) -> Bool {
  room?.use is some(:assigned(job_id)) and @jobs.get(job_id)?.stage == Stage.ready
}

fn State.is_at_rest(self, room: Room?) -> Bool {
  room?.use is some(:assigned(job_id))
    and @jobs.get(job_id)?.stage is some(:ready | :awaiting_repair)
}

fn State.is_safe_for_guest(self, room: Room?) -> Bool {
  room?.use is some(:assigned(job_id))
    and @jobs.get(job_id) is some(job)
    and @has_passed_safety(job)
}

// All that a student can do to a room: take it when it needs preparing, or put it back unready.
fn State.is_taking_or_giving_up(self, was: Room?, now: Room?) -> Bool {
  was?.is_guest_waiting == now?.is_guest_waiting and match (was?.use, now?.use) {
    (some(:to_prepare), some(:assigned(_))) => true
    (some(:assigned(_)), some(:to_prepare)) => not @is_at_rest(was)
    else => false
  }
}
