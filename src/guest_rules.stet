// The rules about guests and the front desk, and what they mean. These are written apart from the
// code that checks guests in and undoes that, so that one slip can't change both.
part of state

// ## A guest arrives

fn arrival_rules(before: State, after: State, edit tx: saved_state.Tx) {
  only_ready_rooms = after.rooms.all_changes(before.rooms, (_, was, now) => {
    not is_arrival(was, now) or before.is_ready(was)
  })

  kept_guests = tx.keeps_rule("a guest only gets a room that's ready", only_ready_rooms)
  proved require kept_guests

  only_safe_rooms = after.rooms.all_changes(before.rooms, (_, was, now) => {
    not is_arrival(was, now) or after.is_safe_for_guest(was)
  })

  tx.guard_rule("a guest's room has passed every safety task", only_safe_rooms)
  if not tx.skips_proof {
    proved require if before.has_safe_ready_rooms() { only_safe_rooms }
  }

  only_sound_rooms = after.rooms.all_changes(before.rooms, (id, was, now) => {
    not is_arrival(was, now) or not after.has_serious_repair(id)
  })

  tx.guard_rule("a guest's room has no open serious repair", only_sound_rooms)
  if not tx.skips_proof {
    proved require if before.has_stages_that_fit_repairs() { only_sound_rooms }
  }

  has_true_check_ins = after.rooms.all_changes(before.rooms, (_, was, now) => {
    is_true_check_in(was, now, tx.now, after.last_stamp)
  })

  kept_check_ins = tx.keeps_rule("a check-in remembers what the room was", has_true_check_ins)
  proved require kept_check_ins
}

fn is_arrival(was: Room?, now: Room?) -> Bool {
  was?.use != Use.occupied and now?.use == Use.occupied
}

fn State.is_ready(self, room: Room?) -> Bool {
  room?.use is some(:assigned(job_id)) and @jobs.get(job_id)?.stage == Stage.ready
}

fn State.is_safe_for_guest(self, room: Room?) -> Bool {
  room?.use is some(:assigned(job_id))
    and @jobs.get(job_id) is some(job)
    and @has_passed_safety(job)
}

// A check-in is saved as its guest arrives, with what the room then was, and is never edited.
fn is_true_check_in(was: Room?, now: Room?, time: Moment, stamp: Moment) -> Bool {
  check_in = now?.check_in else return true
  room = was else return false
  room.check_in == check_in
    or (room.use == Use.assigned(check_in.job_id)
      and check_in.assigned_at == room.since
      and check_in.was_guest_waiting == room.is_guest_waiting
      and check_in.at == time
      and check_in.stamp == stamp)
}

// ## The desk's other work

fn desk_rules(before: State, after: State, edit tx: saved_state.Tx) {
  closes_empty_rooms = after.rooms.all_changes(before.rooms, (_, was, now) => {
    now?.use != Use.out_of_service
      or was?.use is some(:to_prepare | :out_of_service)
      or before.is_at_rest(was)
  })

  kept_open = tx.keeps_rule("a room isn't closed while someone has it", closes_empty_rooms)
  proved require kept_open

  leaves_desk_alone = is_by_desk(tx)
    or after.rooms.all_changes(
      before.rooms,
      (_, was, now) => before.is_taking_or_giving_up(was, now),
    )
  tx.guard_rule("a student can't work the front desk", leaves_desk_alone)
  if not tx.skips_proof {
    proved require if before.has_one_job_per_room() { leaves_desk_alone }
  }
}

fn State.is_at_rest(self, room: Room?) -> Bool {
  room?.use is some(:assigned(job_id))
    and @jobs.get(job_id)?.stage is some(:ready | :awaiting_repair)
}

// All that a student can do to a room: take it when it needs preparing, or put it back unready.
fn State.is_taking_or_giving_up(self, was: Room?, now: Room?) -> Bool {
  was?.is_guest_waiting == now?.is_guest_waiting and match (was?.use, now?.use) {
    (some(:to_prepare), some(:assigned(_))) => true
    (some(:assigned(_)), some(:to_prepare)) => not @is_at_rest(was)
    else => false
  }
}

// ## Undoing a check-in

fn undoing_rules(before: State, after: State, edit tx: saved_state.Tx) {
  undoes_fairly = after.rooms.all_changes(before.rooms, (_, was, now) => {
    not is_undoing(was, now) or (is_by_desk(tx) and is_fair_undoing(was, now, tx.now))
  })

  kept_undoing =
    tx.keeps_rule("the desk undoes a room's present check-in, within ten minutes", undoes_fairly)
  proved require kept_undoing

  kept_held = tx.keeps_rule(
    "undoing a check-in is no way round a repair or a safety task",
    undoing_releases_nothing(before, after),
  )
  proved require kept_held

  kept_spared = tx.keeps_rule(
    "undoing a check-in changes no draw, verdict or record",
    undoing_spares_students(before, after),
  )
  proved require kept_spared
}

// Any way for an occupied room to have a job again counts as undoing its check-in.
fn is_undoing(was: Room?, now: Room?) -> Bool {
  was?.use == Use.occupied and now?.use is some(:assigned(_))
}

// The room's own check-in is undone in time, and the room is then as that remembers it.
fn is_fair_undoing(was: Room?, now: Room?, time: Moment) -> Bool {
  (some(earlier), some(later)) = (was, now) else return false
  check_in = earlier.check_in else return false
  check_in.at - 1m <= time < check_in.at + 10m
    and later.use == Use.assigned(check_in.job_id)
    and later.since == check_in.assigned_at
    and later.is_guest_waiting == check_in.was_guest_waiting
}

// Whatever the other rules say, a check-in that's undone is no way round a repair or a safety task.
fn undoing_releases_nothing(before: State, after: State) -> Bool {
  after.rooms.all_changes(before.rooms, (id, was, now) => {
    if not is_undoing(was, now) or not after.is_ready(now) { return true }
    was?.check_in is some(check_in)
      and not after.has_serious_repair(id)
      and not after.was_repaired_since(id, check_in)
      and after.is_safe_for_guest(now)
  })
}

// A student's totals and recent rooms come from the records, and the jobs' inspections. A job that
// stays ready doesn't change at all, so it keeps its time of release.
fn undoing_spares_students(before: State, after: State) -> Bool {
  after.rooms.all_changes(before.rooms, (_, was, now) => not is_undoing(was, now))
    or (after.draws.all_changes(before.draws, (_, _, _) => false)
      and after.records.all_changes(before.records, (_, _, _) => false)
      and after.jobs.all_changes(before.jobs, (_, was, now) => {
        (some(earlier), some(later)) = (was, now) else return false
        later.stage is not :ready
          and later == Job { ..earlier, stage: later.stage, since: later.since }
      }))
}
