// Reception's work: guests who wait, arrive and leave, and rooms that can't be used.
import calls { Seen }
import server/backend { Tx, User }
import ../share/room_status { is_possible, Move }
import ./access
import ./board { RoomState }
import ./holding_back
import ./state { CheckIn, Job, Room, Stage, State, Use }

table use_after(move: Move) -> Use {
  :check_in                               => :occupied
  :close                                  => :out_of_service
  :check_out or :reopen or :prepare_again => :to_prepare
}

export mutation move_room(
  user: User,
  edit db: State,
  edit tx: Tx,
  seen: Seen<RoomState>,
  move: Move,
) {
  access.check_duty(user, :front_desk)
  id = seen.value.id
  room = access.room(db, id)
  (status, since) = access.room_status(db, user, room)
  refusal: Text = "Room {room.number} is now marked “{status.title}”, so nothing was changed."
  seen.check_unchanged(RoomState { id, status, since }, refusal)
  if not is_possible(move, status) { fail calls.invalid(refusal) }

  // The proofs about repairs need to know that the job which this ends is the room's own.
  if room.use is :assigned(job_id) { _ = db.job_of_room(id, job_id) }

  is_guest_waiting = room.is_guest_waiting and move is :prepare_again
  check_in = if move is :check_in { new_check_in(edit db, edit tx, room) } else { none }
  db.rooms.put(id, Room { ..room, use: use_after(move), since: tx.now, is_guest_waiting, check_in })
}

fn new_check_in(edit db: State, edit tx: Tx, room: Room) -> CheckIn {
  :assigned(job_id) = room.use else panic("a ready room has a job")
  CheckIn {
    id: tx.new_id(),
    at: tx.now,
    stamp: db.new_stamp(tx.now),
    job_id,
    assigned_at: room.since,
    was_guest_waiting: room.is_guest_waiting,
  }
}

// This takes the check-in's id, so that a late request can't undo a later one. Returns whether the
// room is ready again.
export mutation undo_check_in(
  user: User,
  edit db: State,
  edit tx: Tx,
  id: Text,
  check_in_id: Text,
) -> Bool {
  // The rules can't see which check-in was asked for.
  claim if succeeds { (old db).rooms.row(id)?.check_in?.id == check_in_id }
  claim if succeeds { db.rooms.row(id)?.use is some(:assigned(_)) }
  claim db.rooms.differs_only_at(old db.rooms, id)

  access.check_duty(user, :front_desk)
  room = access.room(db, id)
  check_in = room.check_in else fail already_over(room)
  if check_in.id != check_in_id { fail already_over(room) }
  if not check_in.is_recent(tx.now) {
    fail calls.invalid(
      "A check-in can only be undone in its first ten minutes. Check room {room.number} out instead."
    )
  }

  job = db.job_of_room(id, check_in.job_id)
  if job.stage is not :ready { panic("a check-in leaves its job as it was") }
  stage = stage_after_undoing(db, job, check_in)
  if stage is not :ready {
    db.jobs.put(check_in.job_id, Job { ..job, stage, since: tx.now })
  }

  db.rooms.put(id, Room {
    ..room,
    use: :assigned(check_in.job_id),
    since: check_in.assigned_at,
    is_guest_waiting: check_in.was_guest_waiting,
    check_in: none,
  })

  stage is :ready
}

fn already_over(room: Room) -> calls.CallError {
  calls.invalid(
    "That check-in to room {room.number} has already been undone, or its guest has been checked out."
  )
}

// Serious repairs and new safety tasks leave an occupied room alone, so they catch up with it here.
fn stage_after_undoing(db: State, job: Job, check_in: CheckIn) -> Stage {
  if db.has_serious_repair(job.room_id) { return :awaiting_repair }
  if db.was_repaired_since(job.room_id, check_in) { return :waiting }
  if holding_back.may_stay_ready(db, job) { :ready } else { :waiting }
}

export mutation set_guest_waiting(user: User, edit db: State, id: Text, is_guest_waiting: Bool) {
  access.check_duty(user, :front_desk)
  room = access.room(db, id)
  (status, _) = access.room_status(db, user, room)
  if is_guest_waiting and not status.can_have_guest_waiting() {
    fail calls.invalid("Room {room.number} is marked “{status.title}”, so choose another.")
  }

  db.rooms.put(id, Room { ..room, is_guest_waiting })
}
