// Reception's work: guests who wait, arrive and leave, and rooms that can't be used.
import calls { Seen }
import server/backend { Tx, User }
import ../share/room_status { is_possible, Move }
import ./access
import ./board { RoomState }
import ./state { CheckIn, Room, State, Use }

table use_after(move: Move) -> Use {
  :check_in                               => :occupied
  :close                                  => :out_of_service
  :check_out or :reopen or :prepare_again => :to_prepare
}

export mutation move_room(
  user: User,
  edit db: State,
  edit tx: Tx,
  seen: Seen<RoomState>,
  move: Move,
) {
  access.check_duty(user, :front_desk)
  id = seen.value.id
  room = access.room(db, id)
  (status, since) = access.room_status(db, user, room)
  refusal: Text = "Room {room.number} is now marked “{status.title}”, so nothing was changed."
  seen.check_unchanged(RoomState { id, status, since }, refusal)
  if not is_possible(move, status) { fail calls.invalid(refusal) }
  if room.use is :assigned(job_id) and db.saved_job(job_id).room_id != id {
    panic("a room's job is for that room")
  }

  is_guest_waiting = room.is_guest_waiting and move is :prepare_again
  check_in = if move is :check_in { new_check_in(edit db, edit tx, room) } else { none }
  db.rooms.put(id, Room { ..room, use: use_after(move), since: tx.now, is_guest_waiting, check_in })
}

fn new_check_in(edit db: State, edit tx: Tx, room: Room) -> CheckIn {
  :assigned(job_id) = room.use else panic("a ready room has a job")
  CheckIn {
    id: tx.new_id(),
    at: tx.now,
    stamp: db.new_stamp(tx.now),
    job_id,
    assigned_at: room.since,
    was_guest_waiting: room.is_guest_waiting,
  }
}

export mutation set_guest_waiting(user: User, edit db: State, id: Text, is_guest_waiting: Bool) {
  access.check_duty(user, :front_desk)
  room = access.room(db, id)
  (status, _) = access.room_status(db, user, room)
  if is_guest_waiting and not status.can_have_guest_waiting() {
    fail calls.invalid("Room {room.number} is marked “{status.title}”, so choose another.")
  }

  db.rooms.put(id, Room { ..room, is_guest_waiting })
}
