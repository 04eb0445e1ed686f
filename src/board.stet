// The board, which shows everyone where each room stands.
import extra/text_order
import server/backend { Now, User }
import ../share/room_status { Status }
import ./access
import ./account
import ./state { Room, State }

// What a decision about a room depends on.
pub data RoomState { id: Text, status: Status, since: Moment }

pub data Work { job_id: Text, student: Text, taken_back_at: Moment? }

pub data RepairCounts { open: Int, serious: Int }

// `work` is only there for instructors, and for the student who has the room. The last two are
// only there for reception and instructors.
pub data Tile {
  state: RoomState,
  number: Text,
  floor: Int,
  is_guest_waiting: Bool,
  work: Work?,
  repairs: RepairCounts?,
  check_in_to_undo: Text?,  // its id
}

// Every room, by floor and then by number.
export query tiles(user: User, db: State, now: Now) -> List<Tile> {
  var all = db.rooms.all().map(row => tile(db, user, now, row.key(), row.value()))
  text_order.sort_by(edit all, it => it.number)
  all.sorted_by(it => it.floor)
}

pub fn tile(db: State, user: User, now: Moment, id: Str, room: Room) -> Tile {
  (status, since) = access.room_status(db, user, room)
  Tile {
    state: RoomState { id, status, since },
    number: room.number,
    floor: room.floor,
    is_guest_waiting: room.is_guest_waiting,
    work: work_in(db, user, room),
    repairs: repairs_in(db, user, id),
    check_in_to_undo: check_in_to_undo(user, now, room),
  }
}

fn check_in_to_undo(user: User, now: Moment, room: Room) -> Text? {
  check_in = try room.check_in
  if check_in.is_recent(now) and access.has_duty(user, :front_desk) { check_in.id } else { none }
}

fn repairs_in(db: State, user: User, room_id: Str) -> RepairCounts? {
  open = db.repairs.count_by(it => it.open, room_id)
  if open == 0 or not access.has_duty(user, :front_desk) { return none }
  RepairCounts { open, serious: db.repairs.count_by(it => it.open_and_serious, room_id) }
}

fn work_in(db: State, user: User, room: Room) -> Work? {
  :assigned(job_id) = room.use else return none
  job = db.saved_job(job_id)
  if not access.follows(user, job) { return none }
  Work {
    job_id,
    student: account.name_of(db, job.student_id),
    taken_back_at: access.taken_back_at(user, job),
  }
}
