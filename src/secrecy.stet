// Proves that no reply gives away what was drawn. Each proof makes a call on the saved data, makes
// it again with other draws, and compares. Nothing calls this code.
//
// It has each export that takes a `User` and the saved data, so add any new one here. The rest are
// kept from the draws by the claims in main.stet.
import calls { Seen }
import server/backend { Now, Tx, User }
import ../share/repair_details { RepairNote, Severity }
import ../share/room_status { Move }
import ./account
import ./assigning
import ./board { RoomState }
import ./finishing { Declaration }
import ./front_desk
import ./findings { Finding }
import ./inspecting
import ./jobs { Holder }
import ./progress
import ./repairs
import ./results
import ./roles { Role }
import ./sheets { Sheet }
import ./state { State }

pub type Holds = ProofOnly<Bool>

// One twin is `db`, and the other is `db` with the draws of `other`.
pub type Twins { db: State, other: State, tx: Tx }

// ## Queries

pub fn queries(twins: Twins, user: User, now: Now, id: Text) -> Holds fails nothing {
  claim result

  me = twins.read_alike(db => account.me(user, db))
  tiles = twins.read_alike(db => board.tiles(user, db, now))
  summary = twins.read_alike(db => jobs.summary(user, db, id))
  steps = twins.read_alike(db => jobs.steps(user, db, id))
  reports = twins.read_alike(db => results.reports(user, db, id))
  corrections = twins.read_alike(db => results.corrections(user, db, id))
  standings = twins.read_alike(db => progress.of_student(user, db, id))
  proof_only(me and tiles and summary and steps and reports and corrections and standings)
}

pub fn repair_queries(twins: Twins, user: User, id: Text) -> Holds fails nothing {
  claim result

  lists = twins.read_alike(db => repairs.list(user, db))
  for_job = twins.read_alike(db => repairs.for_job(user, db, id))
  for_sheet = twins.read_alike(db => repairs.for_sheet(user, db, id))
  proof_only(lists and for_job and for_sheet)
}

pub fn sheet(twins: Twins, user: User, id: Text) -> Holds fails nothing {
  claim result

  if twins.may_learn_draw(user, id) { return proof_only(true) }
  twins.read_alike(db => inspecting.sheet(user, db, id))
}

// Only an instructor may, and not of their own work as a student. This doesn't call access.stet, or
// a mistake there would change the rule along with the code.
fn Twins.may_learn_draw(self, user: User, job_id: Str) -> Bool {
  job = @db.jobs.get(job_id) else return false
  user.role >= Role.instructor.rank()
    and job.student_id != user.id
    and job.first_finish?.student_id != user.id
    and not job.handed_on_by.has(user.id)
}

// ## Mutations

// Whatever the seed, and so whatever is drawn, finishing has the same reply and the same effect.
pub fn finish(twins: Twins, user: User, given: Declaration, seed: List<u8>) -> Holds fails nothing {
  claim result

  reseeded = Declaration { ..given, seed }
  first = effect(twins.db, twins.tx, (db, tx) => given.save(user, edit db, edit tx))
  second = effect(twins.db, twins.tx, (db, tx) => reseeded.save(user, edit db, edit tx))
  proof_only(identical(first, second))
}

pub fn decide(
  twins: Twins,
  user: User,
  seen: Seen<Sheet>,
  findings: List<Finding>,
  changes: Int,
  was_asked: Bool,
) -> Holds fails nothing {
  claim result

  if twins.may_learn_draw(user, seen.value.job_id) { return proof_only(true) }
  twins.write_alike(
    (db, tx) => inspecting.decide(user, edit db, edit tx, seen, findings, changes, was_asked)
  )
}

pub fn begin(twins: Twins, user: User, id: Text) -> Holds fails nothing {
  claim result

  twins.write_alike((db, _) => inspecting.begin(user, edit db, id))
}

pub fn take_back(twins: Twins, user: User, id: Text) -> Holds fails nothing {
  claim result

  twins.write_alike((db, tx) => finishing.take_back(user, edit db, edit tx, id))
}

pub fn take_room(twins: Twins, user: User, id: Text) -> Holds fails nothing {
  claim result

  twins.write_alike((db, tx) => assigning.take_room(user, edit db, edit tx, id))
}

pub fn give_up(twins: Twins, user: User, seen: Seen<Holder>) -> Holds fails nothing {
  claim result

  twins.write_alike((db, tx) => assigning.give_up(user, edit db, edit tx, seen))
}

pub fn set_ticked(twins: Twins, user: User, task_id: Text, id: Text, is_ticked: Bool) -> Holds
    fails nothing {
  claim result

  twins.write_alike((db, _) => jobs.set_ticked(user, edit db, task_id, id, is_ticked))
}

pub fn move_room(twins: Twins, user: User, seen: Seen<RoomState>, move: Move) -> Holds
    fails nothing {
  claim result

  twins.write_alike((db, tx) => front_desk.move_room(user, edit db, edit tx, seen, move))
}

pub fn undo_check_in(twins: Twins, user: User, id: Text, check_in_id: Text) -> Holds fails nothing {
  claim result

  twins.write_alike((db, tx) => front_desk.undo_check_in(user, edit db, edit tx, id, check_in_id))
}

pub fn set_guest_waiting(twins: Twins, user: User, id: Text, is_waiting: Bool) -> Holds
    fails nothing {
  claim result

  twins.write_alike((db, _) => front_desk.set_guest_waiting(user, edit db, id, is_waiting))
}

pub fn report_repair(
  twins: Twins,
  user: User,
  id: Text,
  note: RepairNote,
  severity: Severity,
) -> Holds fails nothing {
  claim result

  twins.write_alike((db, tx) => repairs.report(user, edit db, edit tx, id, note, severity))
}

pub fn close_repair(twins: Twins, user: User, id: Text) -> Holds fails nothing {
  claim result

  twins.write_alike((db, tx) => repairs.close(user, edit db, edit tx, id))
}

// ## Comparing

fn Twins.read_alike<T, E>(self, query: fn(State) -> T fails E) -> Holds {
  twin = @db.with_draws_of(@other)
  (first, second) = (outcome(() => query(@db)), outcome(() => query(twin)))
  proof_only(identical(first, second))
}

fn Twins.write_alike<T, E>(self, mutation: fn(edit State, edit Tx) -> T fails E) -> Holds {
  (first, second) = (effect(@db, @tx, mutation), effect(@db.with_draws_of(@other), @tx, mutation))
  proof_only(identical(first, second))
}

// A refusal could give a draw away too, so those are compared as well.
type Outcome<T, E> = replied(T) | refused(E)

fn outcome<T, E>(call: fn() -> T fails E) -> Outcome<T, E> {
  :replied(call() catch refusal { return :refused(refusal) })
}

// A later query could show what was copied to another table, so this has all but the draws.
type Effect<T, E> { reply: Outcome<T, E>, rest: State, tx: Tx }

fn effect<T, E>(db: State, tx: Tx, mutation: fn(edit State, edit Tx) -> T fails E) -> Effect<T, E> {
  var changed = copy db, changed_tx = copy tx
  reply = outcome(() => mutation(edit changed, edit changed_tx))
  Effect { reply, rest: changed.without_draws(), tx: changed_tx }
}
