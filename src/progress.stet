// How much trust each student has earned.
import calls
import fields
import server/backend { Staff, User }
import ../share/trust
import ./access
import ./account
import ./assigning
import ./checklist { ListedTask }
import ./draw { Candidate }
import ./results { Report }
import ./state { database, State }

// How a student stands with one task. `chance` is the percentage for their next room.
pub data Standing {
  key task_id: Text,
  title: Text,
  is_safety: Bool,
  was_missed_last_time: Bool,
  run: Int,
  passes: Int,
  misses: Int,
  chance: Int,
}

pub Standing is fields.Fields

// `share` is the percentage of the tasks that they can expect to have inspected.
pub data Totals {
  key id: Text,
  name: Text,
  rooms: Int,
  right_first_time: Int,
  open_misses: Int,
  share: Int,
}

pub Totals is fields.Fields

pub data PastRoom { number: Text, report: Report }
pub data Progress { totals: Totals, standings: List<Standing>, recent: List<PastRoom> }

const recent_count = 10

export query of_everyone(staff: Staff) -> List<Totals> {
  (db, instructor) = (database.state(), User.of_staff(staff))
  assigning.enrolled().map(student => totals(db, student.id, standings(db, instructor, student.id)))
}

export query of_student(user: User, db: State, id: Text) -> Progress {
  latest = access.inspected_jobs(db, user, id, recent_count)
  if not db.names.has(id) { fail calls.not_found("There's no such student.") }
  current = standings(db, user, id)
  Progress {
    totals: totals(db, id, current),
    standings: current,
    recent: latest.map(job => PastRoom {
      number: access.room(db, job.room_id).number,
      report: results.report(db, job.inspections[0]),
    }),
  }
}

fn standings(db: State, user: User, student_id: Str) -> List<Standing> {
  current = checklist.in_order(db).filter(task => not task.is_retired)
  current.map(task => standing(task, access.record(db, user, student_id, task.id)))
}

fn standing(task: ListedTask, record: trust.Record) -> Standing {
  is_safety = task.details.is_safety
  Standing {
    task_id: task.id,
    title: task.details.title,
    is_safety,
    was_missed_last_time: record.was_missed_last_time(),
    run: record.run,
    passes: record.passes,
    misses: record.misses,
    chance: Candidate { task_id: task.id, is_safety, record }.chance(),
  }
}

fn totals(db: State, id: Str, current: [Standing]) -> Totals {
  count = max(current.size, 1)
  Totals {
    id,
    name: account.name_of(db, id),
    rooms: db.jobs.all_by(it => it.inspected).under(id).count(),
    right_first_time: db.jobs.count_by(it => it.right_first_time, id),
    open_misses: current.count(it => it.was_missed_last_time),
    share: (current.sum(it => it.chance) + count / 2) / count,
  }
}
