// Two students, an instructor and reception work a shift of random actions, on the real server and
// in plain_hotel.tests. The two have to agree on what's refused, and on all that's shown.
import calls { Seen }
import random
import server/scenarios { TestClient, kill, move_clock, start }
import ../share/room_status { Move, Status }
import ../share/task_details { Title }
import ./assigning
import ./board
import ./checklist
import ./finishing
import ./front_desk
import ./hotel { open_hotel }
import ./findings { Finding }
import ./inspecting
import ./jobs { Holder }
import ./main { play }
import ./people { invited }
import ./plain_hotel {
  Action, Look, Marks, PlainHotel, PlainRepair, PlainRoom, PlainStanding, PlainTask,
}
import ./progress
import ./repairs { ListedRepair }
import ./results { Report }
import ./sheets { Sheet }

test "the server agrees with a plain hotel" (seed: u32) with scenarios {
  set_time_limit(5m)
  play(() => { _ = work_shift(seed, 100, 100, Set()) })
}

// Which cases a shift has depends on its draws, and any new call in it changes those.
test "it still agrees after long shifts, which have every awkward case" with scenarios {
  set_time_limit(10m)
  var met = Set<Case>()
  for seed in 1..=8 {
    if met.size < Case.all.size {
      play(() => { met = work_shift(u32(seed), 600, 2000, met) })
    }
  }

  expect Case.all.filter(case => not met.has(case)).is_empty()
}

type Case =
  | correction_passed
  | correction_missed
  | correction_missed_after_handover
  | first_look_after_handover
  | first_look_in_later_round
  | first_look_among_others_corrections
  | shared_work_passed
  | shared_work_missed
  | earlier_work_passed_after_miss
  | required_since_draw
  | missed_by_other_student
  | retired_since_draw
  | sent_back_though_not_drawn
  | sent_back_after_passing
  | sent_back_after_passing_and_handover
  | taken_back_after_being_sent_back
  | taken_back_after_being_held_back
  | taken_back_too_late
  | held_back
  | ready_room_awaits_repair
  | inspected_room_awaits_repair
  | repair_among_misses
  | marked_again_while_open
  | passed_after_repair
  | missed_after_repair
  | ended_while_awaiting_repair
  | queued_after_repair
  | closed_twice
  | check_in_undone
  | undone_too_late
  | undone_after_check_out
  | undone_while_under_repair
  | undone_after_repair
  | undone_after_new_safety_task

const names = ["ann", "bo"]
const numbers = ["101", "102", "103"]
const most_tasks = 6

// `job_ids` and `check_in_ids` have each room's latest, even if that's over.
type Shift {
  instructor: TestClient,
  reception: TestClient,
  students: List<(TestClient, Text)>,
  titles: List<Text> = ["Alarm", "Bed", "Towels"],
  job_ids: List<Text> = ["none", "none", "none"],
  check_in_ids: List<Text> = ["none", "none", "none"],
  repair_ids: List<Text> = [],
  spans: List<(Moment, Moment)> = [],  // when each action that was allowed began and ended
  plain: PlainHotel,
  met: Set<Case>,
}

// Returns `met` and the awkward cases that came up. It goes on past `shortest` actions until they
// all have.
fn work_shift(seed: u32, shortest: Int, longest: Int, met: Set<Case>) -> Set<Case> {
  var rng = random.new(seed)
  var shift = Shift {
    instructor: open_hotel(),
    reception: invited("rex", :reception).0,
    students: names.map(name => invited(name)),
    plain: PlainHotel {
      tasks: [true, false, false].map(is_safety => PlainTask { is_safety }),
      rooms: numbers.map(_ => PlainRoom {}),
    },
    met,
  }

  while shift.plain.now < (if shift.met.size < Case.all.size { longest } else { shortest }) {
    action = any_action(edit rng, shift.plain)
    is_allowed = shift.plain.allows(action)

    // Most actions don't suit their room, so only some of those are sent.
    if not is_allowed and rng.below(8) > 0 { continue }
    began = Clock.now()
    shift.send(action) catch refusal {
      expect not is_allowed
      expect if action is :report(_, _, _) {
        refusal.kind is :forbidden
      } else {
        refusal.kind is :invalid | :not_found
      }

      if action is :take_back(student, room)
          and shift.plain.rooms[room].student == student
          and shift.plain.rooms[room].is_begun {
        shift.met.add(:taken_back_too_late)
      }

      if action is :undo_check_in(room) and shift.plain.check_ins.has(room) {
        status = shift.plain.rooms[room].status
        if status is :occupied { shift.met.add(:undone_too_late) }
        if status is :to_prepare { shift.met.add(:undone_after_check_out) }
      }

      continue
    }

    expect is_allowed
    shift.spans.push((began, Clock.now()))
    shift.note_cases(action)
    shift.plain.apply(action)
    shift.compare_board()
    if action is :decide(room, _) | :hand_over(_, room) { shift.compare_results(room) }
    if action is :decide(_, _)
        | :report(_, _, _)
        | :close_repair(_)
        | :undo_check_in(_)
        | :restart {
      shift.compare_records()
      shift.compare_repairs()
    }
  }

  shift.compare_records()
  shift.met
}

fn any_action(edit rng: random.Rng, plain: PlainHotel) -> Action {
  task_count = plain.tasks.size
  (student, room, task) = (rng.below(names.size), rng.below(numbers.size), rng.below(task_count))

  // Guests would be rare otherwise, and much has to happen to a room in their first ten minutes.
  if plain.rooms[room].status is :ready and rng.below(10) == 0 {
    return :move_room(room, :check_in)
  }

  if plain.rooms[room].status is :occupied and rng.below(2) == 0 {
    return during_stay(edit rng, plain, room, task)
  }

  match rng.below(240) {
    0..=19 => :take_room(student, room)
    20..=29 => :assign(student, room)
    30..=33 => :give_up(student, room)
    34..=43 => :hand_over(student, room)
    44..=83 => :finish(student, room)
    84..=99 => :take_back(student, room)
    100..=107 => :begin(room)
    108..=126 => :decide(room, Marks {
      missed: [rng.below(task_count * 2), rng.below(task_count * 2)],
      broken: [rng.below(task_count * 4)],
    })
    127..=131 => :decide(room, Marks { noticed: task })
    132..=191 => :move_room(room, Move.all[rng.below(Move.all.size)])
    192..=194 => :switch_safety(task)
    195..=196 => :switch_retired(task)
    197..=198 if task_count < most_tasks => :add_task(rng.below(2) == 0)
    197..=198 => :switch_safety(task)

    // The plain hotel doesn't know that the store's time stands still through a step of one minute.
    199..=202 => :move_clock(2 * (rng.below(240) - 120))
    203..=205 => :report(student, room, rng.below(2) == 0)
    206..=207 => :report(none, room, rng.below(2) == 0)
    208..=213 => :close_repair(
      plain.repairs.find_where(it => it.room == room and it.closed_at is none)
        else plain.repairs.size
    )
    214 => :close_repair(rng.below(plain.repairs.size + 1))
    215..=233 => :hand_over(student, room)
    234..=238 => :undo_check_in(room)
    else => :restart
  }
}

fn during_stay(edit rng: random.Rng, plain: PlainHotel, room: Int, task: Int) -> Action {
  match rng.below(14) {
    0..=6 if plain.has_serious_repair(room) =>
      :close_repair(plain.repairs.find_last_where(it => it.room == room) else never)
    0..=3 => :report(none, room, rng.below(4) > 0)
    4..=6 => :switch_safety(task)
    7 => :move_clock(2 * rng.below(7))
    else => :undo_check_in(room)
  }
}

// ## Acting

fn Shift.send(edit self, action: Action) {
  // The server refuses a change to the tasks unless it comes to the same number.
  held = @plain.count_held_by(action)
  match action {
    :take_room(student, room) =>
      @job_ids[room] = hotel.take_room(@students[student].0, numbers[room])
    :assign(student, room) => {
      room_id = hotel.tile_of(@instructor, numbers[room]).state.id
      @job_ids[room] = @instructor.send(Server.assigning.assign(room_id, @students[student].1))
    }
    :give_up(student, room) => @students[student].0.send(Server.assigning.give_up(@holder(room)))
    :hand_over(student, room) => hotel.hand_over(@instructor, @job_ids[room], @students[student].1)
    :finish(student, room) => hotel.finish_room(@students[student].0, @job_ids[room])
    :take_back(student, room) =>
      @students[student].0.send(Server.finishing.take_back(@job_ids[room]))
    :begin(room) => _ = @compared_sheet(room)
    :decide(room, marks) => @decide(room, marks)
    :report(student, room, is_serious) => {
      reporter = if student is some(it) { @students[it].0 } else { @reception }
      @repair_ids.push(
        hotel.report_repair(reporter, numbers[room], if is_serious { :serious } else { :minor })
      )
    }
    :close_repair(repair) =>
      @reception.send(Server.repairs.close(@repair_ids.get(repair) else "none"))
    :move_room(room, move) => {
      @reception.send(hotel.moving(@reception, numbers[room], move))
      if hotel.tile_of(@reception, numbers[room]).check_in_to_undo is some(id) {
        @check_in_ids[room] = id
      }
    }
    :undo_check_in(room) => {
      room_id = hotel.tile_of(@reception, numbers[room]).state.id
      is_ready = @reception.send(Server.front_desk.undo_check_in(room_id, @check_in_ids[room]))
      expect is_ready == (hotel.status_of(@reception, numbers[room]) is :ready)
    }
    :add_task(is_safety) => {
      title = Title.of("Task {@titles.size}") else never
      _ = hotel.add_task(@instructor, title, is_safety: is_safety, held: held)
      @titles.push(title)
    }
    :switch_safety(task) =>
      hotel.set_safety(@instructor, @titles[task], not @plain.tasks[task].is_safety, held: held)
    :switch_retired(task) =>
      hotel.set_retired(@instructor, @titles[task], not @plain.tasks[task].is_retired, held: held)
    :move_clock(minutes) => move_clock(1m * minutes)
    :restart => {
      kill()
      start([])
    }
  }
}

fn Shift.decide(edit self, room: Int, marks: Marks) {
  (sheet, listed) = (@compared_sheet(room), @instructor.send(Server.checklist.list()))
  changes = @plain.repair_changes(room)
  if @plain.sheet(room).any(it => @plain.is_under_repair(room, it.0)) {
    expect @instructor.send(hotel.deciding(sheet, repair_changes: changes)) fails e
      and e.message.contains("repair is open")
  }

  findings = @plain.looked_at(room, marks.noticed).map(((task, _)) => {
    finding = Finding { task_id: listed[task].id, fault: none }
    match @plain.mark_for(room, task, marks) {
      :pass => finding
      :miss => Finding { ..finding, fault: "Do it again." }
      :repair if @plain.is_under_repair(room, task) => Finding { ..finding, needs_repair: true }
      :repair => Finding { ..finding, needs_repair: true, repair_note: "It's broken." }
    }
  })

  @instructor.send(Server.inspecting.decide(Seen.of(sheet), findings, changes, false))
  for repair in @instructor.send(Server.repairs.list()).open {
    if not @repair_ids.has(repair.id) { @repair_ids.push(repair.id) }
  }
}

fn Shift.holder(self, room: Int) -> Seen<Holder> {
  Seen.of(@instructor.send(Server.jobs.summary(@job_ids[room])).holder)
}

fn Shift.position(self, title: Str) -> Int {
  @titles.find_where(it => it == title) else panic("no such task")
}

// ## Comparing

// Begins the inspection.
fn Shift.compared_sheet(edit self, room: Int) -> Sheet {
  sheet = hotel.sheet_of(@instructor, @job_ids[room])
  shown = sheet.checks.map(check => (@position(check.details.title), check.reason))
  @plain.learn_spot_checks(room, shown.filter(it => it.1 is :spot_check).map(it => it.0))
  expect shown == @plain.sheet(room)
  repaired = @instructor.send(Server.repairs.for_sheet(@job_ids[room]))?.repaired else never
  expect repaired.map(it => it.id) == @plain.repaired(room).map(it => @repair_ids[it])
  sheet
}

fn Shift.compare_board(self) {
  tiles = @instructor.send(Server.board.tiles())
  expect tiles.map(tile => tile.state.status) == @plain.rooms.map(room => room.status)
  expect tiles.map(tile => tile.work?.student)
    == @plain.rooms.map(room => room.student.map(it => Text(names[it])))

  for room, tile in tiles {
    expect @is_time_of(@plain.rooms[room].times.get(tile.state.status), tile.state.since)
    taken_back = @plain.rooms[room].taken_back
    expect (tile.work?.taken_back_at is none) == (taken_back is none)
    if tile.work?.taken_back_at is some(at) { expect @is_time_of(taken_back?.1, at) }
  }

  // Reception can't see who has a room, or how it's going.
  for room, tile in @reception.send(Server.board.tiles()) {
    status = @plain.rooms[room].status
    open = @plain.open_repairs(room)
    expect (tile.repairs?.open else 0, tile.repairs?.serious else 0)
      == (open.size, open.count(it => it.is_serious))
    expect tile.work is none
    expect (tile.check_in_to_undo is not none) == @plain.allows(:undo_check_in(room))
    expect tile.state.status
      == if status is :waiting | :correcting { Status.preparing } else { status }
    expect @is_time_of(@plain.rooms[room].times.get(tile.state.status), tile.state.since)
  }
}

// Whether this is the time of that action. There's none for a room that's still as it was listed.
fn Shift.is_time_of(self, action_count: Int?, shown: Moment) -> Bool {
  (began, ended) = @spans[(action_count else return true) - 1]
  began - 1ms < shown <= ended
}

fn Shift.compare_repairs(self) {
  (shown, (open, closed)) = (@instructor.send(Server.repairs.list()), @plain.repair_lists())
  expect shown.open.map(it => @as_plain(it)) == open
  expect shown.closed.map(it => @as_plain(it))
    == closed.map(it => PlainRepair { ..it, closed_at: none })
}

fn Shift.as_plain(self, repair: ListedRepair) -> PlainRepair {
  PlainRepair {
    room: numbers.find_where(it => it == repair.number) else panic("no such room"),
    is_serious: repair.severity is :serious,
    task: repair.task.map(title => @position(title)),
  }
}

// The student who has a room sees what to correct, and the reports of their own work.
fn Shift.compare_results(self, room: Int) {
  (id, plain) = (@job_ids[room], @plain.rooms[room])
  student = plain.student else panic("someone has it")
  client = @students[student].0
  expect (client.send(Server.jobs.summary(id)).taken_back_at is not none)
    == (plain.taken_back?.0 == student)
  expect client.send(Server.results.corrections(id)).map(it => @position(it.details.title))
    == plain.to_correct().map(look => look.task)
  (reports, own) = (client.send(Server.results.reports(id)).reversed(), plain.reports(student))
  expect reports.map(report => @verdicts_in(report)) == own.map(looks => verdicts_of(looks))
  expect @students[1 - student].0.send(Server.results.reports(id)) fails e and e.kind is :not_found
}

type Verdicts { passed: List<Int>, sent_back: List<Int>, needed_repair: List<Int> }

fn Shift.verdicts_in(self, report: Report) -> Verdicts {
  Verdicts {
    passed: report.passed.map(title => @position(title)),
    sent_back: report.sent_back.map(it => @position(it.details.title)),
    needed_repair: report.needed_repair.map(title => @position(title)),
  }
}

fn verdicts_of(looks: [Look]) -> Verdicts {
  Verdicts {
    passed: looks.filter(look => look.mark is :pass).map(look => look.task),
    sent_back: looks.filter(look => look.mark is :miss).map(look => look.task),
    needed_repair: looks.filter(look => look.mark is :repair).map(look => look.task),
  }
}

fn Shift.compare_records(self) {
  for student, (client, id) in @students {
    shown = client.send(Server.progress.of_student(id))
    outcomes = @plain.outcomes.filter(outcome => outcome.students.has(student))
    expect shown.totals.rooms == outcomes.size
    expect shown.totals.right_first_time
      == outcomes.count(it => it.looks.all(look => look.mark is not :miss))
    recent = outcomes[max(outcomes.size - 10, 0)..].reversed()
    expect shown.recent.map(it => it.number[..]) == recent.map(it => numbers[it.room])
    expect shown.recent.map(it => @verdicts_in(it.report))
      == recent.map(it => verdicts_of(it.looks))
    expect shown.standings.size == @plain.tasks.count(task => not task.is_retired)
    for standing in shown.standings {
      task = @position(standing.title)
      progress.Standing { was_missed_last_time, run, passes, misses, chance, .. } = standing
      expect PlainStanding { was_missed_last_time, run, passes, misses }
        == @plain.standing(student, task)
      expect chance == @plain.chance(student, task)
    }
  }
}

// This is called before the plain hotel takes the action.
fn Shift.note_cases(edit self, action: Action) {
  if action is :take_back(_, room) and not @plain.rooms[room].to_correct().is_empty() {
    @met.add(:taken_back_after_being_sent_back)
  }

  if @plain.count_held_by(action) > 0 { @met.add(:held_back) }
  if action is :take_back(_, room) and @plain.rooms[room].is_held_back {
    @met.add(:taken_back_after_being_held_back)
  }

  @note_repair_cases(action)
  :decide(room, marks) = action else return
  noticed = marks.noticed
  plain = @plain.rooms[room]
  first = plain.first else panic("it has been finished")
  was_handed_over = plain.student != first.student
  if noticed is some(task) and not @plain.sheet(room).any(it => it.0 == task) {
    had_passed = plain.looks.any(look => look.task == task)
    @met.add(if had_passed { :sent_back_after_passing } else { :sent_back_though_not_drawn })
    if had_passed and was_handed_over { @met.add(:sent_back_after_passing_and_handover) }
  }

  for (task, reason) in @plain.sheet(room) {
    mark = @plain.mark_for(room, task, marks)
    if mark is :repair { continue }
    is_pass = mark is :pass
    if plain.looks.any(look => look.task == task) {
      @met.add(if is_pass { :correction_passed } else { :correction_missed })
      if was_handed_over and not is_pass { @met.add(:correction_missed_after_handover) }
      continue
    }

    missed_since = @plain.history.any(
      look => look.task == task
        and look.students.has(first.student)
        and look.mark is :miss
        and look.found_at > first.at
    )
    if is_pass and missed_since { @met.add(:earlier_work_passed_after_miss) }
    if was_handed_over { @met.add(:first_look_after_handover) }
    if plain.finishers.any(student => student != first.student) {
      @met.add(if is_pass { :shared_work_passed } else { :shared_work_missed })
    }

    if not plain.rounds.is_empty() {
      @met.add(:first_look_in_later_round)
      if was_handed_over { @met.add(:first_look_among_others_corrections) }
    }

    if reason is not :spot_check and not first.required.has(task) { @met.add(:required_since_draw) }
    if reason is :missed_last_time
        and not first.required.has(task)
        and not @plain.standing(first.student, task).was_missed_last_time {
      @met.add(:missed_by_other_student)
    }

    if @plain.tasks[task].is_retired { @met.add(:retired_since_draw) }
  }
}

fn Shift.note_repair_cases(edit self, action: Action) {
  if action is :close_repair(repair) and @plain.repairs[repair].closed_at is not none {
    @met.add(:closed_twice)
  }

  var after = copy @plain
  after.apply(action)
  for room in 0..numbers.size {
    match (@plain.rooms[room].status, after.rooms[room].status) {
      (:ready, :awaiting_repair) => @met.add(:ready_room_awaits_repair)
      (:waiting, :awaiting_repair) => @met.add(:inspected_room_awaits_repair)
      (:awaiting_repair, :waiting) => @met.add(:queued_after_repair)
      (:awaiting_repair, :to_prepare | :out_of_service) => @met.add(:ended_while_awaiting_repair)
      (:occupied, :ready) => @met.add(:check_in_undone)
      (:occupied, :awaiting_repair) => @met.add(:undone_while_under_repair)
      (:occupied, :waiting) if after.rooms[room].is_held_back =>
        @met.add(:undone_after_new_safety_task)
      (:occupied, :waiting) => @met.add(:undone_after_repair)
      else => {}
    }
  }

  :decide(room, marks) = action else return
  for (task, _) in @plain.sheet(room) {
    needed_repair =
      @plain.rooms[room].looks.last_where(it => it.task == task)?.mark is some(:repair)
    match @plain.mark_for(room, task, marks) {
      :pass if needed_repair => @met.add(:passed_after_repair)
      :miss if needed_repair => @met.add(:missed_after_repair)
      :repair if @plain.is_under_repair(room, task) => @met.add(:marked_again_while_open)
      :repair if after.rooms[room].status is :correcting => @met.add(:repair_among_misses)
      else => {}
    }
  }
}
