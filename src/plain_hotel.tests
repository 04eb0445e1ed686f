// A slow, plain hotel that's written from SPEC.md and NOTES.md, for shifts.tests to compare the
// server with. It keeps no records, but works each one out from the whole history. Don't have it
// call the server's code, or one slip would change both.
import ../share/room_status { Move, Status }
import ./draw { Reason }

// Students, rooms, tasks and repairs go by their positions.
pub type Action =
  | take_room(student: Int, room: Int)
  | assign(student: Int, room: Int)
  | give_up(student: Int, room: Int)
  | hand_over(student: Int, room: Int)
  | finish(student: Int, room: Int)
  | take_back(student: Int, room: Int)
  | begin(room: Int)
  | decide(room: Int, marks: Marks)
  | report(student: Int?, room: Int, is_serious: Bool)  // With no student, it's reception.
  | close_repair(repair: Int)
  | move_room(room: Int, move: Move)
  | undo_check_in(room: Int)
  | add_task(is_safety: Bool)
  | switch_safety(task: Int)
  | switch_retired(task: Int)
  | move_clock(minutes: Int)
  | restart

// `noticed` is sent back too, and needn't be on the sheet.
pub data Marks { missed: List<Int> = [], broken: List<Int> = [], noticed: Int? = none }

pub type Mark = pass | miss | repair

// `closed_at` counts the actions so far.
pub data PlainRepair { room: Int, is_serious: Bool, task: Int? = none, closed_at: Int? = none }

pub data PlainTask { is_safety: Bool, is_retired: Bool = false }

// One look at one task, which was the work of `students`. Its times count the actions so far.
pub data Look {
  task: Int,
  reason: Reason,
  mark: Mark,
  students: List<Int>,
  is_correction: Bool,
  round: Int,
  finished_at: Int,
  found_at: Int,
}

// What was true when a room was first finished. `by_chance` has the tasks that could be spot
// checks, and `spot_checks` those that were, which only the server's first sheet can tell.
pub data FirstFinish {
  student: Int,
  at: Int,
  required: Map<Int, Reason>,
  by_chance: List<Int>,
  spot_checks: List<Int>? = none,
}

// `students` has everyone who has had it, and `finishers` those who declared it finished before its
// first inspection. `rounds` says whose work each inspection was of.
pub data PlainRoom {
  status: Status = :to_prepare,
  student: Int? = none,
  students: List<Int> = [],
  finishers: List<Int> = [],
  is_begun: Bool = false,
  is_held_back: Bool = false,  // for a safety task, until it's next inspected
  first: FirstFinish? = none,
  looks: List<Look> = [],
  rounds: List<List<Int>> = [],
  times: Map<Status, Int> = Map(),  // the action that last did what each status's tile says
  taken_back: (Int, Int)? = none,   // by which student and action, until it's finished again
}

// A room as it was until its guest was checked in, and how many repairs the hotel had had by then.
pub data PlainCheckIn { room: PlainRoom, minute: Int, repair_count: Int }

// One for each room's first inspection, in the order that they were saved.
pub data Outcome { students: List<Int>, room: Int, looks: List<Look> }

pub data PlainHotel {
  tasks: List<PlainTask>,
  rooms: List<PlainRoom>,
  repairs: List<PlainRepair> = [],
  history: List<Look> = [],
  outcomes: List<Outcome> = [],
  check_ins: Map<Int, PlainCheckIn> = Map(),  // each room's latest
  inspected_at: Map<Int, Int> = Map(),        // when each room's latest inspection was saved
  now: Int = 0,
  minute: Int = 0,  // by the server's clock
}

pub fn PlainHotel.allows(self, action: Action) -> Bool {
  match action {
    :take_room(_, room) | :assign(_, room) => @rooms[room].status is :to_prepare
    :give_up(student, room) => @rooms[room].student == student and @rooms[room].first is none
    :hand_over(_, room) => @rooms[room].status is :preparing | :correcting
    :finish(student, room) =>
      @rooms[room].student == student and @rooms[room].status is not :ready | :awaiting_repair
    :take_back(student, room) => @rooms[room].student == student
      and @rooms[room].status is :waiting
      and not @rooms[room].is_begun
    :begin(room) | :decide(room, _) => @rooms[room].status is :waiting
    :report(student, room, _) =>
      student is none or (@rooms[room].student == student and @rooms[room].status is not :ready)
    :close_repair(repair) => repair < @repairs.size
    :move_room(room, move) => match @rooms[room].status {
      :ready => move is :check_in | :prepare_again | :close
      :awaiting_repair => move is :prepare_again | :close
      :to_prepare => move is :close
      :occupied => move is :check_out
      :out_of_service => move is :reopen
      :preparing | :waiting | :correcting => false
    }
    :undo_check_in(room) =>
      @rooms[room].status is :occupied and -1 <= @minute - @check_ins[room].minute < 10
    :add_task(_) | :switch_safety(_) | :switch_retired(_) | :move_clock(_) | :restart => true
  }
}

pub fn PlainHotel.apply(edit self, action: Action) {
  @now += 1
  earlier = @rooms.map(room => room.status)
  match action {
    :take_room(student, room) | :assign(student, room) => @rooms[room] = PlainRoom {
      status: :preparing,
      student,
      students: [student],
    }
    :give_up(_, room) => @rooms[room] = PlainRoom {}
    :hand_over(student, room) => {
      @rooms[room].student = student
      @rooms[room].students.push(student)
    }
    :finish(student, room) => {
      if @rooms[room].first is none { @rooms[room].first = @first_finish(student) }
      if @rooms[room].rounds.is_empty() { @rooms[room].finishers.push(student) }
      @rooms[room].status = :waiting
      @rooms[room].taken_back = none
    }
    :take_back(student, room) => {
      @rooms[room].status = if @rooms[room].to_correct().is_empty() {
        :preparing
      } else {
        :correcting
      }

      @rooms[room].taken_back = (student, @now)
    }
    :begin(room) => @rooms[room].is_begun = true
    :decide(room, marks) => @decide(room, marks)
    :report(_, room, is_serious) => {
      @repairs.push(PlainRepair { room, is_serious })
      if is_serious and @rooms[room].status is :ready { @rooms[room].status = :awaiting_repair }
    }
    :close_repair(repair) => {
      if @repairs[repair].closed_at is none { @repairs[repair].closed_at = @now }
      room = @repairs[repair].room
      if @rooms[room].status is :awaiting_repair and not @has_serious_repair(room) {
        @rooms[room].status = :waiting
      }
    }
    :move_room(room, :check_in) => {
      @check_ins[room] = PlainCheckIn {
        room: @rooms[room],
        minute: @minute,
        repair_count: @repairs.size,
      }

      @rooms[room] = PlainRoom { status: :occupied }
    }
    :move_room(room, :close) => @rooms[room] = PlainRoom { status: :out_of_service }
    :move_room(room, _) => @rooms[room] = PlainRoom {}
    :undo_check_in(room) => @undo_check_in(room)
    :add_task(is_safety) => @tasks.push(PlainTask { is_safety })
    :switch_safety(task) => @tasks[task].is_safety = not @tasks[task].is_safety
    :switch_retired(task) => @tasks[task].is_retired = not @tasks[task].is_retired
    :move_clock(minutes) => @minute += minutes
    :restart => {}
  }

  if action is :add_task(_) { @hold_back_for(@tasks.size - 1) }
  if action is :switch_safety(task) | :switch_retired(task) { @hold_back_for(task) }

  // Taking a room back doesn't send it back or begin work, and an undone check-in releases nothing.
  for position, edit room in @rooms {
    is_return =
      action is :take_back(_, _) or (earlier[position], room.status) is (:occupied, :ready)
    if room.status != earlier[position] and not is_return { room.times[room.status] = @now }
  }
}

fn PlainHotel.undo_check_in(edit self, room: Int) {
  check_in = copy @check_ins[room]
  @rooms[room] = check_in.room
  if @repairs[check_in.repair_count..].any(it => it.room == room and it.is_serious) {
    @rooms[room].status = if @has_serious_repair(room) { :awaiting_repair } else { :waiting }
  }

  for task in 0..@tasks.size { @hold_back_for(task) }
}

pub fn PlainHotel.open_repairs(self, room: Int) -> List<PlainRepair> {
  @repairs.filter(repair => repair.room == room and repair.closed_at is none)
}

pub fn PlainHotel.has_serious_repair(self, room: Int) -> Bool {
  @open_repairs(room).any(repair => repair.is_serious)
}

pub fn PlainHotel.is_under_repair(self, room: Int, task: Int) -> Bool {
  @open_repairs(room).any(repair => repair.task == task)
}

// One for each serious repair that has been reported in this room, and one for each that's closed.
pub fn PlainHotel.repair_changes(self, room: Int) -> Int {
  @repairs
    .filter(repair => repair.room == room and repair.is_serious)
    .sum(repair => if repair.closed_at is none { 1 } else { 2 })
}

// The repairs that a room's sheet lists, in the order that they were reported.
pub fn PlainHotel.repaired(self, room: Int) -> List<Int> {
  since = @inspected_at.get(room) else 0
  var listed = List<Int>()
  for position, repair in @repairs {
    if repair.room == room and repair.is_serious and (repair.closed_at else 0) > since {
      listed.push(position)
    }
  }

  listed
}

// The open repairs and the closed ones, as the Repairs page lists them.
pub fn PlainHotel.repair_lists(self) -> (List<PlainRepair>, List<PlainRepair>) {
  open = @repairs.filter(repair => repair.closed_at is none)
  closed = @repairs
    .filter(repair => repair.closed_at is not none)
    .sorted_by(repair => -(repair.closed_at else 0))
  (
    open.filter(it => it.is_serious) + open.filter(it => not it.is_serious),
    closed[..min(closed.size, 20)],
  )
}

pub fn PlainHotel.count_held_by(self, action: Action) -> Int {
  if action is not :add_task(_) | :switch_safety(_) | :switch_retired(_) { return 0 }
  var after = copy self
  after.apply(action)
  @rooms.count(room => room.status is :ready) - after.rooms.count(room => room.status is :ready)
}

fn PlainHotel.hold_back_for(edit self, task: Int) {
  if not @tasks[task].is_safety or @tasks[task].is_retired { return }
  for edit room in @rooms {
    if room.status is :ready
        and not room.looks.any(look => look.task == task and look.mark is :pass) {
      room.status = :waiting
      room.is_held_back = true
    }
  }
}

// What the latest inspection sent back.
pub fn PlainRoom.to_correct(self) -> List<Look> {
  @looks.filter(look => look.round == @rounds.size - 1 and look.mark is :miss)
}

fn PlainHotel.first_finish(self, student: Int) -> FirstFinish {
  var first = FirstFinish { student, at: @now, required: Map(), by_chance: [] }
  for task, listed in @tasks {
    if @why_required(student, task) is some(reason) {
      first.required[task] = reason
    } else if not listed.is_retired {
      first.by_chance.push(task)
    }
  }

  first
}

fn PlainHotel.why_required(self, student: Int, task: Int) -> Reason? {
  if @tasks[task].is_retired { return none }
  if @tasks[task].is_safety { return :safety }
  if @standing(student, task).was_missed_last_time { :missed_last_time } else { none }
}

// Later sheets have to agree with the first.
pub fn PlainHotel.learn_spot_checks(edit self, room: Int, shown: [Int]) {
  if edit @rooms[room].first is some(first) and first.spot_checks is none {
    first.spot_checks = first.by_chance.filter(task => shown.has(task))
  }
}

// The tasks that are left to inspect, each with its reason.
pub fn PlainHotel.sheet(self, room: Int) -> List<(Int, Reason)> {
  first = @rooms[room].first else panic("it has been finished")
  spot_checks = first.spot_checks else panic("it has had a sheet")
  var due = List<(Int, Reason)>()
  for task in 0..@tasks.size {
    if @rooms[room].looks.last_where(look => look.task == task) is some(look) {
      if look.mark is not :pass { due.push((task, look.reason)) }
    } else if first.required.get(task) is some(reason) {
      due.push((task, reason))
    } else if spot_checks.has(task) {
      due.push((task, :spot_check))
    } else if @rooms[room].students.filter_map(it => @why_required(it, task)) is [reason, ..] {
      due.push((task, reason))
    }
  }

  due
}

// The sheet, and then any other task in which the instructor noticed a fault.
pub fn PlainHotel.looked_at(self, room: Int, noticed: Int?) -> List<(Int, Reason)> {
  var tasks = @sheet(room)
  if noticed is some(task) and not tasks.any(it => it.0 == task) {
    tasks.push((task, if @tasks[task].is_safety { :safety } else { :spot_check }))
  }

  tasks
}

// A task can't pass while its repair is open, so it's marked again.
pub fn PlainHotel.mark_for(self, room: Int, task: Int, marks: Marks) -> Mark {
  if marks.missed.has(task) or marks.noticed == task { return :miss }
  if marks.broken.has(task) or @is_under_repair(room, task) { :repair } else { :pass }
}

fn PlainHotel.decide(edit self, room: Int, marks: Marks) {
  was = copy @rooms[room]
  (some(first), some(holder)) = (was.first, was.student) else panic("it has been finished")
  looks = @looked_at(room, marks.noticed).map(((task, reason)) => {
    is_correction = was.looks.any(look => look.task == task)
    Look {
      task,
      reason,
      mark: @mark_for(room, task, marks),
      students: if is_correction { [holder] } else { was.finishers },
      is_correction,
      round: was.rounds.size,
      finished_at: first.at,
      found_at: @now,
    }
  })

  for look in looks {
    if look.mark is :repair and not @is_under_repair(room, look.task) {
      @repairs.push(PlainRepair { room, is_serious: true, task: look.task })
    }
  }

  var status = Status.ready
  if @has_serious_repair(room) { status = :awaiting_repair }
  if looks.any(look => look.mark is :miss) { status = :correcting }
  if was.rounds.is_empty() {
    @outcomes.push(Outcome { students: was.finishers, room, looks })
  }

  @history.extend(looks)
  @inspected_at[room] = @now
  @rooms[room] = PlainRoom {
    ..was,
    status,
    is_begun: false,
    is_held_back: false,
    looks: was.looks + looks,
    rounds: was.rounds + [if was.rounds.is_empty() { was.finishers } else { [holder] }],
  }
}

// The looks at this student's own work in a room, an inspection at a time.
pub fn PlainRoom.reports(self, student: Int) -> List<List<Look>> {
  var reports = List<List<Look>>()
  for round, whose in @rounds {
    own = @looks.filter(look => look.round == round and look.students.has(student))
    if whose.has(student) or not own.is_empty() { reports.push(own) }
  }

  reports
}

pub data PlainStanding { was_missed_last_time: Bool, run: Int, passes: Int, misses: Int }

pub fn PlainHotel.standing(self, student: Int, task: Int) -> PlainStanding {
  looks = @history.filter(look => look.students.has(student) and look.task == task)
  passes = looks.filter(
    look => look.mark is :pass and not look.is_correction and look.students.all(it => it == student)
  )
  misses = looks.filter(look => look.mark is :miss)
  run = passes.count(pass => misses.all(miss => miss.found_at < pass.finished_at))
  PlainStanding {
    was_missed_last_time: run == 0 and not misses.is_empty(),
    run,
    passes: passes.size,
    misses: misses.size,
  }
}

pub fn PlainHotel.chance(self, student: Int, task: Int) -> Int {
  if @why_required(student, task) is not none { return 100 }
  match @standing(student, task).run {
    0..=2 => 80
    3..=5 => 50
    6..=9 => 30
    else => 15
  }
}
