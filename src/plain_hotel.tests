// A slow, plain hotel that's written from SPEC.md and NOTES.md, for shifts.tests to compare the
// server with. It keeps no records, but works each one out from the whole history. Don't have it
// call the server's code, or one slip would change both.
import ../share/room_status { Move, Status }
import ./draw { Reason }

// Students, rooms and tasks go by their positions.
pub type Action =
  | take_room(student: Int, room: Int)
  | assign(student: Int, room: Int)
  | give_up(student: Int, room: Int)
  | hand_over(student: Int, room: Int)
  | finish(student: Int, room: Int)
  | take_back(student: Int, room: Int)
  | begin(room: Int)
  | decide(room: Int, missed: List<Int>, noticed: Int?)  // `noticed` needn't be on the sheet.
  | move_room(room: Int, move: Move)
  | add_task(is_safety: Bool)
  | switch_safety(task: Int)
  | switch_retired(task: Int)
  | move_clock(minutes: Int)
  | restart

pub data PlainTask { is_safety: Bool, is_retired: Bool = false }

// One look at one task, which was the work of `students`. Its times count the actions so far.
pub data Look {
  task: Int,
  reason: Reason,
  is_pass: Bool,
  students: List<Int>,
  is_correction: Bool,
  round: Int,
  finished_at: Int,
  found_at: Int,
}

// What was true when a room was first finished. `by_chance` has the tasks that could be spot
// checks, and `spot_checks` those that were, which only the server's first sheet can tell.
pub data FirstFinish {
  student: Int,
  at: Int,
  required: Map<Int, Reason>,
  by_chance: List<Int>,
  spot_checks: List<Int>? = none,
}

// `students` has everyone who has had it, and `finishers` those who declared it finished before its
// first inspection. `rounds` says whose work each inspection was of.
pub data PlainRoom {
  status: Status = :to_prepare,
  student: Int? = none,
  students: List<Int> = [],
  finishers: List<Int> = [],
  is_begun: Bool = false,
  first: FirstFinish? = none,
  looks: List<Look> = [],
  rounds: List<List<Int>> = [],
}

// One for each room's first inspection, in the order that they were saved.
pub data Outcome { students: List<Int>, room: Int, looks: List<Look> }

pub data PlainHotel {
  tasks: List<PlainTask>,
  rooms: List<PlainRoom>,
  history: List<Look> = [],
  outcomes: List<Outcome> = [],
  now: Int = 0,
}

pub fn PlainHotel.allows(self, action: Action) -> Bool {
  match action {
    :take_room(_, room) | :assign(_, room) => @rooms[room].status is :to_prepare
    :give_up(student, room) => @rooms[room].student == student and @rooms[room].first is none
    :hand_over(_, room) => @rooms[room].status is :preparing | :correcting
    :finish(student, room) => @rooms[room].student == student and @rooms[room].status is not :ready
    :take_back(student, room) => @rooms[room].student == student
      and @rooms[room].status is :waiting
      and not @rooms[room].is_begun
    :begin(room) | :decide(room, _, _) => @rooms[room].status is :waiting
    :move_room(room, move) => match @rooms[room].status {
      :ready => move is :check_in | :prepare_again | :close
      :to_prepare => move is :close
      :occupied => move is :check_out
      :out_of_service => move is :reopen
      :preparing | :waiting | :correcting | :awaiting_repair => false
    }
    :add_task(_) | :switch_safety(_) | :switch_retired(_) | :move_clock(_) | :restart => true
  }
}

pub fn PlainHotel.apply(edit self, action: Action) {
  @now += 1
  match action {
    :take_room(student, room) | :assign(student, room) => @rooms[room] = PlainRoom {
      status: :preparing,
      student,
      students: [student],
    }
    :give_up(_, room) => @rooms[room] = PlainRoom {}
    :hand_over(student, room) => {
      @rooms[room].student = student
      @rooms[room].students.push(student)
    }
    :finish(student, room) => {
      if @rooms[room].first is none { @rooms[room].first = @first_finish(student) }
      if @rooms[room].rounds.is_empty() { @rooms[room].finishers.push(student) }
      @rooms[room].status = :waiting
    }
    :take_back(_, room) => @rooms[room].status = if @rooms[room].to_correct().is_empty() {
      :preparing
    } else {
      :correcting
    }
    :begin(room) => @rooms[room].is_begun = true
    :decide(room, missed, noticed) => @decide(room, missed, noticed)
    :move_room(room, :check_in) => @rooms[room] = PlainRoom { status: :occupied }
    :move_room(room, :close) => @rooms[room] = PlainRoom { status: :out_of_service }
    :move_room(room, _) => @rooms[room] = PlainRoom {}
    :add_task(is_safety) => @tasks.push(PlainTask { is_safety })
    :switch_safety(task) => @tasks[task].is_safety = not @tasks[task].is_safety
    :switch_retired(task) => @tasks[task].is_retired = not @tasks[task].is_retired
    :move_clock(_) | :restart => {}
  }

  if action is :add_task(_) { @hold_back_for(@tasks.size - 1) }
  if action is :switch_safety(task) | :switch_retired(task) { @hold_back_for(task) }
}

pub fn PlainHotel.count_held_by(self, action: Action) -> Int {
  if action is not :add_task(_) | :switch_safety(_) | :switch_retired(_) { return 0 }
  var after = copy self
  after.apply(action)
  @rooms.count(room => room.status is :ready) - after.rooms.count(room => room.status is :ready)
}

fn PlainHotel.hold_back_for(edit self, task: Int) {
  if not @tasks[task].is_safety or @tasks[task].is_retired { return }
  for edit room in @rooms {
    if room.status is :ready and not room.looks.any(look => look.task == task and look.is_pass) {
      room.status = :waiting
    }
  }
}

// What the latest inspection sent back.
pub fn PlainRoom.to_correct(self) -> List<Look> {
  @looks.filter(look => look.round == @rounds.size - 1 and not look.is_pass)
}

fn PlainHotel.first_finish(self, student: Int) -> FirstFinish {
  var first = FirstFinish { student, at: @now, required: Map(), by_chance: [] }
  for task, listed in @tasks {
    if @why_required(student, task) is some(reason) {
      first.required[task] = reason
    } else if not listed.is_retired {
      first.by_chance.push(task)
    }
  }

  first
}

fn PlainHotel.why_required(self, student: Int, task: Int) -> Reason? {
  if @tasks[task].is_retired { return none }
  if @tasks[task].is_safety { return :safety }
  if @standing(student, task).was_missed_last_time { :missed_last_time } else { none }
}

// Later sheets have to agree with the first.
pub fn PlainHotel.learn_spot_checks(edit self, room: Int, shown: [Int]) {
  if edit @rooms[room].first is some(first) and first.spot_checks is none {
    first.spot_checks = first.by_chance.filter(task => shown.has(task))
  }
}

// The tasks that are left to inspect, each with its reason.
pub fn PlainHotel.sheet(self, room: Int) -> List<(Int, Reason)> {
  first = @rooms[room].first else panic("it has been finished")
  spot_checks = first.spot_checks else panic("it has had a sheet")
  var due = List<(Int, Reason)>()
  for task in 0..@tasks.size {
    if @rooms[room].looks.last_where(look => look.task == task) is some(look) {
      if not look.is_pass { due.push((task, look.reason)) }
    } else if first.required.get(task) is some(reason) {
      due.push((task, reason))
    } else if spot_checks.has(task) {
      due.push((task, :spot_check))
    } else if @rooms[room].students.filter_map(it => @why_required(it, task)) is [reason, ..] {
      due.push((task, reason))
    }
  }

  due
}

// The sheet, and then any other task in which the instructor noticed a fault.
pub fn PlainHotel.looked_at(self, room: Int, noticed: Int?) -> List<(Int, Reason)> {
  var tasks = @sheet(room)
  if noticed is some(task) and not tasks.any(it => it.0 == task) {
    tasks.push((task, if @tasks[task].is_safety { :safety } else { :spot_check }))
  }

  tasks
}

fn PlainHotel.decide(edit self, room: Int, missed: [Int], noticed: Int?) {
  was = copy @rooms[room]
  (some(first), some(holder)) = (was.first, was.student) else panic("it has been finished")
  looks = @looked_at(room, noticed).map(((task, reason)) => {
    is_correction = was.looks.any(look => look.task == task)
    Look {
      task,
      reason,
      is_pass: not missed.has(task) and noticed != task,
      students: if is_correction { [holder] } else { was.finishers },
      is_correction,
      round: was.rounds.size,
      finished_at: first.at,
      found_at: @now,
    }
  })

  was_right = looks.all(look => look.is_pass)
  if was.rounds.is_empty() {
    @outcomes.push(Outcome { students: was.finishers, room, looks })
  }

  @history.extend(looks)
  @rooms[room] = PlainRoom {
    ..was,
    status: if was_right { :ready } else { :correcting },
    is_begun: false,
    looks: was.looks + looks,
    rounds: was.rounds + [if was.rounds.is_empty() { was.finishers } else { [holder] }],
  }
}

// The looks at this student's own work in a room, an inspection at a time.
pub fn PlainRoom.reports(self, student: Int) -> List<List<Look>> {
  var reports = List<List<Look>>()
  for round, whose in @rounds {
    own = @looks.filter(look => look.round == round and look.students.has(student))
    if whose.has(student) or not own.is_empty() { reports.push(own) }
  }

  reports
}

pub data PlainStanding { was_missed_last_time: Bool, run: Int, passes: Int, misses: Int }

pub fn PlainHotel.standing(self, student: Int, task: Int) -> PlainStanding {
  looks = @history.filter(look => look.students.has(student) and look.task == task)
  passes = looks.filter(
    look => look.is_pass and not look.is_correction and look.students.all(it => it == student)
  )
  misses = looks.filter(look => not look.is_pass)
  run = passes.count(pass => misses.all(miss => miss.found_at < pass.finished_at))
  PlainStanding {
    was_missed_last_time: run == 0 and not misses.is_empty(),
    run,
    passes: passes.size,
    misses: misses.size,
  }
}

pub fn PlainHotel.chance(self, student: Int, task: Int) -> Int {
  if @why_required(student, task) is not none { return 100 }
  match @standing(student, task).run {
    0..=2 => 80
    3..=5 => 50
    6..=9 => 30
    else => 15
  }
}
