// A hotel for scenes to start from, and the steps that many of them take.
import calls { Edit, ExportCall, Seen }
import test_tabs { BrowserTab, css }
import server/scenarios { TestClient, wait }
import ../share/repair_details { RepairNote, Severity }
import ../share/room_status { Move, Status }
import ../share/task_details { TaskDetails, Title }
import ./account { signed_in }
import ./assigning
import ./board { Tile }
import ./checklist { ListedTask }
import ./finishing
import ./front_desk
import ./findings { Fault, Finding }
import ./inspecting
import ./jobs
import ./progress { Standing }
import ./repairs
import ./rooms
import ./sheets { Sheet }

// The tasks that a hotel starts with. The alarm and the window are safety tasks, so no sheet is
// left to chance with `:two_safety_tasks`. Three of the usual twelve are for safety.
pub type Tasks = alarm_bed_and_towels | alarm_and_bed | two_safety_tasks | usual_twelve

// Lists the rooms and the tasks, and returns an instructor.
pub fn open_hotel(rooms: Str = "101-103", tasks: Tasks = :alarm_bed_and_towels) -> TestClient {
  instructor = signed_in("admin")
  instructor.send(Server.rooms.add(rooms, 1))
  if tasks is :usual_twelve {
    instructor.send(Server.checklist.add_standard(0))
    return instructor
  }

  _ = add_task(instructor, "Alarm", is_safety: true)
  if tasks is :two_safety_tasks { _ = add_task(instructor, "Window", is_safety: true) }
  if tasks is :alarm_and_bed | :alarm_bed_and_towels { _ = add_task(instructor, "Bed") }
  if tasks is :alarm_bed_and_towels { _ = add_task(instructor, "Towels") }
  instructor
}

// `held` is how many rooms the instructor agrees to hold back, here and below.
pub fn add_task(
  instructor: TestClient,
  title: Title,
  is_safety: Bool = false,
  held: Int = 0,
) -> Text {
  instructor.send(Server.checklist.add(held, TaskDetails { title, standard: "", is_safety }))
}

pub fn tile_of(viewer: TestClient, number: Str) -> Tile {
  viewer.send(Server.board.tiles()).first_where(tile => tile.number == number)
    else panic("no such room")
}

pub fn status_of(viewer: TestClient, number: Str) -> Status { tile_of(viewer, number).state.status }

// The call that moves a room on from how it's shown now.
pub fn moving(desk: TestClient, number: Str, move: Move) -> ExportCall<()> {
  Server.front_desk.move_room(Seen.of(tile_of(desk, number).state), move)
}

// The call that undoes the check-in which a room's tile now offers to undo.
pub fn undoing(desk: TestClient, number: Str) -> ExportCall<Bool> {
  tile = tile_of(desk, number)
  Server.front_desk.undo_check_in(tile.state.id, tile.check_in_to_undo else panic("none to undo"))
}

// Returns the job's id.
pub fn take_room(student: TestClient, number: Str) -> Text {
  student.send(Server.assigning.take_room(tile_of(student, number).state.id))
}

pub fn finish_room(student: TestClient, id: Str) {
  job = student.send(Server.jobs.summary(id))
  student.send(Server.finishing.finish(id, Seen.of(job.taken_back_at else job.since)))
}

pub fn finished_room(student: TestClient, number: Str) -> Text {
  id = take_room(student, number)
  finish_room(student, id)
  id
}

pub fn hand_over(instructor: TestClient, id: Str, student_id: Str) {
  seen = Seen.of(instructor.send(Server.jobs.summary(id)).holder)
  instructor.send(Server.assigning.hand_over(seen, student_id))
}

pub fn task_named(instructor: TestClient, title: Str) -> ListedTask {
  instructor.send(Server.checklist.list()).first_where(it => it.details.title == title)
    else panic("no such task")
}

pub fn set_retired(instructor: TestClient, title: Str, is_retired: Bool, held: Int = 0) {
  instructor.send(
    Server.checklist.set_retired(held, Seen.of(task_named(instructor, title)), is_retired)
  )
}

// The task is retired while the room's tasks are drawn, so it's sure not to be among them.
pub fn finished_without(
  instructor: TestClient,
  student: TestClient,
  number: Str,
  title: Str,
) -> Text {
  set_retired(instructor, title, true)
  id = finished_room(student, number)
  set_retired(instructor, title, false)
  id
}

pub fn set_safety(instructor: TestClient, title: Str, is_safety: Bool, held: Int = 0) {
  task = task_named(instructor, title)
  change = Edit.of(task.details, TaskDetails { ..task.details, is_safety })
  _ = instructor.send(Server.checklist.update(held, task.id, change))
}

pub fn standing_of(viewer: TestClient, student_id: Str, title: Str) -> Standing {
  viewer.send(Server.progress.of_student(student_id)).standings.first_where(it => it.title == title)
    else panic("no such task")
}

// Begins an inspection.
pub fn sheet_of(instructor: TestClient, id: Str) -> Sheet {
  instructor.send(Server.inspecting.begin(id))
  instructor.send(Server.inspecting.sheet(id)) else panic("the inspection has begun")
}

pub fn titles_on(sheet: Sheet) -> List<Text> {
  sheet.checks.map(check => Text(check.details.title))
}

// This begins the inspection too.
pub fn sheet_titles(instructor: TestClient, id: Str) -> List<Text> {
  titles_on(sheet_of(instructor, id))
}

// The call that sends back the tasks whose titles are `missed`, says that those in `broken` need
// repair, and passes the rest.
pub fn deciding(
  sheet: Sheet,
  missed: [Str] = [],
  fault: Fault = "Do it again.",
  broken: [Str] = [],
  note: RepairNote? = "It's broken.",
  repair_changes: Int = 0,
  was_asked: Bool = false,
) -> ExportCall<()> {
  expect (missed + broken).all(title => titles_on(sheet).has(title))
  findings = sheet.checks.map(check => Finding {
    task_id: check.task_id,
    fault: if missed.has(check.details.title) { copy fault } else { none },
    needs_repair: broken.has(check.details.title),
    repair_note: if broken.has(check.details.title) { copy note } else { none },
  })

  Server.inspecting.decide(Seen.of(sheet), findings, repair_changes, was_asked)
}

pub fn repair_changes_in(instructor: TestClient, id: Str) -> Int {
  instructor.send(Server.repairs.for_sheet(id))?.changes else panic("they can inspect it")
}

pub fn inspect(instructor: TestClient, id: Str, missed: [Str] = [], broken: [Str] = []) {
  (sheet, changes) = (sheet_of(instructor, id), repair_changes_in(instructor, id))
  instructor.send(deciding(sheet, missed, broken: broken, repair_changes: changes))
}

// Sends back a new task, which is in no draw so far. It's a safety task only while it's inspected.
pub fn miss_new_task(instructor: TestClient, id: Str, title: Title) {
  _ = add_task(instructor, title, is_safety: true)
  inspect(instructor, id, missed: [title[..]])
  set_safety(instructor, title, false)
}

// Returns the repair's id.
pub fn report_repair(
  reporter: TestClient,
  number: Str,
  severity: Severity,
  note: RepairNote = "It's broken.",
) -> Text {
  reporter.send(Server.repairs.report(tile_of(reporter, number).state.id, note, severity))
}

pub fn report_and_close(desk: TestClient, number: Str, severity: Severity, note: RepairNote) {
  desk.send(Server.repairs.close(report_repair(desk, number, severity, note)))
}

// The rooms of the open repairs, and of the closed ones.
pub fn rooms_with_repairs(viewer: TestClient) -> (Text, Text) {
  lists = viewer.send(Server.repairs.list())
  (lists.open.map(it => it.number).join(" "), lists.closed.map(it => it.number).join(" "))
}

// ## On the page

pub fn press_inspect(tab: BrowserTab) { tab.click(css("#queue button", text: "Inspect")) }

// Presses a button in the question that the page is asking.
pub fn answer(tab: BrowserTab, label: Str) { tab.click(css("dialog.confirm button", text: label)) }

pub fn choose_to_send_back(tab: BrowserTab, title: Str) {
  tab.click("Send back another task")
  tab.click(css("[role=menuitem]", text: title))
}

// Where an instructor is while something happens to their sheet. One who is `just_back` online goes
// on before the page has caught up.
pub type Absence = on_sheet | on_board | reloading | offline | just_back

// They end on the room's page.
pub fn while_away(tab: BrowserTab, absence: Absence, happening: fn()) {
  if absence is :on_board { tab.click("Board") }
  if absence is :offline | :just_back { tab.set_network(:offline, optional: true) }
  happening()
  wait(5s)
  if absence is :offline | :just_back { tab.set_network(:ok) }
  if absence is :offline { wait(1m) }
  if absence is :reloading { tab.reload() }
  if absence is :on_board {
    tab.click(css(".floor :is([aria-label='Inspect 101'], [aria-label='Open 101'])"))
  }
}
