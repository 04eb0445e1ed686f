import calls { Seen }
import tasks
import server/access_test { Customer }
import server/scenarios { Reply, TestClient, anonymous, wait }
import server/two_worlds
import ../share/repair_details { RepairNote }
import ../share/room_status { Move }
import ./account { joined, signed_in }
import ./assigning
import ./checklist
import ./findings
import ./finishing
import ./front_desk
import ./hotel {
  finish_room, finished_room, inspect, moving, open_hotel, report_repair, set_safety, take_room,
  tile_of,
}
import ./main { play }
import ./people { invited }
import ./repairs
import ./rooms
import ./inspecting
import ./jobs

// This fails if a student can see or change what's another's, or if a role can use what isn't for
// it. It finds each export by itself.
test "each route keeps users apart" with scenarios {
  set_time_limit(5m)
  access_test.run(play_in_hotel, set_up_users, [
    :shared("/_calls/account/join"),
    :shared("/_calls/reset/*"),
    :shared("/_calls/board/tiles"),
    :shared("/_calls/assigning/take_room"),
  ])
}

// The test needs both students' inspections to be alike, so here nothing is left to chance.
fn play_in_hotel(scene: fn()) {
  play(() => {
    instructor = open_hotel()
    for title in ["Bed", "Towels"] { set_safety(instructor, title, true) }
    scene()
  })
}

// The test above reports these four routes as not tested.
test "only a current instructor can begin, read or save an inspection" with scenarios {
  play(() => {
    (ines, (ann, _)) = (open_hotel(), invited("ann"))
    ((demoted, demoted_id), (left, left_id)) =
      (invited("ivo", :instructor), invited("ida", :instructor))
    id = finished_room(ann, "101")
    sheet = hotel.sheet_of(demoted, id)
    ines.send(Server.people.set_role(demoted_id, :student))
    ines.send(Server.people.set_disabled(left_id, true))
    for (outsider, refusal, to_read) in [
      (invited("bo").0, 403, 404),
      (invited("rex", :reception).0, 403, 404),
      (demoted, 403, 404),
      (left, 401, 401),
      (anonymous(), 401, 401),
    ] {
      expect outsider.post_call(Server.inspecting.begin(id)).status() == refusal
      expect outsider.post_call(hotel.deciding(sheet)).status() == refusal
      expect outsider.post_call(Server.inspecting.sheet(id)).status() == to_read
      expect outsider.post_call(Server.repairs.for_sheet(id)).status() == to_read
    }

    expect ann.send(Server.repairs.for_sheet(id)) is none

    // Whoever began can't finish now, and that doesn't leave the room stuck.
    expect ines.send(hotel.deciding(sheet)) fails e and e.message == "ivo began this inspection"
    ines.send(hotel.deciding(sheet, was_asked: true))
  })
}

// Each of the next seven plays a scene twice, changing only a secret, and fails if any route then
// sends an outsider something different.
test "a student can't tell what was drawn, even by taking the room back" with scenarios {
  set_time_limit(5m)
  two_worlds.run(play, worlds => {
    (ines, (ann, _)) = (open_hotel(), invited("ann"))
    ids = ["101", "102", "103"].map(number => take_room(ann, number))
    _ = worlds.secretly_either(
      owner: ines,
      outsiders: [copy ann],
      () => finish_with_task_drawn(ines, ann, ids, "Bed"),
      () => finish_with_task_drawn(ines, ann, ids, "Towels"),
    )
    ann.send(Server.finishing.take_back(ids[1]))
    try_staff_calls(ann)
  })
}

// The worlds can't make up arguments for these three.
fn try_staff_calls(outsider: TestClient) {
  for call in [
    outsider.post_call(Server.assigning.assign("a room", "a student")),
    outsider.post_call(Server.checklist.add_standard(0)),
  ] {
    expect call.status() is 401 | 403
  }

  // Reception may call this one, and is told that there's no such room.
  expect outsider.post_call(Server.front_desk.undo_check_in("a room", "a check-in")).status() is 401
    | 403 | 404
}

// A task that's marked as safety for a moment is sure to be drawn. This ends by beginning the first
// room's inspection, so that the instructor can see the secret.
fn finish_with_task_drawn(
  instructor: TestClient,
  student: TestClient,
  ids: [Text],
  title: Str,
) -> Reply {
  set_safety(instructor, title, true)
  for id in ids { finish_room(student, id) }
  set_safety(instructor, title, false)
  instructor.post_call(Server.inspecting.begin(ids[0]))
}

// The tasks are the same in both worlds, and this fails unless the instructor sees a difference.
test "a student can't tell which spot checks came up" with scenarios {
  set_time_limit(5m)
  two_worlds.run(play, worlds => {
    (ines, (ann, _)) = (open_hotel("1-4", :usual_twelve), invited("ann"))
    ids = ["1", "2", "3"].map(number => take_room(ann, number))
    _ = worlds.secretly_either(
      owner: ines,
      outsiders: [copy ann],
      () => finish_with_luck(ines, ann, ids, skips_seed: false),
      () => finish_with_luck(ines, ann, ids, skips_seed: true),
    )
    ann.send(Server.finishing.take_back(ids[1]))
    try_staff_calls(ann)
  })
}

// A call that's refused still uses up a seed, so the rooms then get other ones. Both worlds wait
// for the same time, so that the rooms are finished at the same moments.
fn finish_with_luck(
  instructor: TestClient,
  student: TestClient,
  ids: [Text],
  skips_seed: Bool,
) -> Reply {
  refused = Server.finishing.finish("none", Seen.of(Moment.epoch()))
  _ = tasks.all(() => wait(1s), () => if skips_seed { _ = student.post_call(refused) })
  for id in ids { finish_room(student, id) }
  instructor.post_call(Server.inspecting.begin(ids[0]))
}

test "a student can't tell how many tasks were drawn, or whether any was a spot check"
    with scenarios {
  set_time_limit(5m)
  two_worlds.run(play, worlds => {
    (ines, (ann, _)) = (open_hotel("1-4", :usual_twelve), invited("ann"))
    ids = ["1", "2", "3"].map(number => take_room(ann, number))
    _ = worlds.secretly_either(
      owner: ines,
      outsiders: [copy ann],
      () => finish_with_tasks_retired(ines, ann, ids, is_retired: true),
      () => finish_with_tasks_retired(ines, ann, ids, is_retired: false),
    )
    ann.send(Server.finishing.take_back(ids[1]))
    try_staff_calls(ann)
  })
}

// Nothing at all is drawn while every task is retired.
fn finish_with_tasks_retired(
  instructor: TestClient,
  student: TestClient,
  ids: [Text],
  is_retired: Bool,
) -> Reply {
  set_all_retired(instructor, is_retired)
  for id in ids { finish_room(student, id) }
  set_all_retired(instructor, false)
  spot_checks =
    hotel.sheet_of(instructor, ids[0]).checks.count(check => check.reason is :spot_check)
  expect (spot_checks == 0) == is_retired
  instructor.post_call(Server.inspecting.sheet(ids[0]))
}

fn set_all_retired(instructor: TestClient, is_retired: Bool) {
  for task in instructor.send(Server.checklist.list()) {
    instructor.send(Server.checklist.set_retired(0, Seen.of(task), is_retired))
  }
}

test "neither reception nor another student can tell that a room was sent back" with scenarios {
  set_time_limit(5m)
  two_worlds.run(play, worlds => {
    (ines, (bo, _), (rex, _)) = (open_hotel(), invited("bo"), invited("rex", :reception))
    sheet = hotel.sheet_of(ines, finished_room(invited("ann").0, "101"))
    _ = worlds.secretly(
      owner: ines,
      outsiders: [copy bo, copy rex, anonymous()],
      () => ines.post_call(hotel.deciding(sheet, missed: ["Alarm"])),
    )
    for outsider in [bo, rex, anonymous()] { try_staff_calls(outsider) }
  })
}

test "a student who takes over a room can't tell that it had been taken back" with scenarios {
  set_time_limit(5m)
  two_worlds.run(play, worlds => {
    (ines, (ann, _), (bo, bo_id)) = (open_hotel(), invited("ann"), invited("bo"))
    id = finished_room(ann, "101")
    inspect(ines, id, missed: ["Alarm"])
    _ = worlds.secretly(owner: ines, outsiders: [copy bo], () => {
      finish_room(ann, id)
      ann.post_call(Server.finishing.take_back(id))
    })

    hotel.hand_over(ines, id, bo_id)
    try_staff_calls(bo)
  })
}

test "reception can't tell who has a room from a repair that they report" with scenarios {
  set_time_limit(5m)
  two_worlds.run(play, worlds => {
    (ines, (ann, _), (bo, _)) = (open_hotel(), invited("ann"), invited("bo"))
    (rex, _) = invited("rex", :reception)
    _ = worlds.secretly_either(
      owner: ines,
      outsiders: [copy rex],
      () => take_and_report(ann),
      () => take_and_report(bo),
    )
    try_staff_calls(rex)
  })
}

fn take_and_report(student: TestClient) -> Reply {
  _ = take_room(student, "101")
  student.post_call(Server.repairs.report(tile_of(student, "101").state.id, "It leaks.", :serious))
}

test "only instructors can tell what someone's email address is" with scenarios {
  set_time_limit(5m)
  two_worlds.run(play, worlds => {
    (admin, (bo, _)) = (signed_in("admin"), invited("bo"))
    _ = worlds.secretly_either(
      owner: admin,
      outsiders: [copy bo, anonymous()],
      () => admin.post_call(Server.people.invite("Ann", "ann@example.com", :student)),
      () => admin.post_call(Server.people.invite("Ann", "amy@example.com", :student)),
    )
    for outsider in [bo, anonymous()] { try_staff_calls(outsider) }
  })
}

// List what a lower role may use after `except`, so that a route that's added later is refused too.
const only_for_admins = """
  /_calls/people/* except /_calls/people/list /_calls/people/invite /_calls/people/withdraw
  /_calls/people/set_disabled
  """

const not_for_reception = """
  /_calls/assigning/* /_calls/checklist/* /_calls/finishing/* /_calls/inspecting/* /_calls/jobs/*
  /_calls/people/* /_calls/progress/* /_calls/results/* /_calls/rooms/*
  /_calls/repairs/for_job /_calls/repairs/for_sheet
  """

// Leaves the student with a room at each stage, so that every export has something to work on.
fn work_a_shift(instructor: TestClient, student: TestClient, name: Str) {
  numbers = ["a", "b", "c", "d"].map(letter => Text("{name} {letter}"))
  instructor.send(Server.rooms.add(numbers.join(","), 1))
  sheet = hotel.sheet_of(instructor, finished_room(student, numbers[2]))
  fault = findings.Fault.of("Try again, {name}.") else never
  instructor.send(hotel.deciding(sheet, missed: ["Alarm"], fault: fault))
  id = take_room(student, numbers[0])
  student.send(Server.jobs.set_ticked(student.send(Server.jobs.steps(id))[0].task_id, id, true))
  _ = finished_room(student, numbers[1])
  for number in numbers[..3] {
    _ = report_repair(student, number, :minor, RepairNote.of("It leaks, says {name}.") else never)
  }

  inspect(instructor, finished_room(student, numbers[3]))
  for move in [Move.check_in, Move.check_out] {
    instructor.send(moving(instructor, numbers[3], move))
  }
}

// This is called for each of two students, on one server.
fn set_up_users(name: Str) -> Customer {
  (user, signed_out, admin) = (joined(name), joined("old-{name}"), signed_in("admin"))
  expect signed_out.post("/_calls/sign_out", "").status() == 204
  ((tutor, _), (leaver, leaver_id)) =
    (invited("tutor-{name}", :instructor), invited("left-{name}", :instructor))
  (desk, _) = invited("desk-{name}", :reception)
  work_a_shift(admin, user, name)
  Customer {
    people: [user],
    staff: [copy admin, copy tutor],  // They may see every user's data.
    staff_only: [
      "/_calls/people/*",
      "/_calls/checklist/*",
      "/_calls/rooms/*",
      "/_calls/front_desk/*",
      "/_calls/repairs/* except /_calls/repairs/report /_calls/repairs/for_job /_calls/repairs/for_sheet",
      "/_calls/progress/of_everyone",
      "/_calls/results/saved_sheet",
      "/_calls/inspecting/* except /_calls/inspecting/sheet",
      "/_calls/assigning/* except /_calls/assigning/take_room /_calls/assigning/give_up",
    ],
    refused: [
      (desk, not_for_reception),
      (signed_out, "/_calls/account/me"),
      (tutor, only_for_admins),
    ],
    leavers: [(leaver, admin.new_call(Server.people.set_disabled(leaver_id, true)))],
  }
}
