import calls { ExportCall }
import tasks
import test_tabs { BrowserTab, css }
import server/scenarios { TestClient, kill, move_clock, start, wait }
import ./board
import ./front_desk
import ./hotel {
  add_task, finished_room, inspect, moving, open_hotel, report_repair, set_safety, sheet_titles,
  status_of, tile_of, undoing,
}
import ./main { play }
import ./people { invited }
import ./progress
import ./repairs
import ./results
import ./state { CheckIn }

// `job_id` is that of room 101.
type Cast { ines: TestClient, rex: TestClient, ann: TestClient, ann_id: Text, job_id: Text }

// Ann has prepared rooms 101 and 102, and Ines has just released both. Rex is on reception.
fn two_ready_rooms() -> Cast {
  (ines, (rex, _)) = (open_hotel("101-102", :alarm_and_bed), invited("rex", :reception))
  (ann, ann_id) = invited("ann")
  ids = ["101", "102"].map(number => finished_room(ann, number))
  for id in ids { inspect(ines, id) }
  Cast { ines, rex, ann, ann_id, job_id: ids[0] }
}

// Returns the call that undoes it.
fn check_in(desk: TestClient, number: Str) -> ExportCall<Bool> {
  desk.send(moving(desk, number, :check_in))
  undoing(desk, number)
}

test "undoing a check-in puts back everyone's board, and leaves the student's results alone"
    with scenarios {
  play(() => {
    Cast { ines, rex, ann, ann_id, job_id } = two_ready_rooms()
    rex.send(Server.front_desk.set_guest_waiting(tile_of(rex, "102").state.id, true))
    boards = [ines, rex, ann].map(viewer => viewer.send(Server.board.tiles()))
    (standing, reports) =
      (ann.send(Server.progress.of_student(ann_id)), ann.send(Server.results.reports(job_id)))
    wait(30m)
    for undo in ["101", "102"].map(number => check_in(rex, number)) { expect ines.send(undo) }
    expect [ines, rex, ann].map(viewer => viewer.send(Server.board.tiles())) == boards
    expect rex.send(Server.board.tiles()).map(it => (it.state.status, it.is_guest_waiting))
      == [(:ready, false), (:ready, true)]
    expect ann.send(Server.progress.of_student(ann_id)) == standing
    expect ann.send(Server.results.reports(job_id)) == reports
  })
}

test "a check-in can be undone for up to ten minutes, and not at ten" {
  at = Moment.epoch() + 1h
  arrival = CheckIn {
    id: "first",
    at,
    stamp: at,
    job_id: "job",
    assigned_at: Moment.epoch(),
    was_guest_waiting: false,
  }

  expect arrival.is_recent(each(at - 1m, at, at + 10m - 1ms))
  expect not arrival.is_recent(each(at - 1m - 1ms, at + 10m))
}

test "setting the clock back doesn't revive an old check-in, or confuse two" with scenarios {
  play(() => {
    Cast { rex, .. } = two_ready_rooms()
    first = check_in(rex, "101")
    wait(30m)
    move_clock(-1h)
    expect tile_of(rex, "101").check_in_to_undo is none
    expect rex.send(first) fails e and e.message.contains("Check room 101 out instead")

    // After a small step back, the store gives each change the same time until the clock catches
    // up.
    expect rex.send(check_in(rex, "102"))
    move_clock(-30s)
    earlier = check_in(rex, "102")
    shown = tile_of(rex, "102").state
    expect rex.send(earlier)
    later = check_in(rex, "102")
    expect tile_of(rex, "102").state == shown
    wait(2m)
    expect rex.send(earlier) fails e and e.message.contains("already been undone")
    expect rex.send(later)
  })
}

test "a restart doesn't change what can be undone" with scenarios {
  play(() => {
    Cast { rex, .. } = two_ready_rooms()
    (undo, late) = (check_in(rex, "101"), check_in(rex, "102"))
    wait(3m)
    kill()
    start([])
    wait(1m)
    expect rex.send(undo)
    kill()
    start([])
    expect status_of(rex, "101") is :ready
    expect rex.send(undo) fails e and e.message.contains("already been undone")
    wait(6m)
    expect rex.send(late) fails e and e.message.contains("Check room 102 out instead")
  })
}

test "of two undoings and a check-out at once, just one goes through" with scenarios {
  play(() => {
    Cast { ines, rex, .. } = two_ready_rooms()
    (undo, check_out) = (check_in(rex, "101"), moving(rex, "101", :check_out))
    simulate(only: [], () => {
      statuses = tasks.map_index(3, i => match i {
        0 => rex.post_call(check_out).status()
        1 => rex.post_call(undo).status()
        else => ines.post_call(undo).status()
      })

      expect statuses.count(status => status == 200) == 1 and statuses.all(status => status < 500)
      expect status_of(rex, "101").title == if statuses[0] == 200 { "To prepare" } else { "Ready" }
    })
  })
}

test "a room awaits a serious repair that was reported after the check-in" with scenarios {
  play(() => {
    Cast { ines, rex, job_id, .. } = two_ready_rooms()
    undo = check_in(rex, "101")
    repair_id = report_repair(rex, "101", :serious)
    expect not rex.send(undo) and status_of(rex, "101") is :awaiting_repair
    expect rex.send(moving(rex, "101", :check_in)) fails e and e.kind is :invalid
    rex.send(Server.repairs.close(repair_id))
    expect status_of(ines, "101") is :waiting
    inspect(ines, job_id)
    expect status_of(rex, "101") is :ready
  })
}

test "only an instructor releases a room whose serious repair came and went since the check-in"
    with scenarios {
  play(() => {
    Cast { ines, rex, job_id, .. } = two_ready_rooms()
    undo = check_in(rex, "101")

    // The repair is closed at a time that's before the check-in's.
    move_clock(-1h)
    rex.send(Server.repairs.close(report_repair(rex, "101", :serious)))
    move_clock(1h)
    expect not rex.send(undo) and status_of(ines, "101") is :waiting
    expect rex.send(moving(rex, "101", :check_in)) fails e and e.kind is :invalid
    inspect(ines, job_id)

    // That repair is behind it now, and neither a minor one nor another room's holds it.
    again = check_in(rex, "101")
    rex.send(Server.repairs.close(report_repair(rex, "101", :minor)))
    rex.send(Server.repairs.close(report_repair(rex, "102", :serious)))
    _ = report_repair(rex, "101", :minor)
    expect rex.send(again) and status_of(rex, "101") is :ready
  })
}

test "a room is held back for a safety task that was added after the check-in" with scenarios {
  play(() => {
    Cast { ines, rex, job_id, .. } = two_ready_rooms()
    (undo, other) = (check_in(rex, "101"), check_in(rex, "102"))
    _ = add_task(ines, "Window lock", is_safety: true)
    expect not rex.send(undo)
    expect status_of(ines, "101") is :waiting and status_of(rex, "101") is :preparing
    expect sheet_titles(ines, job_id) == ["Window lock"]

    // Room 102 is occupied for as long as the task has that mark, so it's never held back.
    set_safety(ines, "Window lock", false)
    expect rex.send(other) and status_of(ines, "101") is :waiting
  })
}

// ## The page

const cancel_button = css("dialog button", text: "Cancel")
const question_button = css("dialog button", text: "Undo check-in")

fn ask_to_undo(tab: BrowserTab, number: Str) { tab.click("Undo check-in {number}") }

fn press_undo(tab: BrowserTab, number: Str) {
  ask_to_undo(tab, number)
  tab.click(question_button)
}

fn standings(tab: BrowserTab) -> List<Text> { tab.texts(css(".floor .standing")) }

test "reception is asked before a check-in is undone, and the room is then as it was"
    with scenarios, test_tabs {
  play(() => {
    Cast { ines, rex, ann, ann_id, .. } = two_ready_rooms()
    wait(30m)
    desk = rex.open_tab("/")
    desk.click(css("#ready [aria-label='Check in 101']"))
    wait(2m)
    ask_to_undo(desk, "101")
    expect desk.screen().contains("only for a room that the guest hasn't used")
    desk.click(cancel_button)
    expect standings(desk) == ["Occupied", "Ready"]

    press_undo(desk, "101")
    expect standings(desk) == ["Ready", "Ready"] and desk.texts(css("#ready h3")) == ["101", "102"]
    expect desk.texts(css(".floor .since"))[0] == "Released 32 minutes ago"
    expect desk.texts(css(".count.is-ready strong")) == ["2"]
    expect desk.texts(css(".count.is-occupied strong")) == ["0"]
    expect desk.count(css(".student")) == 0 and not desk.screen().contains("was undone")
    for viewer in [ines, ann] {
      expect viewer.open_tab("/").texts(css(".floor .student")) == ["ann", "ann"]
    }

    totals = ann.send(Server.progress.of_student(ann_id)).totals
    expect (totals.rooms, totals.right_first_time) == (2, 2)
    expect hotel.standing_of(ann, ann_id, "Alarm").run == 2
  })
}

test "an instructor undoes reception's check-ins, and a waiting guest is back"
    with scenarios, test_tabs {
  play(() => {
    Cast { ines, rex, .. } = two_ready_rooms()
    rex.send(Server.front_desk.set_guest_waiting(tile_of(rex, "102").state.id, true))
    for number in ["101", "102"] { _ = check_in(rex, number) }
    office = ines.open_tab("/")
    expect office.count(css(".guest")) == 0
    for number in ["101", "102"] { press_undo(office, number) }
    expect standings(office) == ["Ready", "Ready"]
    expect office.texts(css(".floor .tile")).map(it => it.contains("Guest waiting"))
      == [false, true]
  })
}

test "at ten minutes, the room has to be checked out instead" with scenarios, test_tabs {
  play(() => {
    Cast { rex, .. } = two_ready_rooms()
    wait(30m)
    for number in ["101", "102"] { _ = check_in(rex, number) }
    (desk, checked_in_at) = (rex.open_tab("/"), tile_of(rex, "102").state.since)
    wait(checked_in_at + 9m + 59s - Clock.now())
    press_undo(desk, "101")
    wait(checked_in_at + 10m - Clock.now())
    press_undo(desk, "102")
    expect desk.screen().contains("Check room 102 out instead.")
    expect standings(desk) == ["Ready", "Occupied"]
    expect rex.open_tab("/").texts(css(".tile.is-occupied button.small:not(.more)"))
      == ["Check out"]
  })
}

test "a question that was left open can't undo a later check-in" with scenarios, test_tabs {
  play(() => {
    Cast { ines, rex, .. } = two_ready_rooms()
    wait(30m)
    _ = check_in(rex, "101")
    wait(1m)
    (first, second) = (rex.open_tab("/"), ines.open_tab("/"))
    for tab in [first, second] { ask_to_undo(tab, "101") }
    first.click(question_button)
    expect standings(first) == ["Ready", "Ready"]
    wait(4m)
    _ = check_in(rex, "101")
    wait(15s)
    second.click(question_button)
    expect second.screen().contains("has already been undone")
    expect status_of(rex, "101") is :occupied
    wait(8m + 45s)
    press_undo(first, "101")
    expect first.texts(css(".floor .since"))[0] == "Released 44 minutes ago"
  })
}

test "a check-in is over once its guest is checked out, and the next one goes back to the next job"
    with scenarios, test_tabs {
  play(() => {
    (Cast { ines, rex, .. }, (bo, _)) = (two_ready_rooms(), invited("bo"))
    wait(30m)
    first = check_in(rex, "101")
    office = ines.open_tab("/")
    ask_to_undo(office, "101")
    wait(1m)
    rex.send(moving(rex, "101", :check_out))
    office.click(question_button)
    expect office.screen().contains("its guest has been checked out")
    office.click(cancel_button)
    expect standings(office) == ["To prepare", "Ready"]

    wait(4m)
    inspect(ines, finished_room(bo, "101"))
    wait(1m)
    _ = check_in(rex, "101")
    expect rex.send(first) fails e and e.message.contains("its guest has been checked out")
    wait(1m)
    press_undo(office, "101")
    expect standings(office) == ["Ready", "Ready"]
    expect office.texts(css(".floor .student")) == ["bo", "ann"]
    expect office.texts(css(".floor .since"))[0] == "Released 2 minutes ago"
  })
}

test "a student can't undo a check-in" with scenarios, test_tabs {
  play(() => {
    Cast { rex, ann, .. } = two_ready_rooms()
    undo = check_in(rex, "101")
    for student in [ann, invited("bo").0] {
      tab = student.open_tab("/")
      expect standings(tab) == ["Occupied", "Ready"] and not tab.screen().contains("Undo check-in")
      expect tile_of(student, "101").check_in_to_undo is none
      expect student.send(undo) fails e and e.kind is :forbidden
    }

    expect rex.send(undo)
  })
}

test "whoever undoes a check-in is told if the room isn't ready again" with scenarios, test_tabs {
  // The tile then leaves a board that shows only the occupied rooms.
  (address, left) = each(("/", "Awaiting repair, Ready"), ("/?show=occupied", ""))
  play(() => {
    Cast { rex, .. } = two_ready_rooms()
    _ = check_in(rex, "101")
    _ = report_repair(rex, "101", :serious)
    desk = rex.open_tab(address)
    press_undo(desk, "101")
    expect standings(desk).join(", ") == left and desk.count(css("dialog")) == 0
    expect desk.screen().contains("is holding room 101 back")
  })
}
