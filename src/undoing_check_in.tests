import calls { ExportCall }
import tasks
import server/scenarios { TestClient, kill, move_clock, start, wait }
import ./board
import ./front_desk
import ./hotel {
  add_task, finished_room, inspect, moving, open_small_hotel, report_repair, set_safety, sheet_of,
  status_of, tile_of, undoing,
}
import ./main { play }
import ./people { invited }
import ./progress
import ./repairs
import ./results
import ./state { CheckIn }

// `job_id` is that of room 101.
type Cast { ines: TestClient, rex: TestClient, ann: TestClient, ann_id: Text, job_id: Text }

// Ann has prepared rooms 101 and 102, and Ines has just released both. Rex is on reception.
fn two_ready_rooms() -> Cast {
  (ines, (rex, _)) = (open_small_hotel("101-102"), invited("rex", :reception))
  (ann, ann_id) = invited("ann")
  ids = ["101", "102"].map(number => finished_room(ann, number))
  for id in ids { inspect(ines, id) }
  Cast { ines, rex, ann, ann_id, job_id: ids[0] }
}

// Returns the call that undoes it.
fn check_in(desk: TestClient, number: Str) -> ExportCall<Bool> {
  desk.send(moving(desk, number, :check_in))
  undoing(desk, number)
}

test "undoing a check-in puts back everyone's board, and leaves the student's results alone"
    with scenarios {
  play(() => {
    Cast { ines, rex, ann, ann_id, job_id } = two_ready_rooms()
    rex.send(Server.front_desk.set_guest_waiting(tile_of(rex, "102").state.id, true))
    boards = [ines, rex, ann].map(viewer => viewer.send(Server.board.tiles()))
    (standing, reports) =
      (ann.send(Server.progress.of_student(ann_id)), ann.send(Server.results.reports(job_id)))
    wait(30m)
    for undo in ["101", "102"].map(number => check_in(rex, number)) { expect ines.send(undo) }
    expect [ines, rex, ann].map(viewer => viewer.send(Server.board.tiles())) == boards
    expect rex.send(Server.board.tiles()).map(it => (it.state.status, it.is_guest_waiting))
      == [(:ready, false), (:ready, true)]
    expect ann.send(Server.progress.of_student(ann_id)) == standing
    expect ann.send(Server.results.reports(job_id)) == reports
  })
}

test "a check-in can be undone for up to ten minutes, and not at ten" {
  at = Moment.epoch() + 1h
  arrival = CheckIn {
    id: "first",
    at,
    stamp: at,
    job_id: "job",
    assigned_at: Moment.epoch(),
    was_guest_waiting: false,
  }

  expect arrival.is_recent(each(at - 1m, at, at + 10m - 1ms))
  expect not arrival.is_recent(each(at - 1m - 1ms, at + 10m))
}

test "setting the clock back doesn't revive an old check-in, or confuse two" with scenarios {
  play(() => {
    Cast { rex, .. } = two_ready_rooms()
    first = check_in(rex, "101")
    wait(30m)
    move_clock(-1h)
    expect tile_of(rex, "101").check_in_to_undo is none
    expect rex.send(first) fails e and e.message.contains("Check room 101 out instead")

    // After a small step back, the store gives each change the same time until the clock catches
    // up.
    expect rex.send(check_in(rex, "102"))
    move_clock(-30s)
    earlier = check_in(rex, "102")
    shown = tile_of(rex, "102").state
    expect rex.send(earlier)
    later = check_in(rex, "102")
    expect tile_of(rex, "102").state == shown
    wait(2m)
    expect rex.send(earlier) fails e and e.message.contains("already been undone")
    expect rex.send(later)
  })
}

test "a restart doesn't change what can be undone" with scenarios {
  play(() => {
    Cast { rex, .. } = two_ready_rooms()
    (undo, late) = (check_in(rex, "101"), check_in(rex, "102"))
    wait(3m)
    kill()
    start([])
    wait(1m)
    expect rex.send(undo)
    kill()
    start([])
    expect status_of(rex, "101") is :ready
    expect rex.send(undo) fails e and e.message.contains("already been undone")
    wait(6m)
    expect rex.send(late) fails e and e.message.contains("Check room 102 out instead")
  })
}

test "of two undoings and a check-out at once, just one goes through" with scenarios {
  play(() => {
    Cast { ines, rex, .. } = two_ready_rooms()
    (undo, check_out) = (check_in(rex, "101"), moving(rex, "101", :check_out))
    simulate(only: [], () => {
      statuses = tasks.map_index(3, i => match i {
        0 => rex.post_call(check_out).status()
        1 => rex.post_call(undo).status()
        else => ines.post_call(undo).status()
      })

      expect statuses.count(status => status == 200) == 1 and statuses.all(status => status < 500)
      expect status_of(rex, "101").title == if statuses[0] == 200 { "To prepare" } else { "Ready" }
    })
  })
}

test "a room awaits a serious repair that was reported after the check-in" with scenarios {
  play(() => {
    Cast { ines, rex, job_id, .. } = two_ready_rooms()
    undo = check_in(rex, "101")
    repair_id = report_repair(rex, "101", :serious)
    expect not rex.send(undo) and status_of(rex, "101") is :awaiting_repair
    expect rex.send(moving(rex, "101", :check_in)) fails e and e.kind is :invalid
    rex.send(Server.repairs.close(repair_id))
    expect status_of(ines, "101") is :waiting
    inspect(ines, job_id)
    expect status_of(rex, "101") is :ready
  })
}

test "only an instructor releases a room whose serious repair came and went since the check-in"
    with scenarios {
  play(() => {
    Cast { ines, rex, job_id, .. } = two_ready_rooms()
    undo = check_in(rex, "101")

    // The repair is closed at a time that's before the check-in's.
    move_clock(-1h)
    rex.send(Server.repairs.close(report_repair(rex, "101", :serious)))
    move_clock(1h)
    expect not rex.send(undo) and status_of(ines, "101") is :waiting
    expect rex.send(moving(rex, "101", :check_in)) fails e and e.kind is :invalid
    inspect(ines, job_id)

    // That repair is behind it now, and neither a minor one nor another room's holds it.
    again = check_in(rex, "101")
    rex.send(Server.repairs.close(report_repair(rex, "101", :minor)))
    rex.send(Server.repairs.close(report_repair(rex, "102", :serious)))
    _ = report_repair(rex, "101", :minor)
    expect rex.send(again) and status_of(rex, "101") is :ready
  })
}

test "a room is held back for a safety task that was added after the check-in" with scenarios {
  play(() => {
    Cast { ines, rex, job_id, .. } = two_ready_rooms()
    (undo, other) = (check_in(rex, "101"), check_in(rex, "102"))
    _ = add_task(ines, "Window lock", is_safety: true)
    expect not rex.send(undo)
    expect status_of(ines, "101") is :waiting and status_of(rex, "101") is :preparing
    expect sheet_of(ines, job_id).checks.map(it => it.details.title[..]) == ["Window lock"]

    // Room 102 is occupied for as long as the task has that mark, so it's never held back.
    set_safety(ines, "Window lock", false)
    expect rex.send(other) and status_of(ines, "101") is :waiting
  })
}
