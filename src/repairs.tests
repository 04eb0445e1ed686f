import calls { Seen }
import tasks
import test_tabs { BrowserTab, css }
import server/scenarios { TestClient, kill, move_clock, start, wait }
import ../share/room_status { Move }
import ./assigning
import ./board
import ./finishing
import ./hotel {
  add_task, deciding, finish_room, finished_room, hand_over, inspect, moving, open_hotel,
  report_repair, sheet_of, sheet_titles, standing_of, status_of, take_room, tile_of,
}
import ./jobs
import ./main { play }
import ./people { invited }
import ./results
import ./rooms

// The rooms of the open repairs, and of the closed ones.
fn listed_rooms(viewer: TestClient) -> (Text, Text) {
  lists = viewer.send(Server.repairs.list())
  (lists.open.map(it => it.number).join(" "), lists.closed.map(it => it.number).join(" "))
}

test "a student reports a repair in their own room, and it outlasts their having it"
    with scenarios {
  play(() => {
    (ines, (ann, _), (bo, _)) =
      (open_hotel("108-111", :alarm_and_bed), invited("ann"), invited("bo"))
    (rex, _) = invited("rex", :reception)
    job_id = take_room(ann, "108")
    id = report_repair(ann, "108", :serious, "The lock sticks")
    expect tile_of(ann, "108").state.status is :preparing
    [seen_by_desk] = rex.send(Server.repairs.list()).open else panic("there's one")
    expect seen_by_desk.note == "The lock sticks" and seen_by_desk.reporter is none
    expect ines.send(Server.repairs.list()).open[0].reporter == "ann"
    expect ann.send(Server.repairs.for_job(job_id)) == [seen_by_desk]

    expect ann.send(Server.repairs.close(id)) fails e and e.kind is :forbidden
    expect ann.send(Server.repairs.list()) fails e and e.kind is :forbidden
    expect bo.send(Server.repairs.for_job(job_id)) fails e and e.kind is :not_found
    _ = take_room(bo, "109")
    inspect(ines, finished_room(ann, "110"))
    for number in ["109", "110", "111"] {
      expect report_repair(ann, number, :minor) fails e and e.kind is :forbidden
    }

    ann.send(Server.assigning.give_up(Seen.of(ann.send(Server.jobs.summary(job_id)).holder)))
    expect listed_rooms(rex) == ("108", "")
    removing = Server.rooms.remove(tile_of(ines, "108").state.id)
    expect ines.send(removing) fails e and e.message.contains("A repair has been reported")
    rex.send(Server.repairs.close(id))
    expect ines.send(removing) fails e and e.message.contains("A repair has been reported")
    expect ines.send(Server.rooms.list()).map(it => it.has_repairs) == [true, false, false, false]
  })
}

test "a student isn't shown the repairs of a room that has moved on from them" with scenarios {
  play(() => {
    (ines, (ann, _)) = (open_hotel("101", :alarm_and_bed), invited("ann"))
    job_id = finished_room(ann, "101")
    inspect(ines, job_id)
    ines.send(moving(ines, "101", :check_in))
    _ = report_repair(ines, "101", :minor)
    expect ann.send(Server.repairs.for_job(job_id)).is_empty()
  })
}

test "repairs are listed by urgency and then by age, and closed ones by when they were closed"
    with scenarios {
  play(() => {
    (ines, step) = (open_hotel("109-111", :alarm_and_bed), each(1m, -1h))
    var ids = List<Text>()
    for (number, severity) in [("109", Severity.minor), ("110", :serious), ("111", :serious)] {
      ids.push(report_repair(ines, number, severity))
      move_clock(step)
    }

    expect listed_rooms(ines) == ("110 111 109", "")
    for id in [ids[1], ids[0]] {
      ines.send(Server.repairs.close(id))
      move_clock(step)
    }

    expect listed_rooms(ines) == ("111", "109 110")
    earlier = ines.send(Server.repairs.list())
    ines.send(Server.repairs.close(ids[1]))
    kill()
    start([])
    expect ines.send(Server.repairs.list()) == earlier
  })
}

test "only the twenty repairs that were closed last are listed" with scenarios {
  play(() => {
    ines = open_hotel("1-22", :alarm_and_bed)
    var ids = List<Text>()
    for number in reverse 1..=22 { ids.push(report_repair(ines, "{number}", :minor)) }
    expect listed_rooms(ines).0 == "22 21 20 19 18 17 16 15 14 13 12 11 10 9 8 7 6 5 4 3 2 1"
    for id in reverse ids { ines.send(Server.repairs.close(id)) }
    expect listed_rooms(ines) == ("", "22 21 20 19 18 17 16 15 14 13 12 11 10 9 8 7 6 5 4 3")
  })
}

test "a ready room awaits its serious repairs, and then an instructor" with scenarios {
  play(() => {
    (ines, (ann, _)) = (open_hotel("104-105", :alarm_and_bed), invited("ann"))
    ((rex, _), (bo, _)) = (invited("rex", :reception), invited("bo"))
    job_ids = ["104", "105"].map(number => finished_room(ann, number))
    for id in job_ids { inspect(ines, id) }
    _ = report_repair(rex, "104", :minor)
    expect status_of(rex, "104") is :ready
    rex.send(moving(rex, "104", :check_in))

    from_earlier_page = moving(rex, "105", :check_in)
    ids = [report_repair(rex, "105", :serious), report_repair(rex, "105", :serious)]
    for viewer in [copy ines, copy ann, bo, copy rex] {
      expect status_of(viewer, "105") is :awaiting_repair
    }

    for call in [from_earlier_page, moving(rex, "105", :check_in)] {
      expect rex.send(call) fails e and e.message.contains("“Awaiting repair”")
    }

    _ = add_task(ines, "Window lock", is_safety: true, held: 0)
    for clerk in [copy rex, copy ines] {
      clerk.send(Server.repairs.close(ids[0]))
      expect status_of(ines, "105") is :awaiting_repair and listed_rooms(ines) == ("105 104", "105")
    }

    rex.send(Server.repairs.close(ids[1]))
    expect status_of(ines, "105") is :waiting and status_of(rex, "105") is :preparing
    expect rex.send(moving(rex, "105", :check_in)) fails e and e.kind is :invalid
    expect sheet_titles(ines, job_ids[1]) == ["Window lock"]
  })
}

test "a room that's awaiting repair can't be worked on, but the desk can end its preparation"
    with scenarios {
  play(() => {
    (ines, (ann, _), (_, bo_id)) =
      (open_hotel("101", :alarm_and_bed), invited("ann"), invited("bo"))
    (rex, _) = invited("rex", :reception)
    job_id = finished_room(ann, "101")
    id = report_repair(ann, "101", :serious)
    sheet = sheet_of(ines, job_id)
    ines.send(deciding(sheet, repair_changes: 1))
    expect finish_room(ann, job_id) fails e and e.message == "That room is awaiting repair."
    expect hand_over(ines, job_id, bo_id) fails e and e.message == "That room is awaiting repair."
    expect sheet_of(ines, job_id) fails e and e.message == "That room is awaiting repair."
    expect ines.send(deciding(sheet)) fails e and e.message == "That room is awaiting repair."
    expect ann.send(Server.finishing.take_back(job_id)) fails e and e.kind is :invalid

    move = each(Move.close, Move.prepare_again)
    rex.send(moving(rex, "101", move))
    expect report_repair(ann, "101", :minor) fails e and e.kind is :forbidden
    rex.send(Server.repairs.close(id))
    expect status_of(ines, "101") == if move is :close { :out_of_service } else { :to_prepare }
    expect sheet_of(ines, job_id) fails e and e.kind is :invalid
    expect ann.send(Server.results.reports(job_id)).size == 1
  })
}

test "a sheet that was to hold a room for repair doesn't release it" with scenarios {
  play(() => {
    ines = open_hotel("101", :alarm_and_bed)
    job_id = finished_room(invited("ann").0, "101")
    id = report_repair(ines, "101", :serious)
    sheet = sheet_of(ines, job_id)
    ines.send(Server.repairs.close(id))
    expect ines.send(deciding(sheet, repair_changes: each(1, 2))) fails e
      and e.message.contains("repairs have changed")
    inspect(ines, job_id)
    expect status_of(ines, "101") is :ready
  })
}

test "if a guest is checked in just as a serious repair is reported, they're first or refused"
    with scenarios {
  play(() => {
    (ines, (rex, _)) = (open_hotel("101", :alarm_and_bed), invited("rex", :reception))
    inspect(ines, finished_room(invited("ann").0, "101"))
    arriving = moving(rex, "101", :check_in)
    reporting = Server.repairs.report(tile_of(ines, "101").state.id, "It leaks.", :serious)
    simulate(only: [], () => {
      (arrived, reported) =
        tasks.all(() => rex.post_call(arriving), () => ines.post_call(reporting))
      expect reported.status() == 200
      expect status_of(rex, "101")
        == if arrived.status() == 200 { :occupied } else { :awaiting_repair }
    })
  })
}

test "if a room's last two repairs are closed at once, it goes to be inspected" with scenarios {
  play(() => {
    clerks = [open_hotel("101", :alarm_and_bed), invited("rex", :reception).0]
    inspect(clerks[0], finished_room(invited("ann").0, "101"))
    ids = clerks.map(clerk => report_repair(clerk, "101", :serious))
    simulate(only: [], () => {
      replies = tasks.map_index(2, i => clerks[i].post_call(Server.repairs.close(ids[i])))
      expect replies.all(reply => reply.status() == 200) and status_of(clerks[0], "101") is :waiting
    })
  })
}

// ## On the page

fn fill_in_report(tab: BrowserTab, note: Str, severity: Severity) {
  tab.type("What needs repair?", note)
  for label in [severity.title, "Report it"] { tab.click(label) }
}

test "reception reports repairs from the board and the Repairs page, and closes them"
    with scenarios, test_tabs {
  play(() => {
    (ines, (ann, _)) = (open_hotel("109-111", :alarm_and_bed), invited("ann"))
    for number in ["109", "110"] { inspect(ines, finished_room(ann, number)) }
    ines.send(moving(ines, "109", :check_in))
    desk = invited("rex", :reception).0.open_tab("/repairs")
    expect desk.is_visible("Nothing needs repair.")
      and desk.is_visible("No repairs have been closed yet.")

    desk.click("Board")
    for (number, note, severity) in [
      ("109", "A bulb is out", Severity.minor),
      ("110", "No water", :serious),
    ] {
      desk.click(css(".floor button[aria-label='More for {number}']"))
      desk.click("Report a repair")
      fill_in_report(desk, note, severity)
      wait(1m)
    }

    for label in ["Repairs", "Report a repair"] { desk.click(label) }
    desk.type("Room", "111")
    fill_in_report(desk, "The lock sticks", :serious)
    _ = report_repair(ines, "111", :minor, "A hook is loose")
    wait(1m)
    expect desk.texts(css("#open strong")) == ["Room 110", "Room 111", "Room 109", "Room 111"]
    expect desk.texts(css("#open .badge")) == ["Serious", "Serious", "Minor", "Minor"]
    expect desk.texts(css("#open .times"))[..2]
      == ["Reported 2 minutes ago", "Reported 1 minute ago"]
    expect ines.open_tab("/repairs").texts(css("#open .times"))[0]
      == "Reported 2 minutes ago by rex"

    (board, phone) = (ines.open_tab("/"), ann.open_tab("/"))
    expect board.texts(css(".repairs .badge"))
      == ["1 repair", "1 repair", "1 serious", "2 repairs", "1 serious"]
    expect phone.texts(css(".count.is-awaiting_repair > *")) == ["1", "Awaiting repair"]
    expect ann.send(Server.board.tiles()).all(tile => tile.repairs is none)
      and not phone.is_visible("Repairs")
    phone.visit("/repairs")
    expect phone.is_visible("Only reception and instructors can do that.")

    for repair in ["110: No water", "109: A bulb is out"] {
      for label in ["Close the repair in {repair}", "Close the repair"] { desk.click(label) }
      wait(1m)
    }

    expect desk.texts(css("#open .note")) == ["The lock sticks", "A hook is loose"]
    expect desk.texts(css("#closed .note")) == ["A bulb is out", "No water"]
    expect desk.texts(css("#closed .times"))[0] == "Reported 5 minutes ago · closed 1 minute ago"
    expect board.texts(css(".repairs .badge")) == ["2 repairs", "1 serious"]
    board.visit("/rooms")
    expect not board.is_visible("Remove 111")
  })
}

test "a student reports a repair from their checklist, with a note that fits"
    with scenarios, test_tabs {
  play(() => {
    (ines, (ann, _)) = (open_hotel("108", :alarm_and_bed), invited("ann"))
    job_id = take_room(ann, "108")
    phone = ann.open_tab("/jobs/{job_id}")
    phone.click("Report a repair")
    for note in ["", "  ", "é".repeat(301)] {
      fill_in_report(phone, note, :serious)
      expect phone.is_visible("Say what needs repair, in up to 300 characters.")
    }

    fill_in_report(phone, "é".repeat(300), :serious)
    expect phone.texts(css("#repairs .note")) == ["é".repeat(300)]
    expect phone.texts(css("#repairs .times")) == ["Reported now"]
    expect phone.texts(css(".standing")) == ["Being prepared"]

    finish_room(ann, job_id)
    inspect(ines, job_id, missed: ["Alarm"])
    wait(15s)
    expect phone.count(css("#corrections li")) == 1 and phone.count(css("#repairs li")) == 1
  })
}

test "a repair that's reported during a stay holds the room after its next inspection"
    with scenarios, test_tabs {
  play(() => {
    (ines, (ann, ann_id), (bo, _)) =
      (open_hotel("106", :alarm_and_bed), invited("ann"), invited("bo"))
    (rex, _) = invited("rex", :reception)
    inspect(ines, finished_room(bo, "106"))
    rex.send(moving(rex, "106", :check_in))
    id = report_repair(rex, "106", :serious, "The shower leaks")
    expect status_of(rex, "106") is :occupied
    rex.send(moving(rex, "106", :check_out))
    expect status_of(rex, "106") is :to_prepare

    job_id = take_room(ann, "106")
    phone = ann.open_tab("/jobs/{job_id}")
    expect phone.texts(css("#repairs .note")) == ["The shower leaks"]
    finish_room(ann, job_id)
    office = ines.open_tab("/jobs/{job_id}")
    office.click("Begin the inspection")
    expect office.texts(css("#repairs .note")) == ["The shower leaks"]
    for title in office.texts(css(".check strong")) { office.click("Pass {title}") }
    office.click("Hold for repair")
    expect office.is_visible("Room 106 is awaiting repair.")
    expect status_of(rex, "106") is :awaiting_repair
      and standing_of(ann, ann_id, "Alarm").passes == 1
    wait(15s)
    expect phone.is_visible("Waiting for a repair")

    rex.send(Server.repairs.close(id))
    expect status_of(ines, "106") is :waiting
    office.visit("/jobs/{job_id}")
    office.click("Begin the inspection")
    expect office.is_visible("Nothing is left to inspect.") and office.count(css("#repairs")) == 0
    office.click("Release the room")
    wait(15s)
    expect status_of(rex, "106") is :ready and not phone.is_visible("Report a repair")
  })
}

test "a student is told that a preparation ended while it awaited repair"
    with scenarios, test_tabs {
  play(() => {
    (ines, (ann, _)) = (open_hotel("101", :alarm_and_bed), invited("ann"))
    job_id = finished_room(ann, "101")
    inspect(ines, job_id)
    _ = report_repair(ines, "101", :serious)
    desk = ines.open_tab("/")
    for label in ["More for 101", "Have it prepared again"] { desk.click(label) }
    desk.click(css("dialog button", text: "Have it prepared again"))
    phone = ann.open_tab("/jobs/{job_id}")
    expect phone.is_visible("This preparation has ended") and phone.count(css(".report")) == 1
    expect phone.count(css("#repairs")) == 0 and not phone.is_visible("Report a repair")
  })
}
