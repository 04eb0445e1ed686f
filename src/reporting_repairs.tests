// Scenes in which repairs are reported, listed and closed.
import calls { Seen }
import tasks
import test_tabs { BrowserTab, css }
import server/scenarios { kill, move_clock, start, wait }
import ../share/repair_details { Severity }
import ./assigning
import ./board
import ./hotel {
  finish_room, finished_room, inspect, moving, open_hotel, report_repair, rooms_with_repairs,
  take_room, tile_of,
}
import ./jobs
import ./main { play }
import ./people { invited }
import ./repairs
import ./rooms

test "a student reports a repair in their own room, and it outlasts their having it"
    with scenarios {
  play(() => {
    (ines, (ann, _), (bo, _)) =
      (open_hotel("108-111", :alarm_and_bed), invited("ann"), invited("bo"))
    (rex, _) = invited("rex", :reception)
    job_id = take_room(ann, "108")
    id = report_repair(ann, "108", :serious, "The lock sticks")
    expect tile_of(ann, "108").state.status is :preparing
    [seen_by_desk] = rex.send(Server.repairs.list()).open else panic("there's one")
    expect seen_by_desk.note == "The lock sticks" and seen_by_desk.reporter is none
    expect ines.send(Server.repairs.list()).open[0].reporter == "ann"
    expect ann.send(Server.repairs.for_job(job_id)) == [seen_by_desk]

    expect ann.send(Server.repairs.close(id)) fails e and e.kind is :forbidden
    expect ann.send(Server.repairs.list()) fails e and e.kind is :forbidden
    expect bo.send(Server.repairs.for_job(job_id)) fails e and e.kind is :not_found
    _ = take_room(bo, "109")
    inspect(ines, finished_room(ann, "110"))
    for number in ["109", "110", "111"] {
      expect report_repair(ann, number, :minor) fails e and e.kind is :forbidden
    }

    ann.send(Server.assigning.give_up(Seen.of(ann.send(Server.jobs.summary(job_id)).holder)))
    expect rooms_with_repairs(rex) == ("108", "")
    removing = Server.rooms.remove(tile_of(ines, "108").state.id)
    expect ines.send(removing) fails e and e.message.contains("A repair has been reported")
    rex.send(Server.repairs.close(id))
    expect ines.send(removing) fails e and e.message.contains("A repair has been reported")
    expect ines.send(Server.rooms.list()).map(it => it.has_repairs) == [true, false, false, false]
  })
}

test "a student isn't shown the repairs of a room that has moved on from them" with scenarios {
  play(() => {
    (ines, (ann, _)) = (open_hotel("101", :alarm_and_bed), invited("ann"))
    job_id = finished_room(ann, "101")
    inspect(ines, job_id)
    ines.send(moving(ines, "101", :check_in))
    _ = report_repair(ines, "101", :minor)
    expect ann.send(Server.repairs.for_job(job_id)).is_empty()
  })
}

test "repairs are listed by urgency and then by age, and closed ones by when they were closed"
    with scenarios {
  play(() => {
    (ines, step) = (open_hotel("109-111", :alarm_and_bed), each(1m, -1h))
    var ids = List<Text>()
    for (number, severity) in [("109", Severity.minor), ("110", :serious), ("111", :serious)] {
      ids.push(report_repair(ines, number, severity))
      move_clock(step)
    }

    expect rooms_with_repairs(ines) == ("110 111 109", "")
    for id in [ids[1], ids[0]] {
      ines.send(Server.repairs.close(id))
      move_clock(step)
    }

    expect rooms_with_repairs(ines) == ("111", "109 110")
    earlier = ines.send(Server.repairs.list())
    ines.send(Server.repairs.close(ids[1]))
    kill()
    start([])
    expect ines.send(Server.repairs.list()) == earlier
  })
}

test "only the twenty repairs that were closed last are listed" with scenarios {
  play(() => {
    ines = open_hotel("1-22", :alarm_and_bed)
    var ids = List<Text>()
    for number in reverse 1..=22 { ids.push(report_repair(ines, "{number}", :minor)) }
    expect rooms_with_repairs(ines).0 == "22 21 20 19 18 17 16 15 14 13 12 11 10 9 8 7 6 5 4 3 2 1"
    for id in reverse ids { ines.send(Server.repairs.close(id)) }
    expect rooms_with_repairs(ines) == ("", "22 21 20 19 18 17 16 15 14 13 12 11 10 9 8 7 6 5 4 3")
  })
}

// ## On the page

fn fill_in_report(tab: BrowserTab, note: Str, severity: Severity) {
  tab.type("What needs repair?", note)
  for label in [severity.title, "Report it"] { tab.click(label) }
}

test "reception reports repairs from the board and the Repairs page, and closes them"
    with scenarios, test_tabs {
  play(() => {
    (ines, (ann, _)) = (open_hotel("109-111", :alarm_and_bed), invited("ann"))
    for number in ["109", "110"] { inspect(ines, finished_room(ann, number)) }
    ines.send(moving(ines, "109", :check_in))
    desk = invited("rex", :reception).0.open_tab("/repairs")
    expect desk.is_visible("Nothing needs repair.")
      and desk.is_visible("No repairs have been closed yet.")

    desk.click("Board")
    for (number, note, severity) in [
      ("109", "A bulb is out", Severity.minor),
      ("110", "No water", :serious),
    ] {
      desk.click(css(".floor button[aria-label='More for {number}']"))
      desk.click("Report a repair")
      fill_in_report(desk, note, severity)
      wait(1m)
    }

    for label in ["Repairs", "Report a repair"] { desk.click(label) }
    desk.type("Room", "111")
    fill_in_report(desk, "The lock sticks", :serious)
    _ = report_repair(ines, "111", :minor, "A hook is loose")
    wait(1m)
    expect desk.texts(css("#open strong")) == ["Room 110", "Room 111", "Room 109", "Room 111"]
    expect desk.texts(css("#open .badge")) == ["Serious", "Serious", "Minor", "Minor"]
    expect desk.texts(css("#open .times"))[..2]
      == ["Reported 2 minutes ago", "Reported 1 minute ago"]
    expect ines.open_tab("/repairs").texts(css("#open .times"))[0]
      == "Reported 2 minutes ago by rex"

    (board, phone) = (ines.open_tab("/"), ann.open_tab("/"))
    expect board.texts(css(".repairs .badge"))
      == ["1 repair", "1 repair", "1 serious", "2 repairs", "1 serious"]
    expect phone.texts(css(".count.is-awaiting_repair > *")) == ["1", "Awaiting repair"]
    expect ann.send(Server.board.tiles()).all(tile => tile.repairs is none)
      and not phone.is_visible("Repairs")
    phone.visit("/repairs")
    expect phone.is_visible("Only reception and instructors can do that.")

    for repair in ["110: No water", "109: A bulb is out"] {
      for label in ["Close the repair in {repair}", "Close the repair"] { desk.click(label) }
      wait(1m)
    }

    expect desk.texts(css("#open .note")) == ["The lock sticks", "A hook is loose"]
    expect desk.texts(css("#closed .note")) == ["A bulb is out", "No water"]
    expect desk.texts(css("#closed .times"))[0] == "Reported 5 minutes ago · closed 1 minute ago"
    expect board.texts(css(".repairs .badge")) == ["2 repairs", "1 serious"]
    board.visit("/rooms")
    expect not board.is_visible("Remove 111")
  })
}

test "a student reports a repair from their checklist, with a note that fits"
    with scenarios, test_tabs {
  play(() => {
    (ines, (ann, _)) = (open_hotel("108", :alarm_and_bed), invited("ann"))
    job_id = take_room(ann, "108")
    phone = ann.open_tab("/jobs/{job_id}")
    phone.click("Report a repair")
    for note in ["", "  ", "é".repeat(301)] {
      fill_in_report(phone, note, :serious)
      expect phone.is_visible("Say what needs repair, in up to 300 characters.")
    }

    fill_in_report(phone, "é".repeat(300), :serious)
    expect phone.texts(css("#repairs .note")) == ["é".repeat(300)]
    expect phone.texts(css("#repairs .times")) == ["Reported now"]
    expect phone.texts(css(".standing")) == ["Being prepared"]

    finish_room(ann, job_id)
    inspect(ines, job_id, missed: ["Alarm"])
    wait(15s)
    expect phone.count(css("#corrections li")) == 1 and phone.count(css("#repairs li")) == 1
  })
}
