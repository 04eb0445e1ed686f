// Scenes in which a serious repair keeps guests out of a room.
import tasks
import test_tabs { css }
import server/scenarios { wait }
import ../share/room_status { Move }
import ./finishing
import ./hotel {
  add_task, deciding, finish_room, finished_room, hand_over, inspect, moving, open_hotel,
  report_repair, rooms_with_repairs, sheet_of, sheet_titles, standing_of, status_of, take_room,
  tile_of,
}
import ./main { play }
import ./people { invited }
import ./repairs
import ./results

test "a ready room awaits its serious repairs, and then an instructor" with scenarios {
  play(() => {
    (ines, (ann, _)) = (open_hotel("104-105", :alarm_and_bed), invited("ann"))
    ((rex, _), (bo, _)) = (invited("rex", :reception), invited("bo"))
    job_ids = ["104", "105"].map(number => finished_room(ann, number))
    for id in job_ids { inspect(ines, id) }
    _ = report_repair(rex, "104", :minor)
    expect status_of(rex, "104") is :ready
    rex.send(moving(rex, "104", :check_in))

    from_earlier_page = moving(rex, "105", :check_in)
    ids = [report_repair(rex, "105", :serious), report_repair(rex, "105", :serious)]
    for viewer in [copy ines, copy ann, bo, copy rex] {
      expect status_of(viewer, "105") is :awaiting_repair
    }

    for call in [from_earlier_page, moving(rex, "105", :check_in)] {
      expect rex.send(call) fails e and e.message.contains("“Awaiting repair”")
    }

    _ = add_task(ines, "Window lock", is_safety: true, held: 0)
    for clerk in [copy rex, copy ines] {
      clerk.send(Server.repairs.close(ids[0]))
      expect status_of(ines, "105") is :awaiting_repair
        and rooms_with_repairs(ines) == ("105 104", "105")
    }

    rex.send(Server.repairs.close(ids[1]))
    expect status_of(ines, "105") is :waiting and status_of(rex, "105") is :preparing
    expect rex.send(moving(rex, "105", :check_in)) fails e and e.kind is :invalid
    expect sheet_titles(ines, job_ids[1]) == ["Window lock"]
  })
}

test "a room that's awaiting repair can't be worked on, but the desk can end its preparation"
    with scenarios {
  play(() => {
    (ines, (ann, _), (_, bo_id)) =
      (open_hotel("101", :alarm_and_bed), invited("ann"), invited("bo"))
    (rex, _) = invited("rex", :reception)
    job_id = finished_room(ann, "101")
    id = report_repair(ann, "101", :serious)
    sheet = sheet_of(ines, job_id)
    ines.send(deciding(sheet, repair_changes: 1))
    expect finish_room(ann, job_id) fails e and e.message == "That room is awaiting repair."
    expect hand_over(ines, job_id, bo_id) fails e and e.message == "That room is awaiting repair."
    expect sheet_of(ines, job_id) fails e and e.message == "That room is awaiting repair."
    expect ines.send(deciding(sheet)) fails e and e.message == "That room is awaiting repair."
    expect ann.send(Server.finishing.take_back(job_id)) fails e and e.kind is :invalid

    move = each(Move.close, Move.prepare_again)
    rex.send(moving(rex, "101", move))
    expect report_repair(ann, "101", :minor) fails e and e.kind is :forbidden
    rex.send(Server.repairs.close(id))
    expect status_of(ines, "101") == if move is :close { :out_of_service } else { :to_prepare }
    expect sheet_of(ines, job_id) fails e and e.kind is :invalid
    expect ann.send(Server.results.reports(job_id)).size == 1
  })
}

test "a sheet that was to hold a room for repair doesn't release it" with scenarios {
  play(() => {
    ines = open_hotel("101", :alarm_and_bed)
    job_id = finished_room(invited("ann").0, "101")
    id = report_repair(ines, "101", :serious)
    sheet = sheet_of(ines, job_id)
    ines.send(Server.repairs.close(id))
    expect ines.send(deciding(sheet, repair_changes: each(1, 2))) fails e
      and e.message.contains("repairs have changed")
    inspect(ines, job_id)
    expect status_of(ines, "101") is :ready
  })
}

test "if a guest is checked in just as a serious repair is reported, they're first or refused"
    with scenarios {
  play(() => {
    (ines, (rex, _)) = (open_hotel("101", :alarm_and_bed), invited("rex", :reception))
    inspect(ines, finished_room(invited("ann").0, "101"))
    arriving = moving(rex, "101", :check_in)
    reporting = Server.repairs.report(tile_of(ines, "101").state.id, "It leaks.", :serious)
    simulate(only: [], () => {
      (arrived, reported) =
        tasks.all(() => rex.post_call(arriving), () => ines.post_call(reporting))
      expect reported.status() == 200
      expect status_of(rex, "101")
        == if arrived.status() == 200 { :occupied } else { :awaiting_repair }
    })
  })
}

test "if a room's last two repairs are closed at once, it goes to be inspected" with scenarios {
  play(() => {
    clerks = [open_hotel("101", :alarm_and_bed), invited("rex", :reception).0]
    inspect(clerks[0], finished_room(invited("ann").0, "101"))
    ids = clerks.map(clerk => report_repair(clerk, "101", :serious))
    simulate(only: [], () => {
      replies = tasks.map_index(2, i => clerks[i].post_call(Server.repairs.close(ids[i])))
      expect replies.all(reply => reply.status() == 200) and status_of(clerks[0], "101") is :waiting
    })
  })
}

// ## On the page

test "a repair that's reported during a stay holds the room after its next inspection"
    with scenarios, test_tabs {
  play(() => {
    (ines, (ann, ann_id), (bo, _)) =
      (open_hotel("106", :alarm_and_bed), invited("ann"), invited("bo"))
    (rex, _) = invited("rex", :reception)
    inspect(ines, finished_room(bo, "106"))
    rex.send(moving(rex, "106", :check_in))
    id = report_repair(rex, "106", :serious, "The shower leaks")
    expect status_of(rex, "106") is :occupied
    rex.send(moving(rex, "106", :check_out))
    expect status_of(rex, "106") is :to_prepare

    job_id = take_room(ann, "106")
    phone = ann.open_tab("/jobs/{job_id}")
    expect phone.texts(css("#repairs .note")) == ["The shower leaks"]
    finish_room(ann, job_id)
    office = ines.open_tab("/jobs/{job_id}")
    office.click("Begin the inspection")
    expect office.texts(css("#repairs .note")) == ["The shower leaks"]
    for title in office.texts(css(".check strong")) { office.click("Pass {title}") }
    office.click("Hold for repair")
    expect office.is_visible("Room 106 is awaiting repair.")
    expect status_of(rex, "106") is :awaiting_repair
      and standing_of(ann, ann_id, "Alarm").passes == 1
    wait(15s)
    expect phone.is_visible("Waiting for a repair")

    rex.send(Server.repairs.close(id))
    expect status_of(ines, "106") is :waiting
    office.visit("/jobs/{job_id}")
    office.click("Begin the inspection")
    expect office.is_visible("Nothing is left to inspect.") and office.count(css("#repairs")) == 0
    office.click("Release the room")
    wait(15s)
    expect status_of(rex, "106") is :ready and not phone.is_visible("Report a repair")
  })
}

test "a student is told that a preparation ended while it awaited repair"
    with scenarios, test_tabs {
  play(() => {
    (ines, (ann, _)) = (open_hotel("101", :alarm_and_bed), invited("ann"))
    job_id = finished_room(ann, "101")
    inspect(ines, job_id)
    _ = report_repair(ines, "101", :serious)
    desk = ines.open_tab("/")
    for label in ["More for 101", "Have it prepared again"] { desk.click(label) }
    desk.click(css("dialog button", text: "Have it prepared again"))
    phone = ann.open_tab("/jobs/{job_id}")
    expect phone.is_visible("This preparation has ended") and phone.count(css(".report")) == 1
    expect phone.count(css("#repairs")) == 0 and not phone.is_visible("Report a repair")
  })
}
