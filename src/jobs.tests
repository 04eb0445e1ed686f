import test_tabs { css }
import server/scenarios { wait }
import ./assigning
import ./finishing
import ./hotel {
  finished_room, hand_over, inspect, open_hotel, report_repair, sheet_of, take_room, task_named,
}
import ./main { play }
import ./people { invited }

test "a student takes a room, ticks tasks off, and puts it back" with scenarios, test_tabs {
  play(() => {
    ines = open_hotel()
    towels = calls.Seen.of(ines.send(Server.checklist.list())[2])
    ines.send(Server.checklist.set_retired(0, towels, true))
    tab = invited("ann").0.open_tab("/")
    tab.click("Take 102")
    expect tab.texts(css(".task strong")) == ["Alarm", "Bed"]
    for title in ["Alarm", "Bed", "Alarm"] { tab.click(title) }
    wait(1s)
    tab.reload()
    expect tab.is_visible("1 of 2 done") and tab.is_checked("Bed")

    tab.click("Put back on the board")
    tab.click("Put it back")
    expect tab.address() == "/"
    tab.click("Take 102")
    expect tab.is_visible("0 of 2 done")
  })
}

test "a room is closed to other students, and to one who has been taken off it" with scenarios {
  play(() => {
    (ines, (ann, ann_id), (bo, bo_id)) = (open_hotel(), invited("ann"), invited("bo"))
    id = take_room(ann, "101")
    with_ann = calls.Seen.of(Holder { job_id: id, student_id: ann_id })
    ticking = Server.jobs.set_ticked(ann.send(Server.jobs.steps(id))[0].task_id, id, true)
    expect bo.send(Server.jobs.summary(id)) fails e and e.kind is :not_found
    expect bo.send(Server.assigning.give_up(with_ann)) fails e and e.kind is :not_found
    expect ann.send(Server.assigning.hand_over(with_ann, bo_id)) fails e and e.kind is :forbidden
    expect ines.send(ticking) fails e and e.kind is :forbidden

    ines.send(Server.assigning.hand_over(with_ann, bo_id))
    bo.send(ticking)
    expect ann.send(ticking) fails e and e.kind is :not_found
    expect ines.send(Server.assigning.give_up(with_ann)) fails e and e.code == "changed_elsewhere"
  })
}

test "the checklist warns of a miss, and counts a tick that's still being sent"
    with scenarios, test_tabs {
  play(() => {
    (ines, (ann, _)) = (open_hotel(), invited("ann"))
    inspect(ines, finished_room(ann, "101"), missed: ["Alarm"])
    tab = ann.open_tab("/jobs/{take_room(ann, "102")}")
    expect tab.count(css(".warning")) == 1
      and tab.texts(css(".safety .warning")) == ["Missed last time"]
    tab.set_network(:offline)
    tab.click("Bed")
    expect tab.is_visible("1 of 3 done")
    wait(1m)
    expect tab.is_visible("0 of 3 done")
  })
}

test "work on a room that's ready or awaiting repair is refused, and says why" with scenarios {
  play(() => {
    (ines, (ann, _), (_, bo_id)) =
      (open_hotel("101-102", :two_safety_tasks), invited("ann"), invited("bo"))
    id = finished_room(ann, "101")
    inspect(ines, id)
    ticking = Server.jobs.set_ticked(task_named(ines, "Alarm").id, id, true)
    expect ann.send(ticking) fails e and e.message == "That room is already ready."
    expect hand_over(ines, id, bo_id) fails e and e.message == "That room is already ready."
    expect sheet_of(ines, id) fails e and e.message == "That room has already been inspected."

    _ = report_repair(ines, "101", :serious)
    expect ann.send(ticking) fails e and e.message == "That room is awaiting repair."
    expect ann.send(Server.finishing.take_back(id)) fails e
      and e.message == "That room isn't waiting for inspection."
  })
}
