// Scenes in which an instructor marks a task "Needs repair".
import test_tabs { css }
import server/scenarios { TestClient, wait }
import ./finishing
import ./hotel {
  add_task, deciding, finish_room, finished_room, finished_without, hand_over, inspect, moving,
  open_hotel, press_inspect, set_safety, sheet_of, sheet_titles, standing_of, status_of,
}
import ./main { play }
import ./people { invited }
import ./progress
import ./repairs
import ./results

fn close_only_repair(desk: TestClient) {
  [repair] = desk.send(Server.repairs.list()).open else panic("just one is open")
  desk.send(Server.repairs.close(repair.id))
}

// A student's passes and misses of a task.
fn counts_of(instructor: TestClient, student_id: Str, title: Str) -> (Int, Int) {
  standing = standing_of(instructor, student_id, title)
  (standing.passes, standing.misses)
}

test "a task that needs repair isn't corrected, and can't pass until the repair is closed"
    with scenarios {
  play(() => {
    (ines, (ann, ann_id)) = (open_hotel("102", :alarm_and_bed), invited("ann"))
    set_safety(ines, "Bed", true)
    id = finished_room(ann, "102")
    set_safety(ines, "Bed", false)
    expect ines.send(deciding(sheet_of(ines, id), broken: ["Alarm"], note: none)) fails e
      and e.message == "Say what needs repair."
    inspect(ines, id, missed: ["Bed"], broken: ["Alarm"])
    expect status_of(ann, "102") is :correcting
    expect ann.send(Server.results.corrections(id)).map(it => it.details.title) == ["Bed"]
    expect counts_of(ines, ann_id, "Bed") == (0, 1) and counts_of(ines, ann_id, "Alarm") == (0, 0)

    finish_room(ann, id)
    expect sheet_titles(ines, id) == ["Alarm", "Bed"]
    expect inspect(ines, id) fails e and e.message.contains("while its repair is open")
    ines.send(
      deciding(
        sheet_of(ines, id),
        broken: ["Alarm"],
        note: each(none, some("Still broken.")),
        repair_changes: 1,
      )
    )
    expect status_of(ann, "102") is :awaiting_repair
    expect ines.send(Server.repairs.list()).open.map(it => it.note) == ["It's broken."]

    close_only_repair(ines)
    expect sheet_titles(ines, id) == ["Alarm"]
    ines.send(
      deciding(
        sheet_of(ines, id),
        missed: ["Alarm"],
        fault: "Its cover was left off",
        repair_changes: 2,
      )
    )
    expect counts_of(ines, ann_id, "Alarm") == (0, 1)
  })
}

test "neither a repair nor the pass after it clears a miss" with scenarios {
  play(() => {
    (ines, (ann, ann_id)) = (open_hotel("102-103", :alarm_and_bed), invited("ann"))
    set_safety(ines, "Bed", true)
    inspect(ines, finished_room(ann, "102"), missed: ["Bed"])
    set_safety(ines, "Bed", false)
    id = finished_room(ann, "103")
    ines.send(deciding(sheet_of(ines, id), broken: ["Bed"], note: "A slat is broken"))
    close_only_repair(ines)
    expect sheet_titles(ines, id) == ["Bed"]
    inspect(ines, id)
    expect status_of(ines, "103") is :ready
    bed = standing_of(ann, ann_id, "Bed")
    expect (bed.passes, bed.misses, bed.was_missed_last_time, bed.chance) == (0, 1, true, 100)
  })
}

test "a task's repair outlasts its preparation, and then the next student's pass counts"
    with scenarios {
  play(() => {
    (ines, (ann, ann_id), (bo, bo_id)) =
      (open_hotel("107", :alarm_and_bed), invited("ann"), invited("bo"))
    (rex, _) = invited("rex", :reception)
    inspect(ines, finished_room(ann, "107"), broken: ["Alarm"])
    rex.send(moving(rex, "107", :close))
    rex.send(moving(rex, "107", :reopen))
    expect status_of(rex, "107") is :to_prepare
    expect ann.send(Server.progress.of_student(ann_id)).recent.map(it => it.number) == ["107"]

    id = finished_room(bo, "107")
    expect ines.send(Server.repairs.list()).open.map(it => it.task) == [some("Alarm")]
    for shown in [rex.send(Server.repairs.list()).open, bo.send(Server.repairs.for_job(id))] {
      expect shown is [repair] and repair.task is none and repair.reporter is none
    }

    expect sheet_titles(ines, id)[0] == "Alarm"
    expect inspect(ines, id) fails e and e.message.contains("while its repair is open")
    earlier = hotel.tile_of(ines, "107").state
    close_only_repair(rex)
    expect hotel.tile_of(ines, "107").state == earlier
    inspect(ines, id)
    expect status_of(rex, "107") is :ready
    expect counts_of(ines, bo_id, "Alarm") == (1, 0) and counts_of(ines, ann_id, "Alarm") == (0, 0)
  })
}

test "an open repair doesn't put its task on a later sheet, but still holds the room"
    with scenarios {
  play(() => {
    (ines, (ann, _)) = (open_hotel("101", :alarm_and_bed), invited("ann"))
    set_safety(ines, "Bed", true)
    inspect(ines, finished_room(ann, "101"), broken: ["Bed"])
    set_safety(ines, "Bed", false)
    ines.send(moving(ines, "101", :prepare_again))
    id = finished_without(ines, ann, "101", "Bed")
    expect sheet_titles(ines, id) == ["Alarm"]
    inspect(ines, id)
    expect status_of(ines, "101") is :awaiting_repair
  })
}

test "a repaired room can be taken back and handed over, and a miss is then its new student's"
    with scenarios {
  play(() => {
    (ines, (ann, ann_id), (bo, bo_id)) =
      (open_hotel("101", :alarm_and_bed), invited("ann"), invited("bo"))
    id = finished_room(ann, "101")
    inspect(ines, id, broken: ["Alarm"])
    close_only_repair(ines)
    ann.send(Server.finishing.take_back(id))
    expect status_of(ann, "101") is :preparing
    hand_over(ines, id, bo_id)
    finish_room(bo, id)
    inspect(ines, id, missed: ["Alarm"])
    expect counts_of(ines, bo_id, "Alarm") == (0, 1) and counts_of(ines, ann_id, "Alarm") == (0, 0)
  })
}

// ## On the page

test "a broken alarm holds the room for repair, and costs the student nothing"
    with scenarios, test_tabs {
  play(() => {
    (ines, (ann, ann_id), (bo, bo_id)) =
      (open_hotel("1-4, 101", :alarm_and_bed), invited("ann"), invited("bo"))
    (rex, _) = invited("rex", :reception)
    set_safety(ines, "Bed", true)
    for number in 1..=4 { inspect(ines, finished_room(ann, "{number}")) }
    id = finished_room(ann, "101")
    office = ines.open_tab("/jobs/{id}")
    for label in ["Begin the inspection", "Needs repair: Alarm", "Pass Bed", "Hold for repair"] {
      office.click(label)
    }

    expect office.is_visible("Say what needs repair in “Alarm”.")
    office.type("What needs repair in Alarm", "It doesn't sound")
    office.reload()
    expect office.attribute("Needs repair: Alarm", "aria-pressed") == "true"
    expect office.value("What needs repair in Alarm") == "It doesn't sound"
    office.set_network(:lost_reply(1))
    office.click("Hold for repair")
    wait(45s)

    for viewer in [copy ann, copy bo, copy rex] {
      expect viewer.open_tab("/").texts(css(".floor .is-awaiting_repair h3")) == ["101"]
    }

    office.click("Repairs")
    expect office.texts(css("#open :is(.badge, .note, .for-task)"))
      == ["Serious", "It doesn't sound", "Task: Alarm"]
    expect rex.send(moving(rex, "101", :check_in)) fails e and e.kind is :invalid
    expect hand_over(ines, id, bo_id) fails e and e.kind is :invalid
    expect finish_room(ann, id) fails e and e.kind is :invalid
    phone = ann.open_tab("/students/{ann_id}")
    expect phone.texts(css(".stats dd"))[..3] == ["5", "5", "0"]
    expect phone.texts(css(".report .badge"))[..2] == ["1 of 1 passed", "1 needed repair"]
    expect phone.texts(css(".report .broken")) == ["Needed repair: Alarm"]
    expect phone.count(css(".fault")) == 0 and not phone.screen().contains("It doesn't sound")
    expect standing_of(ann, ann_id, "Alarm").run == 4 and counts_of(ines, ann_id, "Alarm") == (4, 0)

    close_only_repair(rex)
    expect status_of(rex, "101") is :preparing and status_of(ines, "101") is :waiting
    office.click("Board")
    press_inspect(office)
    expect office.texts(css(".check .task-title > *")) == ["Alarm", "Safety", "Repair closed"]
    for label in ["Pass Alarm", "Release the room"] { office.click(label) }
    expect status_of(rex, "101") is :ready and standing_of(ann, ann_id, "Alarm").run == 4
  })
}

test "a task whose repair is open can't be passed, and is marked again with no note"
    with scenarios, test_tabs {
  play(() => {
    (ines, (ann, _)) = (open_hotel("102", :alarm_and_bed), invited("ann"))
    set_safety(ines, "Bed", true)
    id = finished_room(ann, "102")
    inspect(ines, id, missed: ["Bed"], broken: ["Alarm"])
    finish_room(ann, id)
    office = ines.open_tab("/jobs/{id}")
    for label in ["Begin the inspection", "Needs repair: Alarm", "Pass Bed"] { office.click(label) }
    expect office.is_disabled("Pass Alarm") and not office.is_visible("What needs repair in Alarm")
    office.click("Hold for repair")
    expect status_of(ann, "102") is :awaiting_repair
      and ines.send(Server.repairs.list()).open.size == 1
  })
}

test "a task that's marked as needing repair still is, if it then leaves the sheet"
    with scenarios, test_tabs {
  play(() => {
    ines = open_hotel("101", :alarm_and_bed)
    set_safety(ines, "Bed", true)
    id = finished_room(invited("ann").0, "101")
    _ = add_task(ines, "Window", is_safety: true)
    office = ines.open_tab("/jobs/{id}")
    for label in ["Begin the inspection", "Pass Alarm", "Pass Bed", "Needs repair: Window"] {
      office.click(label)
    }

    office.type("What needs repair in Window", "It's cracked.")
    set_safety(ines, "Window", false)
    wait(15s)
    expect office.is_visible("Not on the sheet")

    // The first press only says that the sheet has changed.
    for _ in 0..2 { office.click("Hold for repair") }
    expect status_of(ines, "101") is :awaiting_repair
    expect ines.send(Server.repairs.list()).open.map(it => it.note) == ["It's cracked."]
  })
}
