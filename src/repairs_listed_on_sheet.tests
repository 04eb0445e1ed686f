// Scenes in which a sheet lists what has been repaired in its room.
import test_tabs { css }
import server/scenarios { TestClient, kill, start }
import ./hotel {
  deciding, finish_room, finished_room, inspect, moving, open_hotel, report_and_close, sheet_of,
  sheet_titles, standing_of, status_of,
}
import ./main { play }
import ./people { invited }
import ./repairs

// Begins the inspection, and returns the notes of the repairs that its sheet lists.
fn listed_notes(instructor: TestClient, id: Str) -> List<Text> {
  _ = sheet_of(instructor, id)
  instructor.open_tab("/jobs/{id}").texts(css("#repaired .note"))
}

test "a sheet with no tasks lists the serious repair that held its room" with scenarios, test_tabs {
  play(() => {
    (ines, (ann, ann_id), (rex, _)) =
      (open_hotel("101-102", :two_safety_tasks), invited("ann"), invited("rex", :reception))
    id = finished_room(ann, "101")
    inspect(ines, id)
    report_and_close(rex, "101", :serious, "Smoke alarm is dead")
    report_and_close(rex, "101", :minor, "Scuffed door")
    expect listed_notes(ines, id) == ["Smoke alarm is dead"]
    kill()
    start([])
    tab = ines.open_tab("/jobs/{id}")
    expect tab.texts(css("#repaired .note")) == ["Smoke alarm is dead"]
    expect tab.is_visible("Check these before you release the room.")
    expect tab.count(css(".check")) == 0 and tab.count(css("#repaired button")) == 0
    tab.click("Release the room")
    expect status_of(rex, "101") is :ready
    expect ["Alarm", "Window"].all(title => standing_of(ann, ann_id, title).run == 1)

    report_and_close(rex, "101", :serious, "Tap leaks")
    expect listed_notes(ines, id) == ["Tap leaks"]
  })
}

test "a repair from before a preparation is on its first sheet, and not on its student's pages"
    with scenarios, test_tabs {
  play(() => {
    (ines, (ann, ann_id), (rex, _)) =
      (open_hotel("101-102", :two_safety_tasks), invited("ann"), invited("rex", :reception))
    rex.send(moving(rex, "102", :close))
    report_and_close(rex, "102", :serious, "No hot water")
    rex.send(moving(rex, "102", :reopen))
    id = finished_room(ann, "102")
    expect listed_notes(ines, id) == ["No hot water"]
    expect listed_notes(ines, finished_room(ann, "101")).is_empty()
    for address in ["/", "/jobs/{id}", "/students/{ann_id}"] {
      expect not ann.open_tab(address).received_text().contains("No hot water")
    }

    inspect(ines, id, missed: ["Window"])
    finish_room(ann, id)
    expect listed_notes(ines, id).is_empty()
    expect sheet_titles(ines, id) == ["Window"]
  })
}

test "a sheet lists repairs as they were reported, and names the task that one was for"
    with scenarios, test_tabs {
  play(() => {
    (ines, (rex, _)) = (open_hotel("101-102", :two_safety_tasks), invited("rex", :reception))
    id = finished_room(invited("ann").0, "101")
    ines.send(deciding(sheet_of(ines, id), broken: ["Alarm"], note: "No sound"))
    report_and_close(rex, "101", :serious, "Tap leaks")
    expect status_of(rex, "101") is :awaiting_repair
    rex.send(Server.repairs.close(rex.send(Server.repairs.list()).open[0].id))

    tab = ines.open_tab("/jobs/{id}")
    tab.click("Begin the inspection")
    expect tab.texts(css("#repaired :is(.note, .for-task)"))
      == ["No sound", "Task: Alarm", "Tap leaks"]
    expect tab.texts(css(".check .task-title > *")) == ["Alarm", "Safety", "Repair closed"]
  })
}
