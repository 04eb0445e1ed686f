import tasks
import test_tabs { BrowserTab, css }
import server/scenarios { TestClient, wait }
import ../share/room_status { Status }
import ../share/task_details { TaskDetails }
import ./account { signed_in }
import ./board
import ./checklist
import ./finishing
import ./hotel {
  add_task, answer, finish_room, finished_room, finished_without, inspect, moving, open_hotel,
  set_retired, set_safety, sheet_titles, standing_of, task_named,
}
import ./main { play }
import ./people { invited }
import ./progress
import ./rooms

fn statuses(viewer: TestClient) -> List<Status> {
  viewer.send(Server.board.tiles()).map(tile => tile.state.status)
}

// How many rooms they've had inspected, and how many were right first time.
fn totals_of(student: TestClient, id: Str) -> (Int, Int) {
  totals = student.send(Server.progress.of_student(id)).totals
  (totals.rooms, totals.right_first_time)
}

test "a new safety task holds back a ready room, and not an occupied one"
    with scenarios, test_tabs {
  play(() => {
    (ines, (ann, ann_id)) = (open_hotel("101-102", :alarm_and_bed), invited("ann"))
    (rex, _) = invited("rex", :reception)
    ids = ["101", "102"].map(number => finished_room(ann, number))
    for id in ids { inspect(ines, id) }
    rex.send(moving(rex, "102", :check_in))
    from_earlier_page = moving(rex, "101", :check_in)

    tab = ines.open_tab("/tasks")
    tab.click("Add a task")
    tab.type("Task", "Window lock")
    for label in ["This task affects safety", "Save"] { tab.click(label) }
    expect tab.is_visible("This will hold back 1 ready room")
    expect statuses(ines) == [:ready, :occupied]
    answer(tab, "Save and hold back")
    expect tab.count(css("dialog")) == 0 and tab.count(css(".task.safety")) == 2
    expect statuses(ines) == [:waiting, :occupied] and statuses(rex) == [:preparing, :occupied]
    for call in [from_earlier_page, moving(rex, "101", :check_in)] {
      expect rex.send(call) fails e and e.kind is :invalid
    }

    expect totals_of(ann, ann_id) == (2, 2)
    tab.visit("/jobs/{ids[0]}")
    tab.click("Begin the inspection")
    expect tab.is_visible("Tasks to inspect") and tab.texts(css(".check strong")) == ["Window lock"]
    for label in ["Pass Window lock", "Release the room"] { tab.click(label) }
    rex.send(moving(rex, "101", :check_in))
    expect totals_of(ann, ann_id) == (2, 2)
  })
}

test "a safety mark holds back just the rooms where that task hasn't passed, and can be canceled"
    with scenarios, test_tabs {
  play(() => {
    (ines, (ann, _)) = (open_hotel("103-104", :alarm_and_bed), invited("ann"))
    set_safety(ines, "Bed", true)
    inspect(ines, finished_room(ann, "103"))
    set_safety(ines, "Bed", false)
    id = finished_without(ines, ann, "104", "Bed")
    inspect(ines, id)

    tab = ines.open_tab("/tasks")
    for (opener, title) in [("Add a task", "Towels"), ("Edit Alarm", "Smoke alarm")] {
      tab.click(opener)
      tab.type("Task", title)
      tab.click("Save")
      expect tab.count(css("dialog")) == 0 and tab.texts(css(".task strong")).has(title)
    }

    for label in ["Edit Bed", "This task affects safety", "Save"] { tab.click(label) }
    expect tab.is_visible("This will hold back 1 ready room")
    answer(tab, "Cancel")
    expect not task_named(ines, "Bed").details.is_safety and statuses(ines) == [:ready, :ready]
    tab.click("Save")
    answer(tab, "Save and hold back")
    expect task_named(ines, "Bed").details.is_safety and statuses(ines) == [:ready, :waiting]

    for label in ["Edit Bed", "This task affects safety", "Save"] { tab.click(label) }
    expect not task_named(ines, "Bed").details.is_safety and statuses(ines) == [:ready, :waiting]
    tab.visit("/jobs/{id}")
    tab.click("Begin the inspection")
    expect tab.is_visible("Nothing is left to inspect.")
    tab.click("Release the room")
    expect statuses(ines) == [:ready, :ready]
  })
}

fn has_warning(tab: BrowserTab) -> Bool { tab.screen().contains("may not have been saved") }

test "a task that holds a room back is saved with no warning" with scenarios, test_tabs {
  play(() => {
    (ines, is_new) = (open_hotel("101-102", :two_safety_tasks), each(true, false))
    inspect(ines, finished_room(invited("ann").0, "101"))
    tab = ines.open_tab("/tasks")
    if not is_new {
      tab.click("Add a task")
      tab.type("Task", "Door")
      tab.click("Save")
    }

    title = if is_new { "Locks" } else { "Door chain" }
    tab.click(if is_new { "Add a task" } else { "Edit Door" })
    tab.type("Task", title)
    for label in ["This task affects safety", "Save"] { tab.click(label) }
    answer(tab, "Cancel")
    expect tab.value("Task") == title and statuses(ines)[0] is :ready
    tab.click("Save")
    answer(tab, "Save and hold back")
    expect tab.count(css("dialog")) == 0 and not has_warning(tab)
    expect tab.texts(css(".task strong")) == ["Alarm", "Window", title]
    expect statuses(ines)[0] is :waiting
  })
}

type Detour = direct | cancel | escape | taken_name | another_room | lost_reply

test "however a task comes to be saved, the page doesn't say that it may not have been" (
  is_new: Bool,
  is_safety: Bool,
  has_standard: Bool,
  detour: Detour,
) with scenarios, test_tabs {
  set_time_limit(5m)
  play(() => {
    (ines, (ann, _)) = (open_hotel("101-102", :two_safety_tasks), invited("ann"))
    inspect(ines, finished_room(ann, "101"))
    other = finished_room(ann, "102")
    if not is_new { _ = add_task(ines, "Door") }
    tab = ines.open_tab("/tasks")
    tab.click(if is_new { "Add a task" } else { "Edit Door" })
    if has_standard { tab.type(css("textarea"), "Both turn freely.") }
    if is_safety { tab.click("This task affects safety") }
    if detour is :taken_name {
      tab.type("Task", "Alarm")
      tab.click("Save")
      expect tab.is_visible("There's already a task with that name.")
    }

    tab.type("Task", "Locks")
    if is_safety {
      tab.click("Save")
      if detour is :cancel { answer(tab, "Cancel") }
      if detour is :escape { tab.press("escape") }
      if detour is :another_room {
        inspect(ines, other)
        answer(tab, "Save and hold back")
      }

      if detour is :cancel | :escape | :another_room {
        expect statuses(ines)[0] is :ready
        tab.click("Save")
      }
    }

    if detour is :lost_reply { tab.set_network(:lost_reply(1)) }
    if is_safety { answer(tab, "Save and hold back") } else { tab.click("Save") }
    wait(45s)
    expect tab.count(css("dialog")) == 0 and not has_warning(tab)
    expect tab.texts(css(".task strong")) == ["Alarm", "Window", "Locks"]
    expect (statuses(ines)[0] is :waiting) == is_safety
    tab.reload()
    expect not has_warning(tab)
  })
}

test "restoring a safety task asks first, and so does starting with the usual tasks"
    with scenarios, test_tabs {
  play(() => {
    (ines, (ann, _), is_restoring) = (signed_in("admin"), invited("ann"), each(true, false))
    ines.send(Server.rooms.add("101-102", 1))
    if is_restoring {
      _ = add_task(ines, "Alarm", is_safety: true)
      set_retired(ines, "Alarm", true)
    }

    for number in ["101", "102"] { inspect(ines, finished_room(ann, number)) }
    (tab, earlier) = (ines.open_tab("/tasks"), ines.send(Server.checklist.list()))
    label = if is_restoring { "Restore Alarm" } else { "Start with the usual tasks" }
    tab.click(label)
    expect tab.is_visible("This will hold back 2 ready rooms")
    answer(tab, "Cancel")
    expect ines.send(Server.checklist.list()) == earlier and statuses(ines) == [:ready, :ready]
    tab.click(label)
    answer(tab, "Save and hold back")
    expect statuses(ines) == [:waiting, :waiting]
  })
}

test "nothing is saved if another room becomes ready while the instructor is being asked"
    with scenarios, test_tabs {
  play(() => {
    (ines, (ann, _)) = (open_hotel("101-102", :alarm_and_bed), invited("ann"))
    inspect(ines, finished_without(ines, ann, "101", "Bed"))
    (tab, other) = (ines.open_tab("/tasks"), finished_without(ines, ann, "102", "Bed"))
    wait(15s)
    for label in ["Edit Bed", "This task affects safety", "Save"] { tab.click(label) }
    inspect(ines, other)
    answer(tab, "Save and hold back")
    expect tab.is_visible("The number of ready rooms to hold back is now 2, so nothing was saved.")
    expect statuses(ines) == [:ready, :ready]
    tab.click("Save")
    expect tab.is_visible("This will hold back 2 ready rooms")
    answer(tab, "Save and hold back")
    expect statuses(ines) == [:waiting, :waiting]
  })
}

test "a room that's held back can be taken back or sent back, and was still right first time"
    with scenarios {
  play(() => {
    (ines, (ann, ann_id)) = (open_hotel("101", :alarm_and_bed), invited("ann"))
    id = finished_room(ann, "101")
    inspect(ines, id)
    _ = add_task(ines, "Window lock", is_safety: true, held: 1)
    ann.send(Server.finishing.take_back(id))
    expect statuses(ann) == [:preparing]
    finish_room(ann, id)
    expect sheet_titles(ines, id) == ["Window lock"]
    inspect(ines, id, missed: ["Window lock"])
    expect statuses(ann) == [:correcting] and standing_of(ann, ann_id, "Window lock").misses == 1
    expect totals_of(ann, ann_id) == (1, 1)
  })
}

test "if a guest is checked in just as a safety task is added, they're either first or refused"
    with scenarios {
  play(() => {
    (ines, (rex, _)) = (open_hotel("101", :alarm_and_bed), invited("rex", :reception))
    inspect(ines, finished_room(invited("ann").0, "101"))
    arriving = moving(rex, "101", :check_in)
    details = TaskDetails { title: "Window lock", standard: "", is_safety: true }
    simulate(only: [], () => {
      (arrived, added) = tasks.all(
        () => rex.post_call(arriving),
        () => ines.post_call(Server.checklist.add(1, details)),
      )
      expect added.status() == 200
      expect statuses(ines) == [if arrived.status() == 200 { :occupied } else { :waiting }]
    })
  })
}
