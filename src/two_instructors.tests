// Scenes in which two instructors mark the same sheet.
import test_tabs { BrowserTab, css }
import server/scenarios { TestClient, wait }
import ./hotel {
  Absence, answer, deciding, finish_room, finished_room, inspect, moving, open_hotel, press_inspect,
  report_and_close, sheet_of, standing_of, status_of, take_room, while_away,
}
import ./inspecting
import ./main { play }
import ./people { invited }
import ./repairs

// Returns a tab that has the sheet of the room that's waiting.
fn open_sheet(instructor: TestClient) -> BrowserTab {
  tab = instructor.open_tab("/")
  press_inspect(tab)
  tab
}

fn unsaved_marks(tab: BrowserTab) -> List<Text> { tab.texts(css(".unsaved .fault")) }

test "saving over another instructor asks first, and they're then shown their fault"
    with scenarios, test_tabs {
  play(() => {
    (ines, (ann, ann_id)) = (open_hotel("101-102", :two_safety_tasks), invited("ann"))
    ((xia, _), (yan, _)) = (invited("xia", :instructor), invited("yan", :instructor))
    _ = finished_room(ann, "101")
    first = open_sheet(xia)
    first.click("Send back Alarm")
    first.type("What to correct in Alarm", "No battery")
    first.reload()

    second = open_sheet(yan)
    for label in ["Pass Alarm", "Pass Window", "Release the room"] { second.click(label) }
    expect second.is_visible("xia began this inspection")
    expect second.screen().contains("They may have found something that isn't saved.")
    answer(second, "Cancel")
    expect status_of(ines, "101") is :waiting and second.is_visible("2 of 2 inspected")
    expect second.count(css(".form-error")) == 0 and unsaved_marks(first).is_empty()
    second.click("Release the room")
    answer(second, "Save anyway")
    expect status_of(ines, "101") is :ready

    wait(5s)
    for _ in 0..2 {
      expect unsaved_marks(first) == ["Alarm (Send back): No battery"]
      expect first.texts(css(".unsaved > :is(h2, p:not(.fault))"))
        == ["Your marks weren't saved", "yan saved this inspection first, now."]
      first.reload()
    }

    first.click("Dismiss")
    expect unsaved_marks(first).is_empty()
    first.reload()
    expect unsaved_marks(first).is_empty() and standing_of(ann, ann_id, "Alarm").misses == 0
  })
}

test "whoever began isn't asked, and the other is shown their repair, but not their passes"
    with scenarios, test_tabs {
  play(() => {
    (ines, is_cracked) = (open_hotel("101-102", :two_safety_tasks), each(true, false))
    _ = finished_room(invited("ann").0, "101")
    first = open_sheet(invited("xia", :instructor).0)
    second = open_sheet(invited("yan", :instructor).0)
    for label in ["Pass Alarm", "Needs repair: Window"] { second.click(label) }
    second.type("What needs repair in Window", "Cracked")
    if not is_cracked { second.click("Pass Window") }
    for label in ["Pass Alarm", "Pass Window", "Release the room"] { first.click(label) }
    expect status_of(ines, "101") is :ready and ines.send(Server.repairs.list()).open.is_empty()

    wait(5s)
    expect unsaved_marks(second).join("")
      == if is_cracked { "Window (Needs repair): Cracked" } else { "" }
    expect second.screen().contains("xia saved this inspection first") == is_cracked
    expect not second.screen().contains("You had typed")
  })
}

test "unsaved marks stay through later sheets and preparations of their room, until a sign-out"
    with scenarios, test_tabs {
  play(() => {
    (ines, (ann, _), (xia, _)) =
      (open_hotel("101-102", :two_safety_tasks), invited("ann"), invited("xia", :instructor))
    id = finished_room(ann, "101")
    _ = sheet_of(ines, id)
    tab = open_sheet(xia)
    tab.click("Send back Alarm")
    inspect(ines, id, missed: ["Window"])
    finish_room(ann, id)
    _ = sheet_of(ines, id)
    wait(5s)
    expect unsaved_marks(tab) == ["Alarm (Send back)"] and tab.is_visible("0 of 1 inspected")
    tab.click("Needs repair: Window")
    tab.type("What needs repair in Window", "Cracked")
    expect unsaved_marks(tab) == ["Alarm (Send back)"]

    inspect(ines, id)
    ines.send(moving(ines, "101", :prepare_again))
    (next_id, other_id) = (take_room(ann, "101"), take_room(ann, "102"))
    tab.visit("/jobs/{other_id}")
    expect unsaved_marks(tab).is_empty()
    tab.visit("/jobs/{next_id}")
    expect unsaved_marks(tab) == ["Alarm (Send back)", "Window (Needs repair): Cracked"]
    tab.click(css(".unsaved:first-of-type button"))
    expect unsaved_marks(tab) == ["Window (Needs repair): Cracked"]

    tab.click("Sign out")
    tab.type("Email", "xia@example.com")
    tab.type("Password", "a-password")
    tab.click("Sign in")
    tab.visit("/jobs/{next_id}")
    expect tab.is_visible("Room 101") and unsaved_marks(tab).is_empty()
  })
}

test "of the marks that an instructor's own save leaves behind, only those it lacked are shown"
    with scenarios, test_tabs {
  play(() => {
    ines = open_hotel("101-102", :two_safety_tasks)
    id = finished_room(invited("ann").0, "101")
    (tab, note) = (open_sheet(ines), each("No battery", "No cover"))
    for label in ["Send back Alarm", "Needs repair: Window"] { tab.click(label) }
    tab.type("What to correct in Alarm", note)
    tab.type("What needs repair in Window", "Cracked")
    tab.close()
    ines.send(deciding(sheet_of(ines, id), ["Alarm"], fault: "No battery", broken: ["Window"]))
    again = ines.open_tab("/jobs/{id}")
    expect unsaved_marks(again).join("")
      == if note == "No cover" { "Alarm (Send back): No cover" } else { "" }
    expect again.screen().contains("You saved other marks first") == (note == "No cover")
  })
}

test "a repair that's reported during the question stops the save, and is said before the next one"
    with scenarios, test_tabs {
  play(() => {
    ines = open_hotel("101-102", :two_safety_tasks)
    _ = sheet_of(invited("xia", :instructor).0, finished_room(invited("ann").0, "101"))
    tab = open_sheet(ines)
    for label in ["Pass Alarm", "Pass Window", "Release the room"] { tab.click(label) }
    report_and_close(ines, "101", :serious, "Alarm fell off")
    wait(5s)
    answer(tab, "Save anyway")
    expect tab.screen().contains("repairs have changed") and tab.count(css("dialog")) == 0
    report_and_close(ines, "101", :serious, "Tap leaks")
    wait(5s)
    tab.double_click("Release the room")
    expect tab.screen().contains("repairs have changed") and tab.count(css("dialog")) == 0
    wait(1s)
    tab.double_click("Release the room")
    expect status_of(ines, "101") is :waiting
    answer(tab, "Save anyway")
    expect status_of(ines, "101") is :ready
  })
}

test "the question names whoever first pressed Inspect for that sheet" with scenarios, test_tabs {
  play(() => {
    (ines, (ann, _)) = (open_hotel("101-102", :two_safety_tasks), invited("ann"))
    [xia, yan, zoe] = ["xia", "yan", "zoe"].map(name => invited(name, :instructor).0) else never
    id = finished_room(ann, "101")
    (_, _, third) = (open_sheet(xia), open_sheet(yan), open_sheet(zoe))
    for label in ["Pass Alarm", "Send back Window"] { third.click(label) }
    third.type("What to correct in Window", "It's smeared.")
    third.click("Send back 1 task")
    expect third.is_visible("xia began this inspection")
    answer(third, "Save anyway")
    expect status_of(ines, "101") is :correcting

    finish_room(ann, id)
    (_, second) = (open_sheet(yan), open_sheet(xia))
    expect second.is_visible("Corrections to inspect")
    for label in ["Pass Window", "Release the room"] { second.click(label) }
    expect second.is_visible("yan began this inspection") and status_of(ines, "101") is :waiting
  })
}

test "a renamed task has its new name in reports, and its old one in unsaved marks"
    with scenarios, test_tabs {
  play(() => {
    (ines, (ann, _), (yan, _)) =
      (open_hotel("101-102", :two_safety_tasks), invited("ann"), invited("yan", :instructor))
    id = finished_room(ann, "101")
    (first, second) = (open_sheet(ines), open_sheet(yan))
    second.click("Send back Alarm")
    second.type("What to correct in Alarm", "No battery")
    for label in ["Pass Alarm", "Pass Window", "Release the room"] { first.click(label) }
    for label in ["Tasks", "Edit Alarm"] { first.click(label) }
    first.type("Task", "Smoke alarm")
    first.click("Save")
    expect first.count(css("dialog")) == 0 and status_of(ines, "101") is :ready
    expect ann.open_tab("/jobs/{id}").texts(css(".report .passed"))
      == ["Passed: Smoke alarm, Window"]
    second.reload()
    expect unsaved_marks(second) == ["Alarm (Send back): No battery"]
  })
}

type Choice = unmarked | pass | send_back | needs_repair

const titles = ["Alarm", "Window"]

// Returns how the faults among them read if they aren't saved.
fn mark_sheet(tab: BrowserTab, choices: [Choice], author: Str) -> List<Text> {
  var faults = List<Text>()
  for i, title in titles {
    note = "{author} saw to the {title}"
    match choices[i] {
      :unmarked => {}
      :pass => tab.click("Pass {title}")
      :send_back => {
        tab.click("Send back {title}")
        tab.type("What to correct in {title}", note)
        faults.push("{title} (Send back): {note}")
      }
      :needs_repair => {
        tab.click("Needs repair: {title}")
        tab.type("What needs repair in {title}", note)
        faults.push("{title} (Needs repair): {note}")
      }
    }
  }

  faults
}

test "whatever two instructors mark, no fault is lost unseen, and only who began saves unasked" (
  saved: [Choice; 2],
  left: [Choice; 2],
  has_saver_begun: Bool,
  absence: Absence,
) with scenarios, test_tabs {
  set_time_limit(5m)
  play(() => {
    (ines, (xia, _)) = (open_hotel("101-102", :two_safety_tasks), invited("xia", :instructor))
    id = finished_room(invited("ann").0, "101")
    (if has_saver_begun { ines } else { xia }).send(Server.inspecting.begin(id))
    (saver, other) = (open_sheet(ines), open_sheet(xia))
    _ = mark_sheet(saver, saved.map(it => if it is :unmarked { Choice.pass } else { it }), "ines")
    faults = mark_sheet(other, left, "xia")
    while_away(other, absence, () => {
      saver.click(css(".action-bar button"))
      expect saver.is_visible("xia began this inspection") == not has_saver_begun
      expect (status_of(ines, "101") is :waiting) == not has_saver_begun
      if not has_saver_begun { answer(saver, "Save anyway") }
    })

    wait(1m)
    expect unsaved_marks(other) == faults
    expect other.screen().contains("Admin saved this inspection first") == not faults.is_empty()
    saver.click("Open 101")
    expect unsaved_marks(saver).is_empty()
    expect [saver, other].all(tab => not tab.screen().contains("may not have been saved"))
  })
}
