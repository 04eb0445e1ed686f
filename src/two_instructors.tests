// Scenes in which two instructors mark the same sheet.
import test_tabs { BrowserTab, css }
import server/scenarios { TestClient, wait }
import ./hotel {
  Absence, while_away, finished_room, open_safety_hotel, press_inspect, standing_of, status_of,
}
import ./inspecting
import ./main { play }
import ./people { invited }
import ./repairs

// Returns a tab that has the sheet of the room that's waiting.
fn open_sheet(instructor: TestClient) -> BrowserTab {
  tab = instructor.open_tab("/")
  press_inspect(tab)
  tab
}

fn answer(tab: BrowserTab, label: Str) { tab.click(css("dialog.confirm button", text: label)) }

fn unsaved_marks(tab: BrowserTab) -> List<Text> { tab.texts(css(".unsaved .fault")) }

test "saving over another instructor asks first, and they're then shown their fault"
    with scenarios, test_tabs {
  play(() => {
    (ines, (ann, ann_id)) = (open_safety_hotel(), invited("ann"))
    ((xia, _), (yan, _)) = (invited("xia", :instructor), invited("yan", :instructor))
    _ = finished_room(ann, "101")
    first = open_sheet(xia)
    first.click("Send back Alarm")
    first.type("What to correct in Alarm", "No battery")
    first.reload()

    second = open_sheet(yan)
    for label in ["Pass Alarm", "Pass Window", "Release the room"] { second.click(label) }
    expect second.is_visible("xia began this inspection")
    expect second.screen().contains("They may have found something that isn't saved.")
    answer(second, "Cancel")
    expect status_of(ines, "101") is :waiting and second.is_visible("2 of 2 inspected")
    expect second.count(css(".form-error")) == 0 and unsaved_marks(first).is_empty()
    second.click("Release the room")
    answer(second, "Save anyway")
    expect status_of(ines, "101") is :ready

    wait(5s)
    for _ in 0..2 {
      expect unsaved_marks(first) == ["Alarm (Send back): No battery"]
      expect first.is_visible("Your marks weren't saved, because yan saved this inspection first.")
      first.reload()
    }

    first.click("Dismiss")
    expect unsaved_marks(first).is_empty()
    first.reload()
    expect unsaved_marks(first).is_empty() and standing_of(ann, ann_id, "Alarm").misses == 0
  })
}

test "whoever began isn't asked, and the other is shown their repair, but not their passes"
    with scenarios, test_tabs {
  play(() => {
    (ines, is_cracked) = (open_safety_hotel(), each(true, false))
    _ = finished_room(invited("ann").0, "101")
    first = open_sheet(invited("xia", :instructor).0)
    second = open_sheet(invited("yan", :instructor).0)
    for label in ["Pass Alarm", "Needs repair: Window"] { second.click(label) }
    second.type("What needs repair in Window", "Cracked")
    if not is_cracked { second.click("Pass Window") }
    for label in ["Pass Alarm", "Pass Window", "Release the room"] { first.click(label) }
    expect status_of(ines, "101") is :ready and ines.send(Server.repairs.list()).open.is_empty()

    wait(5s)
    expect unsaved_marks(second).join("")
      == if is_cracked { "Window (Needs repair): Cracked" } else { "" }
    expect second.screen().contains("xia saved this inspection first") == is_cracked
    expect not second.screen().contains("You had typed")
  })
}

type Choice = unmarked | pass | send_back | needs_repair

const titles = ["Alarm", "Window"]

// Returns how the faults among them read if they aren't saved.
fn mark_sheet(tab: BrowserTab, choices: [Choice], author: Str) -> List<Text> {
  var faults = List<Text>()
  for i, title in titles {
    note = "{author} saw to the {title}"
    match choices[i] {
      :unmarked => {}
      :pass => tab.click("Pass {title}")
      :send_back => {
        tab.click("Send back {title}")
        tab.type("What to correct in {title}", note)
        faults.push("{title} (Send back): {note}")
      }
      :needs_repair => {
        tab.click("Needs repair: {title}")
        tab.type("What needs repair in {title}", note)
        faults.push("{title} (Needs repair): {note}")
      }
    }
  }

  faults
}

test "whatever two instructors mark, no fault is lost unseen, and only who began saves unasked" (
  saved: [Choice; 2],
  left: [Choice; 2],
  has_saver_begun: Bool,
  absence: Absence,
) with scenarios, test_tabs {
  set_time_limit(5m)
  play(() => {
    (ines, (xia, _)) = (open_safety_hotel(), invited("xia", :instructor))
    id = finished_room(invited("ann").0, "101")
    (if has_saver_begun { ines } else { xia }).send(Server.inspecting.begin(id))
    (saver, other) = (open_sheet(ines), open_sheet(xia))
    _ = mark_sheet(saver, saved.map(it => if it is :unmarked { Choice.pass } else { it }), "ines")
    faults = mark_sheet(other, left, "xia")
    while_away(other, absence, () => {
      saver.click(css(".action-bar button"))
      expect saver.is_visible("xia began this inspection") == not has_saver_begun
      expect (status_of(ines, "101") is :waiting) == not has_saver_begun
      if not has_saver_begun { answer(saver, "Save anyway") }
    })

    wait(1m)
    expect unsaved_marks(other) == faults
    expect other.screen().contains("Admin saved this inspection first") == not faults.is_empty()
    saver.click("Open 101")
    expect unsaved_marks(saver).is_empty()
    expect [saver, other].all(tab => not tab.screen().contains("may not have been saved"))
  })
}
