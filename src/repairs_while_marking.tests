// Scenes in which a room's repairs change while an instructor has marks that aren't saved.
import test_tabs { BrowserTab, css }
import server/scenarios { TestClient, kill, start, wait }
import ../share/repair_details { Severity }
import ./hotel {
  Absence, choose_to_send_back, finished_room, inspect, open_hotel, press_inspect, report_and_close,
  report_repair, standing_of, status_of, task_named, while_away,
}
import ./main { play }
import ./people { invited }
import ./repairs
import ./results

fn is_told(tab: BrowserTab) -> Bool { tab.screen().contains("repairs have changed") }

test "passes from before a serious repair only release a room once the instructor has been told"
    with scenarios, test_tabs {
  set_time_limit(120s)
  play(() => {
    (ines, (ann, ann_id), (rex, _)) =
      (open_hotel("101-102", :two_safety_tasks), invited("ann"), invited("rex", :reception))
    _ = finished_room(ann, "101")
    tab = ines.open_tab("/")
    press_inspect(tab)
    for label in ["Pass Alarm", "Pass Window"] { tab.click(label) }
    severity = each(Severity.serious, Severity.minor)
    while_away(tab, Absence.all[each(0..Absence.all.size)], () => {
      report_and_close(rex, "101", severity, "Alarm fell off")
    })

    expect tab.texts(css(".marks [aria-pressed=true]")) == ["Pass", "Pass"]
    if severity is :serious {
      tab.click("Release the room")
      expect is_told(tab) and status_of(ines, "101") is :waiting
    }

    expect tab.texts(css("#repaired .note")).join("")
      == if severity is :serious { "Alarm fell off" } else { "" }
    tab.click("Release the room")
    expect status_of(ines, "101") is :ready and not is_told(tab)
    expect ["Alarm", "Window"].all(title => standing_of(ann, ann_id, title).run == 1)
  })
}

test "marks that were to hold a room for repair don't release it at the first press"
    with scenarios, test_tabs {
  set_time_limit(120s)
  play(() => {
    (ines, (rex, _)) = (open_hotel("101-102", :two_safety_tasks), invited("rex", :reception))
    _ = finished_room(invited("ann").0, "101")
    (id, tab) = (report_repair(rex, "101", :serious), ines.open_tab("/"))
    press_inspect(tab)
    for label in ["Pass Alarm", "Pass Window"] { tab.click(label) }
    expect tab.is_visible("Hold for repair")
    while_away(tab, Absence.all[each(0..Absence.all.size)], () => {
      rex.send(Server.repairs.close(id))
    })

    tab.click(css(".action-bar button"))
    expect is_told(tab) and status_of(ines, "101") is :waiting
    tab.click("Release the room")
    expect status_of(ines, "101") is :ready
  })
}

test "a repair that was closed before the sheet was opened doesn't stop the first press"
    with scenarios, test_tabs {
  play(() => {
    ines = open_hotel("101-102", :two_safety_tasks)
    _ = finished_room(invited("ann").0, "101")
    report_and_close(ines, "101", :serious, "Alarm fell off")
    tab = ines.open_tab("/")
    press_inspect(tab)
    expect tab.texts(css("#repaired .note")) == ["Alarm fell off"]
    for label in ["Pass Alarm", "Pass Window", "Release the room"] { tab.click(label) }
    expect status_of(ines, "101") is :ready
  })
}

test "a sheet with no tasks says that the repairs have changed while it was open"
    with scenarios, test_tabs {
  play(() => {
    ines = open_hotel("101-102", :two_safety_tasks)
    inspect(ines, finished_room(invited("ann").0, "101"))
    report_and_close(ines, "101", :serious, "No water")
    tab = ines.open_tab("/")
    press_inspect(tab)
    while_away(tab, each(Absence.on_sheet, Absence.just_back), () => {
      report_and_close(ines, "101", :serious, "Alarm fell off")
    })

    tab.click("Release the room")
    expect is_told(tab) and status_of(ines, "101") is :waiting
    tab.click("Release the room")
    expect status_of(ines, "101") is :ready
  })
}

test "an older build's marks still open, and count as from before any repair"
    with scenarios, test_tabs {
  play(() => {
    ines = open_hotel("101-102", :two_safety_tasks)
    id = finished_room(invited("ann").0, "101")
    report_and_close(ines, "101", :serious, "Alarm fell off")
    tab = ines.open_tab("/")
    marking = `{"title":"Alarm","mark":"pass","note":""}`
    tab.store(:local, "inspection {id} 1", "\{\"{task_named(ines, "Alarm").id}\":{marking}}")
    press_inspect(tab)
    for label in ["Pass Window", "Release the room"] { tab.click(label) }
    expect is_told(tab) and status_of(ines, "101") is :waiting

    // They aren't told again.
    tab.reload()
    tab.click("Release the room")
    expect status_of(ines, "101") is :ready
  })
}

test "marks that each have a count of repairs still open, and go by that count"
    with scenarios, test_tabs {
  play(() => {
    (ines, has_changed) = (open_hotel("101-102", :two_safety_tasks), each(false, true))
    id = finished_room(invited("ann").0, "101")
    report_and_close(ines, "101", :serious, "Alarm fell off")
    tab = ines.open_tab("/")
    press_inspect(tab)
    entries = ["Alarm", "Window"].map(title => {
      marking = "\{\"title\":\"{title}\",\"mark\":\"pass\",\"note\":\"\",\"repair_changes\":2}"
      Text("\"{task_named(ines, title).id}\":{marking}")
    })

    tab.store(:local, "inspection {id} 1", "\{{entries.join(",")}}")
    if has_changed { report_and_close(ines, "101", :serious, "Tap leaks") }
    tab.reload()
    expect tab.texts(css(".marks [aria-pressed=true]")) == ["Pass", "Pass"]
    tab.click("Release the room")
    expect is_told(tab) == has_changed
    if has_changed { tab.click("Release the room") }
    expect status_of(ines, "101") is :ready
  })
}

test "a sheet whose only mark is removed goes by when it was opened" with scenarios, test_tabs {
  play(() => {
    ines = open_hotel("101-102", :two_safety_tasks)
    inspect(ines, finished_room(invited("ann").0, "101"))
    report_and_close(ines, "101", :serious, "No water")
    tab = ines.open_tab("/")
    press_inspect(tab)
    while_away(tab, :on_sheet, () => report_and_close(ines, "101", :serious, "Alarm fell off"))
    choose_to_send_back(tab, "Alarm")
    for label in ["Remove the mark on Alarm", "Release the room"] { tab.click(label) }
    expect is_told(tab) and status_of(ines, "101") is :waiting
  })
}

test "a repair that came and went before the first mark doesn't stop the first press"
    with scenarios, test_tabs {
  play(() => {
    ines = open_hotel("101-102", :two_safety_tasks)
    _ = finished_room(invited("ann").0, "101")
    tab = ines.open_tab("/")
    press_inspect(tab)
    while_away(tab, :offline, () => report_and_close(ines, "101", :serious, "Alarm fell off"))
    for label in ["Pass Alarm", "Pass Window", "Release the room"] { tab.click(label) }
    expect status_of(ines, "101") is :ready
  })
}

type Happening =
  | report_serious
  | close_oldest
  | report_minor
  | repair_next_door
  | leave_sheet
  | reload
  | lose_network
  | mark_again
  | restart

// The instructor presses after each spell, until that saves.
test "a press saves exactly if no serious repair has changed since the marks, or the last warning" (
  has_earlier_repair: Bool,
  is_sent_back: Bool,
  spells: [[Happening; 4]; 3],
) with scenarios, test_tabs {
  set_time_limit(5m)
  play(() => {
    ines = open_hotel("101-102", :two_safety_tasks)
    id = finished_room(invited("ann").0, "101")
    var open_ids = List<Text>()
    if has_earlier_repair { open_ids.push(report_repair(ines, "101", :serious)) }
    tab = ines.open_tab("/")
    press_inspect(tab)
    tab.click("Pass Alarm")
    tab.click(if is_sent_back { "Send back Window" } else { "Pass Window" })
    if is_sent_back { tab.type("What to correct in Window", "It's smeared.") }

    for spell in spells {
      var has_changed = false
      for happening in spell {
        if happen(ines, tab, edit open_ids, happening) { has_changed = true }
        wait(2s)
      }

      tab.set_network(:ok)
      if tab.address() == "/" { press_inspect(tab) }
      tab.click(css(".action-bar button"))
      wait(2s)
      expect is_told(tab) == has_changed and (status_of(ines, "101") is :waiting) == has_changed
      if not has_changed { break }
    }

    if is_told(tab) { tab.click(css(".action-bar button")) }
    notes = ines.send(Server.results.corrections(id)).map(it => it.fault)
    expect notes.join("") == if is_sent_back { "It's smeared." } else { "" }
    expect (status_of(ines, "101") is :ready) == (open_ids.is_empty() and not is_sent_back)
  })
}

// Returns whether a serious repair in 101 was reported or closed.
fn happen(ines: TestClient, tab: BrowserTab, edit open_ids: List<Text>, it: Happening) -> Bool {
  if it is :leave_sheet | :reload { tab.set_network(:ok) }
  match it {
    :report_serious => open_ids.push(report_repair(ines, "101", :serious))
    :close_oldest if open_ids.is_empty() => report_and_close(ines, "101", :serious, "It leaks.")
    :close_oldest => ines.send(Server.repairs.close(open_ids.remove(0)))
    :report_minor => report_and_close(ines, "101", :minor, "It's scuffed.")
    :repair_next_door => report_and_close(ines, "102", :serious, "It leaks.")
    :leave_sheet => tab.click("Board")
    :reload => tab.reload()
    :lose_network => tab.set_network(:offline, optional: true)
    :mark_again => if tab.address() != "/" { tab.click("Pass Alarm") }
    :restart => {
      kill()
      start([])
    }
  }

  it is :report_serious | :close_oldest
}
