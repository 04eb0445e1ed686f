// Scenes in which one instructor marks a sheet on the page.
import test_tabs { BrowserTab, css }
import server/scenarios { wait }
import ./account { signed_in }
import ./hotel {
  add_task, choose_to_send_back, finish_room, finished_room, finished_without, inspect,
  miss_new_task, open_hotel, press_inspect, set_retired, set_safety, standing_of, tile_of,
}
import ./main { play }
import ./people { invited }
import ./results
import ./rooms

test "a room is inspected, sent back, corrected and released" with scenarios, test_tabs {
  play(() => {
    (ines, (ann, _)) = (open_hotel(), invited("ann"))
    for title in ["Bed", "Towels"] { set_safety(ines, title, true) }
    (phone, office) = (ann.open_tab("/jobs/{finished_room(ann, "101")}"), ines.open_tab("/"))
    press_inspect(office)
    office.click("Pass Alarm")
    office.click("Send back Bed")
    expect office.is_visible("2 of 3 inspected") and office.is_disabled("Send back 1 task")
    office.click("Pass Towels")
    office.click("Send back 1 task")
    expect office.is_visible("Say what to correct in “Bed”.")
    wait(15s)
    expect phone.is_visible("Admin is inspecting") and not phone.is_visible("I forgot something")
    office.type("What to correct in Bed", "Loose corners.")
    expect office.stored_keys(:local).any(key => key.contains("inspection"))
    office.click("Send back 1 task")
    expect office.is_visible("Room 101 was sent back.")

    wait(15s)
    expect phone.texts(css("#corrections strong")) == ["Bed"]
    expect phone.texts(css("#corrections .fault")) == ["Loose corners."]
    phone.click("Corrections done")
    wait(15s)
    press_inspect(office)
    expect office.texts(css(".check .fault")) == ["Loose corners."]
    office.click("Pass Bed")
    office.set_network(:lost_reply(1))
    office.click("Release the room")

    wait(45s)
    expect office.texts(css(".tile.is-ready h3")) == ["101"]
    expect not office.stored_keys(:local).any(key => key.contains("inspection"))
    expect phone.texts(css(".report .badge")) == ["1 of 1 passed", "2 of 3 passed"]
    expect phone.texts(css(".report .passed")) == ["Passed: Bed", "Passed: Alarm, Towels"]
  })
}

type Interruption = reload | other_screen | closed_tab

test "an instructor's marks and notes outlast an interruption, but not their inspection"
    with scenarios, test_tabs {
  play(() => {
    (ines, (ann, _)) = (open_hotel(), invited("ann"))
    for title in ["Bed", "Towels"] { set_safety(ines, title, true) }
    (id, other) = (finished_room(ann, "101"), finished_room(ann, "102"))
    var tab = ines.open_tab("/jobs/{id}")
    for label in ["Begin the inspection", "Pass Alarm", "Send back Bed"] { tab.click(label) }
    tab.type("What to correct in Bed", "Loose corners.")
    match each(Interruption.reload, Interruption.other_screen, Interruption.closed_tab) {
      :reload => tab.reload()
      :other_screen => {
        tab.click("Board")
        tab.click(css("#queue button[aria-label='Inspect 102']"))
        expect tab.address() == "/jobs/{other}" and tab.is_visible("0 of 3 inspected")
        tab.click("Board")
        tab.click(css("#queue button[aria-label='Inspect 101']"))
      }
      :closed_tab => {
        tab.close()
        tab = ines.open_tab("/jobs/{id}")
      }
    }

    expect tab.is_visible("2 of 3 inspected") and not tab.screen().contains("You had typed")
    for label in ["Pass Towels", "Send back 1 task"] { tab.click(label) }
    expect ann.send(Server.results.corrections(id)).map(it => it.fault) == ["Loose corners."]

    finish_room(ann, id)
    tab.visit("/jobs/{id}")
    tab.click("Begin the inspection")
    expect tab.is_visible("0 of 1 inspected")
  })
}

test "a safety task that's added during an inspection joins the sheet" with scenarios, test_tabs {
  play(() => {
    ines = open_hotel()
    for title in ["Bed", "Towels"] { set_safety(ines, title, true) }
    tab = ines.open_tab("/jobs/{finished_room(invited("ann").0, "101")}")
    tab.click("Begin the inspection")
    for title in ["Alarm", "Bed", "Towels"] { tab.click("Pass {title}") }
    _ = add_task(ines, "Window", is_safety: true)
    wait(15s)
    expect tab.is_visible("3 of 4 inspected") and tab.is_disabled("Release the room")
  })
}

test "a task that joins an open sheet stops one press, with no word of repairs"
    with scenarios, test_tabs {
  play(() => {
    ines = open_hotel("101-102", :two_safety_tasks)
    tab = ines.open_tab("/jobs/{finished_room(invited("ann").0, "101")}")
    for label in ["Begin the inspection", "Pass Alarm", "Pass Window"] { tab.click(label) }
    _ = add_task(ines, "Locks", is_safety: true)
    wait(15s)
    for label in ["Pass Locks", "Release the room"] { tab.click(label) }
    expect tab.texts(css(".form-error")) == [
      "That wasn't saved, because this has changed since you opened it. Please check it and try again.",
    ]
    expect tab.texts(css(".marks [aria-pressed=true]")) == ["Pass", "Pass", "Pass"]
    expect tile_of(ines, "101").state.status is :waiting
    tab.click("Release the room")
    expect tile_of(ines, "101").state.status is :ready
  })
}

test "a task that's marked to be sent back still is, if it then leaves the sheet"
    with scenarios, test_tabs {
  play(() => {
    (ines, (ann, _)) = (open_hotel(), invited("ann"))
    for title in ["Bed", "Towels"] { set_safety(ines, title, true) }
    (id, other) = (finished_room(ann, "101"), finished_room(ann, "102"))
    miss_new_task(ines, other, "Window")
    tab = ines.open_tab("/jobs/{id}")
    tab.click("Begin the inspection")
    for title in ["Alarm", "Bed", "Towels"] { tab.click("Pass {title}") }
    tab.click("Send back Window")
    tab.type("What to correct in Window", "It's smeared.")

    // Later work passes, so the window is no longer missed last time.
    inspect(ines, finished_room(ann, "103"))
    wait(15s)
    expect tab.is_visible("4 of 4 inspected")

    // The first press only says that the sheet has changed.
    for _ in 0..2 { tab.click("Send back 1 task") }
    expect ann.send(Server.results.corrections(id)).map(it => it.fault) == ["It's smeared."]
  })
}

fn other_tasks(tab: BrowserTab) -> List<Text> {
  tab.click("Send back another task")
  titles = tab.texts(css("[role=menuitem]"))
  tab.press("escape")
  titles
}

test "a task that wasn't drawn is sent back, and then one that had passed"
    with scenarios, test_tabs {
  play(() => {
    (ines, (ann, ann_id)) = (open_hotel("1-10, 105", :alarm_and_bed), invited("ann"))
    set_safety(ines, "Bed", true)
    for number in 1..=10 { inspect(ines, finished_room(ann, "{number}")) }
    set_safety(ines, "Bed", false)
    expect standing_of(ann, ann_id, "Bed").run == 10

    id = finished_without(ines, ann, "105", "Bed")
    tab = ines.open_tab("/jobs/{id}")
    for label in ["Begin the inspection", "Pass Alarm"] { tab.click(label) }
    choose_to_send_back(tab, "Bed")
    tab.type("What to correct in Bed", "The sheet is creased")
    tab.reload()
    expect tab.attribute("Pass Alarm", "aria-pressed") == "true" and not tab.is_visible("Pass Bed")
    expect tab.value("What to correct in Bed") == "The sheet is creased"
    tab.click("Send back 1 task")
    expect tile_of(ann, "105").state.status is :correcting
    expect ann.open_tab("/jobs/{id}").texts(css("#corrections .fault")) == ["The sheet is creased"]
    bed = standing_of(ann, ann_id, "Bed")
    expect (bed.run, bed.passes, bed.misses, bed.chance) == (0, 10, 1, 100)

    finish_room(ann, id)
    tab.visit("/jobs/{id}")
    tab.click("Begin the inspection")
    expect tab.texts(css(".check strong")) == ["Bed"]
    tab.click("Pass Bed")
    choose_to_send_back(tab, "Alarm")
    tab.type("What to correct in Alarm", "Its cover is off")
    tab.click("Send back 1 task")
    expect ["Alarm", "Bed"].all(title => standing_of(ann, ann_id, title).misses == 1)

    finish_room(ann, id)
    tab.visit("/jobs/{id}")
    tab.click("Begin the inspection")
    expect tab.texts(css(".check .task-title > *")) == ["Alarm", "Safety"]
    choose_to_send_back(tab, "Bed")
    for label in ["Remove the mark on Bed", "Pass Alarm", "Release the room"] { tab.click(label) }
    expect tile_of(ann, "105").state.status is :ready
    for title in ["Alarm", "Bed"] {
      standing = standing_of(ann, ann_id, title)
      expect standing.misses == 1 and standing.was_missed_last_time
    }
  })
}

type SheetKind = empty | first | corrections

test "every task on the checklist can be sent back from any sheet, and only its own can be passed"
    with scenarios, test_tabs {
  set_time_limit(120s)
  play(() => {
    (ines, (ann, ann_id)) = (open_hotel(), invited("ann"))
    (kind, titles) = (SheetKind.all[each(0..SheetKind.all.size)], ["Alarm", "Bed", "Towels"])
    _ = add_task(ines, "Retired")
    set_retired(ines, "Retired", true)
    set_safety(ines, "Towels", true)
    if kind is :empty {
      for title in titles { set_retired(ines, title, true) }
    }

    id = finished_without(ines, ann, "101", "Bed")
    for title in ["Alarm", "Towels"] {
      set_safety(ines, title, false)
      set_retired(ines, title, false)
    }

    if kind is :corrections {
      inspect(ines, id, missed: ["Alarm"])
      finish_room(ann, id)
    }

    on_sheet: List<Text> = match kind {
      :empty => []
      :first => ["Alarm", "Towels"]
      :corrections => ["Alarm"]
    }

    tab = ines.open_tab("/jobs/{id}")
    tab.click("Begin the inspection")
    expect other_tasks(tab).join(" ") == titles.filter(title => not on_sheet.has(title)).join(" ")
    for title in on_sheet { tab.click("Pass {title}") }

    faulty = titles[each(0..3)]
    misses = standing_of(ann, ann_id, faulty).misses
    if on_sheet.has(faulty) {
      tab.click("Send back {faulty}")
    } else {
      choose_to_send_back(tab, faulty)
    }

    expect tab.is_visible("Pass {faulty}") == on_sheet.has(faulty)
    tab.click("Send back 1 task")
    expect tab.is_visible("Say what to correct in “{faulty}”.")
    tab.type("What to correct in {faulty}", "Do it again.")
    tab.click("Send back 1 task")
    expect ann.send(Server.results.corrections(id)).map(it => it.details.title[..]) == [faulty]
    expect standing_of(ann, ann_id, faulty).misses == misses + 1
  })
}

test "a room with nothing drawn still waits for an instructor to release it"
    with scenarios, test_tabs {
  play(() => {
    ines = signed_in("admin")
    ines.send(Server.rooms.add("101", 1))
    _ = finished_room(invited("ann").0, "101")
    tab = ines.open_tab("/")
    press_inspect(tab)
    expect tab.is_visible("No tasks were drawn for this room.")
    tab.click("Release the room")
    expect tab.texts(css(".standing")) == ["Ready"]
  })
}
