import tasks
import test_tabs { css }
import server/scenarios { wait }
import ./hotel { add_task, finished_room, inspect, moving, open_hotel, take_room, tile_of }
import ./main { play }
import ./people { invited }

test "reception watches a room become ready, for one guest after another"
    with scenarios, test_tabs {
  play(() => {
    (ines, (ann, _)) = (open_hotel(), invited("ann"))
    desk = invited("rex", :reception).0.open_tab("/")
    inspect(ines, finished_room(ann, "102"), missed: ["Alarm"])
    for _ in 0..2 {
      inspect(ines, finished_room(ann, "101"))
      wait(15s)
      expect desk.texts(css(".floor .standing")) == ["Ready", "Being prepared", "To prepare"]
      expect desk.texts(css(".count strong")) == ["1", "1", "0", "1", "0", "0"]
      expect desk.count(css(".student")) == 0
      expect desk.texts(css("#ready h3")) == ["101"]
      desk.click(css("#ready button", text: "Check in"))
      expect desk.texts(css(".tile.is-occupied h3")) == ["101"]
      desk.click("Check out 101")
      desk.click(css("dialog button", text: "Check out"))
    }

    desk.click("More for 103")
    desk.click("Take out of service")
    expect take_room(ann, "103") fails e and e.message == "Room 103 doesn't need preparing."
    desk.click("Reopen 103")
    expect desk.texts(css(".tile.is-to_prepare h3")) == ["101", "103"]
  })
}

test "rooms are inspected in the order they were finished, unless a guest is waiting"
    with scenarios, test_tabs {
  play(() => {
    (ines, (ann, _)) = (open_hotel(), invited("ann"))
    for number in ["103", "101", "102"] {
      _ = finished_room(ann, number)
      wait(1m)
    }

    (office, desk) = (ines.open_tab("/"), invited("rex", :reception).0.open_tab("/"))
    expect office.texts(css("#queue h3")) == ["103", "101", "102"]
    desk.click("More for 102")
    desk.click("A guest is waiting")
    wait(15s)
    expect office.texts(css("#queue h3")) == ["102", "103", "101"]
  })
}

test "a guest still waits for a room that's prepared again, and not for one that's closed"
    with scenarios, test_tabs {
  play(() => {
    (ines, (ann, _), (rex, _)) =
      (open_hotel("101-102", :two_safety_tasks), invited("ann"), invited("rex", :reception))
    for number in ["101", "102"] {
      inspect(ines, finished_room(ann, number))
      rex.send(Server.front_desk.set_guest_waiting(tile_of(rex, number).state.id, true))
    }

    rex.send(moving(rex, "101", :prepare_again))
    rex.send(moving(rex, "102", :close))
    expect rex.send(Server.front_desk.set_guest_waiting(tile_of(rex, "102").state.id, true)) fails e
      and e.message == "Room 102 is marked “Out of service”, so choose another."
    desk = rex.open_tab("/")
    desk.click("Reopen 102")
    expect desk.texts(css(".floor .tile")).map(it => it.contains("Guest waiting")) == [true, false]
    for label in ["More for 101", "No guest is waiting"] { desk.click(label) }
    expect desk.count(css(".guest")) == 0
  })
}

test "no guest gets a room that isn't ready, and students don't work the desk" with scenarios {
  play(() => {
    (ines, (ann, _), (rex, _)) = (open_hotel(), invited("ann"), invited("rex", :reception))
    id = finished_room(ann, "101")
    too_early = moving(rex, "101", :check_in)
    expect rex.send(too_early) fails e and e.message.contains("“Being prepared”")

    inspect(ines, id)
    expect ann.send(moving(ann, "101", :check_in)) fails e and e.kind is :forbidden
    expect ann.send(Server.front_desk.set_guest_waiting(tile_of(ann, "101").state.id, true)) fails e
      and e.kind is :forbidden
  })
}

test "no guest gets a room that was ready before a safety task was added" with scenarios {
  play(() => {
    (ines, (rex, _)) = (open_hotel(), invited("rex", :reception))
    inspect(ines, finished_room(invited("ann").0, "102"))
    from_earlier_page = moving(rex, "102", :check_in)
    _ = add_task(ines, "Window lock", is_safety: true, held: 1)
    for call in [from_earlier_page, moving(rex, "102", :check_in)] {
      expect rex.send(call) fails e and e.message.contains("“Being prepared”")
    }
  })
}

test "of two guests who are checked in to a room at once, one gets it" with scenarios {
  play(() => {
    clerks = [open_hotel(), invited("rex", :reception).0]
    inspect(clerks[0], finished_room(invited("ann").0, "101"))
    arriving = moving(clerks[1], "101", :check_in)
    simulate(only: [], () => {
      replies = tasks.map_index(2, i => clerks[i].post_call(arriving))
      expect replies.count(reply => reply.status() == 200) == 1
      expect replies.count(reply => reply.contains("Occupied")) == 1
    })
  })
}
