import tasks
import test_tabs { css }
import server/scenarios { wait }
import ./hotel { open_hotel, tile_of }
import ./main { play }
import ./people { invited }
import ./rooms

test "an instructor assigns a room, and it appears among that student's own"
    with scenarios, test_tabs {
  play(() => {
    (ines, (ann, ann_id), (bo, _)) = (open_hotel(), invited("ann"), invited("bo"))
    _ = hotel.take_room(bo, "101")
    (office, phone) = (ines.open_tab("/"), ann.open_tab("/"))
    office.click("Assign 103")
    office.type("Student", ann_id)
    office.click("Give them the room")
    wait(15s)
    expect phone.texts(css("#own h3")) == ["103"] and not phone.is_visible("bo")
  })
}

test "of three students who reach for one room, exactly one gets it" with scenarios {
  play(() => {
    room_id = tile_of(open_hotel(), "101").state.id
    rivals = ["ann", "bo", "cy"].map(name => invited(name).0)
    simulate(only: [], () => {
      replies = tasks.map_index(3, i => rivals[i].post_call(Server.assigning.take_room(room_id)))
      expect replies.count(reply => reply.status() == 200) == 1
      expect replies.count(reply => reply.contains("Someone already has room 101.")) == 2
    })
  })
}

test "only a current student gets a room, and a room with a history isn't removed" with scenarios {
  play(() => {
    (ines, (ann, ann_id), (rex, rex_id)) =
      (open_hotel(), invited("ann"), invited("rex", :reception))
    (room_id, (_, bo_id)) = (tile_of(ines, "101").state.id, invited("bo"))
    ines.send(Server.people.set_disabled(bo_id, true))
    expect rex.send(Server.assigning.take_room(room_id)) fails e and e.kind is :forbidden
    expect ann.send(Server.assigning.assign(room_id, ann_id)) fails e and e.kind is :forbidden
    for id in [rex_id, bo_id, "nobody"] {
      expect ines.send(Server.assigning.assign(room_id, id)) fails e
        and e.message == "Choose one of the current students."
    }

    _ = hotel.take_room(ann, "101")
    expect ines.send(Server.rooms.remove(room_id)) fails e and e.message.contains("out of service")
  })
}

test "an instructor hands a room over, and it leaves the first student's screen"
    with scenarios, test_tabs {
  play(() => {
    (ines, (ann, _), (_, bo_id)) = (open_hotel(), invited("ann"), invited("bo"))
    id = hotel.take_room(ann, "101")
    (office, phone) = (ines.open_tab("/jobs/{id}"), ann.open_tab("/"))
    expect phone.texts(css("#own h3")) == ["101"]
    office.click("Hand over")
    office.type("Student", bo_id)
    office.click("Give them the room")
    wait(15s)
    expect office.has_text(css("hgroup"), "· bo ·") and phone.count(css("#own h3")) == 0
    phone.visit("/jobs/{id}")
    expect phone.has_text(css("h1"), "someone else has it")
  })
}
