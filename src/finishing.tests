import test_tabs { css }
import server/scenarios
import ./assigning
import ./hotel { finish_room, open_hotel, take_room }
import ./jobs
import ./main { play }
import ./people { invited }

test "a student is asked about unticked tasks, finishes, and takes the room back"
    with scenarios, test_tabs {
  play(() => {
    (ines, (ann, _)) = (open_hotel(), invited("ann"))
    tab = ann.open_tab("/jobs/{take_room(ann, "101")}")
    tab.click("Bed")
    tab.click("Room finished")
    expect tab.is_visible("Finish with 2 tasks unticked?")
    tab.click("Finish anyway")
    expect ines.open_tab("/").texts(css("#queue h3")) == ["101"]

    tab.click("I forgot something")
    expect tab.is_visible("1 of 3 done") and not tab.is_visible("Put back on the board")
  })
}

test "a finished room can't be given up to get a new draw" with scenarios {
  play(() => {
    (ines, (ann, _)) = (open_hotel(), invited("ann"))
    id = take_room(ann, "101")
    expect finish_room(ines, id) fails e and e.kind is :forbidden
    finish_room(ann, id)
    ann.send(Server.finishing.take_back(id))
    giving_up = Server.assigning.give_up(Seen.of(ann.send(Server.jobs.summary(id)).holder))
    expect ann.send(giving_up) fails e and e.message.contains("has been declared finished")
  })
}

test "a screen that's out of date can't declare unread corrections done" with scenarios {
  play(() => {
    (ines, (ann, _)) = (open_hotel(), invited("ann"))
    id = take_room(ann, "101")
    finishing = Server.finishing.finish(id, Seen.of(ann.send(Server.jobs.summary(id)).since))
    ann.send(finishing)
    hotel.inspect(ines, id, missed: ["Alarm"])
    expect ann.send(finishing) fails e and e.code == "changed_elsewhere"
  })
}

test "a room that's taken back is finished again from its page, but not from an earlier one"
    with scenarios, test_tabs {
  play(() => {
    (ines, (ann, _), is_correcting) = (open_hotel(), invited("ann"), each(false, true))
    id = take_room(ann, "101")
    if is_correcting {
      finish_room(ann, id)
      hotel.inspect(ines, id, missed: ["Alarm"])
    }

    earlier = Server.finishing.finish(id, Seen.of(ann.send(Server.jobs.summary(id)).since))
    ann.send(earlier)
    tab = ann.open_tab("/jobs/{id}")
    tab.click("I forgot something")
    expect ann.send(earlier) fails e and e.code == "changed_elsewhere"
    tab.click(if is_correcting { "Corrections done" } else { "Room finished" })
    if not is_correcting { tab.click("Finish anyway") }
    expect tab.is_visible("Waiting for an instructor")
  })
}
