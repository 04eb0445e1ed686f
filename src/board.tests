import test_tabs { css }
import server/scenarios { TestClient, anonymous, kill, start, wait }
import ./finishing
import ./hotel {
  finish_room, finished_room, hand_over, inspect, moving, open_hotel, report_repair, take_room,
  tile_of,
}
import ./jobs
import ./main { play }
import ./people { invited }
import ./rooms

test "the board counts the rooms, orders them by floor and number, and filters them"
    with scenarios, test_tabs {
  play(() => {
    ines = open_hotel()
    ines.send(Server.rooms.add("10, 9, Garden", 0))
    _ = take_room(invited("ann").0, "102")
    tab = ines.open_tab("/")
    expect tab.texts(css(".floor h2")) == ["Ground floor", "Floor 1"]
    expect tab.texts(css(".floor h3")) == ["9", "10", "Garden", "101", "102", "103"]
    expect tab.texts(css(".count strong")) == ["5", "1", "0", "0", "0", "0", "0", "0"]
    tab.click(css(".count.is-preparing"))
    expect tab.texts(css(".tile h3")) == ["102"] and tab.texts(css(".student")) == ["ann"]
    tab.click(css(".count.is-preparing"))
    expect tab.count(css(".tile")) == 6
    expect anonymous().send(Server.board.tiles()) fails e and e.kind is :signed_out
  })
}

test "a tile's time says what happened then" with scenarios, test_tabs {
  play(() => {
    (ines, (ann, _)) = (open_hotel(), invited("ann"))
    ines.send(Server.rooms.add("104-108", 1))
    wait(10m)
    (_, waiting) = (take_room(ann, "102"), take_room(ann, "103"))
    ids = ["104", "105", "106", "108"].map(number => finished_room(ann, number))
    wait(10m)
    finish_room(ann, waiting)
    inspect(ines, ids[0], missed: ["Alarm"])
    for id in ids[1..] { inspect(ines, id) }
    wait(10m)
    ines.send(moving(ines, "106", :check_in))
    ines.send(moving(ines, "107", :close))
    _ = report_repair(ines, "108", :serious)
    wait(10m)
    expect ines.open_tab("/").texts(css(".floor .since")) == [
      "Put on the board 40 minutes ago",
      "Work began 30 minutes ago",
      "Joined the queue 20 minutes ago",
      "Sent back 20 minutes ago",
      "Released 20 minutes ago",
      "Checked in 10 minutes ago",
      "Taken out of service 10 minutes ago",
      "Held for repair 10 minutes ago",
    ]
  })
}

// Each tile's status and time.
fn tiles_shown(viewer: TestClient) -> List<Text> {
  viewer.open_tab("/").texts(css(".floor :is(.standing, .since)"))
}

test "a room that's taken back says so, to its student and to instructors"
    with scenarios, test_tabs {
  play(() => {
    (ines, (ann, _), (bo, _)) =
      (open_hotel("101-102", :two_safety_tasks), invited("ann"), invited("bo"))
    (rex, _) = invited("rex", :reception)
    ids = [finished_room(ann, "101"), take_room(ann, "102")]
    inspect(ines, ids[0], missed: ["Alarm"])
    wait(40m)
    for id in ids {
      finish_room(ann, id)
      ann.send(Server.finishing.take_back(id))
    }

    wait(2m)
    if each(false, true) {
      kill()
      start([])
    }

    for viewer in [copy ann, copy ines] {
      expect tiles_shown(viewer)
        == ["Sent back", "Taken back 2 minutes ago", "Being prepared", "Taken back 2 minutes ago"]
      expect viewer.open_tab("/jobs/{ids[0]}").texts(css("hgroup p"))
        == ["Sent back · ann · taken back 2 minutes ago"]
      (tile, job) = (tile_of(viewer, "101"), viewer.send(Server.jobs.summary(ids[0])))
      expect (job.since, job.taken_back_at) == (tile.state.since, tile.work?.taken_back_at)
    }

    for viewer in [bo, rex] {
      expect tiles_shown(viewer) == [
        "Being prepared",
        "Work began 42 minutes ago",
        "Being prepared",
        "Work began 42 minutes ago",
      ]
    }

    wait(3m)
    finish_room(ann, ids[0])
    inspect(ines, ids[0], missed: ["Alarm"])
    wait(2m)
    expect tiles_shown(ines)[..2] == ["Sent back", "Sent back 2 minutes ago"]
  })
}

test "a student who takes over isn't told that the room had been taken back"
    with scenarios, test_tabs {
  play(() => {
    (ines, (ann, _), (bo, bo_id)) =
      (open_hotel("101-102", :two_safety_tasks), invited("ann"), invited("bo"))
    ids = [finished_room(ann, "101"), take_room(ann, "102")]
    inspect(ines, ids[0], missed: ["Alarm"])
    wait(40m)
    for id in ids {
      finish_room(ann, id)
      ann.send(Server.finishing.take_back(id))
      hand_over(ines, id, bo_id)
    }

    wait(2m)
    expect tiles_shown(bo)
      == ["Sent back", "Sent back 42 minutes ago", "Being prepared", "Work began 42 minutes ago"]
    expect tiles_shown(ines)[1] == "Taken back 2 minutes ago"
    phone = bo.open_tab("/jobs/{ids[0]}")
    expect phone.texts(css("hgroup p")) == ["Sent back · bo · 42 minutes ago"]
    phone.click("Corrections done")
    expect tiles_shown(bo)[..2] == ["To inspect", "Joined the queue now"]
  })
}
