import calls { Seen }
import test_tabs { css }
import server/scenarios { anonymous, wait }
import ./front_desk
import ./hotel {
  finish_room, finished_room, inspect, open_hotel, report_repair, take_room, tile_of,
}
import ./main { play }
import ./people { invited }
import ./rooms

test "the board counts the rooms, orders them by floor and number, and filters them"
    with scenarios, test_tabs {
  play(() => {
    ines = open_hotel()
    ines.send(Server.rooms.add("10, 9, Garden", 0))
    _ = take_room(invited("ann").0, "102")
    tab = ines.open_tab("/")
    expect tab.texts(css(".floor h2")) == ["Ground floor", "Floor 1"]
    expect tab.texts(css(".floor h3")) == ["9", "10", "Garden", "101", "102", "103"]
    expect tab.texts(css(".count strong")) == ["5", "1", "0", "0", "0", "0", "0", "0"]
    tab.click(css(".count.is-preparing"))
    expect tab.texts(css(".tile h3")) == ["102"] and tab.texts(css(".student")) == ["ann"]
    tab.click(css(".count.is-preparing"))
    expect tab.count(css(".tile")) == 6
    expect anonymous().send(Server.board.tiles()) fails e and e.kind is :signed_out
  })
}

test "a tile's time says what happened then" with scenarios, test_tabs {
  play(() => {
    (ines, (ann, _)) = (open_hotel(), invited("ann"))
    ines.send(Server.rooms.add("104-108", 1))
    wait(10m)
    (_, waiting) = (take_room(ann, "102"), take_room(ann, "103"))
    ids = ["104", "105", "106", "108"].map(number => finished_room(ann, number))
    wait(10m)
    finish_room(ann, waiting)
    inspect(ines, ids[0], missed: ["Alarm"])
    for id in ids[1..] { inspect(ines, id) }
    wait(10m)
    ines.send(Server.front_desk.move_room(Seen.of(tile_of(ines, "106").state), :check_in))
    ines.send(Server.front_desk.move_room(Seen.of(tile_of(ines, "107").state), :close))
    _ = report_repair(ines, "108", :serious)
    wait(10m)
    expect ines.open_tab("/").texts(css(".floor .since")) == [
      "Put on the board 40 minutes ago",
      "Work began 30 minutes ago",
      "Joined the queue 20 minutes ago",
      "Sent back 20 minutes ago",
      "Released 20 minutes ago",
      "Checked in 10 minutes ago",
      "Taken out of service 10 minutes ago",
      "Held for repair 10 minutes ago",
    ]
  })
}
