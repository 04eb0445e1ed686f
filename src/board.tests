import test_tabs { css }
import server/scenarios { anonymous }
import ./hotel { open_hotel, take_room }
import ./main { play }
import ./people { invited }
import ./rooms

test "the board counts the rooms, orders them by floor and number, and filters them"
    with scenarios, test_tabs {
  play(() => {
    ines = open_hotel()
    ines.send(Server.rooms.add("10, 9, Garden", 0))
    _ = take_room(invited("ann").0, "102")
    tab = ines.open_tab("/")
    expect tab.texts(css(".floor h2")) == ["Ground floor", "Floor 1"]
    expect tab.texts(css(".floor h3")) == ["9", "10", "Garden", "101", "102", "103"]
    expect tab.texts(css(".count strong")) == ["5", "1", "0", "0", "0", "0", "0"]
    tab.click(css(".count.is-preparing"))
    expect tab.texts(css(".tile h3")) == ["102"] and tab.texts(css(".student")) == ["ann"]
    tab.click(css(".count.is-preparing"))
    expect tab.count(css(".tile")) == 6
    expect anonymous().send(Server.board.tiles()) fails e and e.kind is :signed_out
  })
}
