import test_tabs { css }
import server/scenarios
import ./account { signed_in }
import ./main { play }

test "an instructor adds rooms by the range, and removes one" with scenarios, test_tabs {
  play(() => {
    tab = signed_in("admin").open_tab("/rooms")
    for (numbers, floor) in [("201, Attic", "2"), ("101-102", "1"), ("103, ATTIC", "1")] {
      tab.type("Room numbers", numbers)
      tab.type("On floor", floor)
      tab.click("Add rooms")
    }

    expect tab.is_visible("There can't be two rooms called ATTIC.")
    expect tab.texts(css("tbody tr > :first-child")) == ["101", "102", "201", "Attic"]
    tab.click("Remove 102")
    tab.click(css("dialog button", text: "Remove"))
    expect tab.texts(css("tbody tr > :first-child")) == ["101", "201", "Attic"]
  })
}
