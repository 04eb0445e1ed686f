import test_tabs { css }
import server/scenarios
import ./account { signed_in }
import ./main { play }

test "an instructor lists tasks by area, and marks those that affect safety"
    with scenarios, test_tabs {
  play(() => {
    tab = signed_in("admin").open_tab("/tasks")
    expect tab.is_visible("No tasks yet")
    for (title, area) in [("Test the alarm", "fittings"), ("Make the bed", "bedroom")] {
      tab.click("Add a task")
      tab.type("Task", title)
      tab.type("Area", area)
      if area == "fittings" { tab.click("This task affects safety") }
      tab.click("Save")
    }

    expect tab.texts(css(".task strong")) == ["Make the bed", "Test the alarm"]
    expect tab.texts(css(".task.safety strong")) == ["Test the alarm"]

    tab.click("Add a task")
    tab.type("Task", "make the BED")
    tab.click("Save")
    expect tab.is_visible("There's already a task with that name.")
  })
}
