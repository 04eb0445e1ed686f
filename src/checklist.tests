import test_tabs { css }
import server/scenarios
import ./account { signed_in }
import ./main { play }

test "an instructor lists tasks by area, and marks those that affect safety"
    with scenarios, test_tabs {
  play(() => {
    tab = signed_in("admin").open_tab("/tasks")
    expect tab.is_visible("No tasks yet")
    for (title, area) in [("Test the alarm", "fittings"), ("Make the bed", "bedroom")] {
      tab.click("Add a task")
      tab.type("Task", title)
      tab.type("Area", area)
      if area == "fittings" { tab.click("This task affects safety") }
      tab.click("Save")
    }

    expect tab.texts(css(".task strong")) == ["Make the bed", "Test the alarm"]
    expect tab.texts(css(".task.safety strong")) == ["Test the alarm"]

    tab.click("Add a task")
    tab.type("Task", "make the BED")
    tab.click("Save")
    expect tab.is_visible("There's already a task with that name.")
  })
}

test "an instructor starts from the usual tasks, and edits, retires and restores one"
    with scenarios, test_tabs {
  play(() => {
    ines = signed_in("admin")
    tab = ines.open_tab("/tasks")
    tab.click("Start with the usual tasks")
    expect tab.count(css(".task")) == 12 and tab.count(css(".task.safety")) == 3
    expect ines.send(Server.checklist.add_standard(0)) fails e and e.message.contains("already")

    tab.click("Edit Empty the bins")
    tab.type("Task", "Empty both bins")
    tab.click("Save")
    tab.click("Retire Empty both bins")
    tab.click(css("dialog button", text: "Retire"))
    expect tab.texts(css(".retired strong")) == ["Empty both bins"]
    tab.click("Restore Empty both bins")
    expect tab.count(css(".retired")) == 0 and tab.count(css(".task")) == 12
  })
}

test "a task's form says what's wrong with each field, whether it adds or edits"
    with scenarios, test_tabs {
  play(() => {
    tab = signed_in("admin").open_tab("/tasks")
    for label in ["Start with the usual tasks", each("Add a task", "Edit Empty the bins")] {
      tab.click(label)
    }

    tab.type("Task", "")
    tab.type(css("textarea"), "a".repeat(301))
    tab.click("Save")
    expect tab.texts(css(".field-error"))
      == ["Name the task, in up to 80 characters.", "Keep the standard to 300 characters."]
  })
}

test "a screen that's out of date can't undo a safety mark, or retire the task" with scenarios {
  play(() => {
    ines = signed_in("admin")
    details = TaskDetails { title: "Lock the window", standard: "", is_safety: false }
    id = ines.send(Server.checklist.add(0, details))
    _ = ines.send(Server.checklist.update(0, id, Edit.of(details, TaskDetails {
      ..details,
      is_safety: true,
    })))

    renaming = Edit.of(details, TaskDetails { ..details, title: "Shut the window" })
    expect ines.send(Server.checklist.update(0, id, renaming)) fails e
      and e.code == "changed_elsewhere"
    seen = Seen.of(ListedTask { id, details, is_retired: false })
    expect ines.send(Server.checklist.set_retired(0, seen, true)) fails e
      and e.code == "changed_elsewhere"
  })
}
