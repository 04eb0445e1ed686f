// The instructors' list of tasks. It isn't sortable, since tasks go in the order of their areas.
import calls
import icons { Icon }
import widgets/dialog
import ../../share/task_details { Area }
import ../../src/checklist
import ./holding_back { save_asking_first }
import ./layout { Shell }
import ./task_dialog { TaskDialog }
import ./task_text { TaskText }

view TasksScreen() at "/tasks" in Shell {
  live all = await Server.checklist.list()
  live current = @all.filter(it => not it.is_retired)
  live retired = @all.filter(it => it.is_retired)
  var is_adding = false

  fn add_standard() {
    await save_asking_first(count => await Server.checklist.add_standard(count))
  }

  <title>"Tasks"</title>
  <header>
    <hgroup>
      <h1>"Tasks"</h1>
      <p>"Students do all of these in every room. Safety tasks are always inspected."</p>
    </hgroup>
    <button class="primary" on.click={@is_adding = true}>
      <Icon name={icons.plus}/>"Add a task"
    </button>
  </header>
  if @is_adding {
    <TaskDialog listed={none} on.close={@is_adding = false}/>
  }
  if @all.is_empty() {
    <div class="empty">
      <h2>"No tasks yet"</h2>
      <p>"Write your own, or start with twelve usual ones and edit those."</p>
      <button on.click={await add_standard()}>"Start with the usual tasks"</button>
    </div>
  }
  for area in Area.all {
    in_area = @current.filter(it => it.details.area == area)
    if in_area.is_empty() { continue }
    <section>
      <h2>{area.title}</h2>
      <ul class="list">
        for listed in in_area { <TaskRow listed={listed}/> }
      </ul>
    </section>
  }
  if not @retired.is_empty() {
    <section class="retired">
      <h2>"Retired"</h2>
      <ul class="list muted">
        for listed in @retired { <TaskRow listed={listed}/> }
      </ul>
    </section>
  }
}

view TaskRow(listed: checklist.ListedTask) {
  live title = listed.details.title
  live decision = calls.deciding_on(listed)
  var is_editing = false

  fn retire() {
    detail = "It leaves every checklist, and is only inspected where it's already been drawn."
    if await dialog.confirm("Retire “{@title}”?", detail: detail, accept: "Retire") {
      await Server.checklist.set_retired(0, @decision.seen, true)
    }
  }

  fn restore() {
    await save_asking_first(
      count => await Server.checklist.set_retired(count, @decision.seen, false)
    )
  }

  <li tabindex="-1">
    <TaskText details={listed.details}/>
    if listed.is_retired {
      <button class="ghost small" aria-label="Restore {@title}" on.click={await restore()}>
        "Restore"
      </button>
    } else {
      <button class="ghost small" aria-label="Edit {@title}" on.click={@is_editing = true}>
        "Edit"
      </button>
      <button class="ghost small" aria-label="Retire {@title}" on.click={await retire()}>
        "Retire"
      </button>
    }
    if @is_editing {
      <TaskDialog listed={listed} on.close={@is_editing = false}/>
    }
  </li>
}
