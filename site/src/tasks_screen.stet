// The instructors' list of tasks.
import icons { Icon }
import ../../share/task_details { Area }
import ../../src/checklist
import ./layout { Shell }
import ./task_forms { NewTaskDialog }
import ./task_text { TaskText }

view TasksScreen() at "/tasks" in Shell {
  live all = await Server.checklist.list()
  live current = @all.filter(it => not it.is_retired)
  var is_adding = false

  <title>"Tasks"</title>
  <header>
    <hgroup>
      <h1>"Tasks"</h1>
      <p>"Students do all of these in every room. Safety tasks are always inspected."</p>
    </hgroup>
    <button class="primary" on.click={@is_adding = true}>
      <Icon name={icons.plus}/>"Add a task"
    </button>
  </header>
  if @is_adding { <NewTaskDialog on.close={@is_adding = false}/> }
  if @all.is_empty() {
    <div class="empty">
      <h2>"No tasks yet"</h2>
    </div>
  }
  for area in Area.all {
    in_area = @current.filter(it => it.details.area == area)
    if in_area.is_empty() { continue }
    <section>
      <h2>{area.title}</h2>
      <ul class="list">
        for listed in in_area { <li><TaskText details={listed.details}/></li> }
      </ul>
    </section>
  }
}
