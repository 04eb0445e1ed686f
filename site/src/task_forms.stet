// The dialogs in which an instructor writes a task.
import editing { Draft }
import widgets/dialog
import ../../share/task_details { Area, TaskDetails }
import ../../src/checklist
import ./holding_back { count_to_ask, HoldBackQuestion }
import ./layout { Field }

pub view NewTaskDialog(on.close) {
  var draft = Draft<TaskDetails>.blank()
  var asked: Int? = none  // how many rooms it would hold back, while that's being asked

  <dialog.Dialog aria-label="New task" on.close={on.close()}>
    <form
      edits={edit @draft}
      key={1}
      on.submit={
        agreed = @asked.take()
        _ = await Server.checklist.add(agreed else 0, form) catch error {
          @asked = count_to_ask(error, agreed)
          return
        }

        on.close()
      }
    >
      <h2>"New task"</h2>
      <TaskFields draft={edit @draft} on.cancel={on.close()}/>
      if @asked is some(count) {
        <HoldBackQuestion count={count} on.cancel={@asked = none}/>
      }
    </form>
  </dialog.Dialog>
}

pub view EditTaskDialog(listed: checklist.ListedTask, on.close) {
  var draft = Draft.of(listed.details)
  var asked: Int? = none  // how many rooms it would hold back, while that's being asked

  <dialog.Dialog aria-label="Edit task" on.close={on.close()}>
    <form
      edits={edit @draft}
      key={listed.id}
      on.submit={
        agreed = @asked.take()
        await Server.checklist.update(agreed else 0, listed.id, form) catch error {
          @asked = count_to_ask(error, agreed)
          return
        }

        on.close()
      }
    >
      <h2>"Edit task"</h2>
      <TaskFields draft={edit @draft} on.cancel={on.close()}/>
      if @asked is some(count) {
        <HoldBackQuestion count={count} on.cancel={@asked = none}/>
      }
    </form>
  </dialog.Dialog>
}

view TaskFields(edit draft: Draft<TaskDetails>, on.cancel) {
  <Field label="Task" value={edit @draft.title} required autofocus/>
  <div>
    <label>
      "What it looks like when it's done well" <textarea value={edit @draft.standard}></textarea>
    </label>
  </div>
  <label>
    "Area"
    <select value={edit @draft.area}>
      for area in Area.all { <option value={area.name}>{area.title}</option> }
    </select>
  </label>
  <label><input type="checkbox" checked={edit @draft.is_safety}/> "This task affects safety"</label>
  <footer>
    <button type="button" on.click={on.cancel()}>"Cancel"</button>
    <button class="primary">"Save"</button>
  </footer>
}
