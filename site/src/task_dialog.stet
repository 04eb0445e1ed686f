// The dialog in which an instructor writes a task.
import editing { Draft }
import widgets/dialog
import ../../share/task_details { Area }
import ../../src/checklist
import ./holding_back { count_to_ask, HoldBackQuestion }
import ./layout { Field }
import ./submit_question { form_question }

// It adds a task if `listed` is none.
pub view TaskDialog(listed: checklist.ListedTask?, on.close) {
  var draft = Draft.of(listed?.details)
  live question = form_question<Int>()  // how many rooms it would hold back
  live heading = if listed is none { "New task" } else { "Edit task" }

  <dialog.Dialog aria-label={@heading} on.close={on.close()}>
    // Without `novalidate`, a blank name gets "This is required." in place of its own message.
    <form
      novalidate
      edits={edit @draft}
      key={listed?.id}
      on.submit={
        agreed = @question.take_accepted()
        {
          if listed is some(it) {
            await Server.checklist.update(agreed else 0, it.id, form)
          } else {
            _ = await Server.checklist.add(agreed else 0, form)
          }
        } catch error {
          return @question.ask(count_to_ask(error, agreed))
        }

        on.close()
      }
    >
      <h2>{@heading}</h2>
      <Field label="Task" value={edit @draft.title} required autofocus/>
      <div>
        <label>
          "What it looks like when it's done well"
          <textarea value={edit @draft.standard}></textarea>
        </label>
      </div>
      <label>
        "Area"
        <select value={edit @draft.area}>
          for area in Area.all { <option value={area.name}>{area.title}</option> }
        </select>
      </label>
      <label>
        <input type="checkbox" checked={edit @draft.is_safety}/> "This task affects safety"
      </label>
      <footer>
        <button type="button" on.click={on.close()}>"Cancel"</button>
        <button class="primary">"Save"</button>
      </footer>
      if @question.shown is some(count) {
        <HoldBackQuestion count={count} on.cancel={@question.cancel()}/>
      }
    </form>
  </dialog.Dialog>
}
