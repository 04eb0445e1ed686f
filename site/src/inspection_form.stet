// The sheet on which an instructor passes each task, or sends it back.
import calls
import icons { Icon }
import router
import widgets/toasts
import ../../src/inspecting { Fault, Finding }
import ../../src/sheets { Check, Sheet }
import ./task_text { TaskText }

type Mark = pass | send_back

pub view InspectionForm(number: Str, sheet: Sheet) {
  // These two are by task id, so they survive a task being added to the sheet.
  var marks = Map<Text, Mark>()
  var notes = Map<Text, Text>()
  live decision = calls.deciding_on(sheet)
  live marked = sheet.checks.count(check => @marks.has(check.task_id))
  live sent_back = sheet.checks.count(check => @marks.get(check.task_id) == Mark.send_back)

  fn finding_for(check: Check) -> Finding {
    task_id = check.task_id
    if @marks.get(task_id) == Mark.pass { return Finding { task_id, fault: none } }
    fault = Fault.of(@notes.get(task_id) else "")
      else fail calls.invalid("Say what to correct in “{check.details.title}”.")
    Finding { task_id, fault }
  }

  fn decide() {
    news = if @sent_back == 0 { "Room {number} is ready." } else { "Room {number} was sent back." }
    await Server.inspecting.decide(@decision.seen, sheet.checks.map(check => finding_for(check)))
    toasts.show(news)
    router.push("/")
  }

  <form on.submit={await decide()}>
    <h2>
      if sheet.round == 1 { "Tasks to inspect" } else { "Corrections to inspect" }
    </h2>
    if sheet.checks.is_empty() { <p class="empty">"No tasks were drawn for this room."</p> }
    <ul class="list">
      for check in sheet.checks {
        <CheckRow
          check={check}
          mark={@marks.get(check.task_id)}
          note={@notes.get(check.task_id) else ""}
          on.mark={@marks[check.task_id] = value}
          on.note={@notes[check.task_id] = value}
        />
      }
    </ul>
    <div class="action-bar">
      <span>"{@marked} of {sheet.checks.size} inspected"</span>
      <button class="primary" disabled={@marked < sheet.checks.size}>
        if @sent_back == 0 {
          "Release the room"
        } else {
          "Send back {@sent_back.with_noun("task", "tasks")}"
        }
      </button>
    </div>
  </form>
}

view CheckRow(check: Check, mark: Mark?, note: Text, on.mark: Mark, on.note: Text) {
  live title = check.details.title

  <li class="check">
    <TaskText details={check.details}>
      if check.reason is :missed_last_time { <span class="badge warning">"Missed last time"</span> }
      if check.reason is :spot_check { <span class="badge">"Spot check"</span> }
    </TaskText>
    <div class="marks">
      <button
        type="button"
        class="is-ready"
        aria-label="Pass {@title}"
        aria-pressed={mark == Mark.pass}
        on.click={on.mark(:pass)}
      >
        <Icon name={icons.check}/>"Pass"
      </button>
      <button
        type="button"
        class="is-correcting"
        aria-label="Send back {@title}"
        aria-pressed={mark == Mark.send_back}
        on.click={on.mark(:send_back)}
      >
        <Icon name={icons.undo_2}/>"Send back"
      </button>
    </div>
    if check.sent_back_for is some(fault) { <p class="fault whole-line">{fault}</p> }
    if mark == Mark.send_back {
      <div class="whole-line">
        <input
          aria-label="What to correct in {@title}"
          placeholder="What should the student correct?"
          maxlength="300"
          value={note}
          on.input={on.note(value)}
        />
      </div>
    }
  </li>
}
