// The sheet on which an instructor passes each task, or sends it back.
import calls
import icons { Icon }
import json { Json }
import router
import storage
import widgets/toasts
import ../../share/task_details { TaskDetails, Title }
import ../../src/inspecting { Fault, Finding }
import ../../src/sheets { Check, Sheet }
import ./task_text { TaskText }

type Mark = pass | send_back

// This has the task's title so that it can still be shown if the task leaves the sheet.
data Marking { title: Title, mark: Mark, note: Text }

Mark is Json
Marking is Json

fn storage_key(sheet: Sheet) -> Text { "inspection {sheet.job_id} {sheet.round}" }

// The sheet's tasks, and then any that have left it since they were marked to be sent back.
fn checks_to_show(sheet: Sheet, markings: Map<Text, Marking>) -> List<Check> {
  var checks = copy sheet.checks
  for task_id, marking in markings {
    if marking.mark is :send_back and not checks.any(check => check.task_id == task_id) {
      details = TaskDetails { title: marking.title, standard: "", is_safety: false }
      checks.push(Check { task_id, details, reason: :spot_check, sent_back_for: none })
    }
  }

  checks
}

pub view InspectionForm(number: Str, sheet: Sheet) {
  // The browser keeps these until they're saved. They're by task id, so that they survive a change
  // to the sheet.
  live stored = storage.slot(storage_key(sheet), Map<Text, Marking>())
  live markings = @stored.value
  live decision = calls.deciding_on(sheet)
  live checks = checks_to_show(sheet, @markings)
  live marked = @checks.count(check => @markings.has(check.task_id))
  live sent_back = @markings.count((_, marking) => marking.mark is :send_back)

  fn set_marking(check: Check, mark: Mark, note: Text) {
    @stored.change(it => it[check.task_id] = Marking { title: check.details.title, mark, note })
  }

  fn finding_for(check: Check) -> Finding {
    (task_id, marking) = (check.task_id, @markings.get(check.task_id))
    if marking?.mark == Mark.pass { return Finding { task_id, fault: none } }
    fault = Fault.of(marking?.note else "")
      else fail calls.invalid("Say what to correct in “{check.details.title}”.")
    Finding { task_id, fault }
  }

  fn decide() {
    news = if @sent_back == 0 { "Room {number} is ready." } else { "Room {number} was sent back." }
    key = storage_key(sheet)
    await Server.inspecting.decide(@decision.seen, @checks.map(check => finding_for(check)))
    _ = Storage.set(:local, key, none)
    toasts.show(news)
    router.push("/")
  }

  // The notes are stored with the marks, so the page needn't keep its own copy.
  <form data-never-store="" on.submit={await decide()}>
    <h2>
      if sheet.round == 1 { "Tasks to inspect" } else { "Corrections to inspect" }
    </h2>
    if @checks.is_empty() { <p class="empty">"No tasks were drawn for this room."</p> }
    <ul class="list" tabindex="-1">
      for check in @checks {
        note = @markings.get(check.task_id)?.note else ""
        <CheckRow
          check={check}
          mark={@markings.get(check.task_id)?.mark}
          note={note}
          on.mark={set_marking(check, value, note)}
          on.note={set_marking(check, :send_back, value)}
        />
      }
    </ul>
    <div class="action-bar">
      <span>"{@marked} of {@checks.size} inspected"</span>
      <button class="primary" disabled={@marked < @checks.size}>
        if @sent_back == 0 {
          "Release the room"
        } else {
          "Send back {@sent_back.with_noun("task", "tasks")}"
        }
      </button>
    </div>
  </form>
}

view CheckRow(check: Check, mark: Mark?, note: Text, on.mark: Mark, on.note: Text) {
  live title = check.details.title

  <li class="check">
    <TaskText details={check.details}>
      if check.reason is :missed_last_time { <span class="badge warning">"Missed last time"</span> }
      if check.reason is :spot_check { <span class="badge">"Spot check"</span> }
    </TaskText>
    <div class="marks">
      <button
        type="button"
        class="is-ready"
        aria-label="Pass {@title}"
        aria-pressed={mark == Mark.pass}
        on.click={on.mark(:pass)}
      >
        <Icon name={icons.check}/>"Pass"
      </button>
      <button
        type="button"
        class="is-correcting"
        aria-label="Send back {@title}"
        aria-pressed={mark == Mark.send_back}
        on.click={on.mark(:send_back)}
      >
        <Icon name={icons.undo_2}/>"Send back"
      </button>
    </div>
    if check.sent_back_for is some(fault) { <p class="fault whole-line">{fault}</p> }
    if mark == Mark.send_back {
      <div class="whole-line">
        <input
          aria-label="What to correct in {@title}"
          placeholder="What should the student correct?"
          maxlength="300"
          value={note}
          on.input={on.note(value)}
        />
      </div>
    }
  </li>
}
