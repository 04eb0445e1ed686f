// The sheet on which an instructor passes each task, sends it back, or says that it needs repair.
import calls
import icons { Icon }
import router
import widgets/menus
import widgets/toasts
import ../../share/repair_details { RepairNote }
import ../../share/sheet_refusals
import ../../share/task_details { TaskDetails, Title }
import ../../src/findings { Fault, Finding }
import ../../src/inspecting
import ../../src/jobs { Step }
import ../../src/repairs { SheetRepairs }
import ../../src/sheets { Check, Sheet }
import ./known_repairs { known_repairs }
import ./repair_row { RepairRow }
import ./sheet_marks { Mark, Marking, sheet_marks, SheetId }
import ./submit_question { form_question, SubmitQuestion }
import ./task_text { TaskText }

fn is_on(sheet: Sheet, task_id: Str) -> Bool { sheet.checks.any(check => check.task_id == task_id) }

// The sheet's tasks, and then any others that are marked to be sent back or repaired.
fn checks_to_show(sheet: Sheet, steps: [Step], markings: Map<Text, Marking>) -> List<Check> {
  var checks = copy sheet.checks
  for task_id, marking in markings {
    if marking.mark is not :pass and not is_on(sheet, task_id) {
      details = steps.first_where(step => step.task_id == task_id)?.details
        else TaskDetails { title: marking.title, standard: "", is_safety: false }
      checks.push(Check { task_id, details, reason: :spot_check, sent_back_for: none })
    }
  }

  checks
}

// Fails with what to tell the instructor if the mark lacks the note that it needs.
fn finding_for(sheet: Sheet, check: Check, marking: Marking?) -> Finding {
  task_id = check.task_id
  if marking?.mark == Mark.pass { return Finding { task_id, fault: none } }
  if marking?.mark == Mark.needs_repair {
    finding = Finding { task_id, fault: none, needs_repair: true }
    if sheet.tasks_under_repair.has(task_id) { return finding }
    repair_note = RepairNote.of(marking?.note else "")
      else fail calls.invalid("Say what needs repair in “{check.details.title}”.")
    return Finding { ..finding, repair_note }
  }

  fault = Fault.of(marking?.note else "")
    else fail calls.invalid("Say what to correct in “{check.details.title}”.")
  Finding { task_id, fault }
}

// `steps` has every task on the checklist.
pub view InspectionForm(number: Str, sheet: Sheet, repairs: SheetRepairs, steps: List<Step>) {
  live marks = sheet_marks(SheetId { job_id: sheet.job_id, round: sheet.round })
  live known = known_repairs(@marks, repairs.changes)
  live question = form_question<Text>()  // says who else began
  live markings = @marks.markings
  live decision = calls.deciding_on(sheet)
  live checks = checks_to_show(sheet, steps, @markings)
  live others = steps.filter(step => not @checks.any(check => check.task_id == step.task_id))
  live has_corrections = sheet.checks.any(check => check.sent_back_for is not none)
  live marked = @checks.count(check => @markings.has(check.task_id))
  live sent_back = @markings.count((_, marking) => marking.mark is :send_back)
  live awaits_repair =
    sheet.has_serious_repair or @markings.any((_, marking) => marking.mark is :needs_repair)

  fn set_marking(task_id: Text, title: Title, mark: Mark, note: Text) {
    @marks.set(task_id, Marking { title, mark, note }, repairs.changes)
  }

  fn decide() {
    was_asked = @question.take_accepted() is not none
    news = if @sent_back > 0 {
      "Room {number} was sent back."
    } else if @awaits_repair {
      "Room {number} is awaiting repair."
    } else {
      "Room {number} is ready."
    }

    findings = @checks.map(check => finding_for(sheet, check, @markings.get(check.task_id)))
    await Server.inspecting.decide(
      @decision.seen, findings, @known.changes, was_asked,
    ) catch error {
      if sheet_refusals.is_begun_by_another(error) { return @question.ask(error.message) }
      changes = @known.news_in(error) else fail error
      @known.store_as_told(changes)
      fail sheet_refusals.repairs_changed(changes)
    }

    @marks.clear()
    toasts.show(news)
    router.push("/")
  }

  if not repairs.repaired.is_empty() {
    <section id="repaired">
      <h2>"Repaired"</h2>
      <p class="alert warning">"Check these before you release the room."</p>
      <ul class="list">
        for repair in repairs.repaired { <RepairRow repair={repair}/> }
      </ul>
    </section>
  }

  // The notes are stored with the marks, so the page needn't keep its own copy.
  <form data-never-store="" on.submit={await decide()}>
    <h2>
      if @has_corrections { "Corrections to inspect" } else { "Tasks to inspect" }
    </h2>
    if @checks.is_empty() {
      <p class="empty">
        if sheet.round == 1 {
          "No tasks were drawn for this room."
        } else {
          "Nothing is left to inspect."
        }
      </p>
    }
    <ul class="list" tabindex="-1">
      for check in @checks {
        mark = @markings.get(check.task_id)?.mark
        note = @markings.get(check.task_id)?.note else ""
        <CheckRow
          check={check}
          is_on_sheet={is_on(sheet, check.task_id)}
          is_under_repair={sheet.tasks_under_repair.has(check.task_id)}
          mark={mark}
          note={note}
          on.mark={set_marking(check.task_id, check.details.title, value, note)}
          on.note={set_marking(check.task_id, check.details.title, mark else :send_back, value)}
          on.remove={@marks.remove(check.task_id)}
        />
      }
    </ul>
    if not @others.is_empty() {
      <div>
        // A checklist fits in a menu, which phones handle well, so this isn't a combobox.
        <menus.Menu>
          view label() { <Icon name={icons.undo_2}/>"Send back another task" }
          for step in @others {
            <menus.MenuItem
              on.click={set_marking(step.task_id, step.details.title, :send_back, "")}
            >
              {step.details.title}
            </menus.MenuItem>
          }
        </menus.Menu>
      </div>
    }
    <div class="action-bar">
      <span>"{@marked} of {@checks.size} inspected"</span>
      <button class="primary" disabled={@marked < @checks.size}>
        if @sent_back > 0 {
          "Send back {@sent_back.with_noun("task", "tasks")}"
        } else if @awaits_repair {
          "Hold for repair"
        } else {
          "Release the room"
        }
      </button>
    </div>
    if @question.shown is some(title) {
      <SubmitQuestion
        title={title}
        detail="They may have found something that isn't saved. If you can, ask them before you go on."
        accept="Save anyway"
        disabled={@marked < @checks.size}
        on.cancel={@question.cancel()}
      />
    }
  </form>
}

view CheckRow(
  check: Check,
  is_on_sheet: Bool,
  is_under_repair: Bool,
  mark: Mark?,
  note: Text,
  on.mark: Mark,
  on.note: Text,
  on.remove,
) {
  live title = check.details.title

  <li class="check">
    <TaskText details={check.details}>
      if check.reason is :missed_last_time { <span class="badge warning">"Missed last time"</span> }
      if is_under_repair {
        <span class="badge danger">"Can't pass until it's repaired"</span>
      } else if check.needed_repair {
        <span class="badge">"Repair closed"</span>
      }
      if not is_on_sheet {
        <span class="badge danger">"Not on the sheet"</span>
      } else if check.reason is :spot_check {
        <span class="badge">"Spot check"</span>
      }
    </TaskText>
    <div class="marks">
      if is_on_sheet {
        <button
          type="button"
          class="is-ready"
          aria-label="Pass {@title}"
          aria-pressed={mark == Mark.pass}
          disabled={is_under_repair}
          on.click={on.mark(:pass)}
        >
          <Icon name={icons.check}/>"Pass"
        </button>
        <button
          type="button"
          class="is-correcting"
          aria-label="Send back {@title}"
          aria-pressed={mark == Mark.send_back}
          on.click={on.mark(:send_back)}
        >
          <Icon name={icons.undo_2}/>"Send back"
        </button>
        <button
          type="button"
          class="is-awaiting_repair"
          aria-label="Needs repair: {@title}"
          aria-pressed={mark == Mark.needs_repair}
          on.click={on.mark(:needs_repair)}
        >
          <Icon name={icons.wrench}/>"Needs repair"
        </button>
      } else {
        <button type="button" aria-label="Remove the mark on {@title}" on.click={on.remove()}>
          <Icon name={icons.x}/>"Remove"
        </button>
      }
    </div>
    if check.sent_back_for is some(fault) { <p class="fault whole-line">{fault}</p> }
    if mark == Mark.send_back {
      <div class="whole-line">
        <input
          aria-label="What to correct in {@title}"
          placeholder="What should the student correct?"
          maxlength="300"
          value={note}
          on.input={on.note(value)}
        />
      </div>
    }
    if mark == Mark.needs_repair and not is_under_repair {
      <div class="whole-line">
        <input
          aria-label="What needs repair in {@title}"
          placeholder="What's broken? Reception will see this."
          maxlength="300"
          value={note}
          on.input={on.note(value)}
        />
      </div>
    }
  </li>
}
