// The checklist that a student ticks as they go. Instructors can watch it.
import calls
import widgets/dialog
import ../../share/room_status { shown_time }
import ../../share/task_details { Area }
import ../../src/finishing
import ../../src/jobs { Step, Summary }
import ./task_text { TaskText }

pub view Checklist(job: Summary, steps: List<Step>) {
  // A tick shows at once, and goes back if it can't be saved.
  live shown = steps.map(step => Step {
    ..step,
    is_ticked: Server.jobs.set_ticked.pending_for(step.task_id)?.is_ticked else step.is_ticked,
  })

  live done = @shown.count(step => step.is_ticked)
  live decision = calls.deciding_on(shown_time(job.since, job.taken_back_at))

  fn finish() {
    left = steps.size - @done
    question = "Finish with {left.with_noun("task", "tasks")} unticked?"
    if left == 0 or await dialog.confirm(question, accept: "Finish anyway") {
      await Server.finishing.finish(job.holder.job_id, @decision.seen)
    }
  }

  for area in Area.all {
    in_area = @shown.filter(step => step.details.area == area)
    if in_area.is_empty() { continue }
    <section>
      <h2>{area.title}</h2>
      <ul class="list">
        for step in in_area { <StepRow job={job} step={step}/> }
      </ul>
    </section>
  }
  <div class="action-bar">
    <label class="done">
      "{@done} of {steps.size} done"
      <progress value={@done} max={max(steps.size, 1)}></progress>
    </label>
    if job.is_own {
      <button class="primary" on.click={await finish()}>"Room finished"</button>
    }
  </div>
}

view StepRow(job: Summary, step: Step) {
  <li>
    <label class="step">
      <input
        type="checkbox"
        aria-label={step.details.title}
        checked={step.is_ticked}
        disabled={not job.is_own}
        on.change={Server.jobs.set_ticked(step.task_id, job.holder.job_id, checked)}
      />
      <TaskText details={step.details}>
        if step.was_missed_last_time { <span class="badge warning">"Missed last time"</span> }
      </TaskText>
    </label>
  </li>
}
