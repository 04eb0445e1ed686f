// What an instructor found, and what the student has to do about it.
import calls
import widgets/relative_time { RelativeTime }
import ../../share/room_status { shown_time }
import ../../src/finishing
import ../../src/jobs { Summary }
import ../../src/results { Correction, Report }
import ./task_text { TaskText }

pub view Corrections(job: Summary, corrections: List<Correction>) {
  live decision = calls.deciding_on(shown_time(job.since, job.taken_back_at))

  <section id="corrections">
    <h2>"To correct"</h2>
    <ul class="list">
      for correction in corrections {
        <li>
          <div class="lines">
            <TaskText details={correction.details}/>
            <p class="fault">{correction.fault}</p>
          </div>
        </li>
      }
    </ul>
  </section>
  if job.is_own {
    <div class="action-bar">
      <span>"{corrections.size.with_noun("task", "tasks")} to correct"</span>
      <button
        class="primary"
        on.click={await Server.finishing.finish(job.holder.job_id, @decision.seen)}
      >
        "Corrections done"
      </button>
    </div>
  }
}

pub view ReportRow(heading: Str, report: Report) {
  live total = report.passed.size + report.sent_back.size

  <li class="report">
    <div class="lines">
      <div class="row">
        <strong>{heading}</strong>
        if @total > 0 or report.needed_repair.is_empty() {
          <span
            class="badge"
            class.success={report.sent_back.is_empty()}
            class.danger={not report.sent_back.is_empty()}
          >
            "{report.passed.size} of {@total} passed"
          </span>
        }
        if not report.needed_repair.is_empty() {
          <span class="badge">"{report.needed_repair.size} needed repair"</span>
        }
        <small class="muted end">
          "{report.instructor}, " <RelativeTime at={report.at} is_past={true}/>
        </small>
      </div>
      for correction in report.sent_back {
        <p class="fault"><b>"{correction.details.title}: "</b>{correction.fault}</p>
      }
      if not report.needed_repair.is_empty() {
        <p class="broken is-awaiting_repair">
          <b>"Needed repair: "</b>{report.needed_repair.join(", ")}
        </p>
      }
      if not report.passed.is_empty() {
        <small class="muted passed">"Passed: {report.passed.join(", ")}"</small>
      }
    </div>
  </li>
}
