// One preparation of a room, for its student and for instructors.
import calls
import icons { Icon }
import router
import widgets/dialog
import widgets/relative_time { RelativeTime }
import ../../share/room_status { shown_time }
import ../../src/assigning
import ../../src/finishing
import ../../src/inspecting
import ../../src/jobs { Summary }
import ../../src/repairs
import ../../src/results
import ./inspection_form { InspectionForm }
import ./job_checklist { Checklist }
import ./layout { Shell }
import ./repair_dialog { RepairDialog, RoomChoice }
import ./repair_row { RepairRow }
import ./result_views { Corrections, ReportRow }
import ./student_dialog { StudentDialog }
import ./unsaved_marks { UnsavedMarks }

view JobScreen(id: Text) at "/jobs/{id}" in Shell {
  live job = await Server.jobs.summary(id)
  live steps = await Server.jobs.steps(id)
  live sheet = await Server.inspecting.sheet(id)
  live corrections = await Server.results.corrections(id)
  live reports = await Server.results.reports(id)
  live open_repairs = await Server.repairs.for_job(id)
  live sheet_repairs = await Server.repairs.for_sheet(id)

  <title>"Room {@job.number}"</title>
  <div class="job">
    <JobHeader job={@job}/>
    if @job.may_inspect { <UnsavedMarks job={@job}/> }
    if @job.status is :awaiting_repair { <RepairNotice job={@job}/> }
    if not @open_repairs.is_empty() {
      <section id="repairs">
        <h2>"Open repairs"</h2>
        <ul class="list">
          for repair in @open_repairs { <RepairRow repair={repair}/> }
        </ul>
      </section>
    }
    if @job.status is :preparing { <Checklist job={@job} steps={@steps}/> }
    if @job.status is :correcting { <Corrections job={@job} corrections={@corrections}/> }
    if @sheet is some(sheet) and @sheet_repairs is some(repairs) {
      <InspectionForm
        number={@job.number}
        sheet={sheet}
        repairs={repairs}
        steps={@steps}
        key={sheet.round}
      />
    } else if @job.status is :waiting {
      <WaitingNotice job={@job}/>
    }
    if not @reports.is_empty() {
      <section>
        <h2>"Inspections"</h2>
        <ul class="list">
          for i, report in @reports key i {
            <ReportRow heading="Inspection {@reports.size - i}" report={report}/>
          }
        </ul>
      </section>
    }
  </div>
}

view WaitingNotice(job: Summary) {
  live id = job.holder.job_id

  <div class="notice is-waiting">
    <Icon name={icons.hourglass}/>
    <h2>
      if job.inspector is some(name) { "{name} is inspecting" } else { "Waiting for an instructor" }
    </h2>
    if job.may_inspect {
      <p>"Once you begin, {job.student} can't take the room back."</p>
      <button class="primary" on.click={await Server.inspecting.begin(@id)}>
        "Begin the inspection"
      </button>
    } else {
      <p>"The tasks to inspect have been drawn. Finishing again won't change them."</p>
      <div class="row">
        <a class="button primary" href="/">"Back to the board"</a>
        if job.is_own and job.inspector is none {
          <button on.click={await Server.finishing.take_back(@id)}>"I forgot something"</button>
        }
      </div>
    }
  </div>
}

view RepairNotice(job: Summary) {
  <div class="notice is-awaiting_repair">
    <Icon name={icons.wrench}/>
    if job.is_over {
      <h2>"This preparation has ended"</h2>
      <p>"The room was awaiting repair, and has since moved on. Its results still count."</p>
    } else {
      <h2>"Waiting for a repair"</h2>
      <p>
        "There's nothing to correct. An instructor looks at the room once its serious repairs are closed."
      </p>
    }
    <a class="button primary" href="/">"Back to the board"</a>
  </div>
}

view JobHeader(job: Summary) {
  live decision = calls.deciding_on(job.holder)
  var is_handing_over = false
  var is_reporting = false

  fn give_up() {
    detail = "The ticks are cleared, and any student can take it."
    if await dialog.confirm("Put room {job.number} back?", detail: detail, accept: "Put it back") {
      await Server.assigning.give_up(@decision.seen)
      router.push("/")
    }
  }

  <header class="row">
    <hgroup>
      <h1>"Room {job.number}"</h1>
      <p>
        <strong class="standing is-{job.status.name}">{job.status.title}</strong>
        " · {job.student} · "
        if job.taken_back_at is not none { "taken back " }
        <RelativeTime at={shown_time(job.since, job.taken_back_at)} is_past={true}/>
        if job.inspector is some(name) and job.may_inspect { " · inspection begun by {name}" }
      </p>
    </hgroup>
    if job.may_report {
      <button on.click={@is_reporting = true}><Icon name={icons.wrench}/>"Report a repair"</button>
    }
    if job.may_hand_over {
      <button on.click={@is_handing_over = true}>"Hand over"</button>
    }
    if job.may_give_up {
      <button on.click={await give_up()}>"Put back on the board"</button>
    }
  </header>
  if @is_reporting {
    <RepairDialog
      rooms={[RoomChoice { id: job.room_id, number: job.number }]}
      on.close={@is_reporting = false}
    />
  }
  if @is_handing_over {
    <StudentDialog
      question="Who takes over room {job.number}?"
      on.choose={await Server.assigning.hand_over(@decision.seen, value)}
      on.close={@is_handing_over = false}
    />
  }
}
