// The faults that an instructor had marked in a room when its inspection was saved without them.
import notices
import widgets/relative_time { RelativeTime }
import ../../src/jobs { Summary }
import ../../src/results { SavedSheet }
import ./sheet_marks { Marking, sheet_marks, SheetId, stored_sheets }

// This looks at all of the browser's marks, since some may be from an earlier preparation.
pub view UnsavedMarks(job: Summary) {
  var sheets = List<SheetId>()

  task find_marks {
    restart on job.since, job.taken_back_at

    @sheets = stored_sheets()
  }

  for sheet in @sheets key (sheet.job_id, sheet.round) {
    <StoredMarks room_id={job.room_id} sheet={sheet}/>
  }
}

view StoredMarks(room_id: Text, sheet: SheetId) {
  live marks = sheet_marks(sheet)
  live faults = @marks.markings.filter((_, marking) => marking.mark is not :pass)

  if not @faults.is_empty() {
    <LostFaults room_id={room_id} sheet={sheet} faults={@faults} on.dismiss={@marks.clear()}/>
  }
}

// A save of their own leaves its marks in the browser if the page is closed before the reply comes.
fn is_in(saved: SavedSheet, task_id: Str, marking: Marking) -> Bool {
  finding = saved.own_findings.first_where(it => it.task_id == task_id) else return false
  if marking.mark is :needs_repair { finding.needs_repair } else { finding.fault == marking.note }
}

view LostFaults(room_id: Text, sheet: SheetId, faults: Map<Text, Marking>, on.dismiss) {
  live reply = Server.results.saved_sheet(sheet.job_id, sheet.round)

  if @reply is some(some(saved)) and saved.room_id == room_id {
    lost = faults.filter((task_id, marking) => not is_in(saved, task_id, marking)).values()
    if lost.is_empty() { return }
    <LostNotice saved={saved} lost={lost} on.dismiss={on.dismiss()}/>
  }
}

view LostNotice(saved: SavedSheet, lost: List<Marking>, on.dismiss) {
  // If the sheet was open, the page has quoted its notes too, as perhaps not saved.
  task replace_quote {
    restart on notices.all

    shown = lost.map(marking => copy marking.note).join(" ")
    for notice in notices.all {
      if notice.kind is :text_removed
          and notice.quote.words().list().all(word => shown.contains(word)) {
        notice.choose(:dismiss)
      }
    }
  }

  <section class="unsaved alert danger" role="alert">
    <h2>"Your marks weren't saved"</h2>
    <p>
      if saved.is_own {
        "You saved other marks first, "
      } else {
        "{saved.instructor} saved this inspection first, "
      }
      <RelativeTime at={saved.at} is_past={true}/> "."
    </p>
    for i, marking in lost key i {
      label = if marking.mark is :send_back { "Send back" } else { "Needs repair" }
      <p class="fault">
        <b>"{marking.title} ({label})"</b>
        if not marking.note.is_blank() { ": {marking.note}" }
      </p>
    }
    <button on.click={on.dismiss()}>"Dismiss"</button>
  </section>
}
