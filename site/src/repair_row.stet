// A repair as every screen shows it.
import widgets/relative_time { RelativeTime }
import ../../src/repairs { ListedRepair }

// `children` are its buttons.
pub view RepairRow(repair: ListedRepair, children: view()) {
  <li class="repair">
    <div class="lines">
      <div class="row">
        <strong>"Room {repair.number}"</strong>
        <span class="badge" class.danger={repair.severity is :serious and repair.closed_at is none}>
          {repair.severity.title}
        </span>
      </div>
      <p class="note">{repair.note}</p>
      if repair.task is some(title) { <small class="muted for-task">"Task: {title}"</small> }
      <small class="muted times">
        "Reported " <RelativeTime at={repair.reported_at} is_past={true}/>
        if repair.reporter is some(name) { " by {name}" }
        if repair.closed_at is some(at) { " · closed " <RelativeTime at={at} is_past={true}/> }
      </small>
    </div>
    children()
  </li>
}
