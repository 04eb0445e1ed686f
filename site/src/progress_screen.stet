// One student's record, for them and for instructors.
import extra/data_table
import ../../share/trust { Level, level_for }
import ../../src/progress { Standing }
import ./layout { Shell }
import ./result_views { ReportRow }

view ProgressScreen(id: Text) at "/students/{id}" in Shell {
  live found = await Server.progress.of_student(id)
  live totals = @found.totals

  <title>"{@totals.name}’s progress"</title>
  <hgroup>
    <h1>"{@totals.name}’s progress"</h1>
    <p>"What inspections have found, and how likely each task is to be checked next time."</p>
  </hgroup>
  <dl class="stats">
    <div><dt>"Rooms inspected"</dt><dd>"{@totals.rooms}"</dd></div>
    <div><dt>"Right first time"</dt><dd>"{@totals.right_first_time}"</dd></div>
    <div><dt>"Tasks missed last time"</dt><dd>"{@totals.open_misses}"</dd></div>
    <div><dt>"Likely to be checked"</dt><dd>"{@totals.share}%"</dd></div>
  </dl>
  <section>
    <h2>"Trust, task by task"</h2>
    <StandingsTable standings={@found.standings}/>
    <HowTrustWorks/>
  </section>
  <section>
    <h2>"Recent rooms, as first inspected"</h2>
    if @found.recent.is_empty() { <p class="empty">"No rooms have been inspected yet."</p> }
    <ul class="list">
      for i, room in @found.recent key i {
        <ReportRow heading="Room {room.number}" report={room.report}/>
      }
    </ul>
  </section>
}

view StandingsTable(standings: List<Standing>) {
  live columns = [
    data_table.column("title", "Task", cell_class: "wrap"),
    data_table.column("level", "Standing", cell_class: "card-top", has_data: false),
    data_table.column("run", "Passes in a row"),
    data_table.column("passes", "Passed", cell_class: "wide-only"),
    data_table.column("misses", "Missed", cell_class: "wide-only"),
    data_table.column("chance", "Chance of a check"),
  ]
  live table = data_table.table(standings, standing => standing.task_id, @columns)

  <data_table.Table table={@table} label="Trust" empty="There are no tasks yet.">
    view cell(standing, field) {
      match field {
        "level" => <StandingBadge standing={standing}/>
        "run" => <RunOfPasses run={standing.run}/>
        "chance" => "{standing.chance}%"
        else => "{@table.cell_text(standing, field)}"
      }
    }
  </data_table.Table>
  if @table.page_count > 1 { <data_table.Footer table={@table}/> }
}

view StandingBadge(standing: Standing) {
  live level = level_for(standing.run)

  if standing.was_missed_last_time {
    <span class="badge warning">"Missed last time"</span>
  } else if standing.is_safety {
    <span class="badge primary">"Safety"</span>
  } else {
    <span class="badge" class.success={@level is not :learning}>{@level.title}</span>
  }
}

// A dot for each pass on the way to the highest level.
view RunOfPasses(run: Int) {
  <span class="run">
    for position in 0..Level.mastered.least_run {
      <span class="dot" class.earned={position < run}></span>
    }
    <span class="figure">"{run}"</span>
  </span>
}

view HowTrustWorks() {
  <details>
    <summary>"How trust is earned"</summary>
    <p>
      "Each task is drawn by chance when a room is first declared finished, so nobody can know beforehand. Safety tasks are always inspected. A miss ends the run, and that task is inspected until it passes in a later room. If several students finished a room before its first inspection, a miss counts for each of them, and a pass for none."
    </p>
    <ul>
      for level in Level.all {
        <li>
          <b>"{level.title}: "</b>"a {level.chance}% chance, from {level.least_run} passes in a row"
        </li>
      }
    </ul>
  </details>
}
