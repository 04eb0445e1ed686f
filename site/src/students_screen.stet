// The instructors' overview of the class.
import extra/data_table
import ../../src/progress
import ./layout { Shell }

view StudentsScreen() at "/students" in Shell {
  live everyone = await Server.progress.of_everyone()
  live columns = [
    data_table.column("name", "Student"),
    data_table.column("rooms", "Rooms inspected"),
    data_table.column("right_first_time", "Right first time"),
    data_table.column("open_misses", "Tasks missed last time"),
    data_table.column("share", "Likely to be checked"),
  ]
  live table = data_table.table(@everyone, student => student.id, @columns)

  <title>"Students"</title>
  <header>
    <hgroup>
      <h1>"Students"</h1>
      <p>"The more trust a student has earned, the less of each room you check."</p>
    </hgroup>
    <data_table.Search table={@table}/>
  </header>
  <data_table.Table
    table={@table}
    label="Students"
    empty="No students have joined yet. Invite them from People."
  >
    view cell(student, field) {
      match field {
        "name" => <a class="row-link" href="/students/{student.id}">{student.name}</a>
        "share" => <span class="share">
          <progress value={student.share} max="100" aria-hidden="true"></progress>"{student.share}%"
        </span>
        else => "{@table.cell_text(student, field)}"
      }
    }
  </data_table.Table>
  <data_table.Footer table={@table}/>
}
