// Asks an instructor which student is to have a room. It uses a plain select and not the combobox,
// since a class fits in one, and phones handle it well.
import widgets/dialog
import ../../src/assigning

pub view StudentDialog(question: Str, on.choose: Text, on.close) {
  live students = Server.assigning.students()
  var chosen = ""

  <dialog.Dialog aria-label={question} on.close={on.close()}>
    <form
      data-never-store=""
      on.submit={
        await on.choose(@chosen)
        on.close()
      }
    >
      <h2>{question}</h2>
      <label>
        "Student"
        <select value={edit @chosen}>
          <option value="">"Choose a student"</option>
          if @students is some(students) {
            for student in students { <option value={student.id}>{student.name}</option> }
          }
        </select>
      </label>
      <p class="muted">"Students are listed once they've accepted their invitation."</p>
      <footer>
        <button type="button" on.click={on.close()}>"Cancel"</button>
        <button class="primary" disabled={@chosen.is_empty()}>"Give them the room"</button>
      </footer>
    </form>
  </dialog.Dialog>
}
