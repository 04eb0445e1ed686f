// The dialog in which someone reports a repair.
import widgets/dialog
import widgets/toasts
import ../../share/repair_details { Severity }
import ../../src/repairs

pub data RoomChoice { key id: Text, number: Text }

// This asks which room it is, unless there's just one. It uses a plain select and not the combobox,
// since the rooms fit in one, and phones handle it well.
pub view RepairDialog(rooms: List<RoomChoice>, on.close) {
  var chosen_id: Text = if rooms is [room] { room.id } else { "" }

  <dialog.Dialog aria-label="Report a repair" on.close={on.close()}>
    <form
      data-never-store=""
      on.submit={
        _ = await Server.repairs.report(@chosen_id, form)
        toasts.show("The repair was reported.")
        await on.close()
      }
    >
      if rooms is [room] {
        <h2>"Report a repair in room {room.number}"</h2>
      } else {
        <h2>"Report a repair"</h2>
        <label>
          "Room"
          <select value={edit @chosen_id} required>
            <option value="">"Choose a room"</option>
            for room in rooms { <option value={room.id}>{room.number}</option> }
          </select>
        </label>
      }
      <div><label>"What needs repair?" <textarea name="note"></textarea></label></div>
      <fieldset>
        <legend>"How bad is it?"</legend>
        for severity in Severity.all {
          <label class="severity">
            <input
              type="radio"
              name="severity"
              value={severity.name}
              aria-label={severity.title}
              required
            />
            <span><b>"{severity.title}. "</b>{severity.effect}</span>
          </label>
        }
      </fieldset>
      <footer>
        <button type="button" on.click={on.close()}>"Cancel"</button>
        <button class="primary">"Report it"</button>
      </footer>
    </form>
  </dialog.Dialog>
}
