// The instructors' list of rooms.
import extra/data_table
import widgets/dialog
import ../../src/rooms { ListedRoom }
import ./layout { Field, Shell }

view RoomsScreen() at "/rooms" in Shell {
  live all = await Server.rooms.list()
  live columns = [
    data_table.column("number", "Room"),
    data_table.column("floor", "Floor"),
    data_table.column("preparations", "Preparations"),
    data_table.actions_column("Remove", width: 110),
  ]
  live table = data_table.table(@all, room => room.id, @columns, default_sort: "number")

  <title>"Rooms"</title>
  <hgroup>
    <h1>"Rooms"</h1>
    <p>"A new room goes on the board as one to prepare."</p>
  </hgroup>
  <div class="columns">
    <div class="wide stack">
      <data_table.Table table={@table} label="Rooms" empty="No rooms yet">
        view cell(room, field) {
          if field == "actions" {
            if room.preparations == 0 and not room.has_repairs { <RemoveButton room={room}/> }
          } else {
            {@table.cell_text(room, field)}
          }
        }
      </data_table.Table>
      <data_table.Footer table={@table}/>
    </div>
    <div><NewRoomsForm/></div>
  </div>
}

view RemoveButton(room: ListedRoom) {
  <button
    class="ghost small"
    aria-label="Remove {room.number}"
    on.click={
      if await dialog.confirm("Remove {room.number}?", accept: "Remove", is_destructive: true) {
        await Server.rooms.remove(room.id)
      }
    }
  >
    "Remove"
  </button>
}

view NewRoomsForm() {
  <form
    class="card"
    on.submit={
      await Server.rooms.add(form)
      form.reset()
    }
  >
    <h2>"New rooms"</h2>
    <Field label="Room numbers" name="numbers" placeholder="101-108, 110, Garden Suite" required/>
    <Field label="On floor" name="floor" type="number" value="1" required/>
    <button class="primary">"Add rooms"</button>
  </form>
}
