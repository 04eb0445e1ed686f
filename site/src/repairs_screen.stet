// The repairs that are open, and those that were closed last, for reception and instructors.
// They're in lists and not a data table, since they have a fixed order and are mostly a long note.
import icons { Icon }
import widgets/dialog
import ../../src/board
import ../../src/repairs { ListedRepair }
import ./layout { Shell }
import ./repair_dialog { RepairDialog, RoomChoice }
import ./repair_row { RepairRow }

view RepairsScreen() at "/repairs" in Shell {
  live lists = await Server.repairs.list()
  live tiles = await Server.board.tiles()
  var is_reporting = false

  <title>"Repairs"</title>
  <header>
    <hgroup>
      <h1>"Repairs"</h1>
      <p>
        "A serious repair keeps new guests out until it's closed and an instructor releases the room."
      </p>
    </hgroup>
    <button class="primary" disabled={@tiles.is_empty()} on.click={@is_reporting = true}>
      <Icon name={icons.wrench}/>"Report a repair"
    </button>
  </header>
  <section id="open">
    <h2>"Open"</h2>
    if @lists.open.is_empty() { <p class="empty">"Nothing needs repair."</p> }
    <ul class="list" tabindex="-1">
      for repair in @lists.open {
        <RepairRow repair={repair}><CloseButton repair={repair}/></RepairRow>
      }
    </ul>
  </section>
  <section id="closed">
    <h2>"Recently closed"</h2>
    if @lists.closed.is_empty() { <p class="empty">"No repairs have been closed yet."</p> }
    <ul class="list">
      for repair in @lists.closed { <RepairRow repair={repair}/> }
    </ul>
  </section>
  if @is_reporting {
    <RepairDialog
      rooms={@tiles.map(tile => RoomChoice { id: tile.state.id, number: tile.number })}
      on.close={@is_reporting = false}
    />
  }
}

view CloseButton(repair: ListedRepair) {
  <button
    aria-label="Close the repair in {repair.number}: {repair.note}"
    on.click={
      question = "Has this been repaired in room {repair.number}?"
      detail = "“{repair.note}” A closed repair can't be reopened."
      if await dialog.confirm(question, detail: detail, accept: "Close the repair") {
        await Server.repairs.close(repair.id)
      }
    }
  >
    "Close"
  </button>
}
