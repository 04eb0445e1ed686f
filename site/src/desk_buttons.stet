// Reception's buttons on a room. The usual move has a button, and the others are in a menu.
import calls
import icons { Icon }
import widgets/dialog
import widgets/menus
import ../../share/room_status { is_possible, Move }
import ../../src/board { Tile }
import ../../src/front_desk
import ./repair_dialog { RepairDialog, RoomChoice }
import ./undo_dialog { UndoDialog }

pub view DeskButtons(tile: Tile) {
  live status = tile.state.status
  var is_reporting = false
  var undoing: Text? = none  // the check-in that's being asked about, even if the tile moves on

  fn make(move: Move) {
    // allow(unchecked-edit): A board is meant to change as it's watched.
    seen = calls.Seen.of(tile.state)

    // These can't be undone without a whole preparation and inspection.
    needs_asking =
      move is :check_out or (@status is :ready | :awaiting_repair and move is not :check_in)
    question = "Room {tile.number} will need preparing again"
    if not needs_asking or await dialog.confirm(question, accept: move.title) {
      await Server.front_desk.move_room(seen, move)
    }
  }

  action pick(move: Move) {
    skip if running

    await make(move)
  }

  for move in [Move.check_in, Move.check_out, Move.reopen] if is_possible(move, @status) {
    <button class="small" aria-label="{move.title} {tile.number}" on.click={await make(move)}>
      {move.title}
    </button>
  }
  if tile.check_in_to_undo is some(id) {
    <button class="small" aria-label="Undo check-in {tile.number}" on.click={@undoing = id}>
      "Undo check-in"
    </button>
  }
  <menus.Menu class="ghost small icon more" aria-label="More for {tile.number}">
    view label() { <Icon name={icons.ellipsis}/> }
    if @status.can_have_guest_waiting() {
      <menus.MenuItem
        on.click={Server.front_desk.set_guest_waiting(tile.state.id, not tile.is_guest_waiting)}
      >
        if tile.is_guest_waiting { "No guest is waiting" } else { "A guest is waiting" }
      </menus.MenuItem>
    }
    <menus.MenuItem on.click={@is_reporting = true}>"Report a repair"</menus.MenuItem>
    for move in [Move.prepare_again, Move.close] if is_possible(move, @status) {
      <menus.MenuItem on.click={pick(move)}>{move.title}</menus.MenuItem>
    }
  </menus.Menu>
  if @is_reporting {
    <RepairDialog
      rooms={[RoomChoice { id: tile.state.id, number: tile.number }]}
      on.close={@is_reporting = false}
    />
  }
  if @undoing is some(id) {
    <UndoDialog tile={tile} check_in_id={id} on.close={@undoing = none}/>
  }
}
