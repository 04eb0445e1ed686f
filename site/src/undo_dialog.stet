// Asks before a check-in is undone. This isn't `dialog.confirm`, whose question goes along with the
// button that asked it. Here it stays, and the server says why it's too late.
import widgets/dialog
import widgets/toasts
import ../../src/board { Tile }
import ../../src/front_desk

pub view UndoDialog(tile: Tile, check_in_id: Text, on.close) {
  live question = "Undo the check-in to room {tile.number}?"

  fn undo() {
    is_ready = await Server.front_desk.undo_check_in(tile.state.id, check_in_id)
    if not is_ready {
      notice = "The check-in was undone, but a serious repair or a new safety task is holding room {tile.number} back."
      toasts.show(notice, kind: :warning, duration: 0s)
    }

    on.close()
  }

  <dialog.AlertDialog aria-label={@question} on.close={on.close()}>
    <form on.submit={await undo()}>
      <h2>{@question}</h2>
      <p>"This is only for a room that the guest hasn't used. Otherwise, check it out."</p>
      <footer>
        <button type="button" on.click={on.close()}>"Cancel"</button>
        <button class="primary">"Undo check-in"</button>
      </footer>
    </form>
  </dialog.AlertDialog>
}
