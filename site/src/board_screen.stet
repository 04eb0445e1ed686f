// The first screen, where everyone sees the rooms.
import ../../share/room_status { floor_name, Status }
import ../../src/access { Duty }
import ../../src/account
import ../../src/board { Tile }
import ./layout { Shell }
import ./room_tile { RoomTile }

view BoardScreen(edit show: Status? = none) at "/" in Shell {
  live me = await Server.account.me()
  live tiles = await Server.board.tiles()
  live shown = @tiles.filter(tile => @show is none or @show == tile.state.status)
  live own = @tiles.filter(tile => tile.work is not none and tile.state.status is not :ready)

  <h1 class="sr-only">"Room board"</h1>
  <StatusCounts tiles={@tiles} is_instructor={@me.duties.has(:instruct)} show={edit @show}/>
  if @show is none and @me.duties.has(:prepare) {
    <TileGroup id="own" heading="Your rooms" tiles={@own} duties={@me.duties}/>
  }
  if @show is none and @me.duties.has(:instruct) {
    <TileGroup
      id="queue"
      heading="Next to inspect"
      tiles={inspection_queue(@tiles)}
      duties={@me.duties}
    />
  }
  if @show is none and @me.role is :reception {
    <TileGroup
      id="ready"
      heading="Ready for guests"
      tiles={@tiles.filter(tile => tile.state.status is :ready)}
      duties={@me.duties}
    />
  }
  for floor in floors_of(@shown) {
    <TileGroup
      class="floor"
      heading={floor_name(floor)}
      tiles={@shown.filter(tile => tile.floor == floor)}
      duties={@me.duties}
    />
  }
  if @tiles.is_empty() {
    <div class="empty">
      <h2>"No rooms yet"</h2>
      if @me.duties.has(:instruct) {
        <p>
          "To open the hotel, list its "
          <a href="/tasks">"tasks"</a>
          " and "
          <a href="/rooms">"rooms"</a>
          ", and then " <a href="/people">"invite your students"</a> "."
        </p>
      } else {
        <p>"They'll be here once an instructor has listed them."</p>
      }
    </div>
  } else if @shown.is_empty() {
    <p class="empty">"There are none of those just now."</p>
  }
}

fn inspection_queue(tiles: [Tile]) -> List<Tile> {
  tiles
    .filter(tile => tile.state.status is :waiting)
    .sorted_by(tile => (not tile.is_guest_waiting, tile.state.since))
}

fn floors_of(tiles: [Tile]) -> List<Int> {
  var floors = List<Int>()
  for tile in tiles {
    if not floors.has(tile.floor) { floors.push(tile.floor) }
  }

  floors
}

// Each count is a button that shows only those rooms, until it's pressed again. They aren't tabs,
// since they can all be off.
view StatusCounts(tiles: List<Tile>, is_instructor: Bool, edit show: Status?) {
  <div class="counts" role="group" aria-label="Show only">
    for status in Status.all {
      count = tiles.count(tile => tile.state.status == status)
      is_chosen = @show == status
      is_about_inspection = status is :waiting | :correcting
      if is_about_inspection and count == 0 and not is_instructor and not is_chosen { continue }
      <button
        class="plain count is-{status.name}"
        aria-pressed={is_chosen}
        on.click={@show = if is_chosen { none } else { status }}
      >
        <strong>"{count} "</strong>
        <span>{status.title}</span>
      </button>
    }
  </div>
}

view TileGroup(heading: Str, tiles: List<Tile>, duties: List<Duty>, ...section) {
  if not tiles.is_empty() {
    <section ...>
      <h2>{heading}</h2>
      <ul class="tiles">
        for tile in tiles key tile.state.id { <RoomTile tile={tile} duties={duties}/> }
      </ul>
    </section>
  }
}
