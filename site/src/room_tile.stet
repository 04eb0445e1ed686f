// One room on the board, with whatever this person can do to it.
import icons { Icon }
import router
import widgets/relative_time { RelativeTime }
import ../../share/room_status { shown_time, Status }
import ../../src/access { Duty }
import ../../src/assigning
import ../../src/board { Tile }
import ../../src/inspecting
import ./desk_buttons { DeskButtons }
import ./student_dialog { StudentDialog }

// What happened at the time that a tile shows.
table start_of(status: Status) -> Str {
  :to_prepare      => "Put on the board"
  :preparing       => "Work began"
  :waiting         => "Joined the queue"
  :correcting      => "Sent back"
  :awaiting_repair => "Held for repair"
  :ready           => "Released"
  :occupied        => "Checked in"
  :out_of_service  => "Taken out of service"
}

pub view RoomTile(tile: Tile, duties: List<Duty>) {
  live status = tile.state.status
  live taken_back_at = tile.work?.taken_back_at

  <li class="tile is-{@status.name}" tabindex="-1">
    <h3>{tile.number}</h3>
    <p class="standing">{@status.title}</p>
    <p class="detail">
      if tile.work is some(work) { <span class="student">{work.student}</span> }
      <span class="since">
        if @taken_back_at is not none { "Taken back " } else { "{start_of(@status)} " }
        <RelativeTime at={shown_time(tile.state.since, @taken_back_at)} is_past={true}/>
      </span>
    </p>
    if tile.is_guest_waiting {
      <p class="badge warning guest"><Icon name={icons.bell_ring}/>"Guest waiting"</p>
    }
    if tile.repairs is some(repairs) {
      <a class="repairs" href="/repairs">
        <span class="badge">
          <Icon name={icons.wrench}/>{repairs.open.with_noun("repair", "repairs")}
        </span>
        if repairs.serious > 0 {
          <span class="badge danger">"{repairs.serious} serious"</span>
        }
      </a>
    }
    <div class="buttons">
      if tile.work is some(work) {
        if @status is :waiting and duties.has(:instruct) {
          <InspectButton number={tile.number} job_id={work.job_id}/>
        } else {
          <a class="button small" href="/jobs/{work.job_id}" aria-label="Open {tile.number}">
            "Open"
          </a>
        }
      }
      if @status is :to_prepare {
        if duties.has(:prepare) { <TakeButton tile={tile}/> }
        if duties.has(:instruct) { <AssignButton tile={tile}/> }
      }
      if duties.has(:front_desk) { <DeskButtons tile={tile}/> }
    </div>
  </li>
}

view TakeButton(tile: Tile) {
  <button
    class="small"
    aria-label="Take {tile.number}"
    on.click={
      job_id = await Server.assigning.take_room(tile.state.id)
      router.push("/jobs/{job_id}")
    }
  >
    "Take"
  </button>
}

view AssignButton(tile: Tile) {
  var is_choosing = false

  <button class="small" aria-label="Assign {tile.number}" on.click={@is_choosing = true}>
    "Assign"
  </button>
  if @is_choosing {
    <StudentDialog
      question="Who prepares room {tile.number}?"
      on.choose={_ = await Server.assigning.assign(tile.state.id, value)}
      on.close={@is_choosing = false}
    />
  }
}

view InspectButton(number: Str, job_id: Text) {
  <button
    class="small primary"
    aria-label="Inspect {number}"
    on.click={
      await Server.inspecting.begin(job_id)
      router.push("/jobs/{job_id}")
    }
  >
    "Inspect"
  </button>
}
