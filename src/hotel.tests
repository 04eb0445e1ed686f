// A small hotel for scenes to start from, and the steps that many of them take.
import calls { Seen }
import server/scenarios { TestClient }
import ../share/task_details { TaskDetails, Title }
import ./account { signed_in }
import ./assigning
import ./board { Tile }
import ./checklist
import ./finishing
import ./jobs
import ./rooms

// Lists rooms 101 to 103, a safety task and two others, and returns an instructor.
pub fn open_hotel() -> TestClient {
  instructor = signed_in("admin")
  instructor.send(Server.rooms.add("101-103", 1))
  _ = add_task(instructor, "Alarm", is_safety: true)
  _ = add_task(instructor, "Bed")
  _ = add_task(instructor, "Towels")
  instructor
}

pub fn add_task(instructor: TestClient, title: Title, is_safety: Bool = false) -> Text {
  instructor.send(Server.checklist.add(TaskDetails { title, standard: "", is_safety }))
}

pub fn tile_of(viewer: TestClient, number: Str) -> Tile {
  viewer.send(Server.board.tiles()).first_where(tile => tile.number == number)
    else panic("no such room")
}

// Returns the job's id.
pub fn take_room(student: TestClient, number: Str) -> Text {
  student.send(Server.assigning.take_room(tile_of(student, number).state.id))
}

pub fn finish_room(student: TestClient, id: Str) {
  student.send(Server.finishing.finish(id, Seen.of(student.send(Server.jobs.summary(id)).since)))
}
