import tasks
import server/scenarios { kill, start }
import ../share/task_details { Title }
import ./draw { Reason }
import ./finishing
import ./hotel {
  add_task, finish_room, finished_room, hand_over, inspect, miss_new_task, open_hotel, set_safety,
  sheet_of, sheet_titles, take_room, tile_of, titles_on,
}
import ./main { play }
import ./people { invited }
import ./rooms

fn reason_for(due: Sheet, title: Str) -> Reason? {
  due.checks.first_where(check => check.details.title == title)?.reason
}

test "only what was sent back is inspected again, and the room is ready once that passes"
    with scenarios {
  play(() => {
    (ines, (ann, _)) = (open_hotel(), invited("ann"))
    set_safety(ines, "Bed", true)
    id = finished_room(ann, "101")
    inspect(ines, id, missed: ["Bed"])
    expect tile_of(ines, "101").state.status is :correcting
    finish_room(ann, id)
    expect sheet_titles(ines, id) == ["Bed"]
    inspect(ines, id)
    expect tile_of(ines, "101").state.status is :ready
    expect finish_room(ann, id) fails e and e.message == "That room is already ready."
  })
}

test "finishing again never changes the draw, even after a restart" with scenarios {
  play(() => {
    (ines, (ann, _)) = (open_hotel(), invited("ann"))
    id = finished_room(ann, "101")

    // A second draw would be all but certain to pick some of these.
    for number in 1..=12 { _ = add_task(ines, Title.of("Later {number}") else never) }
    finish_room(ann, id)
    ann.send(Server.finishing.take_back(id))
    kill()
    start([])
    finish_room(ann, id)
    due = sheet_of(ines, id)
    expect not titles_on(due).any(title => title.starts_with("Later"))
    finish_room(ann, id)
    expect sheet_of(ines, id) == due
    expect ann.send(Server.finishing.take_back(id)) fails e and e.message.contains("has begun")
  })
}

test "a miss is inspected in that student's rooms until later work passes" with scenarios {
  play(() => {
    (ines, (ann, _), (bo, _)) = (open_hotel(), invited("ann"), invited("bo"))
    ines.send(Server.rooms.add("104-105", 1))
    (first, second) = (finished_room(ann, "101"), finished_room(ann, "102"))
    miss_new_task(ines, first, "Window")
    expect reason_for(sheet_of(ines, second), "Window") == Reason.missed_last_time
    expect reason_for(sheet_of(ines, finished_room(bo, "105")), "Window") != Reason.missed_last_time

    // Neither earlier work nor the correction clears it.
    inspect(ines, second)
    finish_room(ann, first)
    inspect(ines, first)
    third = finished_room(ann, "103")
    expect reason_for(sheet_of(ines, third), "Window") == Reason.missed_last_time
    inspect(ines, third)
    expect reason_for(sheet_of(ines, finished_room(ann, "104")), "Window")
      != Reason.missed_last_time
  })
}

test "a student's miss is inspected in a room that they take over" with scenarios {
  play(() => {
    (ines, (ann, _), (bo, bo_id)) = (open_hotel(), invited("ann"), invited("bo"))
    id = finished_room(ann, "101")
    ann.send(Server.finishing.take_back(id))
    miss_new_task(ines, finished_room(bo, "102"), "Window")
    hand_over(ines, id, bo_id)
    finish_room(bo, id)
    expect reason_for(sheet_of(ines, id), "Window") == Reason.missed_last_time
  })
}

test "a student's miss is inspected in a room that they began and handed on" with scenarios {
  play(() => {
    (ines, (ann, _), (bo, bo_id)) = (open_hotel(), invited("ann"), invited("bo"))
    id = take_room(ann, "101")
    hand_over(ines, id, bo_id)
    finish_room(bo, id)
    miss_new_task(ines, finished_room(ann, "102"), "Window")
    expect reason_for(sheet_of(ines, id), "Window") == Reason.missed_last_time
  })
}

test "a retired task stays in a draw, but is left out of later ones" with scenarios {
  play(() => {
    (ines, (ann, _)) = (open_hotel(), invited("ann"))
    id = finished_room(ann, "101")
    hotel.set_retired(ines, "Alarm", true)
    expect reason_for(sheet_of(ines, id), "Alarm") == Reason.safety
    expect reason_for(sheet_of(ines, finished_room(ann, "102")), "Alarm") is none
  })
}

test "a room isn't released with a task skipped, from an old sheet, or by its student"
    with scenarios {
  play(() => {
    (ines, (ann, ann_id)) = (open_hotel(), invited("ann"))
    id = finished_room(ann, "101")
    due = sheet_of(ines, id)
    expect ines.send(Server.inspecting.decide(Seen.of(due), [], 0, false)) fails e
      and e.message == "Either pass “Alarm” or send it back."
    expect ann.send(Server.inspecting.sheet(id)) is none
    for other in [copy ann, invited("rex", :reception).0] {
      expect other.send(Server.inspecting.begin(id)) fails e and e.kind is :forbidden
      expect other.send(hotel.deciding(due)) fails e and e.kind is :forbidden
    }

    ines.send(Server.people.set_role(ann_id, :instructor))
    for call in [Server.inspecting.begin(id), hotel.deciding(due)] {
      expect ann.send(call) fails e and e.message == "You can't inspect your own work."
    }

    _ = add_task(ines, "Window", is_safety: true)
    expect ines.send(hotel.deciding(due)) fails e and e.message.contains("have changed")
  })
}

test "a fault that isn't on the sheet keeps a room from being ready, and a pass there is refused"
    with scenarios {
  play(() => {
    (ines, (ann, _)) = (open_hotel(), invited("ann"))
    id = finished_room(ann, "101")
    (task_id, due) = (add_task(ines, "Window"), sheet_of(ines, id))
    passes = due.checks.map(check => Finding { task_id: check.task_id, fault: none })
    fault = Finding { task_id, fault: "It's smeared." }
    for wrong in [
      [Finding { task_id, fault: none }][..],
      [Finding { ..fault, task_id: "none" }][..],
      [copy fault, copy fault][..],
    ] {
      expect ines.send(Server.inspecting.decide(Seen.of(due), passes + wrong, 0, false)) fails e
        and e.kind is :invalid
    }

    ines.send(Server.inspecting.decide(Seen.of(due), passes + [fault], 0, false))
    expect tile_of(ines, "101").state.status is :correcting
    finish_room(ann, id)
    expect sheet_titles(ines, id) == ["Window"]
  })
}

test "a student who becomes an instructor can't pass a correction that they made" with scenarios {
  play(() => {
    (ines, (ann, ann_id), (bo, bo_id)) = (open_hotel(), invited("ann"), invited("bo"))
    id = finished_room(ann, "101")
    inspect(ines, id, missed: ["Alarm"])
    hand_over(ines, id, bo_id)
    finish_room(bo, id)
    bo.send(Server.finishing.take_back(id))
    hand_over(ines, id, ann_id)
    finish_room(ann, id)
    ines.send(Server.people.set_role(bo_id, :instructor))
    expect inspect(bo, id) fails e and e.message == "You can't inspect your own work."
  })
}

test "of two instructors who disagree at once, one decides and the other is told" with scenarios {
  play(() => {
    (ines, (ivo, _)) = (open_hotel(), invited("ivo", :instructor))
    due = sheet_of(ines, finished_room(invited("ann").0, "101"))
    simulate(only: [], () => {
      replies = tasks.map_index(2, i => {
        if i == 0 {
          ines.post_call(hotel.deciding(due))
        } else {
          ivo.post_call(hotel.deciding(due, missed: ["Alarm"], was_asked: true))
        }
      })

      expect replies.count(reply => reply.contains("already been inspected")) == 1
      expect (tile_of(ines, "101").state.status is :ready) == (replies[0].status() == 200)
    })
  })
}

test "if a room is taken back just as its inspection begins, only one of those happens"
    with scenarios {
  play(() => {
    (ines, (ann, _)) = (open_hotel(), invited("ann"))
    id = finished_room(ann, "101")
    simulate(only: [], () => {
      (begun, taken_back) = tasks.all(
        () => ines.post_call(Server.inspecting.begin(id)),
        () => ann.post_call(Server.finishing.take_back(id)),
      )
      if begun.status() == 200 {
        expect taken_back.contains("has begun") and tile_of(ines, "101").state.status is :waiting
      } else {
        expect begun.contains("still working") and tile_of(ines, "101").state.status is :preparing
      }
    })
  })
}
