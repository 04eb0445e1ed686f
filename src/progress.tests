import calls { Seen }
import test_tabs { css }
import server/scenarios { TestClient, kill, move_clock, start }
import ./hotel { finish_room, finished_room, inspect, open_hotel, set_safety, take_room }
import ./jobs
import ./main { play }
import ./people { invited }
import ./rooms

test "a student and their instructor see the same record, and others can't"
    with scenarios, test_tabs {
  play(() => {
    (ines, (ann, ann_id), (bo, _)) = (open_hotel(), invited("ann"), invited("bo"))
    ines.send(Server.rooms.add("104-105", 1))

    // While every task is for safety, nothing is left to chance.
    for title in ["Bed", "Towels"] { set_safety(ines, title, true) }
    for number in ["101", "102", "103"] { inspect(ines, finished_room(ann, number)) }
    id = finished_room(ann, "104")
    inspect(ines, id, missed: ["Towels"])
    finish_room(ann, id)
    inspect(ines, id)
    _ = finished_room(ann, "105")
    for title in ["Bed", "Towels"] { set_safety(ines, title, false) }

    tab = ann.open_tab("/")
    tab.click("My progress")
    expect tab.texts(css(".stats dd")) == ["4", "3", "1", "83%"]
    expect tab.texts(css("tbody tr > *")) == [
      "Alarm", "Safety", "4", "4", "0", "100%",
      "Bed", "Steady", "4", "4", "0", "50%",
      "Towels", "Missed last time", "0", "3", "1", "100%",
    ]
    expect tab.count(css(".dot.earned")) == 8
    expect tab.texts(css(".report strong")) == ["Room 104", "Room 103", "Room 102", "Room 101"]
    expect tab.texts(css(".report .fault")) == ["Towels: Do it again."]
    expect ines.open_tab("/students").texts(css("tbody tr > *"))
      == ["ann", "4", "3", "1", "83%", "bo", "0", "0", "0", "87%"]
    for other in [bo, invited("rex", :reception).0] {
      expect other.send(Server.progress.of_student(ann_id)) fails e and e.kind is :forbidden
    }
  })
}

test "a correction that fails is a miss for the student who made it" with scenarios {
  play(() => {
    (ines, (ann, ann_id), (bo, bo_id)) = (open_hotel(), invited("ann"), invited("bo"))
    id = finished_room(ann, "101")
    inspect(ines, id, missed: ["Alarm"])
    ines.send(Server.assigning.hand_over(Seen.of(ines.send(Server.jobs.summary(id)).holder), bo_id))
    finish_room(bo, id)
    inspect(ines, id, missed: ["Alarm"])
    for student_id in [ann_id, bo_id] {
      expect ines.send(Server.progress.of_student(student_id)).standings[0].misses == 1
    }
  })
}

fn recent_numbers(student: TestClient, id: Str) -> List<Text> {
  student.send(Server.progress.of_student(id)).recent.map(room => copy room.number)
}

test "a room that was taken first and inspected last leads the recent ones" with scenarios {
  play(() => {
    (ines, (ann, ann_id)) = (open_hotel(), invited("ann"))
    ines.send(Server.rooms.add("120-130", 1))
    id = take_room(ann, "120")
    for number in 121..=130 { inspect(ines, finished_room(ann, "{number}")) }
    finish_room(ann, id)
    inspect(ines, id)
    expect recent_numbers(ann, ann_id).join(" ") == "120 130 129 128 127 126 125 124 123 122"
  })
}

fn open_misses(student: TestClient, id: Str) -> Int {
  student.send(Server.progress.of_student(id)).totals.open_misses
}

test "earlier work doesn't clear a miss, even if the clock has been set back" with scenarios {
  play(() => {
    (ines, (ann, ann_id)) = (open_hotel(), invited("ann"))
    (first, second) = (finished_room(ann, "101"), finished_room(ann, "102"))
    move_clock(-5m)
    if each(false, true) {
      kill()
      start([])
    }

    inspect(ines, first, missed: ["Alarm"])
    inspect(ines, second)
    expect open_misses(ann, ann_id) == 1
  })
}

test "later work clears a miss that was found while the clock was fast" with scenarios {
  play(() => {
    (ines, (ann, ann_id)) = (open_hotel(), invited("ann"))
    move_clock(24h)
    inspect(ines, finished_room(ann, "101"), missed: ["Alarm"])
    move_clock(-24h)
    inspect(ines, finished_room(ann, "102"))
    expect open_misses(ann, ann_id) == 0
  })
}

test "an inspection counts once, even if the server crashes or its disk fails" with scenarios {
  set_time_limit(120s)
  play(() => {
    (ines, (ann, ann_id)) = (open_hotel(), invited("ann"))
    deciding = hotel.deciding(hotel.sheet_of(ines, finished_room(ann, "101")))
    same_call = ines.with_header("idempotency-key", "first-inspection")
    _ = simulate(() => same_call.post_call(deciding))
    same_call.send(deciding)
    expect ann.send(Server.progress.of_student(ann_id)).standings[0].passes == 1
  })
}
