import calls { Seen }
import test_tabs { css }
import server/scenarios { TestClient, kill, move_clock, start }
import ./finishing
import ./hotel {
  finish_room, finished_room, hand_over, inspect, open_hotel, set_safety, standing_of, take_room,
}
import ./jobs
import ./main { play }
import ./people { invited }
import ./results
import ./rooms

test "a student and their instructor see the same record, and others can't"
    with scenarios, test_tabs {
  play(() => {
    (ines, (ann, ann_id), (bo, _)) = (open_hotel(), invited("ann"), invited("bo"))
    ines.send(Server.rooms.add("104-105", 1))

    // While every task is for safety, nothing is left to chance.
    for title in ["Bed", "Towels"] { set_safety(ines, title, true) }
    for number in ["101", "102", "103"] { inspect(ines, finished_room(ann, number)) }
    id = finished_room(ann, "104")
    inspect(ines, id, missed: ["Towels"])
    finish_room(ann, id)
    inspect(ines, id)
    _ = finished_room(ann, "105")
    for title in ["Bed", "Towels"] { set_safety(ines, title, false) }

    tab = ann.open_tab("/")
    tab.click("My progress")
    expect tab.texts(css("h1")) == ["ann’s progress"]
    expect tab.texts(css(".stats dd")) == ["4", "3", "1", "83%"]
    expect tab.texts(css("tbody tr > *")) == [
      "Alarm", "Safety", "4", "4", "0", "100%",
      "Bed", "Steady", "4", "4", "0", "50%",
      "Towels", "Missed last time", "0", "3", "1", "100%",
    ]
    expect tab.count(css(".dot.earned")) == 8
    expect tab.texts(css(".report strong")) == ["Room 104", "Room 103", "Room 102", "Room 101"]
    expect tab.texts(css(".report .fault")) == ["Towels: Do it again."]
    expect ines.open_tab("/students").texts(css("tbody tr > *"))
      == ["ann", "4", "3", "1", "83%", "bo", "0", "0", "0", "87%"]
    for other in [bo, invited("rex", :reception).0] {
      expect other.send(Server.progress.of_student(ann_id)) fails e and e.kind is :forbidden
    }
  })
}

test "a correction that fails is a miss for the student who made it" with scenarios {
  play(() => {
    (ines, (ann, ann_id), (bo, bo_id)) = (open_hotel(), invited("ann"), invited("bo"))
    id = finished_room(ann, "101")
    inspect(ines, id, missed: ["Alarm"])
    ines.send(Server.assigning.hand_over(Seen.of(ines.send(Server.jobs.summary(id)).holder), bo_id))
    finish_room(bo, id)
    inspect(ines, id, missed: ["Alarm"])
    for student_id in [ann_id, bo_id] {
      expect ines.send(Server.progress.of_student(student_id)).standings[0].misses == 1
    }
  })
}

fn recent_numbers(student: TestClient, id: Str) -> List<Text> {
  student.send(Server.progress.of_student(id)).recent.map(room => copy room.number)
}

test "a room that was taken first and inspected last leads the recent ones" with scenarios {
  play(() => {
    (ines, (ann, ann_id)) = (open_hotel(), invited("ann"))
    ines.send(Server.rooms.add("120-130", 1))
    id = take_room(ann, "120")
    for number in 121..=130 { inspect(ines, finished_room(ann, "{number}")) }
    finish_room(ann, id)
    inspect(ines, id)
    expect recent_numbers(ann, ann_id).join(" ") == "120 130 129 128 127 126 125 124 123 122"
  })
}

test "in a room that two students finished, a miss counts for both and a pass for neither"
    with scenarios {
  play(() => {
    ines = open_hotel("106-108", :alarm_and_bed)
    students = [invited("ann"), invited("bo")]
    ((ann, ann_id), (bo, bo_id)) = (students[0], students[1])
    set_safety(ines, "Bed", true)  // so that it's drawn
    first = finished_room(ann, "106")
    set_safety(ines, "Bed", false)
    pass_on(ines, ann, first, bo_id)
    finish_room(bo, first)
    inspect(ines, first, missed: ["Bed"])
    expect bo.send(Server.results.reports(first)).map(it => it.passed.join(", ")) == ["Alarm"]
    for (student, id) in students {
      Progress { totals, standings, recent } = student.send(Server.progress.of_student(id))
      expect standings.map(it => (it.passes, it.misses, it.chance)) == [(0, 0, 100), (0, 1, 100)]
      expect (totals.rooms, totals.right_first_time) == (1, 0)
      expect recent.map(it => "{it.number} {it.report.sent_back[0].details.title}") == ["106 Bed"]
    }

    sent_back = students.map(((_, id)) => ines.send(Server.progress.of_student(id)))
    finish_room(bo, first)
    inspect(ines, first)
    expect students.map(((_, id)) => ines.send(Server.progress.of_student(id))) == sent_back

    second = finished_room(ann, "107")
    pass_on(ines, ann, second, bo_id)
    finish_room(bo, second)
    inspect(ines, second)
    for (student, id) in students {
      Progress { totals, standings, .. } = student.send(Server.progress.of_student(id))
      expect (totals.rooms, totals.right_first_time) == (2, 1)
      expect standings.all(it => it.passes == 0) and standings[1].was_missed_last_time
    }

    inspect(ines, finished_room(bo, "108"))
    expect standing_of(bo, bo_id, "Bed").run == 1
    expect standing_of(ann, ann_id, "Bed").was_missed_last_time
  })
}

// The student takes a finished room back, and it's handed to another.
fn pass_on(instructor: TestClient, student: TestClient, id: Str, next_id: Str) {
  student.send(Server.finishing.take_back(id))
  hand_over(instructor, id, next_id)
}

test "a miss counts once for each of three students, however often they finished" with scenarios {
  play(() => {
    (ines, students) = (open_hotel(), ["ann", "bo", "cy"].map(name => invited(name)))
    id = finished_room(students[0].0, "101")
    for (from, to) in [(0, 1), (1, 0), (0, 2), (2, 1)] {
      pass_on(ines, students[from].0, id, students[to].1)
      finish_room(students[to].0, id)
    }

    inspect(ines, id, missed: ["Alarm"])
    for (student, student_id) in students {
      Progress { totals, standings, recent } = student.send(Server.progress.of_student(student_id))
      expect (totals.rooms, recent.size, standings[0].misses) == (1, 1, 1)
    }
  })
}

test "a room doesn't count for a student who had it and never finished it" with scenarios {
  play(() => {
    ines = open_hotel("109-110", :alarm_and_bed)
    ((ann, ann_id), (bo, bo_id)) = (invited("ann"), invited("bo"))
    first = take_room(ann, "109")
    hand_over(ines, first, bo_id)
    set_safety(ines, "Bed", true)  // so that it's drawn
    finish_room(bo, first)
    set_safety(ines, "Bed", false)
    inspect(ines, first, missed: ["Bed"])
    expect [ann_id, bo_id].map(id => standing_of(ines, id, "Bed").misses) == [0, 1]

    ((cy, cy_id), (_, di_id)) = (invited("cy"), invited("di"))
    second = finished_room(cy, "110")
    pass_on(ines, cy, second, di_id)
    hand_over(ines, second, cy_id)
    finish_room(cy, second)
    inspect(ines, second)
    expect [cy_id, di_id].map(id => standing_of(ines, id, "Alarm").passes) == [1, 0]
  })
}

fn open_misses(student: TestClient, id: Str) -> Int {
  student.send(Server.progress.of_student(id)).totals.open_misses
}

test "earlier work doesn't clear a miss, even if the clock has been set back" with scenarios {
  play(() => {
    (ines, (ann, ann_id)) = (open_hotel(), invited("ann"))
    (first, second) = (finished_room(ann, "101"), finished_room(ann, "102"))
    move_clock(-5m)
    if each(false, true) {
      kill()
      start([])
    }

    inspect(ines, first, missed: ["Alarm"])
    inspect(ines, second)
    expect open_misses(ann, ann_id) == 1
  })
}

test "later work clears a miss that was found while the clock was fast" with scenarios {
  play(() => {
    (ines, (ann, ann_id)) = (open_hotel(), invited("ann"))
    move_clock(24h)
    inspect(ines, finished_room(ann, "101"), missed: ["Alarm"])
    move_clock(-24h)
    inspect(ines, finished_room(ann, "102"))
    expect open_misses(ann, ann_id) == 0
  })
}

test "an inspection counts once, even if the server crashes or its disk fails" with scenarios {
  set_time_limit(120s)
  play(() => {
    (ines, (ann, ann_id)) = (open_hotel(), invited("ann"))
    deciding = hotel.deciding(hotel.sheet_of(ines, finished_room(ann, "101")))
    same_call = ines.with_header("idempotency-key", "first-inspection")
    _ = simulate(() => same_call.post_call(deciding))
    same_call.send(deciding)
    expect ann.send(Server.progress.of_student(ann_id)).standings[0].passes == 1
  })
}
