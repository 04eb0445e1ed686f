import calls { Seen }
import server/scenarios { TestClient, kill, move_clock, start }
import ./assigning
import ./front_desk
import ./hotel { finished_room, inspect, open_small_hotel, report_repair, take_room, tile_of }
import ./jobs
import ./main { play }
import ./people { invited }
import ./rooms

// The rooms of the open repairs, and of the closed ones.
fn listed_rooms(viewer: TestClient) -> (Text, Text) {
  lists = viewer.send(Server.repairs.list())
  (lists.open.map(it => it.number).join(" "), lists.closed.map(it => it.number).join(" "))
}

test "a student reports a repair in their own room, and it outlasts their having it"
    with scenarios {
  play(() => {
    (ines, (ann, _), (bo, _)) = (open_small_hotel("108-111"), invited("ann"), invited("bo"))
    (rex, _) = invited("rex", :reception)
    job_id = take_room(ann, "108")
    id = report_repair(ann, "108", :serious, "The lock sticks")
    expect tile_of(ann, "108").state.status is :preparing
    [seen_by_desk] = rex.send(Server.repairs.list()).open else panic("there's one")
    expect seen_by_desk.note == "The lock sticks" and seen_by_desk.reporter is none
    expect ines.send(Server.repairs.list()).open[0].reporter == "ann"
    expect ann.send(Server.repairs.for_job(job_id)) == [seen_by_desk]

    expect ann.send(Server.repairs.close(id)) fails e and e.kind is :forbidden
    expect ann.send(Server.repairs.list()) fails e and e.kind is :forbidden
    expect bo.send(Server.repairs.for_job(job_id)) fails e and e.kind is :not_found
    _ = take_room(bo, "109")
    inspect(ines, finished_room(ann, "110"))
    for number in ["109", "110", "111"] {
      expect report_repair(ann, number, :minor) fails e and e.kind is :forbidden
    }

    ann.send(Server.assigning.give_up(Seen.of(ann.send(Server.jobs.summary(job_id)).holder)))
    expect listed_rooms(rex) == ("108", "")
    removing = Server.rooms.remove(tile_of(ines, "108").state.id)
    expect ines.send(removing) fails e and e.message.contains("A repair has been reported")
    rex.send(Server.repairs.close(id))
    expect ines.send(removing) fails e and e.message.contains("A repair has been reported")
    expect ines.send(Server.rooms.list()).map(it => it.has_repairs) == [true, false, false, false]
  })
}

test "a student isn't shown the repairs of a room that has moved on from them" with scenarios {
  play(() => {
    (ines, (ann, _)) = (open_small_hotel("101"), invited("ann"))
    job_id = finished_room(ann, "101")
    inspect(ines, job_id)
    ines.send(Server.front_desk.move_room(Seen.of(tile_of(ines, "101").state), :check_in))
    _ = report_repair(ines, "101", :minor)
    expect ann.send(Server.repairs.for_job(job_id)).is_empty()
  })
}

test "repairs are listed by urgency and then by age, and closed ones by when they were closed"
    with scenarios {
  play(() => {
    (ines, step) = (open_small_hotel("109-111"), each(1m, -1h))
    var ids = List<Text>()
    for (number, severity) in [("109", Severity.minor), ("110", :serious), ("111", :serious)] {
      ids.push(report_repair(ines, number, severity))
      move_clock(step)
    }

    expect listed_rooms(ines) == ("110 111 109", "")
    for id in [ids[1], ids[0]] {
      ines.send(Server.repairs.close(id))
      move_clock(step)
    }

    expect listed_rooms(ines) == ("111", "109 110")
    earlier = ines.send(Server.repairs.list())
    ines.send(Server.repairs.close(ids[1]))
    kill()
    start([])
    expect ines.send(Server.repairs.list()) == earlier
  })
}

test "only the twenty repairs that were closed last are listed" with scenarios {
  play(() => {
    ines = open_small_hotel("1-22")
    var ids = List<Text>()
    for number in reverse 1..=22 { ids.push(report_repair(ines, "{number}", :minor)) }
    expect listed_rooms(ines).0 == "22 21 20 19 18 17 16 15 14 13 12 11 10 9 8 7 6 5 4 3 2 1"
    for id in reverse ids { ines.send(Server.repairs.close(id)) }
    expect listed_rooms(ines) == ("", "22 21 20 19 18 17 16 15 14 13 12 11 10 9 8 7 6 5 4 3")
  })
}
