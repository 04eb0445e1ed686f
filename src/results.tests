// Scenes about which verdicts a student is shown.
import calls { Seen }
import server/scenarios
import ./assigning
import ./hotel { finish_room, finished_room, hand_over, inspect, miss_new_task, open_hotel }
import ./jobs
import ./main { play }
import ./people { invited }

test "a student who takes over sees what to correct, but not the other's report" with scenarios {
  play(() => {
    (ines, (bo, bo_id)) = (open_hotel(), invited("bo"))
    id = finished_room(invited("ann").0, "101")
    handing_over =
      Server.assigning.hand_over(Seen.of(ines.send(Server.jobs.summary(id)).holder), bo_id)
    expect ines.send(handing_over) fails e and e.message.contains("inspect it first")
    inspect(ines, id, missed: ["Alarm"])
    expect bo.send(Server.results.corrections(id)) fails e and e.kind is :not_found
    expect bo.send(Server.results.reports(id)) fails e and e.kind is :not_found
    ines.send(handing_over)
    expect bo.send(Server.results.corrections(id)).size == 1
    expect bo.send(Server.results.reports(id)).is_empty()
  })
}

test "a student who only makes corrections isn't shown a verdict on the other's work"
    with scenarios {
  play(() => {
    (ines, (ann, _), (bo, bo_id)) = (open_hotel(), invited("ann"), invited("bo"))
    (id, other) = (finished_room(ann, "101"), finished_room(ann, "102"))
    inspect(ines, id, missed: ["Alarm"])
    miss_new_task(ines, other, "Window")
    hand_over(ines, id, bo_id)
    finish_room(bo, id)
    inspect(ines, id)
    expect ines.send(Server.results.reports(id))[0].passed == ["Alarm", "Window"]
    expect bo.send(Server.results.reports(id))[0].passed == ["Alarm"]
  })
}
