// These follow a student through many rooms on the real server, and compare each sheet with a plain
// account of what that student has passed and missed.
import server/scenarios { TestClient, wait }
import ./hotel { deciding, finished_room, open_hotel, sheet_of, titles_on }
import ./main { play }
import ./people { invited }
import ./progress

test "spot checks thin out as a student keeps passing, and safety checks don't" with scenarios {
  set_time_limit(120s)
  play(() => {
    (ines, (ann, _)) = (open_hotel("0-59", :usual_twelve), invited("ann"))
    var spot_checks = List<List<Check>>()
    for number in 0..60 {
      sheet = sheet_of(ines, finished_room(ann, "{number}"))
      expect sheet.checks.count(check => check.details.is_safety) == 3
      spot_checks.push(sheet.checks.filter(check => check.reason is :spot_check))
      ines.send(deciding(sheet))
      wait(10m)
    }

    // We expect 22 of the first 27 chances to be taken, and 27 of the last 180.
    expect spot_checks[..3].sum(checks => checks.size) >= 14
    expect 10 <= spot_checks[40..].sum(checks => checks.size) <= 50

    // If each room had the same luck, the same few tasks would keep coming up.
    late_ids = spot_checks[40..].flat_map(checks => checks.map(check => copy check.task_id))
    expect Set.of(late_ids).size >= 6
  })
}

// Each number says which task on that room's sheet is missed, or none if it's past the end.
test "sheets and records agree with a plain history" (slips: [u8; 12]) with scenarios {
  set_time_limit(5m)
  play(() => {
    (ines, (ann, ann_id)) = (open_hotel("0-59", :usual_twelve), invited("ann"))
    var history = Map<Text, Text>()  // by title, with P for a pass and M for a miss
    for number, slip in slips {
      sheet = sheet_of(ines, finished_room(ann, "{number}"))
      titles = titles_on(sheet)
      expect history.all((title, marks) => titles.has(title) or not marks.ends_with("M"))

      missed = titles.get(slip % 16)
      ines.send(if missed is some(title) { deciding(sheet, [title[..]]) } else { deciding(sheet) })
      for title in titles {
        history.get_or_insert(title, "").add(if missed == title { "M" } else { "P" })
      }

      wait(10m)
    }

    for standing in ann.send(Server.progress.of_student(ann_id)).standings {
      marks = (history.get(standing.title) else "").bytes
      expect standing.passes == marks.count(mark => mark == 'P')
      expect standing.misses == marks.count(mark => mark == 'M')
      expect standing.run == marks.size - 1 - (marks.find_last('M') else -1)
    }
  })
}
