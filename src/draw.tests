fn ordinary(task_id: Str, run: Int) -> Candidate {
  Candidate { task_id, is_safety: false, record: Record { run, passes: run } }
}

fn count_draws(candidates: [Candidate], is_counted: fn(List<Pick>) -> Bool) -> Int {
  var count = 0
  for number in 0..2_000 {
    if is_counted(pick(candidates, "seed {number}")) { count += 1 }
  }

  count
}

test "safety tasks and missed ones are picked, each for its reason" (seed: List<u8>) {
  alarm = Candidate { ..ordinary("alarm", 500), is_safety: true }
  bed = Candidate { ..ordinary("bed", 0), record: Record {}.after_miss(Moment.epoch()) }
  expect pick([alarm, bed], seed).map(it => it.reason) == [Reason.safety, Reason.missed_last_time]
}

// In these two, 70 is a little over three standard deviations.
test "any other task is picked about as often as its level says" {
  for (run, expected) in [(0, 1_600), (3, 1_000), (6, 600), (10, 300)] {
    count = count_draws([ordinary("bed", run)], picks => picks.size == 1)
    expect (count - expected).abs() < 70
  }
}

test "one task's luck says nothing about another's" {
  both = count_draws([ordinary("bed", 3), ordinary("bins", 3)], picks => picks.size == 2)
  expect (both - 500).abs() < 70
}
