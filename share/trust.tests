expect [0, 2, 3, 5, 6, 9, 10, 500].map(run => level_for(run).chance)
  == [80, 80, 50, 50, 30, 30, 15, 15]

test "a miss ends a run, and stands until later work passes" {
  noon = Moment.epoch() + 12h
  expect not Record {}.was_missed_last_time()

  missed = Record { run: 12, passes: 12 }.after_miss(noon)
  expect missed == Record { run: 0, passes: 12, misses: 1, missed_at: noon }
  expect missed.after_pass(each(noon - 1h, noon)).was_missed_last_time()

  recovered = missed.after_pass(noon + 1m)
  expect not recovered.was_missed_last_time() and recovered.run == 1 and recovered.passes == 13
}
