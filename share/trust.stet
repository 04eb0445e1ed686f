// How far a student is trusted with one task.

// `least_run` is how many passes in a row it takes to reach a level, and `chance` is the percentage
// of rooms in which the task is then inspected.
pub table Level | title: Str | least_run: Int | chance: Int {
  learning      | "Learning" | 0              | 80
  steady        | "Steady"   | 3              | 50
  trusted       | "Trusted"  | 6              | 30
  mastered      | "Mastered" | 10             | 15
}

// If a level made a check certain or impossible, a student would know in advance.
claim every level: Level { 0 < level.chance < 100 }

pub fn level_for(run: Int) -> Level {
  if run >= Level.mastered.least_run { return :mastered }
  if run >= Level.trusted.least_run { return :trusted }
  if run >= Level.steady.least_run { :steady } else { :learning }
}

pub proof fn longer_runs_are_checked_no_more(shorter: Int, longer: Int) {
  claim if shorter <= longer { level_for(longer).chance <= level_for(shorter).chance }
}

// One student's results for one task. `run` counts their passes since the last miss.
pub data Record { run: Int = 0, passes: Int = 0, misses: Int = 0, missed_at: Moment? = none }

pub fn Record.was_missed_last_time(self) -> Bool { @missed_at is not none and @run == 0 }

// The draw and its rules both ask that, so only this would notice it being true too often.
pub proof fn only_an_open_miss_is_missed_last_time(record: Record) {
  claim if record.missed_at is none or record.run > 0 { not record.was_missed_last_time() }
}

pub fn Record.after_miss(self, found_at: Moment) -> Record {
  claim result.was_missed_last_time() and level_for(result.run) == :learning

  Record { ..self, run: 0, misses: @misses + 1, missed_at: found_at }
}

// `finished_at` is when the room was first declared finished. Work that was done before a miss was
// found doesn't show that the student has learned from it, so it doesn't start a new run.
pub fn Record.after_pass(self, finished_at: Moment) -> Record {
  claim if @missed_at is some(missed) and finished_at <= missed {
    result.was_missed_last_time() == @was_missed_last_time()
  } else {
    result.run == @run + 1
  }

  is_earlier_work = @missed_at is some(missed_at) and finished_at <= missed_at
  Record { ..self, run: if is_earlier_work { @run } else { @run + 1 }, passes: @passes + 1 }
}
