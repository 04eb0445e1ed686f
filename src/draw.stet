// Picking the tasks to inspect in a room.
import sha256
import ../share/trust { Record }

// Why a task is inspected.
pub type Reason = safety | missed_last_time | spot_check

pub data Pick { task_id: Text, reason: Reason }

// A task on the checklist, with the student's record of it.
pub data Candidate { task_id: Text, is_safety: Bool, record: Record }

// Returns why this task has to be inspected, or none if that's left to chance.
pub fn Candidate.required_reason(self) -> Reason? {
  if @is_safety { return :safety }
  if @record.was_missed_last_time() { :missed_last_time } else { none }
}

// The percentage of draws that pick this task.
pub fn Candidate.chance(self) -> Int {
  claim result == promised_chance(@is_safety or @record.was_missed_last_time(), @record.run)

  if @required_reason() is none { trust.level_for(@record.run).chance } else { 100 }
}

// The table in README.md. It's written apart from the levels, so that one slip can't change both.
pub spec fn promised_chance(is_required: Bool, run: Int) -> Int {
  if is_required { return 100 }
  if run <= 2 { 80 } else if run <= 5 { 50 } else if run <= 9 { 30 } else { 15 }
}

// Whether a task's roll, which is one of a hundred numbers, falls within its chance.
pub spec fn comes_up(seed: [u8], task_id: Str, is_required: Bool, run: Int) -> Bool {
  roll(seed, task_id) < promised_chance(is_required, run)
}

spec fn Candidate.comes_up(self, seed: [u8]) -> Bool {
  comes_up(seed, @task_id, @is_safety or @record.was_missed_last_time(), @record.run)
}

// `seed` is made as the student finishes and is never saved, so there's nothing to learn earlier.
pub fn pick(candidates: [Candidate], seed: [u8]) -> List<Pick> {
  // No luck and no run of passes gets a safety task skipped, or one that was missed last time.
  claim every candidate in candidates {
    if candidate.is_safety or candidate.record.was_missed_last_time() {
      any picked in result { picked.task_id == candidate.task_id }
    }
  }

  // It picks each task that comes up, and no other.
  claim every candidate in candidates {
    if candidate.comes_up(seed) {
      any picked in result { picked.task_id == candidate.task_id }
    }
  }

  claim every picked in result {
    any candidate in candidates {
      picked.task_id == candidate.task_id and candidate.comes_up(seed)
    }
  }

  candidates.filter_map(candidate => {
    reason = try reason_to_pick(candidate, roll(seed, candidate.task_id))
    Pick { task_id: candidate.task_id, reason }
  })
}

fn reason_to_pick(candidate: Candidate, rolled: Int) -> Reason? {
  if candidate.required_reason() is some(reason) { return reason }
  if rolled < candidate.chance() { :spot_check } else { none }
}

// However long their run, a student can't be sure either way about a task that's left to chance.
pub proof fn any_other_task_may_be_picked_or_skipped(candidate: Candidate) {
  claim if not candidate.is_safety and not candidate.record.was_missed_last_time() {
    reason_to_pick(candidate, 0) is not none and reason_to_pick(candidate, 99) is none
  }
}

// With the same luck, more passes never get a task picked that fewer wouldn't have.
pub proof fn passing_never_adds_a_check(fewer: Candidate, more: Candidate, seed: [u8]) {
  spec is_alike = more.task_id == fewer.task_id
    and more.is_safety == fewer.is_safety
    and more.record.missed_at == fewer.record.missed_at
  claim if is_alike
      and 0 <= fewer.record.run <= more.record.run
      and pick([fewer], seed).is_empty() {
    pick([more], seed).is_empty()
  }
}

// A number from 0 to 99, which tells nothing about any other task's.
fn roll(seed: [u8], task_id: Str) -> Int {
  claim 0 <= result < 100

  digest = sha256.hmac_bytes(seed, task_id)
  Int(digest.be32(0) else panic("a digest has 32 bytes")) % 100
}
