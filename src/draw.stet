// Picking the tasks to inspect in a room.
import sha256
import ../share/trust { Record }

// Why a task is inspected.
pub type Reason = safety | missed_last_time | spot_check

pub data Pick { task_id: Text, reason: Reason }

// A task on the checklist, with the student's record of it.
pub data Candidate { task_id: Text, is_safety: Bool, record: Record }

// Returns why this task has to be inspected, or none if that's left to chance.
pub fn Candidate.required_reason(self) -> Reason? {
  if @is_safety { return :safety }
  if @record.was_missed_last_time() { :missed_last_time } else { none }
}

// The percentage of draws that pick this task.
pub fn Candidate.chance(self) -> Int {
  if @required_reason() is none { trust.level_for(@record.run).chance } else { 100 }
}

// `seed` is made as the student finishes and is never saved, so there's nothing to learn earlier.
pub fn pick(candidates: [Candidate], seed: [u8]) -> List<Pick> {
  // No luck and no run of passes gets a safety task skipped, or one that was missed last time.
  claim every candidate in candidates {
    if candidate.is_safety or candidate.record.was_missed_last_time() {
      any picked in result { picked.task_id == candidate.task_id }
    }
  }

  claim every picked in result {
    any candidate in candidates { picked.task_id == candidate.task_id }
  }

  candidates.filter_map(candidate => {
    reason = try reason_to_pick(candidate, roll(seed, candidate.task_id))
    Pick { task_id: candidate.task_id, reason }
  })
}

fn reason_to_pick(candidate: Candidate, rolled: Int) -> Reason? {
  if candidate.required_reason() is some(reason) { return reason }
  if rolled < candidate.chance() { :spot_check } else { none }
}

// A number from 0 to 99, which tells nothing about any other task's.
fn roll(seed: [u8], task_id: Str) -> Int {
  digest = sha256.hmac_bytes(seed, task_id)
  Int(digest.be32(0) else panic("a digest has 32 bytes")) % 100
}
