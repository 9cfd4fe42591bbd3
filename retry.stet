// How long a loop that has stopped answering waits for its next retry.

// A lost packet or two deserves a prompt retry, so this many overdue misses get one.
const prompt_retries = 3

pub fn is_backing_off(overdue_misses: Int) -> Bool { overdue_misses > prompt_retries }

// The slots to wait after this many overdue misses in a row. It's never more than `longest`.
pub fn wait(overdue_misses: Int, longest: Int) -> Int {
  proved require longest >= 1
  claim 1 <= result <= longest
  claim result == min(aim(overdue_misses), longest)

  if not is_backing_off(overdue_misses) { return 1 }
  doubled = 2.checked_pow(overdue_misses - prompt_retries) else return longest
  min(doubled, longest)
}

// The wait that a loop aims for, if nothing limits it. A wait of 1 gets the earliest open slot.
pub spec fn aim(overdue_misses: Int) -> Int {
  if overdue_misses < 4 { 1 } else { 2.power(overdue_misses - 3) }
}
