// A plan to switch at a good moment within a window: what it may do next, and when.

// `slack` is the window less one pause, so it's how long after the plan begins a pause still may.
pub data Limits { max_pause: Duration, slack: Duration }

// Why a plan gave up.
pub type Reason = window_closed | canceled | shutting_down | worker_lost(Text)

pub type Plan {
  pub readonly from: Text,
  pub readonly to: Text,
  pub readonly limits: Limits,
  pub readonly began: MonotonicTime,
  pub readonly pauses: Size = 0,              // how many have begun
  pub readonly trial_time: Duration? = none,  // how long the last finished trial took
}

pub fn Plan.new(from: Str, to: Str, limits: Limits, now: MonotonicTime) -> Plan {
  Plan { from, to, limits, began: now }
}

pub fn Plan.is_overdue(self, busy_since: MonotonicTime?, now: MonotonicTime) -> Bool {
  busy_since is some(since) and now - since > @limits.max_pause
}

pub fn Plan.reason_to_give_up(self, now: MonotonicTime) -> Reason? {
  if now - @began > @limits.slack { :window_closed } else { none }
}

// How long it is until the plan has something to do, if nothing happens first.
pub fn Plan.time_to_wait(self, now: MonotonicTime) -> Duration {
  @limits.slack - (now - @began) + 1us
}
