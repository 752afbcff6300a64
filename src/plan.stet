// A plan to switch at a good moment within a window: what it may do next, and when.
import ./protocol { MarkNumber, Position }
import ./route { Interruption }

const max_pauses = 3

// `slack` is the window less one pause, so it's how long after the plan begins a pause still may.
pub data Limits { max_pause: Duration, slack: Duration } where max_pause > 0s

// Why a plan gave up.
pub type Reason = too_many_pauses | window_closed | interrupted(Interruption)

// A trial times how long the new worker takes to reach a mark, while the clients are served.
pub data Trial {
  number: MarkNumber,
  began: MonotonicTime,
  goal: Position? = none,  // the old worker's answer to the trial's MARK
}

// A plan is `waiting` for the overdue sessions, if there are any, before its next trial. After a
// pause that timed out, it's `resting` first. A pause is a whole switch, with that number.
pub type Stage = waiting | trying(Trial) | pausing(MarkNumber) | resting(since: MonotonicTime)

pub type Plan {
  pub readonly from: Text,
  pub readonly to: Text,
  pub readonly limits: Limits,
  pub readonly began: MonotonicTime,
  pub readonly stage: Stage = :waiting,
  pub readonly pauses: Size = 0,              // how many have begun
  pub readonly trial_time: Duration? = none,  // how long the last finished trial took
}
  // **A plan pauses three times at most.** It doesn't even run a trial after the third.
  claim @pauses <= 3 and (@pauses < 3 or @stage is not :trying(_))
  claim every method except [begin_pause] {
    @pauses == old @pauses and (@stage is not :pausing(_) or @stage == old @stage)
  }

pub fn Plan.new(from: Str, to: Str, limits: Limits, now: MonotonicTime) -> Plan {
  Plan { from, to, limits, began: now }
}

pub fn Plan.is_overdue(self, busy_since: MonotonicTime?, now: MonotonicTime) -> Bool {
  busy_since is some(since) and now - since > @limits.max_pause
}

// This only applies outside a pause.
pub fn Plan.reason_to_give_up(self, now: MonotonicTime) -> Reason? {
  if @pauses >= max_pauses { return :too_many_pauses }
  if now - @began > @limits.slack { :window_closed } else { none }
}

// How long it is until the plan has something to do, if nothing happens first.
pub fn Plan.time_to_wait(self, now: MonotonicTime) -> Duration {
  until_closed = @limits.slack - (now - @began) + 1us
  :resting(since) = @stage else return until_closed
  min(until_closed, @limits.max_pause - (now - since))
}

// ## Trials

pub fn Plan.begin_trial(edit self, number: MarkNumber, now: MonotonicTime) {
  proved require @stage is :waiting and @pauses < max_pauses

  @stage = :trying(Trial { number, began: now })
}

// Returns whether this is the answer to the trial's MARK. Nothing later changes the goal.
pub fn Plan.record_mark(edit self, worker: Str, number: MarkNumber, position: Position) -> Bool {
  claim result or identical(self, old self)
  claim if result {
    old @stage is :trying(asked)
      and (worker, number) == (@from[..], asked.number)
      and asked.goal is none
      and @stage == :trying(Trial { ..asked, goal: position })
  }

  :trying(trial) = copy @stage else return false
  if worker != @from or number != trial.number or trial.goal is not none { return false }
  @stage = :trying(Trial { ..trial, goal: position })
  true
}

// Ends the trial if the new worker has now reached its goal. Returns whether it has, and did so
// quickly enough for a pause.
pub fn Plan.record_position(
  edit self,
  worker: Str,
  position: Position,
  now: MonotonicTime,
) -> Bool {
  :trying(Trial { began, goal: some(goal), .. }) = copy @stage else return false
  if worker != @to or position < goal { return false }
  @trial_time = now - began
  @stage = :waiting
  now - began <= @limits.max_pause / 2
}

// ## Pauses

pub fn Plan.begin_pause(edit self, number: MarkNumber) {
  proved require @pauses < max_pauses

  @pauses += 1
  @stage = :pausing(number)
}

// Call this when a pause has timed out.
pub fn Plan.begin_rest(edit self, now: MonotonicTime) { @stage = :resting(now) }

pub fn Plan.end_rest_if_due(edit self, now: MonotonicTime) {
  if @stage is :resting(since) and now - since >= @limits.max_pause { @stage = :waiting }
}
