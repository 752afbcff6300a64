// Which worker serves the clients, and how far a switch to another has got.
import ./protocol { MarkNumber, Position }

// A switch goes through these in order. It waits for the sessions to become idle, for the old
// worker's last committed position, for the new worker to reach that, and for the replay.
pub table Phase | word: Str {
  parking       | "parking"
  marking       | "marking"
  catching_up   | "catching-up"
  replaying     | "restoring"
}

// The time in which a switch holds the clients' requests.
pub data Pause { began: MonotonicTime, limit: Duration }

pub fn Pause.time_left(self, now: MonotonicTime) -> Duration { @limit - (now - @began) }

pub data Switch {
  number: MarkNumber,
  from: Text,
  to: Text,
  pause: Pause,
  phase: Phase = :parking,
  goal: Position? = none,     // the old worker's last committed position, once it has marked one
  reached: Position? = none,  // the new worker's latest report since the switch began
}

pub fn Switch.has_caught_up(self) -> Bool {
  @goal is some(goal) and @reached is some(reached) and reached >= goal
}

// What stops a switch or a plan from outside.
pub type Interruption = canceled | shutting_down | worker_lost(Text)

// Why a command can't be carried out.
pub table Refusal | word: Str {
  no_such_worker  | "no-such-worker"
  no_such_session | "no-such-session"
  already_started | "already-started"
  not_started     | "not-started"
  already_active  | "already-active"
  active_is_gone  | "active-worker-is-gone"
  busy            | "switch-in-progress"
  no_switch       | "no-switch"
  shutting_down   | "shutting-down"
}

pub type Route {
  pub readonly active: Text? = none,
  pub readonly switch: Switch? = none,
  pub readonly last_number: MarkNumber = 0,
}
  // **No switch before the new worker has caught up.** Once a worker is active, another only takes
  // over at the end of a switch in which it reached the goal.
  claim every method {
    if old @active is not none and @active != old @active {
      old @switch is some(ended)
        and ended.from == old @active
        and @active == ended.to
        and ended.goal is some(goal)
        and ended.reached is some(reached)
        and reached >= goal
    }
  }

  // Those two positions only come from the workers' reports, made during this switch.
  claim every method except [record_mark, record_position] {
    if @switch is some(now) {
      now.goal == old @switch?.goal and now.reached == old @switch?.reached
    }
  }

  claim if @switch is some(now) {
    now.from == @active
      and now.to != now.from
      and now.number <= @last_number
      and (now.goal is none) == (now.phase is :parking | :marking)
  }

pub fn Route.new() -> Route { Route {} }

pub fn Route.start(edit self, worker: Str) {
  if @active is not none { fail Refusal.already_started }
  @active = worker
}

// The worker that a switch to this one would be from. Fails if the route allows no such switch.
pub fn Route.worker_to_leave_for(self, to: Str) -> Text {
  from = copy @active else fail Refusal.not_started
  if @switch is not none { fail Refusal.busy }
  if to == from { fail Refusal.already_active }
  from
}

pub fn Route.next_mark_number(edit self) -> MarkNumber {
  @last_number += 1
  @last_number
}

pub fn Route.begin_switch(edit self, to: Str, pause: Pause) -> Switch {
  from = @worker_to_leave_for(to)
  switch = Switch { number: @next_mark_number(), from, to, pause }
  @switch = switch
  switch
}

// Moves to the next phase, if the workers' reports allow it, and returns whether it did. After the
// last phase, the new worker is active. Call this only while no session is holding the switch up.
pub fn Route.advance(edit self) -> Bool {
  // A switch whose new worker has caught up is never held back.
  claim if old @switch is some(before) and before.has_caught_up() { result }

  edit switch = @switch else return false
  match switch.phase {
    :parking => switch.phase = :marking
    :catching_up if switch.has_caught_up() => switch.phase = :replaying
    :replaying if switch.has_caught_up() => {
      @active = switch.to
      @switch = none
    }
    :marking | :catching_up | :replaying => return false
  }

  true
}

// Takes the old worker's answer to MARK. An answer to an earlier switch may be out of date.
pub fn Route.record_mark(edit self, worker: Str, number: MarkNumber, position: Position) {
  claim @switch?.reached == old @switch?.reached
  claim if @switch?.goal != old @switch?.goal {
    old @switch is some(before)
      and before.phase is :marking
      and (worker, number) == (before.from[..], before.number)
      and @switch?.goal == position
  }

  edit switch = @switch else return
  if switch.phase is :marking and worker == switch.from and number == switch.number {
    switch.goal = position
    switch.phase = :catching_up
  }
}

// If the old worker commits more after its mark, the new one has to reach that too.
pub fn Route.record_position(edit self, worker: Str, position: Position) {
  claim (@switch is none) == (old @switch is none)
  claim if old @switch is some(before) and @switch is some(now) {
    now.reached == (if worker == before.to { position } else { before.reached })
      and match before.goal {
        some(goal) => now.goal == if worker == before.from { max(goal, position) } else { goal }
        none => now.goal is none
      }
  }

  edit switch = @switch else return
  if worker == switch.to {
    switch.reached = position
  } else if worker == switch.from and switch.goal is some(goal) {
    switch.goal = max(goal, position)
  }
}

pub fn Route.back_out(edit self) { @switch = none }
