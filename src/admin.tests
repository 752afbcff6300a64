import sim
import tasks
import ./protocol { Report }

fn start_old_worker() {
  shared_state.change(Shared, (relay, tx) => {
    for name in ["old", "new"] { _ = relay.add_worker(edit tx, name) }

    relay.start(edit tx, "old")
  })
}

test "a pause ends if its administrator's task is stopped" with Shared = relay.new() {
  start_old_worker()
  sim.allow_panics(1)
  tasks.isolated(() => {
    _ = tasks.all(
      () => run_switch("new", forever),
      () => {
        _ = tasks.sleep(1s)
        if answer("STATUS").contains("switch to new") {
          panic("a fault in the middle of the pause")
        }
      },
    )
  }) catch _ {}

  expect not answer("STATUS").contains("switch to new")
  expect answer("SWITCH new 1").contains("ERR backed-out timed-out while marking")
}

test "a plan ends if its administrator's task is canceled" with Shared = relay.new() {
  start_old_worker()
  text = tasks.limit_waits(1s, () => answer("SWITCH new 1000 WITHIN 60000"))
  expect text.ends_with("ERR gave-up canceled pauses 0 trial-ms unknown\n")
  expect answer("SWITCH new 1").contains("ERR backed-out timed-out while marking")
}

test "a plan and its pause end if its administrator's task is stopped" with Shared = relay.new() {
  start_old_worker()
  is_paused = each(false, true)
  began = Clock.monotonic()
  sim.allow_panics(1)
  tasks.isolated(() => {
    _ = tasks.all(
      () => answer("SWITCH new 9000 WITHIN 60000"),
      () => {
        _ = tasks.sleep(1s)
        shared_state.change(Shared, (relay, tx) => {
          for (name, report) in [("old", Report.marked(1, 40)), ("new", :position(40))] {
            link = relay.link_of(name) else panic("both are connected")
            if is_paused { relay.handle_report(edit tx, link, report) }
          }
        })

        status = answer("STATUS")
        if status.contains("plan to new") and status.contains("switch to new") == is_paused {
          panic("a fault in the middle of the plan")
        }
      },
    )
  }) catch _ {}

  expect Clock.monotonic() - began < 2s and not answer("STATUS").contains(" to new")
  expect answer("SWITCH new 1").contains("ERR backed-out timed-out while marking")
}
