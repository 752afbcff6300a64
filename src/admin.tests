import sim
import tasks

test "a pause ends if its administrator's task is stopped" with Shared = relay.new() {
  shared_state.change(Shared, (relay, tx) => {
    for name in ["old", "new"] { _ = relay.add_worker(edit tx, name) }

    relay.start(edit tx, "old")
  })

  sim.allow_panics(1)
  tasks.isolated(() => {
    _ = tasks.all(
      () => run_switch("new", forever),
      () => {
        _ = tasks.sleep(1s)
        if answer("STATUS").contains("switch to new") {
          panic("a fault in the middle of the pause")
        }
      },
    )
  }) catch _ {}

  expect not answer("STATUS").contains("switch to new")
  expect answer("SWITCH new 1").contains("ERR backed-out timed-out while marking")
}
