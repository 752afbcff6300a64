fn any_pause() -> Pause { Pause { began: Clock.monotonic(), limit: 5s } }

// A route whose first switch, from "old" to "new", is waiting for the mark.
fn marking() -> Route {
  var route = Route.new()
  route.start("old")
  _ = route.begin_switch("new", any_pause())
  expect route.advance()
  route
}

fn Route.advance_fully(edit self) {
  while @advance() {}
}

test "the switch happens exactly when the new worker has reached the mark" {
  (goal, reached) = (each(0, 7, u64.max_value()), each(0, 6, 7, 8, u64.max_value()))
  var route = marking()
  route.record_mark("old", 1, goal)
  route.record_position("new", reached)
  route.advance_fully()
  expect route.active == if reached >= goal { "new" } else { "old" }
}

test "a worker that has reported nothing hasn't reached position 0" {
  var route = marking()
  route.record_mark("old", 1, 0)
  route.record_position(each("old", "other"), 0)
  route.advance_fully()
  expect route.active == "old"
}

test "only the old worker's answer to this switch counts as the mark" {
  var route = marking()
  route.back_out()
  _ = route.begin_switch("new", any_pause())
  route.record_position("new", 100)
  route.record_mark("old", 2, 5)  // It hasn't been asked yet.
  route.advance_fully()
  route.record_mark("old", 1, 5)
  route.record_mark("new", 2, 5)
  route.record_position("old", 5)
  route.advance_fully()
  expect route.switch?.phase == :marking
}

test "the new worker has to catch up again if it falls behind during the replay" {
  var route = marking()
  route.record_mark("old", 1, 5)
  route.record_position("new", 5)
  expect route.advance() and route.switch?.phase == :replaying

  (worker, position) = each(("old", 6), ("new", 4))
  route.record_position(worker, u64(position))
  route.record_position("old", 1)
  expect not route.advance()
  route.record_position("new", 6)
  expect route.advance() and route.active == "new"
}

test "a switch needs another active worker, and no other switch" {
  var route = Route.new()
  expect route.begin_switch("new", any_pause()) fails :not_started
  route.start("old")
  expect route.start("new") fails :already_started
  expect route.begin_switch("old", any_pause()) fails :already_active
  _ = route.begin_switch("new", any_pause())
  expect route.begin_switch("other", any_pause()) fails :busy
}
