// The workers' connections as they come and go, and the choice of the first active worker.
part of relay

pub const worker_removed = tasks.Notify.new()

pub type LinkNumber = u64

// One connection of a worker. Its replacement has the same name, and a higher number.
pub data Link { name: Text, number: LinkNumber }

pub data Worker {
  link_number: LinkNumber,
  position: Position? = none,
  outbox: Queue<Order> = Queue(),
}

fn Worker.visit_tables(edit self, edit visitor: Visitor) { @outbox.visit(edit visitor) }

pub fn Relay.is_connected(self, link: Link) -> Bool {
  @workers.get(link.name)?.link_number == link.number
}

pub fn Relay.link_of(self, name: Str) -> Link? {
  claim (result is none) == not @workers.has(name)
  claim if result is some(link) { link.name == name and @is_connected(link) }

  Link { name, number: (try @workers.get(name)).link_number }
}

// Returns none if a worker with this name is connected already.
pub fn Relay.add_worker(edit self, edit tx: Tx, name: Str) -> Link? {
  claim (result is none) == (old @workers).has(name)
  claim if result is some(added) { added.name == name and added.number > old @last_link }
  claim every link: Link {
    @is_connected(link) == ((old self).is_connected(link) or link == result)
  }

  if @workers.has(name) { return none }
  @last_link += 1
  @workers.put(name, Worker { link_number: @last_link })
  if @route.active == name { @order(edit tx, name, :active) }
  Link { name, number: @last_link }
}

pub fn Relay.remove_worker(edit self, edit tx: Tx, link: Link) {
  // The name is free at once, and **removing a connection again doesn't disturb its replacement.**
  spec was_connected = (old self).is_connected(link)
  claim if was_connected { not @workers.has(link.name) } else { identical(self, old self) }
  claim every other: Link {
    @is_connected(other) == ((old self).is_connected(other) and other != link)
  }

  claim @route.active == old @route.active
  claim if link.name != @route.active {
    every id: SessionId { keeps(old @sessions, @sessions, id) }
  }

  claim if was_connected and old @route.switch is some(switch) {
    @route.switch == if link.name == switch.from or link.name == switch.to { none } else { switch }
  }

  if not @is_connected(link) { return }
  name = link.name
  if @route.switch is some(switch) and (switch.from == name or switch.to == name) {
    @back_out(edit tx, :interrupted(:worker_lost(name)), [])
  }

  if @has_plan_outside_pause() and (@plan?.from == name or @plan?.to == name) {
    @give_up(edit tx, :interrupted(:worker_lost(name)))
  }

  @workers.remove(name)
  tx.wake_all(worker_removed)
  if @route.active != name { return }
  spec others = @workers
  for id in @sessions.keys() {
    invariant has_same_links(others, @workers)
    invariant every other: SessionId { not revives(old @sessions, @sessions, other) }

    is_expected = @is_shutting_down and @sessions.at(id).stage is not :sent(_)
    @end_session(edit tx, id, if is_expected { :shutting_down } else { :worker_lost })
  }
}

// Chooses the first worker to serve clients.
pub fn Relay.start(edit self, edit tx: Tx, worker: Str) {
  if not @workers.has(worker) { fail Refusal.no_such_worker }
  @route.start(worker)
  @order(edit tx, worker, :active)
  tx.log_after_commit("worker {worker} is active")
}
