// The workers' outboxes, and when a worker may be sent each order.
part of relay

const max_orders_per_batch = 256
const order_added = tasks.Notify.new()

pub fn orders_for(worker: Str) -> tasks.Notify { order_added.derive_from_text(worker) }

// This has to stay the only function that adds to an outbox.
fn Relay.order(edit self, edit tx: Tx, worker: Str, take order: Order) {
  proved require @may_send(worker, order)
  claim has_same_links(old @workers, @workers)

  if order is :request(id, number, _) {
    @highest_sent = proof_only(@highest_sent.with_entry(id, number))
  }

  if order is :mark(number) { @highest_mark = proof_only(number) }
  enqueue(edit @workers.at_to_edit(worker).outbox, order)
  tx.wake_all(orders_for(worker))
}

// New goals can keep coming for a worker that isn't reading, and only the latest matters. Every
// other order takes an answer, a session or a command, so those don't pile up as time passes.
fn enqueue(edit outbox: Queue<Order>, take order: Order) {
  if order is :reach(_) and outbox.size() >= max_orders_per_batch {
    edit last = outbox.get_to_edit(outbox.size() - 1) else panic("the outbox isn't empty")
    if last is :reach(_) {
      last = order
      return
    }
  }

  outbox.push_back(order)
}

fn Relay.send_call(edit self, edit tx: Tx, id: SessionId, call: Call) {
  proved require @may_send(call.worker, :request(id, call.number, call.request))

  @order(edit tx, call.worker, :request(id, call.number, call.request))
}

pub fn Relay.has_orders(self, link: Link) -> Bool {
  @is_connected(link) and not @workers.at(link.name).outbox.is_empty()
}

pub fn Relay.take_orders(edit self, link: Link) -> List<Order> {
  claim (old self).is_connected(link) or (result.is_empty() and identical(self, old self))

  if not @is_connected(link) { return [] }
  edit outbox = @workers.at_to_edit(link.name).outbox
  var orders = List<Order>()
  while orders.size < max_orders_per_batch and outbox.pop_front() is some(order) {
    orders.push(order)
  }

  orders
}

// ## What may be sent

// Every order goes through `Relay.order`, whose callers have to prove this.
spec fn Relay.may_send(self, worker: Str, order: Order) -> Bool {
  match order {
    :active => @route.active == worker
    :standby => @route.active != worker

    // **A switch's mark is only asked for once every session is parked.** No number is asked for
    // twice, so **an answer to a trial can't pass for it.**
    :mark(number) => @highest_mark < number <= @route.last_number and match @route.switch {
      some(switch) => (switch.from[..], switch.number, switch.phase) == (worker, number, :marking)
        and every id: SessionId { not may_commit(@sessions, id) }
      none =>
        @route.active == worker and @plan?.stage is some(:trying(trial)) and trial.number == number
    }

    :reach(goal) => match @route.switch {
      some(switch) => switch.to == worker and switch.goal == goal
      none => @plan?.to == worker and @plan?.stage is some(:trying(trial)) and trial.goal == goal
    }

    // **No request is sent twice.** Its session gives it one number, which can't be sent again.
    // **None is sent in a shutdown,** which might not last until its reply. **Nor is one
    // sent for a session that has been killed.**
    :request(id, number, request) => not @is_shutting_down
      and @sessions.get(id) is some(session)
      and not session.is_killed
      and number == session.last_number
      and number > (@highest_sent.get(id) else 0)
      and (@may_run(worker, session, request) or @may_replay(worker, session, request))

    // A session that's in use, or being replayed, is never closed there.
    :close(id) => not (@sessions.get(id) is some(session)
      and not session.is_killed
      and (session.worker == worker or session.replay?.worker == worker))
  }
}

// This doesn't call `Session.is_busy`, so that a slip there can't change what's claimed.
spec fn may_commit(sessions: Sessions, id: SessionId) -> Bool {
  sessions.get(id) is some(session) and (session.is_in_transaction or session.stage is :sent(_))
}

// A client's request goes to the active worker. In a pause it has to be part of an open
// transaction, and **none is sent from the mark until the pause ends.**
spec fn Relay.may_run(self, worker: Str, session: Session, request: Request) -> Bool {
  session.stage == :sent(request) and @route.active == worker and match @route.switch {
    some(switch) => switch.phase is :parking and session.is_in_transaction
    none => true
  }
}

// The new worker is only sent a replay's next request, and **isn't asked to open a session until it
// has reached the mark.**
spec fn Relay.may_replay(self, worker: Str, session: Session, request: Request) -> Bool {
  session.replay?.pending == request
    and @route.switch is some(switch)
    and switch.phase is :replaying
    and switch.to == worker
    and (request is not :open(_) or has_reached(switch.goal, switch.reached))
}

spec fn has_reached(goal: Position?, reached: Position?) -> Bool {
  goal is some(low) and reached is some(high) and high >= low
}
