// The state that all connections share. Nothing here waits. A change runs on a draft, so one that
// fails or panics leaves the state as it was.
import shared_state { SharedState, Table, Visitor }
import ./protocol { Position, Report }

pub shared port Shared = SharedState<Relay>

pub data Worker { position: Position? = none }

pub type Relay { pub readonly workers: Table<Text, Worker> = Table() }

fn Relay.visit_tables(edit self, edit visitor: Visitor) { @workers.visit(edit visitor) }

pub fn new() -> SharedState<Relay> { shared_state.new(Relay {}, Relay.visit_tables) }

// ## Workers

// Returns false if a worker with this name is connected already.
pub fn Relay.add_worker(edit self, name: Str) -> Bool {
  if @workers.has(name) { return false }
  @workers.put(name, Worker {})
  true
}

pub fn Relay.remove_worker(edit self, name: Str) { @workers.remove(name) }

pub fn Relay.handle_report(edit self, worker: Str, report: Report) {
  match report {
    :reply(_, _, _) | :ended(_) => {}  // There are no sessions yet.
    :position(position) => @workers.at_to_edit(worker).position = position
  }
}
