// A session's settings and named statements, and the requests that rebuild them on another worker.
import ./protocol { Name, Payload, Reply, Request }

// These limits apply to a session's settings, and separately to its statements.
const max_entries = 4096
const max_total_size = 16 << 20

// Frozen, because every request copies its session, and few of them change the setup.
pub type Entries = Frozen<Map<Name, Payload>>

pub type Setup {
  pub readonly committed: Entries = Frozen.of(Map()),  // the settings that a rollback returns to
  pub readonly current: Entries = Frozen.of(Map()),    // the settings as the transaction sees them
  pub readonly statements: Entries = Frozen.of(Map()),
}

pub spec fn Setup.is_empty(self) -> Bool {
  @committed.is_empty() and @current.is_empty() and @statements.is_empty()
}

// A setting's value once a request has been answered, unless that rolls it back.
pub spec fn Setup.setting_after(self, request: Request, reply: Reply, name: Name) -> Payload? {
  match request {
    :set(changed, value) if reply.is_ok and changed == name => value
    :reset(changed) if reply.is_ok and changed == name => none
    else => @current.get(name)
  }
}

// The settings' names once a request has been answered, in the order in which each was last set,
// unless that rolls them back.
pub spec fn Setup.order_after(self, request: Request, reply: Reply) -> [Name] {
  names = @current.keys()
  match request {
    :set(changed, _) if reply.is_ok => names.filter(name => name != changed) + [changed]
    :reset(changed) if reply.is_ok => names.filter(name => name != changed)
    else => names
  }
}

// A statement's text once a request has been answered.
pub spec fn Setup.statement_after(self, request: Request, reply: Reply, name: Name) -> Payload? {
  match request {
    :prepare(changed, text) if reply.is_ok and changed == name => text
    :deallocate(changed) if reply.is_ok and changed == name => none
    else => @statements.get(name)
  }
}

pub fn Setup.new() -> Setup { Setup {} }

// Follows what a request did at the worker.
pub fn Setup.record(edit self, request: Request, reply: Reply) {
  // **Rolled-back settings are never replayed.** Only a commit changes the settings that are
  // replayed, and a rollback leaves nothing for a later commit to pick up.
  spec is_commit = reply.outcome is :committed and request is not :rollback
  claim if not is_commit { identical(@committed, old @committed) }
  claim if reply.outcome is not :open { identical(@current, @committed) }

  // Otherwise each name has what the last accepted request gave it.
  claim if is_commit or reply.outcome is :open {
    every name: Name {
      @current.get(name) == (old self).setting_after(request, reply, name)
    }
  }

  claim every name: Name {
    @statements.get(name) == (old self).statement_after(request, reply, name)
  }

  // **Settings stay in the order in which each was last set,** since one may undo another.
  claim if is_commit or reply.outcome is :open {
    @current.keys() == (old self).order_after(request, reply)
  }

  if reply.is_ok { @apply(request) }
  match reply.outcome {
    :open => {}
    // A ROLLBACK keeps nothing, whatever the worker calls it.
    :committed if request is not :rollback => @committed = @current
    :committed | :rolled_back => @current = @committed
  }
}

fn Setup.apply(edit self, request: Request) {
  match request {
    :set(name, value) => @current.edit_value(entries => {
      remove_in_order(edit entries, name)
      entries[name] = value
    })
    :reset(name) => @current.edit_value(entries => remove_in_order(edit entries, name))
    :prepare(name, text) => @statements.edit_value(entries => entries[name] = text)
    :deallocate(name) => _ = @statements.edit_value(entries => entries.swap_remove(name))
    :open(_) | :begin | :commit | :rollback | :query(_) | :execute(_, _) => {}
  }
}

// `swap_remove` would move the last entry into the gap.
fn remove_in_order(edit entries: Map<Name, Payload>, name: Name) {
  claim entries.keys() == (old entries).keys().filter(other => other != name)

  if entries.has(name) { entries.retain((other, _) => other != name) }
}

// One of the requests that rebuild this setup, or none after the last. Settings come first, since
// they can change what a statement means.
pub fn Setup.replay_step(self, index: Size) -> Request? {
  // There's one step for each committed setting and each statement, and nothing else.
  claim (result is none) == (index >= @committed.size + @statements.size)
  claim match result {
    some(:set(name, value)) => @committed.get(name) == value and @committed.position(name) == index
    some(:prepare(name, text)) =>
      @statements.get(name) == text and @statements.position(name) == index - @committed.size
    some(_) => false
    none => true
  }

  if index < @committed.size {
    return :set(@committed.key_at(index), @committed.value_at(index))
  }

  statement = index - @committed.size
  if statement >= @statements.size { return none }
  :prepare(@statements.key_at(statement), @statements.value_at(statement))
}

// `has_memory` says whether the process has room for any setup to grow.
pub fn Setup.has_room_for(self, request: Request, has_memory: Bool) -> Bool {
  match request {
    :set(name, value) => has_memory and fits(@current, name, value)
    :prepare(name, text) => has_memory and fits(@statements, name, text)
    else => true
  }
}

fn fits(entries: Entries, name: Name, value: Payload) -> Bool {
  var count = 1, size = value.size
  for other, other_value in entries.value {
    if other == name { continue }
    count += 1
    size += other_value.size
  }

  count <= max_entries and size <= max_total_size
}
