// The events on one laptop. An event is shown once all of its parents are, and hidden until then.
part proofs/history

import ./events { Action, Event, Id }
import ./graph { Graph }

pub type History {
  pub readonly shown: Graph = Graph(),
  pub readonly hidden: Map<Id, Event> = Map(),
  // For each id that isn't shown, the hidden events that name it as a parent.
  waiting_for: Map<Id, List<Id>> = Map(),
}
  claim every id, event in @hidden { event.id == id and not @shown.has(id) }
  // Nothing stays hidden once its parents are shown.
  claim every _, event in @hidden { not @shown.has_all(event.parents) }
  claim @is_indexed()

// Whether each hidden event is listed under every parent that it waits for.
spec fn History.is_indexed(self) -> Bool {
  every id, event in @hidden {
    every parent in event.parents { @shown.has(parent) or is_listed(@waiting_for, parent, id) }
  }
}

spec fn is_listed(waiting_for: Map<Id, List<Id>>, parent: Id, child: Id) -> Bool {
  waiting_for.get(parent) is some(children) and children.has(child)
}

pub fn History.new() -> History { History {} }

// Whether the event has arrived, even if it's still hidden.
pub fn History.has(self, id: Id) -> Bool { @shown.has(id) or @hidden.has(id) }

// Whether every event of `earlier` is still here, unchanged, and still shown if it was.
pub spec fn History.extends(self, earlier: History) -> Bool {
  (every id, event in earlier.shown.events { @shown.events.get(id) == event })
    and every id, event in earlier.hidden {
      @shown.events.get(id) == event or @hidden.get(id) == event
    }
}

// The event that has arrived with this id, whether it's shown or hidden.
pub spec fn History.event(self, id: Id) -> Event? { @shown.events.get(id) else @hidden.get(id) }

// Whether each event here was in `earlier`, or is one of `arrivals`.
pub spec fn History.comes_from(self, earlier: History, arrivals: [Event]) -> Bool {
  every id: Id {
    if @event(id) is some(event) { earlier.event(id) == event or arrivals.has(event) }
  }
}

// Keeps the event, and shows all that was waiting for it. Returns false if it was already here.
pub fn History.add(edit self, event: Event) -> ignorable Bool {
  claim result == not (old self).has(event.id)
  claim @has(event.id)
  claim if result {
    @shown.events.get(event.id) == event or @hidden.get(event.id) == event
  }

  claim @extends(old self)
  claim @shown.keeps_order(old @shown)
  claim every id: Id { id == event.id or @has(id) == (old self).has(id) }

  if @has(event.id) { return false }
  list_under_missing_parents(edit @waiting_for, event, @shown)
  @hidden[event.id] = event

  var candidates: List<Id> = [event.id]
  while candidates.pop() is some(id) {
    invariant every key, kept in @hidden { kept.id == key and not @shown.has(key) }
    invariant every key, kept in @hidden { candidates.has(key) or not @shown.has_all(kept.parents) }
    invariant @is_indexed()
    invariant @shown.events.get(event.id) == event or @hidden.get(event.id) == event
    invariant @extends(old self)
    invariant @shown.keeps_order(old @shown)
    invariant every other: Id {
      if @shown.has(other) or @hidden.has(other) { other == event.id or (old self).has(other) }
    }

    if @hidden.get(id) is some(ready) and @shown.has_all(ready.parents) {
      @shown.add(ready)
      @hidden.swap_remove(id)
      candidates.append(@waiting_for.swap_remove(id) else [])
    }
  }

  true
}

pub fn History.add_all(edit self, events: [Event]) {
  claim every event in events { @has(event.id) }
  claim @extends(old self) and @comes_from(old self, events)
  claim @shown.keeps_order(old @shown)
  claim if events.is_empty() { identical(self, old self) }

  for event in events { @add(event) }
}

fn list_under_missing_parents(edit waiting_for: Map<Id, List<Id>>, event: Event, shown: Graph) {
  claim every parent in event.parents {
    shown.has(parent) or is_listed(waiting_for, parent, event.id)
  }

  claim every parent: Id, child: Id {
    if is_listed(old waiting_for, parent, child) { is_listed(waiting_for, parent, child) }
  }

  for parent in event.parents {
    if not shown.has(parent) { waiting_for.get_or_insert(parent, []).push(event.id) }
  }
}

// Whether both mean the same event by each id that they share. Only a hash collision could make
// this false.
pub spec fn History.agrees_with(self, other: Graph) -> Bool {
  @shown.agrees_with(other)
    and every id, event in other.events { not @hidden.has(id) or @hidden.get(id) == event }
}

pub type UnknownIssue {}

// Adds a new event, which follows everything that's shown. Unless it opens an issue, its issue has
// to be shown.
pub fn History.write(edit self, author: Str, take action: Action) -> ignorable Id {
  claim fails == ((old action).issue() is some(issue) and not (old self).shows_issue(issue))
  claim if succeeds { @has(result) } else { identical(self, old self) }
  claim @extends(old self)
  claim @shown.keeps_order(old @shown)

  if action.issue() is some(issue) and not @shows_issue(issue) { fail UnknownIssue {} }
  event = Event(@shown.heads, author, action)
  @add(event)
  event.id
}

fn History.shows_issue(self, issue: Id) -> Bool {
  @shown.events.get(issue) is some(event) and event.action is :open(_)
}
