// The events on one laptop. An event is shown once all of its parents are, and hidden until then.
part proofs/history

import ./events { Action, Event, Id }
import ./graph { Graph }

// Longer shortcuts could take memory in proportion to the square of the history. An event with more
// holes behind it is searched the long way, but only in a round that fills or finds that many.
const max_shortcut = 64

pub type History {
  pub readonly shown: Graph = Graph(),
  pub readonly hidden: Map<Id, Event> = Map(),
  // For each id that isn't shown, the hidden events that name it as a parent.
  waiting_for: Map<Id, List<Id>> = Map(),
  // For some hidden events, the holes that were once behind them. A search that takes those for the
  // event's parents finds the same holes as it would the long way, in the same order.
  shortcuts: Map<Id, List<Id>> = Map(),
}
  claim every id, event in @hidden { event.id == id and not @shown.has(id) }
  // Nothing stays hidden once its parents are shown.
  claim every _, event in @hidden { not @shown.has_all(event.parents) }
  claim @is_indexed()
  claim every id, ids in @shortcuts { @are_behind(ids, id) }

// Whether each hidden event is listed under every parent that it waits for.
spec fn History.is_indexed(self) -> Bool {
  every id, event in @hidden {
    every parent in event.parents { @shown.has(parent) or is_listed(@waiting_for, parent, id) }
  }
}

spec fn is_listed(waiting_for: Map<Id, List<Id>>, parent: Id, child: Id) -> Bool {
  waiting_for.get(parent) is some(children) and children.has(child)
}

pub fn History.new() -> History { History {} }

// Whether the event has arrived, even if it's still hidden.
pub fn History.has(self, id: Id) -> Bool { @shown.has(id) or @hidden.has(id) }

// Whether every event of `earlier` is still here, unchanged, and still shown if it was.
pub spec fn History.extends(self, earlier: History) -> Bool {
  (every id, event in earlier.shown.events { @shown.events.get(id) == event })
    and every id, event in earlier.hidden {
      @shown.events.get(id) == event or @hidden.get(id) == event
    }
}

// The event that has arrived with this id, whether it's shown or hidden.
pub spec fn History.event(self, id: Id) -> Event? { @shown.events.get(id) else @hidden.get(id) }

// Whether each event here was in `earlier`, or is one of `arrivals`.
pub spec fn History.comes_from(self, earlier: History, arrivals: [Event]) -> Bool {
  every id: Id {
    if @event(id) is some(event) { earlier.event(id) == event or arrivals.has(event) }
  }
}

// Keeps the event, and shows all that was waiting for it. Returns false if it was already here.
pub fn History.add(edit self, event: Event) -> ignorable Bool {
  claim result == not (old self).has(event.id)
  claim @has(event.id)
  claim if result {
    @shown.events.get(event.id) == event or @hidden.get(event.id) == event
  }

  claim @extends(old self)
  claim @shown.keeps_order(old @shown)
  claim every id: Id { id == event.id or @has(id) == (old self).has(id) }

  if @has(event.id) { return false }
  list_under_missing_parents(edit @waiting_for, event, @shown)
  @hidden[event.id] = event

  var candidates: List<Id> = [event.id]
  while candidates.pop() is some(id) {
    invariant every key, kept in @hidden { kept.id == key and not @shown.has(key) }
    invariant every key, kept in @hidden { candidates.has(key) or not @shown.has_all(kept.parents) }
    invariant @is_indexed()
    invariant @shown.events.get(event.id) == event or @hidden.get(event.id) == event
    invariant @extends(old self)
    invariant @shown.keeps_order(old @shown)
    invariant every other: Id {
      if @shown.has(other) or @hidden.has(other) { other == event.id or (old self).has(other) }
    }

    if @hidden.get(id) is some(ready) and @shown.has_all(ready.parents) {
      @shown.add(ready)
      @hidden.swap_remove(id)
      @shortcuts.swap_remove(id)
      candidates.append(@waiting_for.swap_remove(id) else [])
    }
  }

  true
}

pub fn History.add_all(edit self, events: [Event]) {
  claim every event in events { @has(event.id) }
  claim @extends(old self) and @comes_from(old self, events)
  claim @shown.keeps_order(old @shown)
  claim if events.is_empty() { identical(self, old self) }

  // A search for the holes behind these events comes next.
  if not @hidden.is_empty() { @shorten_paths(events.flat_map(event => event.parents)) }
  for event in events { @add(event) }
}

// Gives shortcuts to the hidden events among these and behind them, so that a long chase needn't
// search the same ones every round. Each gets its own after those behind it have theirs.
fn History.shorten_paths(edit self, ids: [Id]) {
  claim identical(self, History { ..old self, shortcuts: @shortcuts })
  claim if ids.is_empty() { identical(self, old self) }
  claim terminates

  var to_visit = ids.map(id => (id, false)), visited = Set<Id>()
  while to_visit.pop() is some((id, is_leaving)) {
    invariant every key, kept in @shortcuts { @are_behind(kept, key) }
    invariant if ids.is_empty() { to_visit.is_empty() and identical(self, old self) }
    decreases (@hidden.entry_list().count(entry => not visited.has(entry.key)), to_visit.size)

    event = @hidden.get(id) else continue
    if is_leaving {
      if @shortcut_for(event) is some(holes) { @shortcuts[id] = holes }
    } else if visited.add(id) {
      to_visit.push((id, true))
      for next in @steps_back(event) { to_visit.push((next, false)) }
    }
  }
}

// The holes behind a hidden event, if they're few and at most two steps back. A search takes the
// last step first, so they're in the reverse of the order in which it finds them.
fn History.shortcut_for(self, event: Event) -> List<Id>? {
  proved require @hidden.get(event.id) == event
  claim if result is some(ids) { @are_behind(ids, event.id) }

  var holes = Set<Id>()
  for near in reverse @steps_back(event) {
    invariant @are_behind(holes.keys(), event.id)

    further: [Id] = if @hidden.get(near) is some(next) { @steps_back(next) } else { [near] }
    for far in reverse further {
      invariant @are_behind(holes.keys(), event.id)

      if @shown.has(far) { continue }
      holes.add(far)
      if @hidden.has(far) or holes.size > max_shortcut { return none }
    }
  }

  holes.into_list().reversed()
}

// Where a search for holes goes from a hidden event. Checking that a shortcut leads somewhere saves
// having to prove that it misses nothing.
fn History.steps_back(self, event: Event) -> [Id] {
  if @shortcuts.get(event.id) is some(ids) and not @shown.has_all(ids) {
    ids
  } else {
    event.parents
  }
}

fn list_under_missing_parents(edit waiting_for: Map<Id, List<Id>>, event: Event, shown: Graph) {
  claim every parent in event.parents {
    shown.has(parent) or is_listed(waiting_for, parent, event.id)
  }

  claim every parent: Id, child: Id {
    if is_listed(old waiting_for, parent, child) { is_listed(waiting_for, parent, child) }
  }

  for parent in event.parents {
    if not shown.has(parent) { waiting_for.get_or_insert(parent, []).push(event.id) }
  }
}

// Whether both mean the same event by each id that they share. Only a hash collision could make
// this false.
pub spec fn History.agrees_with(self, other: Graph) -> Bool {
  @shown.agrees_with(other)
    and every id, event in other.events { not @hidden.has(id) or @hidden.get(id) == event }
}

// Whether asking for `wanted` brings `heads` closer to being shown: none of it has arrived, whoever
// shows the heads and sent `fetched` can send all of it, and it's only empty once the heads are
// shown here. Network's claims show that `fetched` only ever holds the heads and their ancestors.
pub spec fn History.is_good_request(self, wanted: [Id], heads: [Id], fetched: [Event]) -> Bool {
  (every id in wanted { not @has(id) }) and every source: Graph {
    if @agrees_with(source)
        and source.has_all(heads)
        and every event in fetched { source.has(event.id) } {
      source.has_all(wanted) and wanted.is_empty() == @shown.has_all(heads)
    }
  }
}

// The events that keep `heads` from being shown, as far as this laptop can tell: each is one of
// `heads` or a parent of a hidden ancestor, and hasn't arrived.
pub fn History.holes(self, heads: [Id]) -> List<Id> {
  claim @is_good_request(result, heads, [])
  claim terminates

  var to_visit = copy heads, visited = Set<Id>(), holes = List<Id>()
  while to_visit.pop() is some(id) {
    invariant every hole in holes { not @has(hole) }
    invariant every head in heads { @shown.has(head) or visited.has(head) or to_visit.has(head) }
    invariant every seen in visited { holes.has(seen) or @waits_on(seen, visited, to_visit) }
    invariant if @shown.has_all(heads) { holes.is_empty() and @shown.has_all(to_visit) }
    invariant every source: Graph {
      if @agrees_with(source) and source.has_all(heads) {
        source.has_all(to_visit) and source.has_all(holes)
      }
    }

    decreases (@hidden.entry_list().count(entry => not visited.has(entry.key)), to_visit.size)

    if @shown.has(id) or not visited.add(id) { continue }
    if @hidden.get(id) is some(event) {
      to_visit.extend(@steps_back(event))
    } else {
      holes.push(id)
    }
  }

  prove every source: Graph {
    if @agrees_with(source) and source.has_all(heads) and holes.is_empty() { @shown.has_all(heads) }
  } by {
    prove every head in heads { not visited.has(head) } by {
      waits_for_a_hole(self, source, visited, head)
    }
  }

  holes
}

// The holes behind events that have just arrived. Parents are sent first, so none of these is only
// waiting its turn.
pub fn History.holes_behind(self, fetched: [Event]) -> List<Id> {
  claim @is_good_request(result, fetched.map(event => event.id), [])

  @holes(fetched.map(event => event.id))
}

// The holes that are left behind `heads`, once `fetched` has filled all that were asked for. They
// can only lie behind those events, so a long chase needn't walk back from the heads every round.
pub fn History.next_holes(self, heads: [Id], fetched: [Event]) -> List<Id> {
  claim @is_good_request(result, heads, fetched)

  if @shown.has_all(heads) { return [] }
  found = @holes_behind(fetched)

  // A peer that sent less than it was asked for is asked again.
  if found.is_empty() { @holes(heads) } else { found }
}

pub type UnknownIssue {}

// Adds a new event, which follows everything that's shown. Unless it opens an issue, its issue has
// to be shown.
pub fn History.write(edit self, author: Str, take action: Action) -> ignorable Id {
  claim fails == ((old action).issue() is some(issue) and not (old self).shows_issue(issue))
  claim if succeeds { @has(result) } else { identical(self, old self) }
  claim @extends(old self)
  claim @shown.keeps_order(old @shown)

  if action.issue() is some(issue) and not @shows_issue(issue) { fail UnknownIssue {} }
  event = Event(@shown.heads, author, action)
  @add(event)
  event.id
}

fn History.shows_issue(self, issue: Id) -> Bool {
  @shown.events.get(issue) is some(event) and event.action is :open(_)
}

// What's shown depends only on which events have arrived, and not on their order.
pub proof fn same_events_same_shown(mine: History, theirs: History) {
  require every id: Id { mine.event(id) == theirs.event(id) }
  claim mine.shown.events == theirs.shown.events

  prove every id, _ in mine.shown.events { theirs.shown.has(id) } by {
    is_shown_too(mine, theirs, id)
  }

  prove every id, _ in theirs.shown.events { mine.shown.has(id) } by {
    is_shown_too(theirs, mine, id)
  }
}
