// Finds a laptop's holes: the events that haven't arrived, and keep others from being shown.
//
// A search goes back through hidden events, depth first. From each one it has a list of steps, and
// takes the last of them first. That fixes the order of the holes, which a trace shows.
part proofs/holes

import ./events { Event, Id }
import ./graph { Graph }
import ./history { History }

// Longer shortcuts could take memory in proportion to the square of the history. An event with more
// holes behind it is searched the long way, but only in a round that fills or finds that many.
const max_shortcut = 64

// Remembers enough of its searches that a long chase needn't go over the same events every round.
pub type HoleFinder {
  // For some hidden events, the holes that were once behind them. A search steps to those in place
  // of the event's parents.
  shortcuts: Map<Id, List<Id>> = Map(),
}

// Whether each shortcut leads only to ancestors of its event.
pub spec fn HoleFinder.is_for(self, history: History) -> Bool {
  every id, ids in @shortcuts { are_behind(history, ids, id) }
}

// Whether asking for `wanted` brings `heads` closer to being shown: none of it has arrived, whoever
// shows the heads and sent `fetched` can send all of it, and it's only empty once the heads are
// shown here. Network's claims show that `fetched` only ever holds the heads and their ancestors.
pub spec fn is_good_request(history: History, wanted: [Id], heads: [Id], fetched: [Event]) -> Bool {
  (every id in wanted { not history.has(id) }) and every source: Graph {
    if history.agrees_with(source)
        and source.has_all(heads)
        and every event in fetched { source.has(event.id) } {
      source.has_all(wanted) and wanted.is_empty() == history.shown.has_all(heads)
    }
  }
}

pub fn HoleFinder.new() -> HoleFinder {
  claim every history: History { result.is_for(history) }

  HoleFinder {}
}

// The events that keep `heads` from being shown, as far as this laptop can tell: each is one of
// `heads` or a parent of a hidden ancestor, and hasn't arrived.
pub fn HoleFinder.search(self, history: History, heads: [Id]) -> List<Id> {
  proved require @is_for(history)
  claim is_good_request(history, result, heads, [])
  claim terminates

  shown = history.shown
  var to_visit = copy heads, visited = Set<Id>(), holes = List<Id>()
  while to_visit.pop() is some(id) {
    invariant every hole in holes { not history.has(hole) }
    invariant every head in heads { shown.has(head) or visited.has(head) or to_visit.has(head) }
    invariant every seen in visited {
      holes.has(seen) or @waits_on(history, seen, visited, to_visit)
    }

    invariant if shown.has_all(heads) { holes.is_empty() and shown.has_all(to_visit) }
    invariant every source: Graph {
      if history.agrees_with(source) and source.has_all(heads) {
        source.has_all(to_visit) and source.has_all(holes)
      }
    }

    decreases (
      history.hidden.entry_list().count(entry => not visited.has(entry.key)),
      to_visit.size,
    )

    if shown.has(id) or not visited.add(id) { continue }
    if history.hidden.get(id) is some(event) {
      to_visit.extend(@steps_back(shown, event))
    } else {
      holes.push(id)
    }
  }

  prove every source: Graph {
    if history.agrees_with(source) and source.has_all(heads) and holes.is_empty() {
      shown.has_all(heads)
    }
  } by {
    prove every head in heads { not visited.has(head) } by {
      waits_for_a_hole(self, history, source, visited, head)
    }
  }

  holes
}

// The holes behind events that have just arrived. Parents are sent first, so none of these is only
// waiting its turn.
pub fn HoleFinder.search_behind(edit self, history: History, fetched: [Event]) -> List<Id> {
  proved require @is_for(history)
  claim @is_for(history)
  claim is_good_request(history, result, fetched.map(event => event.id), [])

  @drop_old_shortcuts(history)
  @make_shortcuts(history, earlier_hidden_parents(history, fetched))
  @search(history, fetched.map(event => event.id))
}

// The holes that are left behind `heads`, once `fetched` has filled all that were asked for. They
// can only lie behind those events, so a long chase needn't walk back from the heads every round.
pub fn HoleFinder.search_on(
  edit self,
  history: History,
  heads: [Id],
  fetched: [Event],
) -> List<Id> {
  proved require @is_for(history)
  claim @is_for(history)
  claim is_good_request(history, result, heads, fetched)

  if history.shown.has_all(heads) { return [] }
  found = @search_behind(history, fetched)

  // A peer that sent less than it was asked for is asked again.
  if found.is_empty() { @search(history, heads) } else { found }
}

// Where a search goes from a hidden event. Checking that a shortcut leads somewhere saves having to
// prove that it misses nothing.
fn HoleFinder.steps_back(self, shown: Graph, event: Event) -> [Id] {
  if @shortcuts.get(event.id) is some(ids) and not shown.has_all(ids) { ids } else { event.parents }
}

// Where a search from `fetched` meets events that earlier rounds have searched. Only those are
// worth a shortcut, since most events are searched just once.
fn earlier_hidden_parents(history: History, fetched: [Event]) -> List<Id> {
  var parents = List<Id>()
  for event in fetched {
    for parent in event.parents {
      if history.hidden.has(parent) { parents.push(parent) }
    }
  }

  if parents.is_empty() { return parents }
  arrivals = Set.of(fetched.map(event => event.id))
  parents.filter(parent => not arrivals.has(parent))
}

type Visit = enter(Id) | leave(Id)

// Gives shortcuts to the hidden events among these and behind them. Each gets its own on leaving,
// when those behind it have theirs.
fn HoleFinder.make_shortcuts(edit self, history: History, ids: [Id]) {
  proved require @is_for(history)
  claim @is_for(history)
  claim terminates

  var visits = ids.map(id => Visit.enter(id)), entered = Set<Id>()
  while visits.pop() is some(visit) {
    invariant @is_for(history)
    decreases (history.hidden.entry_list().count(entry => not entered.has(entry.key)), visits.size)

    match visit {
      :enter(id) => if history.hidden.get(id) is some(event) and entered.add(id) {
        visits.push(:leave(id))
        for next in @steps_back(history.shown, event) { visits.push(:enter(next)) }
      }
      :leave(id) => if @shortcut_for(history, id) is some(holes) { @shortcuts[id] = holes }
    }
  }
}

// The holes behind a hidden event, if they're few and at most two steps back. They're its list of
// steps, after three edits that make no difference to what a search finds, or in what order:
// - A step to a hidden event gives way to that event's own steps, which the search would take next.
// - A step to a shown event goes, since the search would stop there.
// - Of several steps to one hole only the last stays, since the search would take that one first.
fn HoleFinder.shortcut_for(self, history: History, id: Id) -> List<Id>? {
  proved require @is_for(history)
  claim if result is some(ids) { are_behind(history, ids, id) }

  shown = history.shown
  event = try history.hidden.get(id)
  var holes = List<Id>()
  for near in @steps_back(shown, event) {
    invariant are_behind(history, holes, id)

    further: [Id] = if history.hidden.get(near) is some(next) {
      @steps_back(shown, next)
    } else {
      [near]
    }

    for far in further {
      invariant are_behind(history, holes, id)

      if shown.has(far) { continue }
      if holes.find(far) is some(at) { holes.remove(at) }
      holes.push(far)
      if history.hidden.has(far) or holes.size > max_shortcut { return none }
    }
  }

  holes
}

// An event that's now shown has no use for its shortcut. Waiting until most are like that keeps the
// cost of dropping them in proportion to that of making them.
fn HoleFinder.drop_old_shortcuts(edit self, history: History) {
  proved require @is_for(history)
  claim @is_for(history)

  if @shortcuts.size > 2 * history.hidden.size {
    @shortcuts = @shortcuts.filter((id, _) => history.hidden.has(id))
  }
}
