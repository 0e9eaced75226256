// Lemmas for the proofs in history.stet.
part of history

// Whether the event is hidden, and a search has come to each parent that it waits for.
spec fn History.waits_on(self, id: Id, visited: Set<Id>, to_visit: [Id]) -> Bool {
  @hidden.get(id) is some(event) and every parent in event.parents {
    @shown.has(parent) or visited.has(parent) or to_visit.has(parent)
  }
}

// Events that another laptop shows can't all be waiting for each other.
proof fn waits_for_a_hole(history: History, source: Graph, visited: Set<Id>, id: Id) {
  require history.agrees_with(source) and source.has(id)
  require every seen in visited { history.waits_on(seen, visited, []) }
  claim not visited.has(id)
  decreases source.place(id) + 1

  prove every parent in source.events[id].parents { not visited.has(parent) } by {
    waits_for_a_hole(history, source, visited, parent)
  }
}

proof fn is_shown_too(mine: History, theirs: History, id: Id) {
  require (every other: Id { mine.event(other) == theirs.event(other) }) and mine.shown.has(id)
  claim theirs.shown.has(id)
  decreases mine.shown.place(id) + 1

  prove every parent in mine.shown.events[id].parents { theirs.shown.has(parent) } by {
    is_shown_too(mine, theirs, parent)
  }
}
