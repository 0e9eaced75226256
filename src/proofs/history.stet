// Lemmas for the proofs in history.stet.
part of history

// Whether every laptop that shows the event showed all of these before it.
spec fn History.are_behind(self, ids: [Id], id: Id) -> Bool {
  every source: Graph {
    if @agrees_with(source) and source.has(id) {
      every other in ids { 0 <= source.place(other) < source.place(id) }
    }
  }
}

// Whether the event is hidden, and a search has come to each step back from it that isn't shown.
spec fn History.waits_on(self, id: Id, visited: Set<Id>, to_visit: [Id]) -> Bool {
  @hidden.get(id) is some(event) and every next in @steps_back(event) {
    @shown.has(next) or visited.has(next) or to_visit.has(next)
  }
}

// Events that another laptop shows can't all be waiting for each other.
proof fn waits_for_a_hole(history: History, source: Graph, visited: Set<Id>, id: Id) {
  require history.agrees_with(source) and source.has(id)
  require every seen in visited { history.waits_on(seen, visited, []) }
  claim not visited.has(id)
  decreases source.place(id) + 1

  if history.hidden.get(id) is some(event) {
    prove every next in history.steps_back(event) { not visited.has(next) } by {
      waits_for_a_hole(history, source, visited, next)
    }
  }
}

proof fn is_shown_too(mine: History, theirs: History, id: Id) {
  require (every other: Id { mine.event(other) == theirs.event(other) }) and mine.shown.has(id)
  claim theirs.shown.has(id)
  decreases mine.shown.place(id) + 1

  prove every parent in mine.shown.events[id].parents { theirs.shown.has(parent) } by {
    is_shown_too(mine, theirs, parent)
  }
}
