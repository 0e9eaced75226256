// Lemmas about holes.stet.
part of holes

// Shortcuts stay right as more events arrive.
pub proof fn shortcuts_last(finder: HoleFinder, earlier: History, history: History) {
  require history.extends(earlier) and finder.is_for(earlier)
  claim finder.is_for(history)

  prove every source: Graph {
    if history.agrees_with(source) { earlier.agrees_with(source) }
  }
}

// Whether every laptop that shows the event showed all of these before it.
spec fn are_behind(history: History, ids: [Id], id: Id) -> Bool {
  every source: Graph {
    if history.agrees_with(source) and source.has(id) {
      every other in ids { 0 <= source.place(other) < source.place(id) }
    }
  }
}

// Whether the event is hidden, and a search has come to each step back from it that isn't shown.
spec fn HoleFinder.waits_on(
  self,
  history: History,
  id: Id,
  visited: Set<Id>,
  to_visit: [Id],
) -> Bool {
  history.hidden.get(id) is some(event) and every next in @steps_back(history.shown, event) {
    history.shown.has(next) or visited.has(next) or to_visit.has(next)
  }
}

// Events that another laptop shows can't all be waiting for each other.
proof fn waits_for_a_hole(
  finder: HoleFinder,
  history: History,
  source: Graph,
  visited: Set<Id>,
  id: Id,
) {
  require finder.is_for(history) and history.agrees_with(source) and source.has(id)
  require every seen in visited { finder.waits_on(history, seen, visited, []) }
  claim not visited.has(id)
  decreases source.place(id) + 1

  if history.hidden.get(id) is some(event) {
    prove every next in finder.steps_back(history.shown, event) { not visited.has(next) } by {
      waits_for_a_hole(finder, history, source, visited, next)
    }
  }
}
