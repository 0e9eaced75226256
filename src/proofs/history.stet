// Lemmas about history.stet.
part of history

// What's shown depends only on which events have arrived, and not on their order.
pub proof fn same_events_same_shown(mine: History, theirs: History) {
  require every id: Id { mine.event(id) == theirs.event(id) }
  claim mine.shown.events == theirs.shown.events

  prove every id, _ in mine.shown.events { theirs.shown.has(id) } by {
    is_shown_too(mine, theirs, id)
  }

  prove every id, _ in theirs.shown.events { mine.shown.has(id) } by {
    is_shown_too(theirs, mine, id)
  }
}

proof fn is_shown_too(mine: History, theirs: History, id: Id) {
  require (every other: Id { mine.event(other) == theirs.event(other) }) and mine.shown.has(id)
  claim theirs.shown.has(id)
  decreases mine.shown.place(id) + 1

  prove every parent in mine.shown.events[id].parents { theirs.shown.has(parent) } by {
    is_shown_too(mine, theirs, parent)
  }
}
