// Lemmas for the proofs in history.stet.
part of history

proof fn is_shown_too(mine: History, theirs: History, id: Id) {
  require (every other: Id { mine.event(other) == theirs.event(other) }) and mine.shown.has(id)
  claim theirs.shown.has(id)
  decreases mine.shown.place(id) + 1

  prove every parent in mine.shown.events[id].parents { theirs.shown.has(parent) } by {
    is_shown_too(mine, theirs, parent)
  }
}
