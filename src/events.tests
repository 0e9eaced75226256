test "an id depends on everything that the event says" {
  first = Event([], "ann", :open("Crash")).id
  ids = [
    first,
    Event([], "bob", :open("Crash")).id,
    Event([], "ann", :open("Hang")).id,
    Event([], "annC", :open("rash")).id,
    Event([first], "ann", :open("Crash")).id,
    Event([first], "ann", :comment(first, "Crash")).id,
    Event([first], "ann", :close(first)).id,
    Event([first], "ann", :reopen(first)).id,
  ]
  expect Set.of(ids).size == ids.size
}

test "an id doesn't depend on the order of the parents" (a: Id, b: Id) {
  expect Event([a, b], "ann", :close(a)).id == Event([b, a], "ann", :close(a)).id
}
