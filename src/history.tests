import random
import ./samples { Shape, events_of, with_ancestors }

test "an event stays hidden until its last ancestor arrives" {
  root = Event([], "ann", :open("Crash"))
  left = Event([root.id], "ann", :comment(root.id, "left"))
  right = Event([root.id], "bob", :comment(root.id, "right"))
  merge = Event([left.id, right.id], "ann", :close(root.id))

  var history = History()
  for event in [merge, left, root] { expect history.add(event) }
  expect history.shown.events.keys() == [root.id, left.id] and history.hidden.keys() == [merge.id]
  expect not history.add(merge) and not history.add(root)

  history.add(right)
  expect history.hidden.is_empty() and history.shown.heads == [merge.id]
}

test "a new event joins the branches" {
  var history = History()
  for author in ["ann", "bob"] { history.add(Event([], author, :open("Crash"))) }
  branches = history.shown.heads.sorted()
  id = history.write("cat", :open("Hang"))
  expect history.shown.events[id].parents == branches and history.shown.heads == [id]
}

test "shows exactly the events whose ancestors have all arrived" (shape: Shape, seed: u32) {
  all = events_of(shape)
  var arrivals = all + all, rng = random.new(seed)
  rng.shuffle(edit arrivals)

  var history = History(), arrived = Set<Id>()
  for event in arrivals.first_items(40) {
    expect history.add(event) == arrived.add(event.id)

    complete = arrived.filter(id => arrived.has_all(with_ancestors(all, [id])))
    parents = Set.of(all.filter(e => complete.has(e.id)).flat_map(e => e.parents))
    expect Set.of(history.shown.events.keys()) == complete
    expect Set.of(history.hidden.keys()) == arrived.difference(complete)
    expect history.shown.heads.sorted() == complete.difference(parents).keys().sorted()
  }
}

test "only an issue that's shown can be added to" {
  root = Event([], "ann", :open("Crash"))
  hidden = Event([root.id], "ann", :open("Hang"))
  var history = History()
  history.add(hidden)
  expect history.write("bob", :close(root.id)) fails UnknownIssue {}
  expect history.write("bob", :close(hidden.id)) fails UnknownIssue {}

  history.add(root)
  comment = history.write("bob", :comment(hidden.id, "Me too"))
  expect history.write("bob", :close(comment)) fails UnknownIssue {}
}
