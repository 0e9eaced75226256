import random
import ./history { History }
import ./samples { Shape, events_of, graph_of, with_ancestors }

test "an issue lists its own events, and is open or closed as the last of them left it" {
  var history = History()
  crash = history.write("ann", :open("Crash"))
  hang = history.write("bob", :open("Hang"))
  history.write("bob", :close(crash))
  history.write("ann", :close(hang))
  history.write("cat", :comment(crash, "Thanks"))
  history.write("cat", :reopen(hang))

  expect list(history.shown).map(i => (i.title, i.is_open, i.events.map(e => e.author)))
    == [("Crash", false, ["ann", "bob", "cat"]), ("Hang", true, ["bob", "ann", "cat"])]
}

test "a close and a reopen on different branches end the same way everywhere" {
  root = Event([], "ann", :open("Crash"))
  close = Event([root.id], "ann", :close(root.id))
  reopen = Event([root.id], "bob", :reopen(root.id))
  expect list(graph_of([root, close, reopen])) == list(graph_of([reopen, close, root]))
}

test "events are listed after their ancestors, however they arrived" (shape: Shape, seed: u32) {
  all = events_of(shape)
  var shuffled = copy all, rng = random.new(seed)
  rng.shuffle(edit shuffled)

  issues = list(graph_of(shuffled))
  expect issues == list(graph_of(all)) and issues.size == all.size

  var listed = Set<Id>()
  for issue in issues {
    listed.add(issue.id)
    expect listed.has_all(with_ancestors(all, [issue.id]))
  }
}
