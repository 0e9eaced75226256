import random
import ./events { Action }
import ./history { History }
import ./samples { Shape, events_of, graph_of, in_layers, with_ancestors }
import ./states { plain_state }

test "an issue lists its own events, and on one branch the last close or reopen decides" {
  var history = History()
  crash = history.write("ann", :open("Crash"))
  hang = history.write("bob", :open("Hang"))
  history.write("bob", :close(crash))
  history.write("ann", :close(hang))
  history.write("cat", :comment(crash, "Thanks"))
  history.write("cat", :reopen(hang))

  expect list(history.shown).map(i => (i.title, i.state, i.events.map(e => e.author)))
    == [("Crash", :closed, ["ann", "bob", "cat"]), ("Hang", :open, ["bob", "ann", "cat"])]
}

test "events are listed after their ancestors, however they arrived" (shape: Shape, seed: u32) {
  all = events_of(shape)
  var shuffled = copy all, rng = random.new(seed)
  rng.shuffle(edit shuffled)

  issues = list(graph_of(shuffled))
  expect issues == list(graph_of(all)) and issues.size == all.size

  var listed = Set<Id>()
  for issue in issues {
    listed.add(issue.id)
    expect listed.has_all(with_ancestors(all, [issue.id]))
  }
}

// A branching history like that of `events_of`, in which an event may also comment on, close or
// reopen an issue that one of its ancestors opened.
fn discussion(shape: Shape, edit rng: random.Rng) -> List<Event> {
  var made = List<Event>(), renamed = Map<Id, Id>()
  for index, plain in events_of(shape) {
    parents = plain.parents.map(parent => renamed[parent])
    ancestors = with_ancestors(made, parents)
    openings = made.filter(event => event.action is :open(_) and ancestors.has(event.id))
    action: Action = match (rng.choice(openings)?.id, rng.below(4)) {
      (some(issue), 0) => :comment(issue, "remark")
      (some(issue), 1) => :close(issue)
      (some(issue), 2) => :reopen(issue)
      else => :open("issue {index}")
    }

    event = Event(parents, "maintainer {index}", action)
    renamed[plain.id] = event.id
    made.push(event)
  }

  made
}

test "branching discussions are listed as a plain model lists them" (shape: Shape, seed: u32) {
  var rng = random.new(seed), all = discussion(shape, edit rng)
  ordered = in_layers(all)
  expected = ordered.filter_map(opening => {
    :open(title) = opening.action else return none
    id = opening.id
    events = ordered.filter(event => event.id == id or event.action.issue() == id)
    Issue { id, title, state: plain_state(ordered, id), events }
  })

  rng.shuffle(edit all)
  expect list(graph_of(all)) == expected
}
