import random
import ./events { Action }
import ./history { History }
import ./samples { Shape, events_of, graph_of, with_ancestors }

test "an issue lists its own events, and is open or closed as the last of them left it" {
  var history = History()
  crash = history.write("ann", :open("Crash"))
  hang = history.write("bob", :open("Hang"))
  history.write("bob", :close(crash))
  history.write("ann", :close(hang))
  history.write("cat", :comment(crash, "Thanks"))
  history.write("cat", :reopen(hang))

  expect list(history.shown).map(i => (i.title, i.is_open, i.events.map(e => e.author)))
    == [("Crash", false, ["ann", "bob", "cat"]), ("Hang", true, ["bob", "ann", "cat"])]
}

test "a close and a reopen on different branches end the same way everywhere" {
  root = Event([], "ann", :open("Crash"))
  close = Event([root.id], "ann", :close(root.id))
  reopen = Event([root.id], "bob", :reopen(root.id))
  expect list(graph_of([root, close, reopen])) == list(graph_of([reopen, close, root]))
}

test "events are listed after their ancestors, however they arrived" (shape: Shape, seed: u32) {
  all = events_of(shape)
  var shuffled = copy all, rng = random.new(seed)
  rng.shuffle(edit shuffled)

  issues = list(graph_of(shuffled))
  expect issues == list(graph_of(all)) and issues.size == all.size

  var listed = Set<Id>()
  for issue in issues {
    listed.add(issue.id)
    expect listed.has_all(with_ancestors(all, [issue.id]))
  }
}

// A branching history like that of `events_of`, in which an event may also comment on, close or
// reopen an issue that one of its ancestors opened.
fn discussion(shape: Shape, edit rng: random.Rng) -> List<Event> {
  var made = List<Event>(), renamed = Map<Id, Id>()
  for index, plain in events_of(shape) {
    parents = plain.parents.map(parent => renamed[parent])
    ancestors = with_ancestors(made, parents)
    openings = made.filter(event => event.action is :open(_) and ancestors.has(event.id))
    action: Action = match (rng.choice(openings)?.id, rng.below(4)) {
      (some(issue), 0) => :comment(issue, "remark")
      (some(issue), 1) => :close(issue)
      (some(issue), 2) => :reopen(issue)
      else => :open("issue {index}")
    }

    event = Event(parents, "maintainer {index}", action)
    renamed[plain.id] = event.id
    made.push(event)
  }

  made
}

// Peels off the events whose parents have all been listed, a layer at a time, each in order of id.
fn in_layers(all: [Event]) -> List<Event> {
  var listed = List<Event>(), ids = Set<Id>()
  while listed.size < all.size {
    layer = all.filter(event => not ids.has(event.id) and event.parents.all(id => ids.has(id)))
    ids.extend(layer.map(event => event.id))
    listed.append(layer.sorted_by(event => event.id))
  }

  listed
}

test "branching discussions are listed as a plain model lists them" (shape: Shape, seed: u32) {
  var rng = random.new(seed), all = discussion(shape, edit rng)
  ordered = in_layers(all)
  expected = ordered.filter_map(opening => {
    :open(title) = opening.action else return none
    id = opening.id
    events = ordered.filter(event => event.id == id or event.action.issue() == id)
    last_change = events.last_where(event => event.action is not :comment(_, _))
    Issue { id, title, is_open: last_change?.action != :close(id), events }
  })

  rng.shuffle(edit all)
  expect list(graph_of(all)) == expected
}

// Three maintainers who comment on, close and reopen a few issues, and now and then catch up.
fn quarrel(issue_count: Size, step_count: Size, edit rng: random.Rng) -> List<Event> {
  var first = History(), made = List<Event>()
  issues = List.filled_by(issue_count, n => first.write("ann", :open("issue {n}")))
  made.append(first.shown.events.values())
  var laptops = List.filled(3, first)
  for _ in 0..step_count {
    (who, issue) = (rng.below(3), issues[rng.below(issue_count)])
    action: Action = match rng.below(6) {
      0..=1 => :close(issue)
      2..=3 => :reopen(issue)
      else => :comment(issue, "remark")
    }

    if rng.below(5) == 0 {
      laptops[who].add_all(laptops[rng.below(3)].shown.events.values())
    }

    id = laptops[who].write("maintainer {who}", action)
    made.push(laptops[who].shown.events[id])
  }

  made
}

test "an issue is closed only if each reopen was seen by someone who then closed it" (seed: u32) {
  var rng = random.new(seed)
  all = quarrel(3, 20, edit rng)
  for issue in list(graph_of(all)).filter(issue => not issue.is_open) {
    closes = all.filter(event => event.action == :close(issue.id))
    seen = with_ancestors(all.reversed(), closes.map(close => close.id))
    expect all.all(event => event.action != :reopen(issue.id) or seen.has(event.id))
  }
}
