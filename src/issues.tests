import random
import ./events { Action }
import ./history { History }
import ./samples { Shape, events_of, graph_of, in_layers, with_ancestors }

test "an issue lists its own events, and on one branch the last close or reopen decides" {
  var history = History()
  crash = history.write("ann", :open("Crash"))
  hang = history.write("bob", :open("Hang"))
  history.write("bob", :close(crash))
  history.write("ann", :close(hang))
  history.write("cat", :comment(crash, "Thanks"))
  history.write("cat", :reopen(hang))

  expect list(history.shown).map(i => (i.title, i.state, i.events.map(e => e.author)))
    == [("Crash", :closed, ["ann", "bob", "cat"]), ("Hang", :open, ["bob", "ann", "cat"])]
}

test "a close and a reopen on different branches end the same way everywhere" {
  root = Event([], "ann", :open("Crash"))
  close = Event([root.id], "ann", :close(root.id))
  reopen = Event([root.id], "bob", :reopen(root.id))
  expect list(graph_of([root, close, reopen])) == list(graph_of([reopen, close, root]))
}

test "events are listed after their ancestors, however they arrived" (shape: Shape, seed: u32) {
  all = events_of(shape)
  var shuffled = copy all, rng = random.new(seed)
  rng.shuffle(edit shuffled)

  issues = list(graph_of(shuffled))
  expect issues == list(graph_of(all)) and issues.size == all.size

  var listed = Set<Id>()
  for issue in issues {
    listed.add(issue.id)
    expect listed.has_all(with_ancestors(all, [issue.id]))
  }
}

// A branching history like that of `events_of`, in which an event may also comment on, close or
// reopen an issue that one of its ancestors opened.
fn discussion(shape: Shape, edit rng: random.Rng) -> List<Event> {
  var made = List<Event>(), renamed = Map<Id, Id>()
  for index, plain in events_of(shape) {
    parents = plain.parents.map(parent => renamed[parent])
    ancestors = with_ancestors(made, parents)
    openings = made.filter(event => event.action is :open(_) and ancestors.has(event.id))
    action: Action = match (rng.choice(openings)?.id, rng.below(4)) {
      (some(issue), 0) => :comment(issue, "remark")
      (some(issue), 1) => :close(issue)
      (some(issue), 2) => :reopen(issue)
      else => :open("issue {index}")
    }

    event = Event(parents, "maintainer {index}", action)
    renamed[plain.id] = event.id
    made.push(event)
  }

  made
}

// An issue's state, from events that are in any order. It's quickest with the oldest first.
fn plain_state(all: [Event], issue: Id) -> State {
  changes = all.filter(event => event.action == :close(issue) or event.action == :reopen(issue))
  overruled = with_ancestors(all.reversed(), changes.flat_map(change => change.parents))
  standing = changes.filter(change => not overruled.has(change.id))
  if standing.all(change => change.action is :reopen(_)) { return :open }
  if standing.all(change => change.action is :close(_)) { :closed } else { :disputed }
}

test "branching discussions are listed as a plain model lists them" (shape: Shape, seed: u32) {
  var rng = random.new(seed), all = discussion(shape, edit rng)
  ordered = in_layers(all)
  expected = ordered.filter_map(opening => {
    :open(title) = opening.action else return none
    id = opening.id
    events = ordered.filter(event => event.id == id or event.action.issue() == id)
    Issue { id, title, state: plain_state(ordered, id), events }
  })

  rng.shuffle(edit all)
  expect list(graph_of(all)) == expected
}

// Three maintainers who comment on, close and reopen a few issues, and now and then catch up.
fn quarrel(issue_count: Size, step_count: Size, edit rng: random.Rng) -> List<Event> {
  var first = History(), made = List<Event>()
  issues = List.filled_by(issue_count, n => first.write("ann", :open("issue {n}")))
  made.append(first.shown.events.values())
  var laptops = List.filled(3, first)
  for _ in 0..step_count {
    (who, issue) = (rng.below(3), issues[rng.below(issue_count)])
    action: Action = match rng.below(6) {
      0..=1 => :close(issue)
      2..=3 => :reopen(issue)
      else => :comment(issue, "remark")
    }

    if rng.below(5) == 0 {
      laptops[who].add_all(laptops[rng.below(3)].shown.events.values())
    }

    id = laptops[who].write("maintainer {who}", action)
    made.push(laptops[who].shown.events[id])
  }

  made
}

test "an issue is closed only if each reopen was seen by someone who then closed it" (seed: u32) {
  var rng = random.new(seed)
  all = quarrel(3, 20, edit rng)
  for issue in list(graph_of(all)).filter(issue => issue.state is :closed) {
    closes = all.filter(event => event.action == :close(issue.id))
    seen = with_ancestors(all.reversed(), closes.map(close => close.id))
    expect all.all(event => event.action != :reopen(issue.id) or seen.has(event.id))
  }
}

test "each quarrel ends as a plain model says, however its events arrived" {
  var seen = Map<State, Int>()
  for seed in 0..40 {
    // The longest have more issues than a word has bits.
    issue_count = if seed < 4 { 150 } else { seed % 5 + 1 }
    var rng = random.new(seed), all = quarrel(issue_count, 20 + 3 * issue_count, edit rng)
    expected = Map.of(all[..issue_count], opening => (opening.id, plain_state(all, opening.id)))
    rng.shuffle(edit all)
    expect Map.of(list(graph_of(all)), issue => (issue.id, issue.state)) == expected
    for _, state in expected { seen.increment(state) }
  }

  expect State.all.all(state => seen[state] >= 20)
}
