import random
import ./samples { Shape, events_of, pick, with_ancestors }

test "an event stays hidden until its last ancestor arrives" {
  root = Event([], "ann", :open("Crash"))
  left = Event([root.id], "ann", :comment(root.id, "left"))
  right = Event([root.id], "bob", :comment(root.id, "right"))
  merge = Event([left.id, right.id], "ann", :close(root.id))

  var history = History()
  for event in [merge, left, root] { expect history.add(event) }
  expect history.shown.events.keys() == [root.id, left.id] and history.hidden.keys() == [merge.id]
  expect not history.add(merge) and not history.add(root)

  history.add(right)
  expect history.hidden.is_empty() and history.shown.heads == [merge.id]
}

test "a new event joins the branches" {
  var history = History()
  for author in ["ann", "bob"] { history.add(Event([], author, :open("Crash"))) }
  branches = history.shown.heads.sorted()
  id = history.write("cat", :open("Hang"))
  expect history.shown.events[id].parents == branches and history.shown.heads == [id]
}

test "shows exactly the events whose ancestors have all arrived" (shape: Shape, seed: u32) {
  all = events_of(shape)
  var arrivals = all + all, rng = random.new(seed)
  rng.shuffle(edit arrivals)

  var history = History(), arrived = Set<Id>()
  for event in arrivals.first_items(40) {
    expect history.add(event) == arrived.add(event.id)

    complete = arrived.filter(id => arrived.has_all(with_ancestors(all, [id])))
    parents = Set.of(all.filter(e => complete.has(e.id)).flat_map(e => e.parents))
    expect Set.of(history.shown.events.keys()) == complete
    expect Set.of(history.hidden.keys()) == arrived.difference(complete)
    expect history.shown.heads.sorted() == complete.difference(parents).keys().sorted()
  }
}

test "only an issue that's shown can be added to" {
  root = Event([], "ann", :open("Crash"))
  hidden = Event([root.id], "ann", :open("Hang"))
  var history = History()
  history.add(hidden)
  expect history.write("bob", :close(root.id)) fails UnknownIssue {}
  expect history.write("bob", :close(hidden.id)) fails UnknownIssue {}

  history.add(root)
  comment = history.write("bob", :comment(hidden.id, "Me too"))
  expect history.write("bob", :close(comment)) fails UnknownIssue {}
}

test "the holes are the absent events that lead to a head through hidden ones" {
  root = Event([], "ann", :open("Crash"))
  gap = Event([root.id], "ann", :comment(root.id, "gap"))
  left = Event([gap.id], "ann", :comment(root.id, "left"))
  right = Event([gap.id], "bob", :comment(root.id, "right"))
  other = Event([], "cat", :open("Hang"))

  var history = History()
  for event in [left, right] { history.add(event) }
  expect history.holes([left.id, right.id]) == [gap.id]
  expect history.holes([other.id]) == [other.id]

  history.add(gap)
  expect history.holes([left.id, right.id]) == [root.id]

  history.add(root)
  expect history.holes([left.id, right.id]).is_empty()
}

test "once the holes are filled, the next ones are found behind them" {
  root = Event([], "ann", :open("Crash"))
  gap = Event([root.id], "ann", :comment(root.id, "gap"))
  head = Event([gap.id], "ann", :close(root.id))

  var history = History()
  history.add(head)
  expect history.next_holes([head.id], []) == [gap.id]

  history.add(gap)
  expect history.next_holes([head.id], [gap]) == [root.id]

  history.add(root)
  expect history.next_holes([head.id], [root]).is_empty()
}

test "every hole is asked for at once, and just once" (shape: Shape, seed: u32, chosen: [u8; 3]) {
  all = events_of(shape)
  heads = pick(all, chosen)
  var rng = random.new(seed), history = History()
  arrived = all.filter(_ => rng.below(4) > 0)
  history.add_all(arrived)

  // Following only the events that arrived stops at each hole.
  expected = with_ancestors(arrived, heads).difference(Set.of(arrived.map(event => event.id)))
  expect history.holes(heads).sorted() == expected.keys().sorted()
}

// Searches the long way, from the last id and each event's last parent.
fn plain_holes(history: History, ids: [Id], edit visited: Set<Id>) -> List<Id> {
  var holes = List<Id>()
  for id in reverse ids {
    if history.shown.has(id) or not visited.add(id) { continue }
    if history.hidden.get(id) is some(event) {
      holes.append(plain_holes(history, event.parents, edit visited))
    } else {
      holes.push(id)
    }
  }

  holes
}

// Each event follows up to three of the `reach` before it. One in `roots` follows none.
fn tangle(reach: Int, roots: Int, edit rng: random.Rng) -> List<Event> {
  var made = List<Event>()
  for n in 0..400 {
    var parents = List<Id>()
    if n > 0 and rng.below(roots) > 0 {
      for _ in 0..3 {
        parents.push_unique(made[rng.between(max(n - reach, 0), n - 1)].id)
      }
    }

    made.push(Event(parents, "ann", :open("issue {n}")))
  }

  made
}

test "shortcuts change neither the holes nor their order, however the events arrive" {
  var shortened = 0, most_holes = 0
  for seed in 0..24 {
    var rng = random.new(seed), history = History()
    all = tangle([2, 8, 60][seed % 3], [3, 1000][seed % 2], edit rng)

    // The first events come last, so that the others stay hidden for long.
    var arrivals = all.filter(event => not event.parents.is_empty())
    if seed % 4 < 2 { rng.shuffle(edit arrivals) }
    arrivals.extend(all.filter(event => event.parents.is_empty()))
    for batch in arrivals.chunks(rng.between(1, 9)) {
      history.add_all(batch)
      heads = batch.map(event => event.id) + [all[rng.below(all.size)].id]
      var visited = Set<Id>()
      expected = plain_holes(history, heads, edit visited)
      expect history.holes(heads) == expected
      shortened = max(shortened, history.shortcuts.size)
      most_holes = max(most_holes, expected.size)
    }

    expect history.hidden.is_empty() and history.shortcuts.is_empty()
  }

  // The runs have to meet what this test is about.
  expect shortened > 200 and most_holes > max_shortcut
}
