import random
import ./samples { Shape, events_of, pick, with_ancestors }

test "the holes are the absent events that lead to a head through hidden ones" {
  root = Event([], "ann", :open("Crash"))
  gap = Event([root.id], "ann", :comment(root.id, "gap"))
  left = Event([gap.id], "ann", :comment(root.id, "left"))
  right = Event([gap.id], "bob", :comment(root.id, "right"))
  other = Event([], "cat", :open("Hang"))

  var history = History()
  for event in [left, right] { history.add(event) }
  expect HoleFinder().search(history, [left.id, right.id]) == [gap.id]
  expect HoleFinder().search(history, [other.id]) == [other.id]

  history.add(gap)
  expect HoleFinder().search(history, [left.id, right.id]) == [root.id]

  history.add(root)
  expect HoleFinder().search(history, [left.id, right.id]).is_empty()
}

test "once the holes are filled, the next ones are found behind them" {
  root = Event([], "ann", :open("Crash"))
  gap = Event([root.id], "ann", :comment(root.id, "gap"))
  head = Event([gap.id], "ann", :close(root.id))

  var history = History(), finder = HoleFinder()
  history.add(head)
  expect finder.search_on(history, [head.id], []) == [gap.id]

  history.add(gap)
  expect finder.search_on(history, [head.id], [gap]) == [root.id]

  history.add(root)
  expect finder.search_on(history, [head.id], [root]).is_empty()
}

test "every hole is asked for at once, and just once" (shape: Shape, seed: u32, chosen: [u8; 3]) {
  all = events_of(shape)
  heads = pick(all, chosen)
  var rng = random.new(seed), history = History()
  arrived = all.filter(_ => rng.below(4) > 0)
  history.add_all(arrived)

  // Following only the events that arrived stops at each hole.
  expected = with_ancestors(arrived, heads).difference(Set.of(arrived.map(event => event.id)))
  expect HoleFinder().search(history, heads).sorted() == expected.keys().sorted()
}

// Searches the long way, from the last id and each event's last parent.
fn plain_holes(history: History, ids: [Id]) -> List<Id> {
  var visited = Set<Id>()
  unvisited_holes(history, ids, edit visited)
}

fn unvisited_holes(history: History, ids: [Id], edit visited: Set<Id>) -> List<Id> {
  var holes = List<Id>()
  for id in reverse ids {
    if history.shown.has(id) or not visited.add(id) { continue }
    if history.hidden.get(id) is some(event) {
      holes.append(unvisited_holes(history, event.parents, edit visited))
    } else {
      holes.push(id)
    }
  }

  holes
}

// Each event follows up to three of the `reach` before it. One in `roots` follows none.
fn tangle(reach: Int, roots: Int, edit rng: random.Rng) -> List<Event> {
  var made = List<Event>()
  for n in 0..400 {
    var parents = List<Id>()
    if n > 0 and rng.below(roots) > 0 {
      for _ in 0..3 {
        parents.push_unique(made[rng.between(max(n - reach, 0), n - 1)].id)
      }
    }

    made.push(Event(parents, "ann", :open("issue {n}")))
  }

  made
}

test "shortcuts change neither the holes nor their order, however the events arrive" {
  var shortened = 0, most_holes = 0
  for seed in 0..24 {
    var rng = random.new(seed), history = History(), finder = HoleFinder()
    all = tangle([2, 8, 60][seed % 3], [3, 1000][seed % 2], edit rng)

    // The first events come last, so that the others stay hidden for long.
    var arrivals = all.filter(event => not event.parents.is_empty())
    if seed % 4 < 2 { rng.shuffle(edit arrivals) }
    arrivals.extend(all.filter(event => event.parents.is_empty()))
    for batch in arrivals.chunks(rng.between(1, 9)) {
      history.add_all(batch)
      ids = batch.map(event => event.id)
      expect finder.search_behind(history, batch) == plain_holes(history, ids)

      heads = ids + [all[rng.below(all.size)].id]
      expected = plain_holes(history, heads)
      expect finder.search(history, heads) == expected
      shortened = max(shortened, finder.shortcuts.size)
      most_holes = max(most_holes, expected.size)
    }

    expect history.hidden.is_empty() and finder.shortcuts.is_empty()
  }

  // The runs have to meet what this test is about.
  expect shortened > 200 and most_holes > max_shortcut
}
