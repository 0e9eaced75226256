// Branching histories for the tests, and a slow model of ancestry.
import ./events { Event, Id }
import ./graph { Graph }
import ./history { History }

// Each item makes an event, and chooses up to two parents among the four before it.
pub type Shape = List<(u8?, u8?)>

pub fn events_of(shape: Shape) -> List<Event> {
  var made = List<Event>()
  for index, (first, second) in shape {
    var parents = List<Id>()
    for choice in [first, second] {
      if choice is some(n) and index > 0 {
        parents.push_unique(made[index - 1 - Int(n) % min(index, 4)].id)
      }
    }

    made.push(Event(parents, "ann", :open("issue {index}")))
  }

  made
}

// The ids, and those of all their ancestors among `all`. It's quickest with the newest first.
pub fn with_ancestors(all: [Event], ids: [Id]) -> Set<Id> {
  var found = Set.of(ids), size = -1
  while found.size != size {
    size = found.size
    for event in all {
      if found.has(event.id) { found.extend(event.parents) }
    }
  }

  found
}

// Peels off the events whose parents have all been listed, a layer at a time, each in order of id.
pub fn in_layers(all: [Event]) -> List<Event> {
  var listed = List<Event>(), ids = Set<Id>()
  while listed.size < all.size {
    layer = all.filter(event => not ids.has(event.id) and event.parents.all(id => ids.has(id)))
    ids.extend(layer.map(event => event.id))
    listed.append(layer.sorted_by(event => event.id))
  }

  listed
}

// The events at these positions, counted round and round.
pub fn pick(all: [Event], positions: [u8]) -> List<Id> {
  if all.is_empty() { [] } else { positions.map(at => all[Int(at) % all.size].id) }
}

pub fn graph_of(arrivals: [Event]) -> Graph {
  var history = History()
  for event in arrivals { history.add(event) }
  history.shown
}

// Three `open` steps, whose ids all start with 1fa97306 if each is its author's first event. They
// were found by a search. The scripts use them too.
const lookalike_steps: [u8] = embed "../test/lookalikes.txt"

pub data Lookalike { step: Text, title: Text, opening: Event }

// Ann's issue `a`, Bob's `b` and Cat's `c`.
pub fn lookalikes() -> [Lookalike; 3] {
  steps = lookalike_steps.utf8_lossy()
  [a, b, c] = steps.lines().map(step => {
    words = step.words().list()
    title = words[3..].join(" ")
    Lookalike { step, title, opening: Event([], words[1], :open(title)) }
  }) else panic("there are three steps")

  [a, b, c]
}

test "the lookalikes have the same short id" {
  expect lookalikes().all(alike => alike.opening.id.short() == "1fa97306")
}
