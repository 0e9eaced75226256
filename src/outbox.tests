import ./events { Event }
import ./samples { Shape, events_of, graph_of, pick, with_ancestors }

type Small = Int where 1 <= it <= 4

// Six events, each the parent of the next.
fn chain() -> (Graph, List<Id>) {
  all = events_of(List.filled(6, (some(u8(0)), none)))
  (graph_of(all), all.map(event => event.id))
}

test "events that fit go at once, in the order given, and each just once" {
  (graph, ids) = chain()
  var outbox = Outbox()
  batch = outbox.next_batch(graph, [ids[4], ids[1], ids[4]], each(none, some(2)))
  expect batch == [ids[4], ids[1]] and outbox.waiting.is_empty()
}

test "the rest wait, and a hole goes ahead of them" {
  (graph, ids) = chain()
  stranger = Event([], "stranger", :open("Elsewhere")).id
  var outbox = Outbox()
  expect outbox.next_batch(graph, ids[1..].reversed() + [stranger], 2) == [ids[1], ids[2]]
  expect outbox.next_batch(graph, [ids[0]], 2) == [ids[0], ids[3]]
  expect outbox.next_batch(graph, [], 2) == [ids[4], ids[5]] and outbox.waiting.is_empty()
}

test "each batch is full or the last, and leaves no ancestor waiting" (
  shape: Shape,
  rounds: List<List<u8>>,
  limit: Small,
) {
  all = events_of(shape)
  graph = graph_of(all)
  var outbox = Outbox(), owed = Set<Id>()
  for positions in rounds {
    due = pick(all, positions)
    owed.extend(due)
    batch = outbox.next_batch(graph, due, limit)
    expect batch.size == min(owed.size, limit)
    for id in batch { expect owed.swap_remove(id) }
    expect outbox.waiting == owed and not with_ancestors(all, batch).has_any(owed)
  }
}
