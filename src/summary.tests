import ./events { Event }
import ./samples { Shape, events_of, graph_of, pick, with_ancestors }

fn ancestry(all: [Event], heads: [Id]) -> Graph {
  ids = with_ancestors(all, heads)
  graph_of(all.filter(event => ids.has(event.id)))
}

test "the filter covers only what was gained since the last meeting" {
  chain = events_of(List.filled(100, (some(u8(0)), none)))
  graph = graph_of(chain)
  expect Summary.of(graph, [], 8).gained.byte_count() == 100
  expect Summary.of(graph, [chain[96].id], 8).gained.byte_count() == 3
}

test "a laptop that's only behind is sent everything, whatever its filter matches" {
  chain = events_of(List.filled(5, (some(u8(0)), none)))
  ours = graph_of(chain)
  behind = Summary.of(graph_of(chain[..2]), [], 0)
  expect behind.likely_missing(ours, ours.heads) == chain[2..].map(event => event.id)
}

type FewBits = Int where 0 <= it <= 4

test "sends the events that don't match and their descendants, and none that the peer has" (
  shape: Shape,
  shared: [u8; 1],
  mine: [u8; 3],
  yours: [u8; 2],
  bits: FewBits,
  has_forgotten: Bool,
) {
  all = events_of(shape)
  meeting = pick(all, shared)
  ours = ancestry(all, meeting + pick(all, mine))
  theirs = ancestry(all, meeting + pick(all, yours))
  summary = Summary.of(theirs, if has_forgotten { [] } else { meeting }, bits)

  lacking = ours.events.keys().filter(id => not theirs.has(id))
  unmatched = Set.of(lacking.filter(id => not summary.gained.matches(id)))
  is_behind = theirs.events.all((id, _) => ours.has(id))
  expect summary.likely_missing(ours, ours.heads)
    == lacking.filter(id => is_behind or with_ancestors(all, [id]).has_any(unmatched))
}
