import ./samples { Shape, events_of, graph_of, pick, with_ancestors }

test "events_since is one ancestry without another" (shape: Shape, a: [u8; 2], b: [u8; 2]) {
  all = events_of(shape)
  known = pick(all, a) + [Event([], "stranger", :open("Elsewhere")).id]
  heads = pick(all, b)

  expected = with_ancestors(all, heads).difference(with_ancestors(all, known))
  expect graph_of(all).events_since(known, heads)
    == all.map(event => event.id).filter(id => expected.has(id))
}
