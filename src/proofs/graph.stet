// Lemmas for the proofs in graph.stet.
part of graph

// Whether the id is one of `heads`, or a parent of an event from place `first` on that leads to
// one. That's what a walk from the newest event knows once it's back at `first`.
spec fn Graph.is_named(self, id: Id, heads: [Id], first: Int) -> Bool {
  heads.has(id) or any later in max(first, 0)..@events.size {
    @events.value_at(later).parents.has(id) and @leads_to(@events.key_at(later), heads)
  }
}

// What the walk learns from the event at this place.
proof fn one_event_back(graph: Graph, heads: [Id], at: Int) {
  require 0 <= at < graph.events.size

  spec event = graph.events.value_at(at)
  claim graph.leads_to(event.id, heads) == graph.is_named(event.id, heads, at + 1)
  claim every id: Id {
    graph.is_named(id, heads, at)
      == (graph.is_named(id, heads, at + 1)
        or (event.parents.has(id) and graph.leads_to(event.id, heads)))
  }
}

// The walk may stop at `end` if every earlier event that it has heard of is known.
proof fn nothing_is_left(graph: Graph, known: [Id], heads: [Id], end: Int, first: Int) {
  require 0 <= first <= end <= graph.events.size
  require every at in 0..end {
    if graph.is_named(graph.events.key_at(at), heads, end) {
      graph.is_named(graph.events.key_at(at), known, end)
    }
  }

  claim every at in first..end {
    if graph.leads_to(graph.events.key_at(at), heads) {
      graph.leads_to(graph.events.key_at(at), known)
    }
  }

  decreases end - first

  if first < end { nothing_is_left(graph, known, heads, end, first + 1) }
}

proof fn shares_ancestry_from(mine: Graph, theirs: Graph, heads: [Id], more: [Id], first: Int) {
  require mine.agrees_with(theirs) and first >= 0
  require every head in heads { more.has(head) and (mine.has(head) or not theirs.has(head)) }
  claim every at in first..theirs.events.size {
    if theirs.leads_to(theirs.events.key_at(at), heads) {
      mine.leads_to(theirs.events.key_at(at), more)
    }
  }

  decreases max(theirs.events.size - first, 0)

  if first < theirs.events.size {
    shares_ancestry_from(mine, theirs, heads, more, first + 1)
    prove every child: Id {
      if mine.leads_to(child, more) {
        every parent in mine.events[child].parents { mine.leads_to(parent, more) }
      }
    } by {
      parents_lead_there_too(mine, child, more)
    }
  }
}

proof fn leads_to_a_head_from(graph: Graph, first: Int) {
  require first >= 0
  claim every at in first..graph.events.size {
    graph.leads_to(graph.events.key_at(at), graph.heads)
  }

  decreases max(graph.events.size - first, 0)

  if first < graph.events.size { leads_to_a_head_from(graph, first + 1) }
}
