// Lemmas about graph.stet.
part of graph

pub proof fn places_last(graph: Graph, earlier: Graph) {
  require graph.keeps_order(earlier)
  claim every id: Id {
    if earlier.has(id) {
      graph.place(id) == earlier.place(id)
    } else {
      not graph.has(id) or graph.place(id) >= earlier.events.size
    }
  }
}

// However far back you follow an event's parents, you never come to one that's missing.
pub proof fn has_entire_ancestry(graph: Graph, lineage: [Id]) {
  require lineage.size > 0 and graph.has(lineage[0]) and graph.is_lineage(lineage)
  claim graph.has_all(lineage)
}

// Whoever has another's newest events has all of their events, so announcing the heads is enough.
pub proof fn heads_stand_for_everything(mine: Graph, theirs: Graph) {
  require mine.agrees_with(theirs) and mine.has_all(theirs.heads)
  claim every id, _ in theirs.events { mine.has(id) }

  has_events_from(mine, theirs, 0)
}

// An id has the same ancestry on every laptop that holds it, and more heads only add to that.
pub proof fn ancestry_is_shared(mine: Graph, theirs: Graph, heads: [Id], more: [Id]) {
  require mine.agrees_with(theirs)
  require every head in heads { more.has(head) and (mine.has(head) or not theirs.has(head)) }
  claim every id: Id {
    if theirs.leads_to(id, heads) { mine.leads_to(id, more) }
  }

  shares_ancestry_from(mine, theirs, heads, more, 0)
}

pub proof fn everything_leads_to_a_head(graph: Graph) {
  claim every id, _ in graph.events { graph.leads_to(id, graph.heads) }

  leads_to_a_head_from(graph, 0)
}

pub proof fn parents_lead_there_too(graph: Graph, id: Id, heads: [Id]) {
  require graph.leads_to(id, heads)
  claim every parent in graph.events[id].parents { graph.leads_to(parent, heads) }
}

// An event was added after all of its ancestors.
pub proof fn ancestors_come_first(graph: Graph, id: Id, head: Id) {
  claim if graph.leads_to(id, [head]) { id == head or graph.place(id) < graph.place(head) }
  decreases graph.events.size - graph.place(id)

  prove every later in graph.place(id) + 1..graph.events.size {
    if graph.leads_to(graph.events.key_at(later), [head]) { later <= graph.place(head) }
  } by {
    ancestors_come_first(graph, graph.events.key_at(later), head)
  }
}

pub proof fn ancestry_is_transitive(graph: Graph, id: Id, middle: Id, heads: [Id]) {
  require graph.leads_to(id, [middle]) and graph.leads_to(middle, heads)
  claim graph.leads_to(id, heads)
  decreases graph.events.size - graph.place(id)

  prove every later in graph.place(id) + 1..graph.events.size {
    if graph.leads_to(graph.events.key_at(later), [middle]) {
      graph.leads_to(graph.events.key_at(later), heads)
    }
  } by {
    ancestry_is_transitive(graph, graph.events.key_at(later), middle, heads)
  }
}

// An event's ancestry is itself and that of its parents.
pub proof fn is_reached_through_a_parent(graph: Graph, id: Id, head: Id) {
  require graph.has(head)
  claim graph.leads_to(id, [head])
    == (id == head or any parent in graph.events[head].parents { graph.leads_to(id, [parent]) })
  decreases graph.events.size - graph.place(id)

  prove every later in graph.place(id) + 1..graph.events.size {
    child = graph.events.key_at(later)
    graph.leads_to(child, [head])
      == (child == head
        or any parent in graph.events[head].parents { graph.leads_to(child, [parent]) })
  } by {
    is_reached_through_a_parent(graph, graph.events.key_at(later), head)
  }
}

proof fn has_events_from(mine: Graph, theirs: Graph, first: Int) {
  require mine.agrees_with(theirs) and mine.has_all(theirs.heads) and first >= 0
  claim every at in first..theirs.events.size { mine.has(theirs.events.key_at(at)) }
  decreases max(theirs.events.size - first, 0)

  if first < theirs.events.size { has_events_from(mine, theirs, first + 1) }
}

// Whether the id is one of `heads`, or a parent of an event from place `first` on that leads to
// one. That's what a walk from the newest event knows once it's back at `first`.
spec fn Graph.is_named(self, id: Id, heads: [Id], first: Int) -> Bool {
  heads.has(id) or any later in max(first, 0)..@events.size {
    @events.value_at(later).parents.has(id) and @leads_to(@events.key_at(later), heads)
  }
}

// What the walk learns from the event at this place.
proof fn one_event_back(graph: Graph, heads: [Id], at: Int) {
  require 0 <= at < graph.events.size

  spec event = graph.events.value_at(at)
  claim graph.leads_to(event.id, heads) == graph.is_named(event.id, heads, at + 1)
  claim every id: Id {
    graph.is_named(id, heads, at)
      == (graph.is_named(id, heads, at + 1)
        or (event.parents.has(id) and graph.leads_to(event.id, heads)))
  }
}

// The walk may stop at `end` if every earlier event that it has heard of is known.
proof fn nothing_is_left(graph: Graph, known: [Id], heads: [Id], end: Int, first: Int) {
  require 0 <= first <= end <= graph.events.size
  require every at in 0..end {
    if graph.is_named(graph.events.key_at(at), heads, end) {
      graph.is_named(graph.events.key_at(at), known, end)
    }
  }

  claim every at in first..end {
    if graph.leads_to(graph.events.key_at(at), heads) {
      graph.leads_to(graph.events.key_at(at), known)
    }
  }

  decreases end - first

  if first < end { nothing_is_left(graph, known, heads, end, first + 1) }
}

proof fn shares_ancestry_from(mine: Graph, theirs: Graph, heads: [Id], more: [Id], first: Int) {
  require mine.agrees_with(theirs) and first >= 0
  require every head in heads { more.has(head) and (mine.has(head) or not theirs.has(head)) }
  claim every at in first..theirs.events.size {
    if theirs.leads_to(theirs.events.key_at(at), heads) {
      mine.leads_to(theirs.events.key_at(at), more)
    }
  }

  decreases max(theirs.events.size - first, 0)

  if first < theirs.events.size {
    shares_ancestry_from(mine, theirs, heads, more, first + 1)
    prove every child: Id {
      if mine.leads_to(child, more) {
        every parent in mine.events[child].parents { mine.leads_to(parent, more) }
      }
    } by {
      parents_lead_there_too(mine, child, more)
    }
  }
}

proof fn leads_to_a_head_from(graph: Graph, first: Int) {
  require first >= 0
  claim every at in first..graph.events.size {
    graph.leads_to(graph.events.key_at(at), graph.heads)
  }

  decreases max(graph.events.size - first, 0)

  if first < graph.events.size { leads_to_a_head_from(graph, first + 1) }
}
