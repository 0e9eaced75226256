// Lemmas about standing.stet.
part of standing

spec fn has_bit_for(sets: Map<Id, BitSet>, id: Id, bit: Int) -> Bool {
  sets.get(id) is some(bits) and bits.has(bit)
}

// Whether a child from place `first` on changes the issue, or is overruled on it. That's what a
// walk from the newest event knows once it's back at `first`.
spec fn is_told(graph: Graph, changes: Changes, id: Id, issue: Id, first: Int) -> Bool {
  any at in max(first, 0)..graph.events.size {
    graph.events.value_at(at).parents.has(id)
      and (changes.get(graph.events.key_at(at)) == issue
        or is_overruled(graph, changes, graph.events.key_at(at), issue))
  }
}

// What the walk learns from the event at this place.
proof fn one_event_back(graph: Graph, changes: Changes, at: Int) {
  require 0 <= at < graph.events.size

  spec event = graph.events.value_at(at)
  claim every issue: Id {
    is_overruled(graph, changes, event.id, issue)
      == is_told(graph, changes, event.id, issue, at + 1)
  }

  claim every id: Id, issue: Id {
    is_told(graph, changes, id, issue, at)
      == (is_told(graph, changes, id, issue, at + 1)
        or (event.parents.has(id)
          and (changes.get(event.id) == issue or is_overruled(graph, changes, event.id, issue))))
  }

  prove every issue: Id {
    is_overruled(graph, changes, event.id, issue)
      == is_told(graph, changes, event.id, issue, at + 1)
  } by {
    is_overruled_through_a_child(graph, changes, at, issue)
  }
}

proof fn is_overruled_through_a_child(graph: Graph, changes: Changes, at: Int, issue: Id) {
  require 0 <= at < graph.events.size

  spec id = graph.events.key_at(at)
  claim is_overruled(graph, changes, id, issue) == is_told(graph, changes, id, issue, at + 1)

  prove every child in at + 1..graph.events.size {
    if graph.events.value_at(child).parents.has(id) {
      every later: Id {
        if graph.leads_to(graph.events.key_at(child), [later]) {
          later != id and graph.leads_to(id, [later])
        }
      }
    }
  } by {
    prove not graph.leads_to(graph.events.key_at(child), [id]) by {
      ancestors_come_first(graph, graph.events.key_at(child), id)
    }
  }
}
