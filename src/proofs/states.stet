// Lemmas for the proofs in states.stet.
part of states

spec fn has_bit_for(sets: Map<Id, BitSet>, id: Id, bit: Int) -> Bool {
  sets.get(id) is some(bits) and bits.has(bit)
}

// Whether a child from place `first` on closes or reopens the issue, or is overruled on it. That's
// what a walk from the newest event knows once it's back at `first`.
spec fn is_told(graph: Graph, id: Id, issue: Id, first: Int) -> Bool {
  any at in max(first, 0)..graph.events.size {
    graph.events.value_at(at).parents.has(id)
      and (is_change(graph.events.value_at(at).action, issue)
        or is_overruled(graph, graph.events.key_at(at), issue))
  }
}

// What the walk learns from the event at this place.
proof fn one_event_back(graph: Graph, at: Int) {
  require 0 <= at < graph.events.size

  spec event = graph.events.value_at(at)
  claim every issue: Id {
    is_overruled(graph, event.id, issue) == is_told(graph, event.id, issue, at + 1)
  }

  claim every id: Id, issue: Id {
    is_told(graph, id, issue, at)
      == (is_told(graph, id, issue, at + 1)
        or (event.parents.has(id)
          and (is_change(event.action, issue) or is_overruled(graph, event.id, issue))))
  }

  prove every issue: Id {
    is_overruled(graph, event.id, issue) == is_told(graph, event.id, issue, at + 1)
  } by {
    is_overruled_through_a_child(graph, at, issue)
  }
}

proof fn is_overruled_through_a_child(graph: Graph, at: Int, issue: Id) {
  require 0 <= at < graph.events.size

  spec id = graph.events.key_at(at)
  claim is_overruled(graph, id, issue) == is_told(graph, id, issue, at + 1)

  prove every child in at + 1..graph.events.size {
    if graph.events.value_at(child).parents.has(id) {
      every later: Id {
        if graph.leads_to(graph.events.key_at(child), [later]) {
          later != id and graph.leads_to(id, [later])
        }
      }
    }
  } by {
    prove not graph.leads_to(graph.events.key_at(child), [id]) by {
      ancestors_come_first(graph, graph.events.key_at(child), id)
    }
  }
}

// If no reopen stands, following what overrules a change ends at a close.
proof fn leads_to_a_close(graph: Graph, issue: Id, id: Id) {
  require not any_stands(graph, :reopen(issue))
  require graph.events.get(id) is some(event) and is_change(event.action, issue)
  claim any last, close in graph.events {
    close.action == :close(issue) and graph.leads_to(id, [last])
  }

  decreases graph.events.size - graph.place(id)

  prove every later, event in graph.events {
    if later != id and is_change(event.action, issue) and graph.leads_to(id, [later]) {
      any last, close in graph.events {
        close.action == :close(issue) and graph.leads_to(id, [last])
      }
    }
  } by {
    ancestors_come_first(graph, id, later)
    leads_to_a_close(graph, issue, later)
    prove every last: Id {
      if graph.leads_to(later, [last]) { graph.leads_to(id, [last]) }
    } by {
      ancestry_is_transitive(graph, id, later, [last])
    }
  }
}

proof fn stands_there_too(mine: Graph, theirs: Graph, id: Id) {
  require mine.events == theirs.events
  claim if stands(mine, id) { stands(theirs, id) }

  prove every later, event in theirs.events {
    mine.events.get(later) == event
      and if theirs.leads_to(id, [later]) { mine.leads_to(id, [later]) }
  } by {
    ancestry_is_shared(mine, theirs, [later], [later])
  }
}
