// Lemmas for the proofs in states.stet.
part of states

// If no reopen stands, following what overrules a change ends at a close.
proof fn leads_to_a_close(graph: Graph, issue: Id, id: Id) {
  require not any_stands(graph, :reopen(issue))
  require graph.events.get(id) is some(event) and is_change(event.action, issue)
  claim any last, close in graph.events {
    close.action == :close(issue) and graph.leads_to(id, [last])
  }

  decreases graph.events.size - graph.place(id)

  prove every later, event in graph.events {
    if later != id and is_change(event.action, issue) and graph.leads_to(id, [later]) {
      any last, close in graph.events {
        close.action == :close(issue) and graph.leads_to(id, [last])
      }
    }
  } by {
    ancestors_come_first(graph, id, later)
    leads_to_a_close(graph, issue, later)
    prove every last: Id {
      if graph.leads_to(later, [last]) { graph.leads_to(id, [last]) }
    } by {
      ancestry_is_transitive(graph, id, later, [last])
    }
  }
}

proof fn stands_there_too(mine: Graph, theirs: Graph, id: Id) {
  require mine.events == theirs.events
  claim if stands(mine, id) { stands(theirs, id) }

  prove every later, event in theirs.events {
    mine.events.get(later) == event
      and if theirs.leads_to(id, [later]) { mine.leads_to(id, [later]) }
  } by {
    ancestry_is_shared(mine, theirs, [later], [later])
  }
}
