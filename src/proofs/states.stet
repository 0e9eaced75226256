// Lemmas about states.stet.
part of states

pub proof fn no_reopen_is_buried(graph: Graph, issue: Id) {
  require state_of(graph, issue) is :closed
  claim is_closed_after_each_reopen(graph, issue)

  prove every id, event in graph.events {
    if event.action == :reopen(issue) {
      any later, close in graph.events {
        close.action == :close(issue) and graph.leads_to(id, [later])
      }
    }
  } by {
    leads_to_a_close(graph, issue, id)
  }
}

// An issue's state doesn't depend on the order in which the events came.
pub proof fn same_events_same_state(mine: Graph, theirs: Graph, issue: Id) {
  require mine.events == theirs.events
  claim state_of(mine, issue) == state_of(theirs, issue)

  prove every id: Id { stands(mine, id) == stands(theirs, id) } by {
    stands_there_too(mine, theirs, id)
    stands_there_too(theirs, mine, id)
  }

  prove every id, event in mine.events { theirs.events.get(id) == event }
  prove every id, event in theirs.events { mine.events.get(id) == event }
}

// A mark is a comment, so marking an issue never opens or closes it, or any other.
pub proof fn comments_change_no_state(earlier: Graph, later: Graph, issue: Id) {
  require every id, event in earlier.events { later.events.get(id) == event }
  require every id, event in later.events { earlier.has(id) or event.action is :comment(_, _) }
  claim state_of(later, issue) == state_of(earlier, issue)

  prove every id: Id { stands(earlier, id) == stands(later, id) } by {
    prove every change, _ in earlier.events {
      earlier.leads_to(id, [change]) == later.leads_to(id, [change])
    } by {
      ancestry_is_shared(earlier, later, [change], [change])
      ancestry_is_shared(later, earlier, [change], [change])
    }
  }
}

// If no reopen stands, following what overrules a change ends at a close.
proof fn leads_to_a_close(graph: Graph, issue: Id, id: Id) {
  require not any_stands(graph, :reopen(issue))
  require graph.events.get(id) is some(event) and is_change(event.action, issue)
  claim any last, close in graph.events {
    close.action == :close(issue) and graph.leads_to(id, [last])
  }

  decreases graph.events.size - graph.place(id)

  prove every later, event in graph.events {
    if later != id and is_change(event.action, issue) and graph.leads_to(id, [later]) {
      any last, close in graph.events {
        close.action == :close(issue) and graph.leads_to(id, [last])
      }
    }
  } by {
    ancestors_come_first(graph, id, later)
    leads_to_a_close(graph, issue, later)
    prove every last: Id {
      if graph.leads_to(later, [last]) { graph.leads_to(id, [last]) }
    } by {
      ancestry_is_transitive(graph, id, later, [last])
    }
  }
}

proof fn stands_there_too(mine: Graph, theirs: Graph, id: Id) {
  require mine.events == theirs.events
  claim if stands(mine, id) { stands(theirs, id) }

  prove every later, event in theirs.events {
    mine.events.get(later) == event
      and if theirs.leads_to(id, [later]) { mine.leads_to(id, [later]) }
  } by {
    ancestry_is_shared(mine, theirs, [later], [later])
  }
}
