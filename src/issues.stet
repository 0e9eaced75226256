// Turns the events that a laptop shows into issues for people to read.
part proofs/issues

import ./events { Event, Id }
import ./graph { Graph }
import ./marks {
  Marking, Verdict, has_last_mark, has_marking, verdicts_of, same_events_same_marking,
  same_events_same_last_mark,
}
import ./states {
  State, is_closed_after_each_reopen, no_reopen_is_buried, same_events_same_state, state_of,
  states_of,
}

pub data Issue {
  id: Id,
  title: Text,
  state: State,
  marking: Marking = :unmarked,
  // Where its last listed mark comes in the usual order of all events.
  last_mark: Size? = none,
  // Starts with the event that opened the issue.
  events: List<Event>,
}

// Whether each event's depth is the length of its longest chain of ancestors, counting itself.
spec fn are_depths(depths: Map<Id, Int>, graph: Graph) -> Bool {
  every id, depth in depths {
    graph.events.get(id) is some(event)
      and (every parent in event.parents { depths.get(parent) is some(less) and less < depth })
      and if event.parents.is_empty() {
        depth == 1
      } else {
        any parent in event.parents { depths.get(parent) == depth - 1 }
      }
  }
}

fn depths_of(graph: Graph) -> Map<Id, Int> {
  claim are_depths(result, graph)
  claim every id: Id { result.has(id) == graph.has(id) }

  var depths = Map<Id, Int>()
  for id, event in graph.events {
    invariant are_depths(depths, graph)
    invariant every other: Id {
      depths.has(other) == (graph.has(other) and not _rest.has(other))
    }

    depths[id] = 1 + (event.parents.map(parent => depths[parent]).max() else 0)
  }

  depths
}

// Puts each event after its ancestors, in an order that doesn't depend on when they arrived: first
// by the longest chain of ancestors, and then by id.
fn reading_order(graph: Graph) -> List<Id> {
  claim every id: Id { result.has(id) == graph.has(id) }
  claim every j in 0..result.size {
    every i in 0..j {
      (depths_of(graph)[result[i]], result[i]) < (depths_of(graph)[result[j]], result[j])
    }
  }

  // No event comes before one of its parents.
  claim every j in 0..result.size {
    every i in 0..=j { not graph.events[result[i]].parents.has(result[j]) }
  }

  depths = depths_of(graph)
  depths.keys().sorted_by(id => (depths[id], id))
}

pub fn list(graph: Graph) -> List<Issue> {
  claim every issue in result { issue.state == state_of(graph, issue.id) }

  // This follows from `state_of`, and stays because it would catch a mistake in that rule.
  claim every issue in result {
    if issue.state is :closed { is_closed_after_each_reopen(graph, issue.id) }
  }

  claim every issue in result { has_marking(graph, issue.id, issue.marking) }
  claim every issue in result {
    has_last_mark(graph, reading_order(graph), issue.id, issue.last_mark)
  }

  states = states_of(graph)
  order = reading_order(graph)
  verdicts = verdicts_of(graph, order)
  var issues = Map<Id, Issue>()
  for id in order {
    invariant every _, issue in issues { issue.state == state_of(graph, issue.id) }
    invariant every _, issue in issues { has_marking(graph, issue.id, issue.marking) }
    invariant every _, issue in issues { has_last_mark(graph, order, issue.id, issue.last_mark) }

    event = graph.events[id]
    match event.action {
      :open(title) => {
        state = states.get(id) else :open
        Verdict { marking, last_mark } = (verdicts.get(id) else Verdict {})
        issues[id] = Issue { id, title, state, marking, last_mark, events: [event] }
      }
      :comment(issue, _) | :close(issue) | :reopen(issue) => {
        edit found = issues.get(issue) else panic("an event descends from its issue's opening")
        found.events.push(event)
      }
    }
  }

  prove every _, issue in issues {
    if issue.state is :closed { is_closed_after_each_reopen(graph, issue.id) }
  } by {
    no_reopen_is_buried(graph, issue.id)
  }

  issues.values()
}
