// Decides whether each issue is open, closed or disputed, from the closes and reopens that stand.
part proofs/states

import ./events { Action, Id }
import ./graph { Graph, ancestors_come_first, ancestry_is_shared, ancestry_is_transitive }
import ./standing

pub table State | text: Str {
  open          | "open"
  closed        | "closed"
  disputed      | "open, disputed"
}

spec fn is_change(action: Action, issue: Id) -> Bool {
  action == :close(issue) or action == :reopen(issue)
}

// Whether the event is an ancestor of another that closes or reopens the issue.
spec fn is_overruled(graph: Graph, id: Id, issue: Id) -> Bool {
  any later, event in graph.events {
    later != id and is_change(event.action, issue) and graph.leads_to(id, [later])
  }
}

// Whether the event is a close or a reopen that stands.
spec fn stands(graph: Graph, id: Id) -> Bool {
  graph.events.get(id) is some(event)
    and event.action is :close(issue) | :reopen(issue)
    and not is_overruled(graph, id, issue)
}

spec fn any_stands(graph: Graph, action: Action) -> Bool {
  any id, event in graph.events { event.action == action and stands(graph, id) }
}

pub spec fn state_of(graph: Graph, issue: Id) -> State {
  if not any_stands(graph, :close(issue)) { return :open }
  if any_stands(graph, :reopen(issue)) { :disputed } else { :closed }
}

// The state of each issue that's closed or disputed. The others are open.
pub fn states_of(graph: Graph) -> Map<Id, State> {
  claim every issue: Id { (result.get(issue) else :open) == state_of(graph, issue) }

  var closed = Set<Id>(), reopened = Set<Id>()
  changes = standing_changes(graph)
  for done, id in changes {
    invariant every issue: Id {
      closed.has(issue)
        == any change in changes[..done] { graph.events[change].action == :close(issue) }
    }

    invariant every issue: Id {
      reopened.has(issue)
        == any change in changes[..done] { graph.events[change].action == :reopen(issue) }
    }

    action = graph.events[id].action
    if action is :close(issue) { closed.add(issue) }
    if action is :reopen(issue) { reopened.add(issue) }
  }

  var states = Map<Id, State>()
  for issue in closed {
    states[issue] = if reopened.has(issue) { :disputed } else { :closed }
  }

  states
}

fn standing_changes(graph: Graph) -> List<Id> {
  claim every id: Id { result.has(id) == stands(graph, id) }

  var changes = Map<Id, Id>()
  for id, event in graph.events {
    invariant every other: Id, issue: Id {
      (changes.get(other) == issue)
        == (not _rest.has(other)
          and graph.events.get(other) is some(change)
          and is_change(change.action, issue))
    }

    if event.action is :close(issue) | :reopen(issue) { changes[id] = issue }
  }

  standing.among(graph, changes)
}

// Whether each reopen of the issue was seen by someone who then closed it.
pub spec fn is_closed_after_each_reopen(graph: Graph, issue: Id) -> Bool {
  every id, event in graph.events {
    if event.action == :reopen(issue) {
      any later, close in graph.events {
        close.action == :close(issue) and graph.leads_to(id, [later])
      }
    }
  }
}
