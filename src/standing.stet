// Finds which of some changes to issues still stand. A change is overruled if it's an ancestor of
// another to the same issue. Closes and reopens are one kind of change, and marks are another.
part proofs/standing

import bitset { BitSet }
import ./events { Id }
import ./graph { Graph, ancestors_come_first }

// The events that count as changes, each with the issue that it changes.
pub type Changes = Map<Id, Id>

// Whether the event is an ancestor of another that changes the issue.
pub spec fn is_overruled(graph: Graph, changes: Changes, id: Id, issue: Id) -> Bool {
  any later, _ in graph.events {
    later != id and changes.get(later) == issue and graph.leads_to(id, [later])
  }
}

pub spec fn stands(graph: Graph, changes: Changes, id: Id) -> Bool {
  graph.has(id) and changes.get(id) is some(issue) and not is_overruled(graph, changes, id, issue)
}

// One walk from the newest event serves every issue, since a search for each would be slow when
// thousands of them span the history. Each event tells its parents which issues it or a descendant
// has changed, as one bit for each issue.
pub fn among(graph: Graph, changes: Changes) -> List<Id> {
  claim every id: Id { result.has(id) == stands(graph, changes, id) }

  if changes.is_empty() { return [] }

  // `issues` has each issue's bit, and `changed_after` what the events not yet reached were told.
  var issues = Map<Id, Size>(), changed_after = Map<Id, BitSet>(), standing = List<Id>()
  for at in reverse 0..graph.events.size {
    invariant every issue, bit in issues { issues.position(issue) == bit }
    invariant every id: Id, bit: Int {
      if has_bit_for(changed_after, id, bit) { 0 <= bit < issues.size }
    }

    invariant every later in at..graph.events.size {
      if changes.get(graph.events.key_at(later)) is some(issue) { issues.has(issue) }
    }

    invariant every id: Id, issue: Id {
      if 0 <= graph.place(id) < at {
        (issues.get(issue) is some(bit) and has_bit_for(changed_after, id, bit))
          == is_told(graph, changes, id, issue, at)
      }
    }

    invariant every id: Id {
      standing.has(id) == (graph.place(id) >= at and stands(graph, changes, id))
    }

    event = graph.events.value_at(at)
    proof one_event_back(graph, changes, at)
    prove event.id == graph.events.key_at(at) and graph.place(event.id) == at
    prove every id: Id { (graph.place(id) == at) == (id == event.id) }
    var changed = changed_after.swap_remove(event.id) else BitSet()
    prove every issue: Id {
      (issues.get(issue) is some(bit) and changed.has(bit))
        == is_overruled(graph, changes, event.id, issue)
    }

    // A change stands if no descendant has set its issue's bit.
    if changes.get(event.id) is some(issue) {
      if changed.add(issues.get_or_insert(issue, issues.size)) { standing.push(event.id) }
    }

    prove every issue: Id {
      (issues.get(issue) is some(bit) and changed.has(bit))
        == (changes.get(event.id) == issue or is_overruled(graph, changes, event.id, issue))
    }

    tell_parents(edit changed_after, event.parents, changed)
  }

  standing
}

fn tell_parents(edit changed_after: Map<Id, BitSet>, parents: [Id], take changed: BitSet) {
  claim every id: Id, bit: Int {
    has_bit_for(changed_after, id, bit)
      == (has_bit_for(old changed_after, id, bit) or (parents.has(id) and (old changed).has(bit)))
  }

  // Along a chain, the bits needn't be copied.
  if parents is [only] and not changed_after.has(only) {
    changed_after[only] = changed
    return
  }

  for parent in parents {
    changed_after.get_or_insert(parent, BitSet()).add_all(changed)
  }
}
