// Says which of a few chosen events each event descends from. One walk serves every question, since
// a search for each would be slow when there are thousands.
import bitset { BitSet }
import ./events { Id }
import ./graph { Graph, is_reached_through_a_parent }

pub type Descent {
  pub readonly chosen: Set<Id>,
  // For each event, the positions of the chosen ones among itself and its ancestors.
  bits: Map<Id, BitSet> = Map(),
}

pub spec fn Descent.is_for(self, graph: Graph) -> Bool {
  every ancestor in @chosen {
    every id, _ in graph.events { @leads_to(ancestor, id) == graph.leads_to(ancestor, [id]) }
  }
}

spec fn has_bit(found: BitSet, chosen: Set<Id>, id: Id) -> Bool {
  chosen.position(id) is some(bit) and found.has(bit)
}

pub fn Descent.of(graph: Graph, take chosen: Set<Id>) -> Descent {
  claim result.is_for(graph) and identical(result.chosen, old chosen)

  if chosen.is_empty() { return Descent { chosen } }

  var bits = Map<Id, BitSet>()
  for at in 0..graph.events.size {
    invariant every id: Id { bits.has(id) == (0 <= graph.place(id) < at) }
    invariant every id, found in bits {
      every ancestor in chosen {
        has_bit(found, chosen, ancestor) == graph.leads_to(ancestor, [id])
      }
    }

    event = graph.events.value_at(at)
    var found = BitSet()
    for done, parent in event.parents {
      invariant every ancestor in chosen {
        has_bit(found, chosen, ancestor)
          == any other in event.parents[..done] { graph.leads_to(ancestor, [other]) }
      }

      found.add_all(bits[parent])
    }

    if chosen.position(event.id) is some(bit) { found.add(bit) }
    prove every ancestor in chosen {
      has_bit(found, chosen, ancestor) == graph.leads_to(ancestor, [event.id])
    } by {
      is_reached_through_a_parent(graph, ancestor, event.id)
    }

    bits[event.id] = found
  }

  Descent { chosen, bits }
}

// Whether a chosen event is the one with this id, or an ancestor of it.
pub fn Descent.leads_to(self, ancestor: Id, id: Id) -> Bool {
  @chosen.position(ancestor) is some(bit) and @bits.get(id) is some(found) and found.has(bit)
}
