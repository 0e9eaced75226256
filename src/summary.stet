// What a laptop announces at the start of a sync, and what its peer concludes from that.
import ./bloom { BitsPerEvent, Filter }
import ./events { Id }
import ./graph { Graph }

pub data Summary {
  heads: List<Id>,
  // The heads from when the two last met. It's empty if they haven't, or if the sender forgot.
  last_meeting: List<Id>,
  // The events that the sender has gained since then.
  gained: Filter,
}

pub fn Summary.of(graph: Graph, last_meeting: [Id], bits: BitsPerEvent) -> Summary {
  claim result.heads == graph.heads

  gained = Filter.of(graph.events_since(last_meeting, graph.heads), bits)
  Summary { heads: graph.heads, last_meeting, gained }
}

// Which of our `heads` and their ancestors the summary's sender lacks, parents first. It leaves out
// any that the filter matches by mistake, unless they descend from one that it doesn't match.
pub fn Summary.likely_missing(self, ours: Graph, heads: [Id]) -> List<Id> {
  candidates = ours.events_since(@last_meeting + @heads, heads)

  // If we have all of the sender's events, we know just what it lacks without the filter.
  if ours.has_all(@heads) { return candidates }

  var missing = Set<Id>()
  for id in candidates {
    if not @gained.matches(id) or ours.events[id].parents.any(parent => missing.has(parent)) {
      missing.add(id)
    }
  }

  missing.into_list()
}
