// What a laptop announces at the start of a sync, and what its peer concludes from that.
part proofs/summary

import ./bloom { BitsPerEvent, Filter }
import ./events { Id }
import ./graph { Graph, ancestry_is_shared, everything_leads_to_a_head, parents_lead_there_too }

pub data Summary {
  heads: List<Id>,
  // The heads from when the two last met. It's empty if they haven't, or if the sender forgot.
  last_meeting: List<Id>,
  // The events that the sender has gained since then.
  gained: Filter,
}

// Whether it names the graph's heads, and its filter matches all that came since the last meeting.
pub spec fn Summary.describes(self, graph: Graph) -> Bool {
  @heads == graph.heads
    and every id, _ in graph.events { graph.leads_to(id, @last_meeting) or @gained.matches(id) }
}

pub fn Summary.of(graph: Graph, last_meeting: [Id], bits: BitsPerEvent) -> Summary {
  claim result.describes(graph) and result.last_meeting == last_meeting

  proof everything_leads_to_a_head(graph)
  gained = Filter.of(graph.events_since(last_meeting, graph.heads), bits)
  Summary { heads: graph.heads, last_meeting, gained }
}

// Whether one of our events is outside the ancestry that the summary names, and either the filter
// isn't needed, or it doesn't match the event, or the sender seems to lack one of its parents.
pub spec fn Summary.seems_to_lack(self, ours: Graph, id: Id) -> Bool {
  @is_judged_missing(ours, id, ours.has_all(@heads))
}

pub spec fn Summary.is_judged_missing(self, ours: Graph, id: Id, ignores_filter: Bool) -> Bool {
  decreases ours.place(id) + 1

  ours.has(id)
    and not ours.leads_to(id, @last_meeting + @heads)
    and (ignores_filter
      or not @gained.matches(id)
      or any parent in ours.events[id].parents { @is_judged_missing(ours, parent, ignores_filter) })
}

// Which of our `heads` and their ancestors the summary's sender lacks, parents first. It leaves out
// any that the filter matches by mistake, unless they descend from one that it doesn't match.
pub fn Summary.likely_missing(self, ours: Graph, heads: [Id]) -> List<Id> {
  require ours.has_all(heads)
  claim every id: Id {
    result.has(id) == (ours.leads_to(id, heads) and @seems_to_lack(ours, id))
  }

  // If we have all of the sender's events, we know just what it lacks without the filter.
  @judge_missing(ours, heads, ignores_filter: ours.has_all(@heads))
}

pub fn Summary.judge_missing(self, ours: Graph, heads: [Id], ignores_filter: Bool) -> List<Id> {
  require ours.has_all(heads)
  claim every id: Id {
    result.has(id) == (ours.leads_to(id, heads) and @is_judged_missing(ours, id, ignores_filter))
  }

  candidates = ours.events_since(@last_meeting + @heads, heads)
  if ignores_filter { return candidates }

  var missing = Set<Id>()
  for done, id in candidates {
    invariant every other: Id {
      missing.has(other)
        == (candidates[..done].has(other) and @is_judged_missing(ours, other, ignores_filter))
    }

    proof parents_lead_there_too(ours, id, heads)
    prove every parent in ours.events[id].parents {
      if @is_judged_missing(ours, parent, ignores_filter) { candidates[..done].has(parent) }
    }

    if not @gained.matches(id) or ours.events[id].parents.any(parent => missing.has(parent)) {
      missing.add(id)
    }
  }

  missing.into_list()
}
