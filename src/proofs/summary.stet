// Lemmas about summary.stet.
part of summary

// An event that the sender lacks is only left out if the filter matches it by mistake.
pub proof fn only_mistaken_matches_are_concealed(summary: Summary, theirs: Graph, ours: Graph) {
  require summary.describes(theirs) and theirs.has_all(summary.last_meeting)
  require theirs.agrees_with(ours)
  claim every id, _ in ours.events {
    theirs.has(id) or summary.seems_to_lack(ours, id) or summary.gained.matches(id)
  }

  spec named = summary.last_meeting + summary.heads
  ancestry_is_shared(theirs, ours, named, named)
}

// The sender never seems to lack an event that it showed, whether or not it forgot the last
// meeting.
pub proof fn shown_events_are_not_sent(summary: Summary, theirs: Graph, ours: Graph, id: Id) {
  require summary.describes(theirs) and ours.has_all(summary.last_meeting)
  require ours.agrees_with(theirs) and theirs.has(id)
  claim not summary.seems_to_lack(ours, id)
  decreases ours.place(id) + 1

  spec named = summary.last_meeting + summary.heads
  if ours.has_all(summary.heads) {
    everything_leads_to_a_head(theirs)
    ancestry_is_shared(ours, theirs, summary.heads, named)
  } else if ours.has(id) {
    ancestry_is_shared(ours, theirs, summary.last_meeting, named)
    prove every parent in ours.events[id].parents { not summary.seems_to_lack(ours, parent) } by {
      shown_events_are_not_sent(summary, theirs, ours, parent)
    }
  }
}
