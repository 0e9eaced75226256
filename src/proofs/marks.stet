// Lemmas about marks.stet.
part of marks

// An issue's marking doesn't depend on the order in which the events came.
pub proof fn same_events_same_marking(
  mine: Graph,
  theirs: Graph,
  issue: Id,
  ours: Marking,
  others: Marking,
) {
  require mine.events == theirs.events
  require has_marking(mine, issue, ours) and has_marking(theirs, issue, others)
  claim ours == others

  same_events_same_marks(mine, theirs)
  prove every id: Id { stands_on(mine, id, issue) == stands_on(theirs, id, issue) }
  prove every original: Id? {
    any_stands(mine, issue, original) == any_stands(theirs, issue, original)
  }

  prove if ours is :duplicate(original) { any_stands(mine, issue, original) }
  prove if others is :duplicate(original) { any_stands(theirs, issue, original) }
}

// Nor does its last mark.
pub proof fn same_events_same_last_mark(
  mine: Graph,
  theirs: Graph,
  order: [Id],
  issue: Id,
  ours: Size?,
  others: Size?,
) {
  require mine.events == theirs.events
  require has_last_mark(mine, order, issue, ours) and has_last_mark(theirs, order, issue, others)
  claim ours == others

  same_events_same_marks(mine, theirs)
}

// If a mark's author had seen its original, no event that arrives later changes what it names.
pub proof fn later_events_change_no_mark(earlier: Graph, later: Graph, id: Id, original: Id?) {
  require every other, event in earlier.events { later.events.get(other) == event }
  require names(earlier, id, original)
  require if original is some(seen) { earlier.leads_to(seen, [id]) }
  claim every other: Id? { names(later, id, other) == (other == original) }

  ancestry_is_shared(earlier, later, [id], [id])
  ancestry_is_shared(later, earlier, [id], [id])
}

spec fn is_in_order(ids: [Id], graph: Graph) -> Bool {
  every j in 0..ids.size {
    every i in 0..j { graph.place(ids[i]) < graph.place(ids[j]) }
  }
}

// Whether it has each issue among the first `count` events once, under its own mark.
spec fn IssueIndex.is_of(self, graph: Graph, count: Int) -> Bool {
  (every _, found in @by_mark { is_in_order(found, graph) }) and every text: Text, id: Id {
    (@by_mark.get(text) is some(found) and found.has(id))
      == (graph.place(id) < count and fits(graph, text, id))
  }
}

// Whether `chosen` has all the issues that the event fits, if it's a comment that fits several.
spec fn has_rivals(chosen: Set<Id>, event: Event, index: IssueIndex) -> Bool {
  if event.action is :comment(_, text) and index.by_mark.get(text) is some(ids) and ids.size > 1 {
    every id in ids { chosen.has(id) }
  } else {
    true
  }
}

// Whether one of these marks is on the issue, and names `original`.
spec fn any_names(marks: Map<Id, Mark>, ids: [Id], issue: Id, original: Id?) -> Bool {
  any id in ids {
    marks.get(id) is some(mark) and mark.issue == issue and mark.original == original
  }
}

// Whether the marking is what these marks come to for the issue. It's none if none of them is on
// it.
spec fn sums_up(marking: Marking?, marks: Map<Id, Mark>, ids: [Id], issue: Id) -> Bool {
  match marking {
    none => every other: Id? { not any_names(marks, ids, issue, other) }
    some(:unmarked) => every other: Id? { any_names(marks, ids, issue, other) == (other is none) }
    some(:duplicate(original)) => original != issue
      and every other: Id? { any_names(marks, ids, issue, other) == (other == original) }
    some(:disputed) => any one: Id?, other: Id? {
      one != other and any_names(marks, ids, issue, one) and any_names(marks, ids, issue, other)
    }
  }
}

// What each comment marks doesn't depend on the order in which the events came.
proof fn same_events_same_marks(mine: Graph, theirs: Graph) {
  require mine.events == theirs.events
  claim every id: Id, later: Id { mine.leads_to(id, [later]) == theirs.leads_to(id, [later]) }
  claim every id: Id, original: Id? { names(mine, id, original) == names(theirs, id, original) }
  claim every id: Id, issue: Id { is_mark_on(mine, id, issue) == is_mark_on(theirs, id, issue) }

  prove every id: Id, later: Id { mine.leads_to(id, [later]) == theirs.leads_to(id, [later]) } by {
    ancestry_is_shared(mine, theirs, [later], [later])
    ancestry_is_shared(theirs, mine, [later], [later])
  }

  prove every id: Id, original: Id? { names(mine, id, original) == names(theirs, id, original) }
}
