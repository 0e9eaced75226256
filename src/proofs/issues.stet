// Lemmas about issues.stet.
part of issues

// Two laptops that show the same events list the same issues, in whatever order the events came.
pub proof fn same_events_same_issues(mine: Graph, theirs: Graph) {
  require mine.events == theirs.events
  claim if list(mine) returns ours and list(theirs) returns others { ours == others }

  same_order(mine, theirs)
  if list(mine) returns _ and list(theirs) returns _ {
    same_issues_so_far(mine, theirs, reading_order(mine).size)
  }
}

proof fn same_depth(mine: Graph, theirs: Graph, ours: Map<Id, Int>, others: Map<Id, Int>, id: Id) {
  require mine.events == theirs.events and are_depths(ours, mine) and are_depths(others, theirs)
  require ours.has(id) and others.has(id)
  claim ours[id] == others[id]
  decreases mine.place(id) + 1

  prove every parent in mine.events[id].parents { ours.get(parent) == others.get(parent) } by {
    same_depth(mine, theirs, ours, others, parent)
  }
}

proof fn same_order(mine: Graph, theirs: Graph) {
  require mine.events == theirs.events
  claim reading_order(mine) == reading_order(theirs)

  spec ours = depths_of(mine)
  spec others = depths_of(theirs)
  prove every id, _ in ours { ours.get(id) == others.get(id) } by {
    same_depth(mine, theirs, ours, others, id)
  }

  same_members_sorted(
    reading_order(mine),
    reading_order(theirs),
    (a, b) => (ours.get(a) else 0, a) < (ours.get(b) else 0, b),
  )
}

proof fn same_issues_so_far(mine: Graph, theirs: Graph, count: Int) {
  require mine.events == theirs.events and identical(reading_order(mine), reading_order(theirs))
  require count >= 0 and list.given(mine).reaches(count) and list.given(theirs).reaches(count)
  claim identical(list.given(mine).after(count).issues, list.given(theirs).after(count).issues)
  decreases count

  if count > 0 {
    same_issues_so_far(mine, theirs, count - 1)
    spec id = reading_order(mine)[count - 1]
    same_events_same_state(mine, theirs, id)
    spec ours = verdicts_of(mine, reading_order(mine)).get(id) else Verdict {}
    spec others = verdicts_of(theirs, reading_order(theirs)).get(id) else Verdict {}
    same_events_same_marking(mine, theirs, id, ours.marking, others.marking)
    same_events_same_last_mark(
      mine,
      theirs,
      reading_order(mine),
      id,
      ours.last_mark,
      others.last_mark,
    )
  }
}
