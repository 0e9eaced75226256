// Reads the comments that mark an issue as a duplicate of another, and decides what they come to.
// Here `not a duplicate` counts as a mark too, which names no original.
part proofs/marks

import ./descent { Descent }
import ./events { Event, Id }
import ./graph { Graph, ancestry_is_shared }
import ./standing { Changes }

const mark_start = "duplicate of "
const retraction = "not a duplicate"

// A mark on `issue`. Its original is none if it says `not a duplicate`.
data Mark { issue: Id, original: Id? }

pub type Marking = unmarked | duplicate(original: Id) | disputed

// What all the marks on one issue come to.
pub data Verdict {
  marking: Marking = :unmarked,
  // Where its last listed mark comes in the usual order of all events.
  last_mark: Size? = none,
}

// The whole text of a comment that marks its issue as a duplicate of `original`.
pub fn mark_for(original: Id) -> Text {
  claim result.starts_with(mark_start)

  "{mark_start}{original.short()}"
}

spec fn fits(graph: Graph, text: Str, issue: Id) -> Bool {
  graph.events.get(issue) is some(event) and event.action is :open(_) and text == mark_for(issue)
}

// Whether the event is a mark that names `original`. That's the only other issue that fits, or else
// the only one of them whose opening is the mark's ancestor. `not a duplicate` names none.
spec fn names(graph: Graph, id: Id, named: Id?) -> Bool {
  event = graph.events.get(id) else return false
  :comment(issue, text) = event.action else return false
  if text == "not a duplicate" { return named is none }
  original = named else return false
  original != issue and fits(graph, text, original) and every other: Id {
    if fits(graph, text, other) and other != issue and other != original {
      graph.leads_to(original, [id]) and not graph.leads_to(other, [id])
    }
  }
}

spec fn is_mark_on(graph: Graph, id: Id, issue: Id) -> Bool {
  graph.events.get(id) is some(event)
    and event.action.issue() == issue
    and any original: Id? { names(graph, id, original) }
}

// Whether the event is a mark on the issue, and isn't an ancestor of another.
spec fn stands_on(graph: Graph, id: Id, issue: Id) -> Bool {
  is_mark_on(graph, id, issue) and not any later, _ in graph.events {
    later != id and is_mark_on(graph, later, issue) and graph.leads_to(id, [later])
  }
}

spec fn any_stands(graph: Graph, issue: Id, original: Id?) -> Bool {
  any id: Id { stands_on(graph, id, issue) and names(graph, id, original) }
}

// If the marks that stand on the issue all say the same, that counts. Otherwise it's disputed.
pub spec fn has_marking(graph: Graph, issue: Id, marking: Marking) -> Bool {
  match marking {
    :unmarked => every other: Id? {
      if any_stands(graph, issue, other) { other is none }
    }
    :duplicate(original) => original != issue
      and every other: Id? { any_stands(graph, issue, other) == (other == original) }
    :disputed => any one: Id?, other: Id? {
      one != other and any_stands(graph, issue, one) and any_stands(graph, issue, other)
    }
  }
}

// Whether `last` is the position of the last of these events to be a mark on the issue, if any is.
pub spec fn has_last_mark(graph: Graph, order: [Id], issue: Id, last: Size?) -> Bool {
  (if last is some(at) { order.get(at) is some(id) and is_mark_on(graph, id, issue) })
    and every at, id in order {
      if is_mark_on(graph, id, issue) { last is some(latest) and at <= latest }
    }
}

// The verdict on each issue that has a mark. `order` is the usual order of the graph's events.
pub fn verdicts_of(graph: Graph, order: [Id]) -> Map<Id, Verdict> {
  claim every issue: Id {
    has_marking(graph, issue, result.get(issue)?.marking else :unmarked)
  }

  claim every issue: Id {
    has_last_mark(graph, order, issue, result.get(issue)?.last_mark)
  }

  marks = marks_in(graph)
  var verdicts = weigh_standing_marks(graph, marks)
  for at, id in order {
    invariant every issue: Id {
      has_marking(graph, issue, verdicts.get(issue)?.marking else :unmarked)
    }

    invariant every issue: Id {
      has_last_mark(graph, order[..at], issue, verdicts.get(issue)?.last_mark)
    }

    if marks.get(id) is some(mark) {
      verdicts.get_or_insert(mark.issue, Verdict {}).last_mark = at
    }
  }

  verdicts
}

// Fills in each verdict's marking, and not yet its last mark.
fn weigh_standing_marks(graph: Graph, marks: Map<Id, Mark>) -> Map<Id, Verdict> {
  proved require are_marks_of(marks, graph)
  claim every issue: Id {
    has_marking(graph, issue, result.get(issue)?.marking else :unmarked)
  }

  claim every _, verdict in result { verdict.last_mark is none }

  var verdicts = Map<Id, Verdict>()
  standing_marks = standing_among(graph, marks)
  for done, id in standing_marks {
    invariant every issue: Id {
      sums_up(verdicts.get(issue)?.marking, marks, standing_marks[..done], issue)
    }

    invariant every _, verdict in verdicts { verdict.last_mark is none }

    mark = marks[id]
    prove every issue: Id, original: Id? {
      any_names(marks, standing_marks[..=done], issue, original)
        == (any_names(marks, standing_marks[..done], issue, original)
          or (issue == mark.issue and original == mark.original))
    }

    prove any_names(marks, standing_marks[..=done], mark.issue, mark.original)
    prove if verdicts.get(mark.issue)?.marking is some(:duplicate(original)) {
      any_names(marks, standing_marks[..done], mark.issue, original)
    }

    prove if verdicts.get(mark.issue)?.marking is some(:unmarked) {
      any_names(marks, standing_marks[..done], mark.issue, none)
    }

    said: Marking = if mark.original is some(original) { :duplicate(original) } else { :unmarked }
    edit verdict = verdicts.get_or_insert(mark.issue, Verdict { marking: said })
    if verdict.marking != said { verdict.marking = :disputed }
  }

  verdicts
}

fn standing_among(graph: Graph, marks: Map<Id, Mark>) -> List<Id> {
  proved require are_marks_of(marks, graph)
  claim every id: Id, issue: Id {
    stands_on(graph, id, issue) == (result.has(id) and marks.get(id)?.issue == issue)
  }

  claim every id in result { marks.has(id) }

  var changes: Changes = Map()
  for id, mark in marks {
    invariant every other: Id, issue: Id {
      (changes.get(other) == issue) == (not _rest.has(other) and is_mark_on(graph, other, issue))
    }

    changes[id] = mark.issue
  }

  standing.among(graph, changes)
}

spec fn are_marks_of(marks: Map<Id, Mark>, graph: Graph) -> Bool {
  (every id: Id, issue: Id {
    (marks.get(id)?.issue == issue) == is_mark_on(graph, id, issue)
  })
    and every id: Id, original: Id? {
      (marks.get(id) is some(mark) and mark.original == original) == names(graph, id, original)
    }
}

// The comments that are marks, by their ids.
fn marks_in(graph: Graph) -> Map<Id, Mark> {
  claim are_marks_of(result, graph)

  var marks = Map<Id, Mark>()

  // A history with no marks needn't pay for the index.
  if not graph.events.any((_, event) => may_be_mark(event)) { return marks }

  index = IssueIndex.of(graph)
  descent = Descent.of(graph, rivals(graph, index))
  for id, event in graph.events {
    invariant every other: Id, issue: Id {
      (marks.get(other)?.issue == issue)
        == (not _rest.has(other) and is_mark_on(graph, other, issue))
    }

    invariant every other: Id, original: Id? {
      (marks.get(other) is some(mark) and mark.original == original)
        == (not _rest.has(other) and names(graph, other, original))
    }

    :comment(issue, text) = event.action else continue
    if text == retraction {
      marks[id] = Mark { issue, original: none }
    } else if original_named_by(graph, id, index, descent) is some(original) {
      marks[id] = Mark { issue, original }
    }
  }

  marks
}

fn may_be_mark(event: Event) -> Bool {
  event.action is :comment(_, text) and (text.starts_with(mark_start) or text == retraction)
}

// Finds the issues that a mark fits. There can be several, since it has only the start of an id.
pub type IssueIndex { by_mark: Map<Text, List<Id>> = Map() }

pub fn IssueIndex.new() -> IssueIndex { IssueIndex {} }

fn IssueIndex.of(graph: Graph) -> IssueIndex {
  claim result.is_of(graph, graph.events.size)

  var index = IssueIndex()
  for at in 0..graph.events.size {
    invariant index.is_of(graph, at)

    event = graph.events.value_at(at)
    if event.action is :open(_) { index.add(event.id) }
  }

  index
}

pub fn IssueIndex.add(edit self, issue: Id) {
  @by_mark.get_or_insert(mark_for(issue), []).push(issue)
}

// The originals that this text could mean on `issue`: the other issues that it fits, of those
// shown.
fn IssueIndex.candidates(self, shown: Graph, issue: Id, text: Str) -> List<Id> {
  fitting = @by_mark.get(text) else return []
  fitting.filter(other => other != issue and shown.has(other))
}

// Whether a comment with this text, written on `issue` now, would fit several originals. It would
// follow them all, and so mark nothing.
pub fn IssueIndex.is_ambiguous(self, shown: Graph, issue: Id, text: Str) -> Bool {
  @candidates(shown, issue, text).size > 1
}

// The issues that some comment fits along with others.
fn rivals(graph: Graph, index: IssueIndex) -> Set<Id> {
  claim every _, event in graph.events { has_rivals(result, event, index) }

  var found = Set<Id>()
  for _, event in graph.events {
    if event.action is :comment(_, text) and index.by_mark.get(text) is some(ids) and ids.size > 1 {
      found.extend(ids)
    }
  }

  found
}

fn original_named_by(graph: Graph, id: Id, index: IssueIndex, descent: Descent) -> Id? {
  proved require graph.has(id) and index.is_of(graph, graph.events.size)
  proved require descent.is_for(graph) and has_rivals(descent.chosen, graph.events[id], index)
  claim every original: Id { (result == original) == names(graph, id, original) }

  :comment(issue, text) = graph.events[id].action else return none
  others = index.candidates(graph, issue, text)
  prove every other: Id {
    others.has(other) == (other != issue and fits(graph, text, other))
  }

  if others is [only] { return only }

  prove if others is [one, two, ..] { one != two and others.has(one) and others.has(two) }
  seen = others.filter(other => descent.leads_to(other, id))
  prove every other: Id {
    seen.has(other) == (others.has(other) and graph.leads_to(other, [id]))
  }

  prove if seen is [one, two, ..] { one != two and seen.has(one) and seen.has(two) }
  if seen is [only] { only } else { none }
}
