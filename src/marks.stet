// Reads the comments that mark an issue as a duplicate of another, and decides what they come to.
// Here `not a duplicate` counts as a mark too, which names the issue itself.
part proofs/marks

import ./events { Event, Id }
import ./graph { Graph, ancestry_is_shared }
import ./standing { Changes }

const mark_start = "duplicate of "
const retraction = "not a duplicate"

pub type Marking = unmarked | duplicate(original: Id) | disputed

// The whole text of a comment that marks its issue as a duplicate of `original`.
pub fn mark_for(original: Id) -> Text {
  claim result.starts_with(mark_start)

  "{mark_start}{original.short()}"
}

spec fn fits(graph: Graph, text: Str, issue: Id) -> Bool {
  graph.events.get(issue) is some(event) and event.action is :open(_) and text == mark_for(issue)
}

// Whether the event is a mark that names `original`.
spec fn names(graph: Graph, id: Id, original: Id) -> Bool {
  event = graph.events.get(id) else return false
  :comment(issue, text) = event.action else return false
  if text == "not a duplicate" { return original == issue }
  original != issue and fits(graph, text, original) and every other: Id {
    if fits(graph, text, other) { other == issue or other == original }
  }
}

spec fn is_mark_on(graph: Graph, id: Id, issue: Id) -> Bool {
  graph.events.get(id) is some(event)
    and event.action.issue() == issue
    and any original: Id { names(graph, id, original) }
}

// Whether the event is a mark on the issue, and isn't an ancestor of another.
spec fn stands_on(graph: Graph, id: Id, issue: Id) -> Bool {
  is_mark_on(graph, id, issue) and not any later, _ in graph.events {
    later != id and is_mark_on(graph, later, issue) and graph.leads_to(id, [later])
  }
}

spec fn any_stands(graph: Graph, issue: Id, original: Id) -> Bool {
  any id: Id { stands_on(graph, id, issue) and names(graph, id, original) }
}

// If the marks that stand on the issue all say the same, that counts. Otherwise it's disputed.
pub spec fn has_marking(graph: Graph, issue: Id, marking: Marking) -> Bool {
  match marking {
    :unmarked => every other: Id {
      if any_stands(graph, issue, other) { other == issue }
    }
    :duplicate(original) => original != issue
      and every other: Id { any_stands(graph, issue, other) == (other == original) }
    :disputed => any one: Id, other: Id {
      one != other and any_stands(graph, issue, one) and any_stands(graph, issue, other)
    }
  }
}

// The marking of each issue that has a mark. The others are unmarked.
pub fn markings_of(graph: Graph) -> Map<Id, Marking> {
  claim every issue: Id { has_marking(graph, issue, result.get(issue) else :unmarked) }

  marks = marks_in(graph)
  var markings = Map<Id, Marking>()
  for id in standing.among(graph, marks.issues) {
    (issue, original) = (marks.issues[id], marks.originals[id])
    said: Marking = if original == issue { :unmarked } else { :duplicate(original) }
    edit marking = markings.get_or_insert(issue, said)
    if marking != said { marking = :disputed }
  }

  markings
}

// For each comment that's a mark, the issue that it's on, and the one that it names.
data Marks { issues: Changes = Map(), originals: Map<Id, Id> = Map() }

fn marks_in(graph: Graph) -> Marks {
  claim every id: Id, issue: Id {
    (result.issues.get(id) == issue) == is_mark_on(graph, id, issue)
  }

  claim every id: Id, original: Id {
    (result.originals.get(id) == original) == names(graph, id, original)
  }

  var marks = Marks {}

  // A history with no marks needn't pay for the index.
  if not graph.events.any((_, event) => may_be_mark(event)) { return marks }

  fitting = issues_by_mark(graph)
  for id, event in graph.events {
    :comment(issue, _) = event.action else continue
    if named_by(event, fitting) is some(original) {
      marks.issues[id] = issue
      marks.originals[id] = original
    }
  }

  marks
}

fn may_be_mark(event: Event) -> Bool {
  event.action is :comment(_, text) and (text.starts_with(mark_start) or text == retraction)
}

// The issues that each mark fits. There can be several, since it has only the start of an id.
fn issues_by_mark(graph: Graph) -> Map<Text, List<Id>> {
  var fitting = Map<Text, List<Id>>()
  for id, event in graph.events {
    if event.action is :open(_) { fitting.get_or_insert(mark_for(id), []).push(id) }
  }

  fitting
}

fn named_by(event: Event, fitting: Map<Text, List<Id>>) -> Id? {
  :comment(issue, text) = event.action else return none
  if text == retraction { return issue }
  others = (try fitting.get(text)).filter(other => other != issue)
  if others is [only] { only } else { none }
}
