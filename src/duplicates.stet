// Reads the comments that mark an issue as a duplicate of another, and groups the duplicates under
// their originals. Issues are known here by their positions in the usual order.
import ./events { Event, Id }
import ./issues { Issue }

// The whole text of a comment that marks its issue as a duplicate of `original`.
pub fn mark_for(original: Id) -> Text { "duplicate of {original.short()}" }

const retraction = "not a duplicate"

// The issues that keep their places, each with the duplicates that are listed under it.
pub fn groups_of(issues: [Issue]) -> Map<Size, List<Size>> {
  roots = roots_of(originals_of(issues))
  var groups = Map<Size, List<Size>>()

  // The roots go in first, so that an older duplicate doesn't move its original up the list.
  for at, root in roots {
    if root == at { groups[at] = [] }
  }

  for at, root in roots {
    if root != at { groups[root].push(at) }
  }

  groups
}

spec fn fits(issues: [Issue], text: Str, at: Int) -> Bool {
  issues.get(at) is some(issue) and text == mark_for(issue.id)
}

// Whether this event of the issue at `at` marks it as a duplicate of `original`. Taking the mark
// off counts as naming the issue itself.
spec fn names(issues: [Issue], at: Int, event: Event, original: Int) -> Bool {
  :comment(_, text) = event.action else return false
  if text == "not a duplicate" { return original == at }
  original != at and fits(issues, text, original) and every other in 0..issues.size {
    if fits(issues, text, other) { other == at or other == original }
  }
}

// Whether none of the issue's events from `first` on marks it, or takes a mark off.
spec fn is_plain_from(issues: [Issue], at: Int, events: [Event], first: Int) -> Bool {
  every later in max(first, 0)..events.size {
    every original: Int { not names(issues, at, events[later], original) }
  }
}

// Whether the last of the issue's events to name an original names this one. If none does, the
// issue is its own.
spec fn has_original(issues: [Issue], at: Int, original: Int) -> Bool {
  issue = issues.get(at) else return false
  (original == at and is_plain_from(issues, at, issue.events, 0))
    or any last in 0..issue.events.size {
      names(issues, at, issue.events[last], original)
        and is_plain_from(issues, at, issue.events, last + 1)
    }
}

// For each issue, the original that its latest mark names, or the issue itself if it has no mark.
fn originals_of(issues: [Issue]) -> List<Size> {
  claim result.size == issues.size
  claim every at, original in result {
    original < issues.size and has_original(issues, at, original)
  }

  fitting = issues_by_mark(issues)
  List.filled_by(issues.size, at => original_of(issues, at, fitting))
}

spec fn is_rising(positions: [Size]) -> Bool {
  every j in 0..positions.size {
    every i in 0..j { positions[i] < positions[j] }
  }
}

// Whether `fitting` has each of the first `count` issues once, under its own mark, and no others.
spec fn is_index(fitting: Map<Text, List<Size>>, issues: [Issue], count: Int) -> Bool {
  (every _, found in fitting { is_rising(found) }) and every text: Text, at: Size {
    (fitting.get(text) is some(found) and found.has(at)) == (at < count and fits(issues, text, at))
  }
}

// The issues that each mark fits. There can be several, since it has only the start of an id.
fn issues_by_mark(issues: [Issue]) -> Map<Text, List<Size>> {
  claim is_index(result, issues, issues.size)

  var fitting = Map<Text, List<Size>>()
  for at, issue in issues {
    invariant is_index(fitting, issues, at)

    fitting.get_or_insert(mark_for(issue.id), []).push(at)
  }

  fitting
}

fn original_of(issues: [Issue], at: Size, fitting: Map<Text, List<Size>>) -> Size {
  proved require at < issues.size and is_index(fitting, issues, issues.size)
  claim result < issues.size and has_original(issues, at, result)

  for done, event in reverse issues[at].events {
    invariant is_plain_from(issues, at, issues[at].events, done)

    :comment(_, text) = event.action else continue
    if text == retraction { break }
    if fitting.get(text) is some(found) and found.filter(other => other != at) is [only] {
      return only
    }
  }

  at
}

// For each issue, the one that it's listed under, or itself if it keeps its place. Following the
// originals always ends in a circle, since an issue with no mark is a circle of one, and the root
// is that circle's first issue. A walk stops at any issue whose root is known, so long chains are
// quick.
fn roots_of(originals: [Size]) -> List<Size> {
  var roots = Map<Size, Size>()
  for start in 0..originals.size {
    var path = Set<Size>(), at: Size = start
    while not roots.has(at) and path.add(at) { at = originals[at] }

    root = roots.get(at) else first_reached(originals, at)
    for passed in path { roots[passed] = root }
  }

  List.filled_by(originals.size, at => roots[at])
}

// The first in the usual order of `start`, its original, that one's original and so on.
fn first_reached(originals: [Size], start: Size) -> Size {
  var reached = Set<Size>(), at = start, first = start
  while reached.add(at) {
    first = min(first, at)
    at = originals[at]
  }

  first
}
