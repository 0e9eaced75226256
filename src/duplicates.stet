// Reads the comments that mark an issue as a duplicate of another, and groups the duplicates under
// their originals. Issues are known here by their positions in the usual order.
import ./events { Id }
import ./issues { Issue }

// The whole text of a comment that marks its issue as a duplicate of `original`.
pub fn mark_for(original: Id) -> Text { "duplicate of {original.short()}" }

const retraction = "not a duplicate"

// The issues that keep their places, each with the duplicates that are listed under it.
pub fn groups_of(issues: [Issue]) -> Map<Size, List<Size>> {
  roots = roots_of(originals_of(issues))
  var groups = Map<Size, List<Size>>()

  // The roots go in first, so that an older duplicate doesn't move its original up the list.
  for at, root in roots {
    if root == at { groups[at] = [] }
  }

  for at, root in roots {
    if root != at { groups[root].push(at) }
  }

  groups
}

// For each issue, the original that its latest mark names, or the issue itself if it has no mark.
fn originals_of(issues: [Issue]) -> List<Size> {
  fitting = issues_by_mark(issues)
  List.filled_by(issues.size, at => original_of(issues[at], at, fitting))
}

// The issues that each mark fits. There can be several, since it has only the start of an id.
fn issues_by_mark(issues: [Issue]) -> Map<Text, List<Size>> {
  var fitting = Map<Text, List<Size>>()
  for at, issue in issues { fitting.get_or_insert(mark_for(issue.id), []).push(at) }

  fitting
}

fn original_of(issue: Issue, at: Size, fitting: Map<Text, List<Size>>) -> Size {
  for event in reverse issue.events {
    :comment(_, text) = event.action else continue
    if text == retraction { break }
    if fitting.get(text) is some(fits) and fits.filter(other => other != at) is [only] {
      return only
    }
  }

  at
}

// For each issue, the one that it's listed under, or itself if it keeps its place. Following the
// originals always ends in a circle, since an issue with no mark is a circle of one, and the root
// is that circle's first issue. A walk stops at any issue whose root is known, so long chains are
// quick.
fn roots_of(originals: [Size]) -> List<Size> {
  var roots = Map<Size, Size>()
  for start in 0..originals.size {
    var path = Set<Size>(), at: Size = start
    while not roots.has(at) and path.add(at) { at = originals[at] }

    root = roots.get(at) else first_reached(originals, at)
    for passed in path { roots[passed] = root }
  }

  List.filled_by(originals.size, at => roots[at])
}

// The first in the usual order of `start`, its original, that one's original and so on.
fn first_reached(originals: [Size], start: Size) -> Size {
  var reached = Set<Size>(), at = start, first = start
  while reached.add(at) {
    first = min(first, at)
    at = originals[at]
  }

  first
}
