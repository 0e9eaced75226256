// Reads the comments that mark an issue as a duplicate of another, and groups the duplicates under
// their originals. Issues are known here by their positions in the usual order.
part proofs/duplicates

import ./events { Event, Id }
import ./issues { Issue }

const mark_start = "duplicate of "
const retraction = "not a duplicate"

// The whole text of a comment that marks its issue as a duplicate of `original`.
pub fn mark_for(original: Id) -> Text {
  claim result.starts_with(mark_start)

  "{mark_start}{original.short()}"
}

// The issues that keep their places, each with the duplicates that are listed under it.
pub fn groups_of(issues: [Issue]) -> Map<Size, List<Size>> {
  claim has_roots(result, roots_of(originals_of(issues)), issues.size)
  claim has_duplicates(result, roots_of(originals_of(issues)), issues.size)

  // Whatever the marks say, no issue is lost or listed twice.
  claim every at in 0..issues.size {
    result.has(at) != any _, under in result { under.has(at) }
  }

  claim every root, under in result {
    every other, more in result {
      other == root or every at in under { not more.has(at) }
    }
  }

  // An issue with no mark keeps its place.
  claim every at, original in originals_of(issues) {
    if original == at { result.has(at) }
  }

  claim terminates

  roots = roots_of(originals_of(issues))
  var groups = Map<Size, List<Size>>()

  // The roots go in first, so that an older duplicate doesn't move its original up the list.
  for at, root in roots {
    invariant has_roots(groups, roots, at) and has_duplicates(groups, roots, 0)

    if root == at { groups[at] = [] }
  }

  for at, root in roots {
    invariant has_roots(groups, roots, roots.size) and has_duplicates(groups, roots, at)

    if root != at { groups[root].push(at) }
  }

  groups
}

// Whether the keys are those of the first `count` issues that are their own roots, in order.
spec fn has_roots(groups: Map<Size, List<Size>>, roots: [Size], count: Int) -> Bool {
  is_rising(groups.keys())
    and every at: Size { groups.has(at) == (at < count and roots.get(at) == at) }
}

// Whether each group has the others of the first `count` issues that share its root, in order.
spec fn has_duplicates(groups: Map<Size, List<Size>>, roots: [Size], count: Int) -> Bool {
  every root, under in groups {
    is_rising(under) and every at: Size {
      under.has(at) == (at < count and at != root and roots.get(at) == root)
    }
  }
}

spec fn fits(issues: [Issue], text: Str, at: Int) -> Bool {
  issues.get(at) is some(issue) and text == mark_for(issue.id)
}

// Whether this event of the issue at `at` marks it as a duplicate of `original`. Taking the mark
// off counts as naming the issue itself.
spec fn names(issues: [Issue], at: Int, event: Event, original: Int) -> Bool {
  :comment(_, text) = event.action else return false
  if text == "not a duplicate" { return original == at }
  original != at and fits(issues, text, original) and every other in 0..issues.size {
    if fits(issues, text, other) { other == at or other == original }
  }
}

// Whether none of the issue's events from `first` on marks it, or takes a mark off.
spec fn is_plain_from(issues: [Issue], at: Int, events: [Event], first: Int) -> Bool {
  every later in max(first, 0)..events.size {
    every original: Int { not names(issues, at, events[later], original) }
  }
}

// Whether the last of the issue's events to name an original names this one. If none does, the
// issue is its own.
spec fn has_original(issues: [Issue], at: Int, original: Int) -> Bool {
  issue = issues.get(at) else return false
  (original == at and is_plain_from(issues, at, issue.events, 0))
    or any last in 0..issue.events.size {
      names(issues, at, issue.events[last], original)
        and is_plain_from(issues, at, issue.events, last + 1)
    }
}

// For each issue, the original that its latest mark names, or the issue itself if it has no mark.
fn originals_of(issues: [Issue]) -> List<Size> {
  claim result.size == issues.size
  claim every at, original in result {
    original < issues.size and has_original(issues, at, original)
  }

  // A history with no marks needn't pay for the index.
  if not issues.any(issue => issue.events.any(event => may_be_mark(event))) {
    return List.filled_by(issues.size, at => at)
  }

  fitting = issues_by_mark(issues)
  List.filled_by(issues.size, at => original_of(issues, at, fitting))
}

fn may_be_mark(event: Event) -> Bool {
  event.action is :comment(_, text) and text.starts_with(mark_start)
}

spec fn is_rising(positions: [Size]) -> Bool {
  every j in 0..positions.size {
    every i in 0..j { positions[i] < positions[j] }
  }
}

// Whether `fitting` has each of the first `count` issues once, under its own mark, and no others.
spec fn is_index(fitting: Map<Text, List<Size>>, issues: [Issue], count: Int) -> Bool {
  (every _, found in fitting { is_rising(found) }) and every text: Text, at: Size {
    (fitting.get(text) is some(found) and found.has(at)) == (at < count and fits(issues, text, at))
  }
}

// The issues that each mark fits. There can be several, since it has only the start of an id.
fn issues_by_mark(issues: [Issue]) -> Map<Text, List<Size>> {
  claim is_index(result, issues, issues.size)

  var fitting = Map<Text, List<Size>>()
  for at, issue in issues {
    invariant is_index(fitting, issues, at)

    fitting.get_or_insert(mark_for(issue.id), []).push(at)
  }

  fitting
}

fn original_of(issues: [Issue], at: Size, fitting: Map<Text, List<Size>>) -> Size {
  proved require at < issues.size and is_index(fitting, issues, issues.size)
  claim result < issues.size and has_original(issues, at, result)

  for done, event in reverse issues[at].events {
    invariant is_plain_from(issues, at, issues[at].events, done)

    :comment(_, text) = event.action else continue
    if text == retraction { break }
    if fitting.get(text) is some(found) and found.filter(other => other != at) is [only] {
      return only
    }
  }

  at
}

// The issue that's reached by going from an issue to its original this many times.
spec fn follow(originals: [Size], from: Int, steps: Int) -> Int {
  decreases max(steps, 0)

  if steps <= 0 { from } else { follow(originals, originals.get(from) else from, steps - 1) }
}

spec data Steps { count: Int }

spec fn leads_to(originals: [Size], from: Int, to: Int) -> Bool {
  any steps: Steps { follow(originals, from, steps.count) == to }
}

// Following the originals always ends in a circle, since an issue with no mark is a circle of one.
// An issue's root is the first issue of that circle.
spec fn has_root(originals: [Size], at: Int, root: Int) -> Bool {
  leads_to(originals, at, root) and every other: Int {
    if leads_to(originals, root, other) { root <= other and leads_to(originals, other, root) }
  }
}

// For each issue, the one that it's listed under, or itself if it keeps its place. A walk stops at
// any issue whose root is known, so long chains are quick.
fn roots_of(originals: [Size]) -> List<Size> {
  proved require every original in originals { original < originals.size }
  claim result.size == originals.size
  claim every at, root in result { root < originals.size and has_root(originals, at, root) }
  claim every root in result { result[root] == root }
  claim every at, original in originals {
    if original == at { result[at] == at }
  }

  var roots = Map<Size, Size>()
  for start in 0..originals.size {
    invariant every at, root in roots { root < originals.size and has_root(originals, at, root) }

    // Most issues have no mark, and need no walk.
    if originals[start] == start {
      proof unmarked_leads_nowhere(originals, start)
      roots[start] = start
      continue
    }

    var path = Set<Size>(), at: Size = start
    while not roots.has(at) and path.add(at) {
      invariant every passed in path {
        passed < originals.size and leads_to(originals, originals[passed], at)
      }

      decreases originals.size - path.size

      proof no_more_than_all(path, originals.size)
      proof one_step(originals, at)
      at = originals[at]
    }

    // The walk has either joined an earlier one, or come round to an issue that it had passed.
    root = roots.get(at) else first_in_circle(originals, at)
    prove every passed in path { has_root(originals, passed, root) } by {
      one_step(originals, passed)
      leading_is_transitive(originals, originals[passed], at, root)
    }

    for passed in path { roots[passed] = root }
  }

  List.filled_by(originals.size, at => roots[at])
}

fn first_in_circle(originals: [Size], start: Size) -> Size {
  proved require every original in originals { original < originals.size }
  proved require start < originals.size and leads_to(originals, originals[start], start)
  claim result <= start and has_root(originals, start, result)

  var reached = Set<Size>(), at = start, first = start
  while reached.add(at) {
    invariant leads_to(originals, start, at) and leads_to(originals, start, first)
    invariant at < originals.size and first <= start and (at == start or reached.has(start))
    invariant every passed in reached {
      first <= passed < originals.size
        and (originals[passed] == at or reached.has(originals[passed]))
    }

    decreases originals.size - reached.size

    proof no_more_than_all(reached, originals.size)
    proof one_step(originals, at)
    first = min(first, at)
    at = originals[at]
  }

  prove every other: Int {
    if leads_to(originals, first, other) { first <= other and leads_to(originals, other, first) }
  } by {
    leading_is_transitive(originals, start, first, other)
    prove every steps: Steps {
      if follow(originals, start, steps.count) == other {
        first <= other and leads_to(originals, other, start)
      }
    } by {
      stays_among(originals, reached, start, steps.count)
      circle_leads_back(originals, start, steps.count)
    }

    // The way back to `first` goes round the circle, through `start`.
    leading_is_transitive(originals, other, start, first)
  }

  first
}
