// Groups the duplicates under their originals. Issues are known here by their positions in the
// usual order.
part proofs/duplicates

import ./events { Id }
import ./issues { Issue }

// The issues that keep their places, each with the duplicates that are listed under it.
pub fn groups_of(issues: [Issue]) -> Map<Size, List<Size>> {
  claim has_roots(result, roots_of(originals_of(issues), last_marks_of(issues)), issues.size)
  claim has_duplicates(result, roots_of(originals_of(issues), last_marks_of(issues)), issues.size)

  // Whatever the marks say, no issue is lost or listed twice.
  claim every at in 0..issues.size {
    result.has(at) != any _, under in result { under.has(at) }
  }

  claim every root, under in result {
    every other, more in result {
      other == root or every at in under { not more.has(at) }
    }
  }

  // An issue that's unmarked, or whose mark is disputed, keeps its place.
  claim every at, issue in issues { issue.marking is :duplicate(_) or result.has(at) }

  claim terminates

  roots = roots_of(originals_of(issues), last_marks_of(issues))
  var groups = Map<Size, List<Size>>()

  // The roots go in first, so that an older duplicate doesn't move its original up the list.
  for at, root in roots {
    invariant has_roots(groups, roots, at) and has_duplicates(groups, roots, 0)

    if root == at { groups[at] = [] }
  }

  for at, root in roots {
    invariant has_roots(groups, roots, roots.size) and has_duplicates(groups, roots, at)

    if root != at { groups[root].push(at) }
  }

  groups
}

// Whether the keys are those of the first `count` issues that are their own roots, in order.
spec fn has_roots(groups: Map<Size, List<Size>>, roots: [Size], count: Int) -> Bool {
  is_rising(groups.keys())
    and every at: Size { groups.has(at) == (at < count and roots.get(at) == at) }
}

// Whether each group has the others of the first `count` issues that share its root, in order.
spec fn has_duplicates(groups: Map<Size, List<Size>>, roots: [Size], count: Int) -> Bool {
  every root, under in groups {
    is_rising(under) and every at: Size {
      under.has(at) == (at < count and at != root and roots.get(at) == root)
    }
  }
}

// For each issue, the original that it's marked as a duplicate of, or else the issue itself.
fn originals_of(issues: [Issue]) -> List<Size> {
  claim result.size == issues.size
  claim every at, original in result {
    original < issues.size
      and if issues[at].marking is :duplicate(id) {
        issues[original].id == id
      } else {
        original == at
      }
  }

  // A history with no duplicates needn't pay for the index.
  var positions = Map<Id, Size>()
  if issues.any(issue => issue.marking is :duplicate(_)) {
    for at, issue in issues {
      invariant every id, found in positions { found < issues.size and issues[found].id == id }

      positions[issue.id] = at
    }
  }

  List.filled_by(issues.size, at => {
    :duplicate(id) = issues[at].marking else return at
    positions.get(id) else panic("an original is among the issues")
  })
}

fn last_marks_of(issues: [Issue]) -> List<Size?> { issues.map(issue => issue.last_mark) }

spec fn is_rising(positions: [Size]) -> Bool {
  every j in 0..positions.size {
    every i in 0..j { positions[i] < positions[j] }
  }
}

// The issue that's reached by going from an issue to its original this many times.
spec fn follow(originals: [Size], from: Int, steps: Int) -> Int {
  decreases max(steps, 0)

  if steps <= 0 { from } else { follow(originals, originals.get(from) else from, steps - 1) }
}

spec data Steps { count: Int }

// Whether following the originals from one issue ever comes to the other.
spec fn comes_to(originals: [Size], from: Int, to: Int) -> Bool {
  any steps: Steps { follow(originals, from, steps.count) == to }
}

// The issues of a circle of several each have a mark, and no two share one. Ordering the other
// cases too saves having to prove that.
spec fn is_no_later(last_marks: [Size?], one: Int, other: Int) -> Bool {
  match (last_marks.get(one), last_marks.get(other)) {
    (some(some(ours)), some(some(theirs))) => (ours, one) <= (theirs, other)
    (some(some(_)), _) => false
    (_, some(some(_))) => true
    else => one <= other
  }
}

// Following the originals always ends in a circle, since an issue with no mark is a circle of one.
// An issue's root is the issue of that circle whose last mark comes first.
spec fn has_root(originals: [Size], last_marks: [Size?], at: Int, root: Int) -> Bool {
  comes_to(originals, at, root) and every other: Int {
    if comes_to(originals, root, other) {
      is_no_later(last_marks, root, other) and comes_to(originals, other, root)
    }
  }
}

// For each issue, the one that it's listed under, or itself if it keeps its place. A walk stops at
// any issue whose root is known, so long chains are quick.
fn roots_of(originals: [Size], last_marks: [Size?]) -> List<Size> {
  proved require last_marks.size == originals.size
  proved require every original in originals { original < originals.size }
  claim result.size == originals.size
  claim every at, root in result {
    root < originals.size and has_root(originals, last_marks, at, root)
  }

  claim every root in result { result[root] == root }
  claim every at, original in originals {
    if original == at { result[at] == at }
  }

  var roots = Map<Size, Size>()
  for start in 0..originals.size {
    invariant every at, root in roots {
      root < originals.size and has_root(originals, last_marks, at, root)
    }

    // Most issues have no mark, and need no walk.
    if originals[start] == start {
      proof unmarked_comes_to_no_other(originals, start)
      roots[start] = start
      continue
    }

    var path = Set<Size>(), at: Size = start
    while not roots.has(at) and path.add(at) {
      invariant every passed in path {
        passed < originals.size and comes_to(originals, originals[passed], at)
      }

      decreases originals.size - path.size

      proof no_more_than_all(path, originals.size)
      proof one_step(originals, at)
      at = originals[at]
    }

    // The walk has either joined an earlier one, or come round to an issue that it had passed.
    root = roots.get(at) else first_in_circle(originals, last_marks, at)
    prove every passed in path { has_root(originals, last_marks, passed, root) } by {
      one_step(originals, passed)
      coming_to_is_transitive(originals, originals[passed], at, root)
    }

    for passed in path { roots[passed] = root }
  }

  List.filled_by(originals.size, at => roots[at])
}

fn first_in_circle(originals: [Size], last_marks: [Size?], start: Size) -> Size {
  proved require last_marks.size == originals.size
  proved require every original in originals { original < originals.size }
  proved require start < originals.size and comes_to(originals, originals[start], start)
  claim result < originals.size and has_root(originals, last_marks, start, result)

  var reached = Set<Size>(), at = start, first = start
  while reached.add(at) {
    invariant comes_to(originals, start, at) and comes_to(originals, start, first)
    invariant at < originals.size and first < originals.size and (at == start or reached.has(start))
    invariant every passed in reached {
      passed < originals.size
        and is_no_later(last_marks, first, passed)
        and (originals[passed] == at or reached.has(originals[passed]))
    }

    decreases originals.size - reached.size

    proof no_more_than_all(reached, originals.size)
    proof one_step(originals, at)
    if is_marked_earlier(last_marks, at, first) { first = at }
    at = originals[at]
  }

  prove every other: Int {
    if comes_to(originals, first, other) {
      is_no_later(last_marks, first, other) and comes_to(originals, other, first)
    }
  } by {
    coming_to_is_transitive(originals, start, first, other)
    prove every steps: Steps {
      if follow(originals, start, steps.count) == other {
        is_no_later(last_marks, first, other) and comes_to(originals, other, start)
      }
    } by {
      stays_among(originals, reached, start, steps.count)
      circle_comes_back(originals, start, steps.count)
    }

    // The way back to `first` goes round the circle, through `start`.
    coming_to_is_transitive(originals, other, start, first)
  }

  first
}

fn is_marked_earlier(last_marks: [Size?], one: Size, other: Size) -> Bool {
  match (last_marks[one], last_marks[other]) {
    (some(ours), some(theirs)) => (ours, one) < (theirs, other)
    (none, none) => one < other
    (ours, _) => ours is none
  }
}
