// Reads the comments that mark an issue as a duplicate of another. Issues are known here by their
// positions in the usual order.
import ./events { Id }
import ./issues { Issue }

// The whole text of a comment that marks its issue as a duplicate of `original`.
pub fn mark_for(original: Id) -> Text { "duplicate of {original.short()}" }

const retraction = "not a duplicate"

// For each issue, the original that its latest mark names, or the issue itself if it has no mark.
fn originals_of(issues: [Issue]) -> List<Size> {
  fitting = issues_by_mark(issues)
  List.filled_by(issues.size, at => original_of(issues[at], at, fitting))
}

// The issues that each mark fits. There can be several, since it has only the start of an id.
fn issues_by_mark(issues: [Issue]) -> Map<Text, List<Size>> {
  var fitting = Map<Text, List<Size>>()
  for at, issue in issues { fitting.get_or_insert(mark_for(issue.id), []).push(at) }

  fitting
}

fn original_of(issue: Issue, at: Size, fitting: Map<Text, List<Size>>) -> Size {
  for event in reverse issue.events {
    :comment(_, text) = event.action else continue
    if text == retraction { break }
    if fitting.get(text) is some(fits) and fits.filter(other => other != at) is [only] {
      return only
    }
  }

  at
}
