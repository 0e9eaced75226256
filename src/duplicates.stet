// Comments that mark an issue as a duplicate of another.
import ./events { Id }

// The whole text of a comment that marks its issue as a duplicate of `original`.
pub fn mark_for(original: Id) -> Text { "duplicate of {original.short()}" }
