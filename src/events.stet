// The events that issue histories are made of. An event's id is the hash of all that it says,
// including its parents' ids, so an id stands for one event and its entire ancestry.
import bytes { Bytes }
import codec
import sha256

pub data Id { digest: [u8; 32] }

Id is Ordered

// The start of the id, for people to read.
pub fn Id.short(self) -> Text { codec.hex(@digest[..4]) }

// An issue is known by the id of the event that opened it.
pub type Action =
  | open(title: Text)
  | comment(issue: Id, text: Text)
  | close(issue: Id)
  | reopen(issue: Id)

// The issue that the action adds to, or none if it opens one.
pub fn Action.issue(self) -> Id? {
  match self {
    :open(_) => none
    :comment(issue, _) | :close(issue) | :reopen(issue) => issue
  }
}

// Only `Event.new` can build one, so the id always matches the contents.
pub type Event {
  pub readonly id: Id,
  pub readonly parents: List<Id>,
  pub readonly author: Text,
  pub readonly action: Action,
}

data Contents { parents: List<Id>, author: Text, action: Action }

Contents is Bytes

pub fn Event.new(take parents: List<Id>, author: Str, take action: Action) -> Event {
  contents = Contents { parents: parents.sorted(), author, action }
  id = Id { digest: sha256.sha256(bytes.encode(contents)) }
  Event { id, parents: contents.parents, author, action: contents.action }
}
