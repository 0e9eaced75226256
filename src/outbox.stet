// The events that one side of a sync has yet to send, because they didn't fit in a message.
import ./events { Id }
import ./graph { Graph }

// The most events that a message may carry.
pub type BatchSize = Int where it >= 1, "must be at least 1"

// An event's place is its position in the sender's graph, where parents come first.
data Entry { place: Int, id: Id }

fn is_older(a: Entry, b: Entry) -> Bool { a.place < b.place }

pub type Outbox {
  pub readonly waiting: Set<Id> = Set(),
  // It may still have an event that's no longer waiting.
  queue: Heap<Entry> = Heap(),
}

pub fn Outbox.new() -> Outbox { Outbox {} }

pub fn Outbox.skip(edit self, ids: [Id]) {
  for id in ids { @waiting.swap_remove(id) }
}

// Adds the events that have become due, and takes out those for the next message. They go oldest
// first, so none goes while an ancestor waits, and a hole behind one batch leads the next.
// An event that isn't shown never waits.
pub fn Outbox.next_batch(edit self, shown: Graph, due: [Id], limit: BatchSize?) -> List<Id> {
  added = Set.of(due).into_list()
  room = limit else Int.max_value()

  // The order within a message doesn't matter.
  if @waiting.is_empty() and added.size <= room { return added }

  for id in added {
    if shown.events.position(id) is some(place) and @waiting.add(id) {
      @queue.push(Entry { place, id }, is_older)
    }
  }

  var batch = List<Id>()
  while batch.size < room and @queue.pop(is_older) is some(entry) {
    if @waiting.swap_remove(entry.id) { batch.push(entry.id) }
  }

  batch
}
