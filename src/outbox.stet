// The events that one side of a sync has yet to send, because they didn't fit in a message.
part proofs/outbox

import ./events { Id }
import ./graph { Graph, ancestors_come_first, places_last }

// The most events that a message may carry.
pub type BatchSize = Int where it >= 1, "must be at least 1"

// An event's place is its position in the sender's graph, where parents come first.
data Entry { place: Int, id: Id }

fn is_older(a: Entry, b: Entry) -> Bool { a.place < b.place }

pub type Outbox {
  pub readonly waiting: Set<Id> = Set(),
  // It may still have an event that's no longer waiting.
  queue: Heap<Entry> = Heap(),
}
  claim every id in @waiting {
    any entry in @queue.items() { entry.id == id }
  }
  claim is_heap(@queue.items(), is_older)

// Whether it holds only events of this graph, by their places there.
pub spec fn Outbox.is_for(self, shown: Graph) -> Bool {
  (every id in @waiting { shown.has(id) }) and every entry in @queue.items() {
    shown.has(entry.id) and shown.place(entry.id) == entry.place
  }
}

// Whether a message may carry this many events. If it leaves any waiting, it has to be full.
pub spec fn is_right_size(count: Int, has_more: Bool, limit: BatchSize?) -> Bool {
  if limit is some(most) { count <= most and (count == most or not has_more) } else { not has_more }
}

pub spec fn are_different(ids: [Id]) -> Bool {
  every j in 0..ids.size {
    every i in 0..j { ids[i] != ids[j] }
  }
}

// Whether the batch is the right size, and has different events that all come before those that
// wait.
pub spec fn is_batch(ids: [Id], waiting: Set<Id>, shown: Graph, limit: BatchSize?) -> Bool {
  is_right_size(ids.size, not waiting.is_empty(), limit)
    and are_different(ids)
    and every id in waiting {
      every sent in ids { 0 <= shown.place(sent) < shown.place(id) }
    }
}

pub fn Outbox.new() -> Outbox {
  claim result.waiting.is_empty()
  claim every shown: Graph { result.is_for(shown) }

  Outbox {}
}

pub fn Outbox.skip(edit self, ids: [Id]) {
  claim every id: Id {
    @waiting.has(id) == ((old @waiting).has(id) and not ids.has(id))
  }

  claim every shown: Graph {
    if (old self).is_for(shown) { @is_for(shown) }
  }

  for id in ids { @waiting.swap_remove(id) }
}

// Adds the events that have become due, and takes out those for the next message. They go oldest
// first, so none goes while an ancestor waits, and a hole behind one batch leads the next.
// An event that isn't shown never waits.
pub fn Outbox.next_batch(edit self, shown: Graph, due: [Id], limit: BatchSize?) -> List<Id> {
  proved require @is_for(shown)
  claim @is_for(shown)
  claim is_batch(result, @waiting, shown, limit)

  // Each event that was waiting or due is now sent or waiting, and no other is.
  claim every id: Id {
    if (old @waiting).has(id) or (due.has(id) and shown.has(id)) {
      result.has(id) or @waiting.has(id)
    }
  }

  claim every id: Id {
    if result.has(id) or @waiting.has(id) { (old @waiting).has(id) or due.has(id) }
  }

  claim terminates

  added = Set.of(due).into_list()
  room = limit else Int.max_value()

  // The order within a message doesn't matter.
  if @waiting.is_empty() and added.size <= room { return added }

  for done, id in added {
    invariant @is_for(shown) and is_heap(@queue.items(), is_older)
    invariant every other in @waiting {
      any entry in @queue.items() { entry.id == other }
    }

    invariant every other: Id {
      @waiting.has(other)
        == ((old @waiting).has(other) or (added[..done].has(other) and shown.has(other)))
    }

    if shown.events.position(id) is some(place) and @waiting.add(id) {
      @queue.push(Entry { place, id }, is_older)
    }
  }

  spec owed = @waiting
  var batch = List<Id>()
  while batch.size < room and @queue.pop(is_older) is some(entry) {
    invariant @is_for(shown) and is_heap(@queue.items(), is_older)
    invariant every id in @waiting {
      any queued in @queue.items() { queued.id == id }
    }

    invariant every id: Id { owed.has(id) == (batch.has(id) or @waiting.has(id)) }
    invariant batch.size <= room
    invariant are_different(batch)

    invariant every id in @waiting {
      every sent in batch { 0 <= shown.place(sent) < shown.place(id) }
    }

    decreases @queue.size

    if @waiting.swap_remove(entry.id) { batch.push(entry.id) }
  }

  batch
}
