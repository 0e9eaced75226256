// What a laptop keeps between the requests of the syncs that it's answering. It keeps nothing for a
// sync in which no event has had to wait.
part proofs/transfers

import ./events { Id }
import ./graph { Graph }
import ./messages { Address, Bookmark, Message, Reminder, SyncId }
import ./outbox { BatchSize, Outbox, is_batch, is_right_size, outbox_lasts }

pub data Batch { ids: List<Id>, has_more: Bool }

pub spec fn Batch.keeps_to(self, limit: BatchSize?, shown: Graph) -> Bool {
  is_right_size(@ids.size, @has_more, limit) and (not @has_more or shown.has_all(@ids))
}

// If there's more, the batch is in the graph's order, and all that waits comes after it.
pub fn Batch.sent_up_to(self, shown: Graph) -> Size {
  if @has_more and @ids.last() is some(id) and shown.events.position(id) is some(place) {
    place + 1
  } else {
    0
  }
}

// A repeated hello may be welcomed with newer heads, and only the caller knows which welcome came
// first. So each has a transfer of its own.
pub data TransferId { sync: SyncId, heads: List<Id> }

pub data Transfer {
  caller: Address,
  // The latest request, and its batch, which goes again if that request does.
  round: Int,
  batch: List<Id>,
  outbox: Outbox,
}

fn Transfer.latest(self) -> Batch {
  Batch { ids: @batch, has_more: not @outbox.waiting.is_empty() }
}

pub type Transfers {
  pub readonly under_way: Map<TransferId, Transfer> = Map(),
  pub readonly limit: BatchSize?,
}
  claim @limit is not none or @under_way.is_empty()
  claim every method { @limit == old @limit }

pub spec fn Transfers.is_for(self, shown: Graph) -> Bool {
  every _, transfer in @under_way {
    transfer.outbox.is_for(shown)
      and is_batch(transfer.batch, transfer.outbox.waiting, shown, @limit)
  }
}

// Whether the event is in the transfer's latest batch, or waits there.
pub spec fn Transfers.holds(self, id: TransferId, event: Id) -> Bool {
  @under_way.get(id) is some(transfer)
    and (transfer.batch.has(event) or transfer.outbox.waiting.has(event))
}

// The events that wait after a reply, which may have said that there are none.
pub spec fn Transfers.waiting(self, id: TransferId, has_more: Bool) -> Set<Id> {
  if has_more and @under_way.get(id) is some(transfer) { transfer.outbox.waiting } else { Set() }
}

// Whether the transfer is as the reply for this round left it, so that the next request finds it.
pub spec fn Transfers.has_reached(self, id: TransferId, round: Int, has_more: Bool) -> Bool {
  if @under_way.get(id) is some(transfer) {
    transfer.round <= round and (transfer.round == round or not has_more)
  } else {
    not has_more
  }
}

// Whether every transfer but this one is just as it was in `earlier`, or has been dropped.
pub spec fn Transfers.only_adds_to(self, earlier: Transfers, id: TransferId) -> Bool {
  every other, transfer in @under_way {
    other == id or identical(earlier.under_way.get(other), some(transfer))
  }
}

// Whether each transfer is just as it was in `earlier`.
pub spec fn Transfers.is_part_of(self, earlier: Transfers) -> Bool {
  every id, transfer in @under_way { identical(earlier.under_way.get(id), some(transfer)) }
}

pub fn Transfers.new(limit: BatchSize?) -> Transfers {
  claim result.under_way.is_empty() and result.limit == limit

  Transfers { limit }
}

// Returns the first batch of `due`, and keeps the rest, unless the transfer has already got
// further.
pub fn Transfers.start(edit self, request: Message, heads: [Id], shown: Graph, due: [Id]) -> Batch {
  proved require @is_for(shown)

  spec key = TransferId { sync: request.sync, heads }

  claim @is_for(shown) and result.keeps_to(@limit, shown) and @only_adds_to(old self, key)
  claim every id in result.ids { due.has(id) }
  claim every id: Id {
    if @holds(key, id) { due.has(id) or (old self).holds(key, id) }
  }

  claim if (old self).has_reached(key, request.round - 1, false) {
    waiting = @waiting(key, result.has_more)
    @has_reached(key, request.round, result.has_more)
      and result.has_more == not waiting.is_empty()
      and is_batch(result.ids, waiting, shown, @limit)
      and (every id in waiting { due.has(id) })
      and every id in due { result.ids.has(id) or waiting.has(id) or not shown.has(id) }
  } else {
    identical(self, old self)
  }

  var outbox = Outbox()
  ids = outbox.next_batch(shown, due, @limit)
  if outbox.waiting.is_empty() { return Batch { ids, has_more: false } }

  id = TransferId { sync: request.sync, heads }
  is_late = @under_way.get(id) is some(transfer) and transfer.round >= request.round
  if not is_late {
    @under_way.put(id, Transfer { caller: request.from, round: request.round, batch: ids, outbox })
  }

  Batch { ids, has_more: true }
}

// Returns the batch for a chase, or none if this laptop no longer knows what that is.
pub fn Transfers.carry_on(edit self, chase: Message, bookmark: Bookmark, shown: Graph) -> Batch? {
  proved require @is_for(shown)

  spec key = TransferId { sync: chase.sync, heads: bookmark.peer_heads }
  spec is_onward = bookmark.step is :onward
  spec waited = (old self).waiting(key, is_onward)

  claim @is_for(shown) and @only_adds_to(old self, key)
  claim if result is some(batch) { batch.keeps_to(@limit, shown) }
  claim every id: Id {
    if @holds(key, id) or (result is some(batch) and batch.ids.has(id)) {
      (old self).holds(key, id) or chase.wanted.has(id) or bookmark.reminds_of(id, shown)
    }
  }

  // The next request moves the transfer on by a batch, and any other leaves it where it was.
  claim if (old self).has_reached(key, chase.round - 1, is_onward) {
    result is some(batch)
      and @has_reached(key, chase.round, batch.has_more)
      and batch.has_more == not @waiting(key, batch.has_more).is_empty()
      and is_batch(batch.ids, @waiting(key, batch.has_more), shown, @limit)
      and every id: Id {
        is_owed = chase.wanted.has(id)
          or bookmark.reminds_of(id, shown)
          or (waited.has(id) and not chase.uncovered.has(id))
        if batch.ids.has(id) or @waiting(key, batch.has_more).has(id) {
          is_owed
        } else {
          not is_owed or not shown.has(id)
        }
      }
  } else {
    identical(self, old self)
  }

  // A request that's repeated gets the same batch.
  claim if (old @under_way).get(key) is some(transfer) and transfer.round == chase.round {
    result is some(batch) and batch.ids == transfer.batch
  }

  id = TransferId { sync: chase.sync, heads: bookmark.peer_heads }
  if edit @under_way.get(id) is some(transfer) {
    if chase.round < transfer.round { return none }
    if chase.round == transfer.round { return transfer.latest() }

    // The caller has moved on by a round, so the latest batch arrived.
    if bookmark.step is :onward and chase.round - 1 == transfer.round {
      transfer.round = chase.round
      transfer.outbox.skip(chase.uncovered)
      transfer.batch = transfer.outbox.next_batch(shown, chase.wanted, @limit)
      return transfer.latest()
    }
  }

  match bookmark.step {
    :afresh => @start(chase, bookmark.peer_heads, shown, chase.wanted)
    :onward => none
    :remind(reminder) => {
      due = chase.wanted + still_due(reminder, bookmark.peer_heads, shown)
      @start(chase, bookmark.peer_heads, shown, due)
    }
  }
}

// The events that were waiting when this laptop lost track.
fn still_due(reminder: Reminder, heads: [Id], shown: Graph) -> List<Id> {
  claim every id: Id {
    result.has(id) == (reminder.holes.has(id) or reminder.seems_to_lack(id, heads, shown))
  }

  likely_missing: List<Id> = if reminder.summary is some(summary) and shown.has_all(heads) {
    summary.judge_missing(shown, heads, reminder.ignores_filter)
  } else {
    []
  }

  uncovered = Set.of(reminder.uncovered)
  unsent = likely_missing.filter(
    id => shown.events.position(id) is some(place)
      and place >= reminder.sent_up_to
      and not uncovered.has(id)
  )
  reminder.holes + unsent
}

pub fn Transfers.end(edit self, sync: SyncId) {
  claim @is_part_of(old self)

  @under_way.retain((id, _) => id.sync != sync)
}

// A sync may end with no goodbye, so the caller's next hello clears up after it.
pub fn Transfers.end_abandoned(edit self, hello: Message) {
  claim @is_part_of(old self)

  @under_way.retain((id, transfer) => transfer.caller != hello.from or id.sync >= hello.oldest_sync)
}

pub fn Transfers.clear(edit self) { @under_way.clear() }
