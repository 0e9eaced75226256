// What a laptop keeps between the requests of the syncs that it's answering. It keeps nothing for a
// sync in which no event has had to wait.
import ./events { Id }
import ./graph { Graph }
import ./messages { Address, Bookmark, Message, Reminder, SyncId }
import ./outbox { BatchSize, Outbox }

pub data Batch { ids: List<Id>, has_more: Bool }

// If there's more, the batch is in the graph's order, and all that waits comes after it.
pub fn Batch.sent_up_to(self, shown: Graph) -> Size {
  if @has_more and @ids.last() is some(id) and shown.events.position(id) is some(place) {
    place + 1
  } else {
    0
  }
}

// A repeated hello may be welcomed with newer heads, and only the caller knows which welcome came
// first. So each has a transfer of its own.
pub data TransferId { sync: SyncId, heads: List<Id> }

pub data Transfer {
  caller: Address,
  // The latest request, and its batch, which goes again if that request does.
  round: Int,
  batch: List<Id>,
  outbox: Outbox,
}

fn Transfer.latest(self) -> Batch {
  Batch { ids: @batch, has_more: not @outbox.waiting.is_empty() }
}

pub type Transfers { pub readonly under_way: Map<TransferId, Transfer> = Map(), limit: BatchSize? }

pub fn Transfers.new(limit: BatchSize?) -> Transfers { Transfers { limit } }

// Returns the first batch of `due`, and keeps the rest, unless the transfer has already got
// further.
pub fn Transfers.start(edit self, request: Message, heads: [Id], shown: Graph, due: [Id]) -> Batch {
  var outbox = Outbox()
  ids = outbox.next_batch(shown, due, @limit)
  if outbox.waiting.is_empty() { return Batch { ids, has_more: false } }

  id = TransferId { sync: request.sync, heads }
  is_late = @under_way.get(id) is some(transfer) and transfer.round >= request.round
  if not is_late {
    @under_way.put(id, Transfer { caller: request.from, round: request.round, batch: ids, outbox })
  }

  Batch { ids, has_more: true }
}

// Returns the batch for a chase, or none if this laptop no longer knows what that is.
pub fn Transfers.carry_on(edit self, chase: Message, bookmark: Bookmark, shown: Graph) -> Batch? {
  id = TransferId { sync: chase.sync, heads: bookmark.peer_heads }
  if edit @under_way.get(id) is some(transfer) {
    if chase.round < transfer.round { return none }
    if chase.round == transfer.round { return transfer.latest() }

    // The caller has moved on by a round, so the latest batch arrived.
    if bookmark.step is :onward and chase.round - 1 == transfer.round {
      transfer.round = chase.round
      transfer.outbox.skip(chase.uncovered)
      transfer.batch = transfer.outbox.next_batch(shown, chase.wanted, @limit)
      return transfer.latest()
    }
  }

  match bookmark.step {
    :afresh => @start(chase, bookmark.peer_heads, shown, chase.wanted)
    :onward => none
    :remind(reminder) => {
      due = still_due(reminder, bookmark.peer_heads, shown) + chase.wanted
      @start(chase, bookmark.peer_heads, shown, due)
    }
  }
}

// The events that were waiting when this laptop lost track. If it has since got all of the caller's
// heads, they may include some that the filter had concealed.
fn still_due(reminder: Reminder, heads: [Id], shown: Graph) -> List<Id> {
  likely_missing: List<Id> = if reminder.summary is some(summary) and shown.has_all(heads) {
    summary.likely_missing(shown, heads)
  } else {
    []
  }

  uncovered = Set.of(reminder.uncovered)
  unsent = likely_missing.filter(
    id => shown.events.position(id) is some(place)
      and place >= reminder.sent_up_to
      and not uncovered.has(id)
  )
  unsent + reminder.holes
}

pub fn Transfers.end(edit self, sync: SyncId) { @under_way.retain((id, _) => id.sync != sync) }

// A sync may end with no goodbye, so the caller's next hello clears up after it.
pub fn Transfers.end_abandoned(edit self, hello: Message) {
  @under_way.retain((id, transfer) => transfer.caller != hello.from or id.sync >= hello.oldest_sync)
}

pub fn Transfers.clear(edit self) { @under_way.clear() }
