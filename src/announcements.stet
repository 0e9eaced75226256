// What each side of a sync announced, and why no message asks for anything else. One laptop can't
// tell that alone: it looks for holes behind the events that it was just sent, and relies on those
// having been announced. So this follows both sides of every sync. Nothing here runs.
part proofs/announcements

import ./events { Id }
import ./graph { Graph, ancestry_is_shared }
import ./laptop { Laptop, Reaction, is_due, responds }
import ./messages { Address, Message, SyncId }

pub spec data Announced {
  caller: Address,
  peer: Address,
  // The heads in the hello.
  caller_heads: List<Id>,
  // The heads in the first welcome that the caller took up. A repeated hello may bring others.
  peer_heads: List<Id>?,
}

// Whether each id is one of `heads` or an ancestor of one, so that whoever shows the heads shows it
// too. Only a hash collision could keep a graph of real events from agreeing with the laptops.
pub spec fn is_in_ancestry(ids: [Id], heads: [Id], laptops: [Laptop]) -> Bool {
  every source: Graph {
    if (every head in heads { source.has(head) })
        and every laptop in laptops { laptop.history.agrees_with(source) } {
      every id in ids { source.has(id) }
    }
  }
}

// The same for one id.
pub spec fn is_announced(id: Id, heads: [Id], laptops: [Laptop]) -> Bool {
  is_in_ancestry([id], heads, laptops)
}

// Whether the message asks only for what its receiver announced in its sync, and the ancestors of
// that. It also brings only what its sender announced, and the ancestors of that.
pub spec fn keeps_to_announced(message: Message, syncs: [Announced], laptops: [Laptop]) -> Bool {
  syncs.get(message.sync) is some(sync)
    and (if message.kind is :welcome(_) | :answer {
      message.from == sync.peer and message.to == sync.caller
    } else {
      message.from == sync.caller and message.to == sync.peer
    })
    and match message.kind {
      :hello(summary) =>
        message.round == 1 and summary.heads == sync.caller_heads and message.wanted.is_empty()
      :welcome(summary) => message.round == 1
        and is_in_ancestry(message.wanted, sync.caller_heads, laptops)
        and is_in_ancestry(message.ids(), summary.heads, laptops)
      :chase(heads, bookmark) => heads == sync.caller_heads
        and sync.peer_heads is some(peer_heads)
        and bookmark.peer_heads == peer_heads
        and (if bookmark.step is :remind(reminder) {
          is_in_ancestry(reminder.holes, peer_heads, laptops)
        })
        and is_in_ancestry(message.wanted, peer_heads, laptops)
        and is_in_ancestry(message.ids(), sync.caller_heads, laptops)
      :answer => sync.peer_heads is some(peer_heads)
        and is_in_ancestry(message.wanted, sync.caller_heads, laptops)
        and is_in_ancestry(message.ids(), peer_heads, laptops)
      :goodbye => message.wanted.is_empty()
    }
}

// Whether each call has the heads that were announced in its sync, and a request that keeps to
// them. Once it has the peer's, it's past the round in which a welcome could replace them.
pub spec fn calls_keep_to_announced(laptop: Laptop, syncs: [Announced], laptops: [Laptop]) -> Bool {
  every id, call in laptop.calls {
    syncs.get(id) is some(sync)
      and sync.caller == laptop.address
      and call.own_heads == sync.caller_heads
      and call.peer_heads == sync.peer_heads
      and (call.peer_heads is none or call.request.round > 1)
      and call.request.sync == id
      and keeps_to_announced(call.request, syncs, laptops)
      and (every event in call.outbox.waiting { is_announced(event, sync.caller_heads, laptops) })
      and if sync.peer_heads is some(heads) {
        is_in_ancestry(call.reminder.holes, heads, laptops)
      } else {
        call.reminder.holes.is_empty() and call.request.wanted.is_empty()
      }
  }
}

// Whether each transfer is for a sync that has started, and holds only what its welcome announced.
pub spec fn transfers_keep_to_announced(
  laptop: Laptop,
  syncs: [Announced],
  laptops: [Laptop],
) -> Bool {
  every id, _ in laptop.transfers.under_way {
    id.sync < syncs.size and every event: Id {
      if laptop.transfers.holds(id, event) { is_announced(event, id.heads, laptops) }
    }
  }
}

// Whether all that had been announced is still recorded, unchanged.
pub spec fn keeps_announcements(syncs: [Announced], earlier: [Announced]) -> Bool {
  earlier.size <= syncs.size and every id, was in earlier {
    syncs[id].caller == was.caller
      and syncs[id].peer == was.peer
      and syncs[id].caller_heads == was.caller_heads
      and (was.peer_heads is none or syncs[id].peer_heads == was.peer_heads)
  }
}

// The record, once the message has been received. A welcome that's ignored announces nothing.
pub spec fn after_receiving(
  syncs: [Announced],
  message: Message,
  reaction: Reaction,
) -> [Announced] {
  claim result.size == syncs.size
  claim every id, was in syncs {
    if id == message.sync and message.kind is :welcome(summary) and reaction is not :nothing {
      result[id] == Announced { ..was, peer_heads: summary.heads }
    } else {
      result[id] == was
    }
  }

  if message.kind is :welcome(summary)
      and reaction is not :nothing
      and syncs.get(message.sync) is some(sync) {
    syncs[..message.sync]
      + [Announced { ..sync, peer_heads: summary.heads }]
      + syncs[message.sync + 1..]
  } else {
    syncs
  }
}
