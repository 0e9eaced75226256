// What each side of a sync announced, and why no message asks for anything else. One laptop can't
// tell that alone: it looks for holes behind the events that it was just sent, and relies on those
// having been announced. So this follows both sides of every sync. Nothing here runs.
import ../../events { Id }
import ../../graph { Graph, ancestry_is_shared }
import ../../laptop { Laptop, Reaction, is_due, responds }
import ../../messages { Address, Message, SyncId }

pub spec data Announced {
  caller: Address,
  peer: Address,
  // The heads in the hello.
  caller_heads: List<Id>,
  // The heads in the first welcome that the caller took up. A repeated hello may bring others.
  peer_heads: List<Id>?,
}

// Whether each id is one of `heads` or an ancestor of one, so that whoever shows the heads shows it
// too. Only a hash collision could keep a graph of real events from agreeing with the laptops.
pub spec fn is_in_ancestry(ids: [Id], heads: [Id], laptops: [Laptop]) -> Bool {
  every source: Graph {
    if (every head in heads { source.has(head) })
        and every laptop in laptops { laptop.history.agrees_with(source) } {
      every id in ids { source.has(id) }
    }
  }
}

// The same for one id.
pub spec fn is_announced(id: Id, heads: [Id], laptops: [Laptop]) -> Bool {
  is_in_ancestry([id], heads, laptops)
}

// Whether the message asks only for what its receiver announced in its sync, and the ancestors of
// that. It also brings only what its sender announced, and the ancestors of that.
pub spec fn keeps_to_announced(message: Message, syncs: [Announced], laptops: [Laptop]) -> Bool {
  syncs.get(message.sync) is some(sync)
    and (if message.kind is :welcome(_) | :answer {
      message.from == sync.peer and message.to == sync.caller
    } else {
      message.from == sync.caller and message.to == sync.peer
    })
    and match message.kind {
      :hello(summary) =>
        message.round == 1 and summary.heads == sync.caller_heads and message.wanted.is_empty()
      :welcome(summary) => message.round == 1
        and is_in_ancestry(message.wanted, sync.caller_heads, laptops)
        and is_in_ancestry(message.ids(), summary.heads, laptops)
      :chase(heads, bookmark) => heads == sync.caller_heads
        and sync.peer_heads is some(peer_heads)
        and bookmark.peer_heads == peer_heads
        and (if bookmark.step is :remind(reminder) {
          is_in_ancestry(reminder.holes, peer_heads, laptops)
        })
        and is_in_ancestry(message.wanted, peer_heads, laptops)
        and is_in_ancestry(message.ids(), sync.caller_heads, laptops)
      :answer => sync.peer_heads is some(peer_heads)
        and is_in_ancestry(message.wanted, sync.caller_heads, laptops)
        and is_in_ancestry(message.ids(), peer_heads, laptops)
      :goodbye => message.wanted.is_empty()
    }
}

// Whether each call has the heads that were announced in its sync, and a request that keeps to
// them. Once it has the peer's, it's past the round in which a welcome could replace them.
pub spec fn calls_keep_to_announced(laptop: Laptop, syncs: [Announced], laptops: [Laptop]) -> Bool {
  every id, call in laptop.calls {
    syncs.get(id) is some(sync)
      and sync.caller == laptop.address
      and call.own_heads == sync.caller_heads
      and call.peer_heads == sync.peer_heads
      and (call.peer_heads is none or call.request.round > 1)
      and call.request.sync == id
      and keeps_to_announced(call.request, syncs, laptops)
      and (every event in call.outbox.waiting { is_announced(event, sync.caller_heads, laptops) })
      and if sync.peer_heads is some(heads) {
        is_in_ancestry(call.reminder.holes, heads, laptops)
      } else {
        call.reminder.holes.is_empty() and call.request.wanted.is_empty()
      }
  }
}

// Whether each transfer is for a sync that has started, and holds only what its welcome announced.
pub spec fn transfers_keep_to_announced(
  laptop: Laptop,
  syncs: [Announced],
  laptops: [Laptop],
) -> Bool {
  every id, _ in laptop.transfers.under_way {
    id.sync < syncs.size and every event: Id {
      if laptop.transfers.holds(id, event) { is_announced(event, id.heads, laptops) }
    }
  }
}

// Whether all that had been announced is still recorded, unchanged.
pub spec fn keeps_announcements(syncs: [Announced], earlier: [Announced]) -> Bool {
  earlier.size <= syncs.size and every id, was in earlier {
    syncs[id].caller == was.caller
      and syncs[id].peer == was.peer
      and syncs[id].caller_heads == was.caller_heads
      and (was.peer_heads is none or syncs[id].peer_heads == was.peer_heads)
  }
}

// The record, once the message has been received. A welcome that's ignored announces nothing.
pub spec fn after_receiving(
  syncs: [Announced],
  message: Message,
  reaction: Reaction,
) -> [Announced] {
  claim result.size == syncs.size
  claim every id, was in syncs {
    if id == message.sync and message.kind is :welcome(summary) and reaction is not :nothing {
      result[id] == Announced { ..was, peer_heads: summary.heads }
    } else {
      result[id] == was
    }
  }

  if message.kind is :welcome(summary)
      and reaction is not :nothing
      and syncs.get(message.sync) is some(sync) {
    syncs[..message.sync]
      + [Announced { ..sync, peer_heads: summary.heads }]
      + syncs[message.sync + 1..]
  } else {
    syncs
  }
}

// The lemmas from here on show that each step of a network keeps to what was announced.

spec fn have_grown(laptops: [Laptop], earlier: [Laptop]) -> Bool {
  laptops.size == earlier.size
    and every at, laptop in laptops { laptop.history.extends(earlier[at].history) }
}

// What kept to what was announced still does, as laptops gain events and syncs go on.
pub proof fn announcements_last(
  earlier: [Announced],
  syncs: [Announced],
  before: [Laptop],
  after: [Laptop],
) {
  require keeps_announcements(syncs, earlier) and have_grown(after, before)
  claim every message: Message {
    if keeps_to_announced(message, earlier, before) { keeps_to_announced(message, syncs, after) }
  }

  claim every id: Id, heads: List<Id> {
    if is_announced(id, heads, before) { is_announced(id, heads, after) }
  }

  claim every ids: List<Id>, heads: List<Id> {
    if is_in_ancestry(ids, heads, before) { is_in_ancestry(ids, heads, after) }
  }

  claim every laptop in before {
    if transfers_keep_to_announced(laptop, earlier, before) {
      transfers_keep_to_announced(laptop, syncs, after)
    }
  }

  sources_last(before, after)
}

proof fn sources_last(before: [Laptop], after: [Laptop]) {
  require have_grown(after, before)
  claim every source: Graph {
    if every laptop in after { laptop.history.agrees_with(source) } {
      every laptop in before { laptop.history.agrees_with(source) }
    }
  }
}

// Looking behind the events that were just fetched only finds announced ones, if those were.
proof fn asks_within(
  laptops: [Laptop],
  message: Message,
  sent: Message,
  heads: [Id],
  old_count: Int,
) {
  require message.to < laptops.size
    and responds(laptops[message.to].history, message, sent, heads, old_count)
  require message.kind is :hello(_) or is_in_ancestry(message.ids(), heads, laptops)
  claim is_in_ancestry(sent.wanted, heads, laptops)
}

// An event only becomes due by being asked for, or as an ancestor of the heads.
proof fn only_announced_events_are_due(laptops: [Laptop], message: Message, heads: [Id]) {
  require message.to < laptops.size
  require message.kind is :hello(_) or is_in_ancestry(message.wanted, heads, laptops)
  require if message.kind is :chase(_, bookmark) {
    bookmark.peer_heads == heads
      and if bookmark.step is :remind(reminder) { is_in_ancestry(reminder.holes, heads, laptops) }
  }

  spec history = laptops[message.to].history
  claim every id: Id {
    if is_due(id, message, history.shown, heads) { is_announced(id, heads, laptops) }
  }

  prove every source: Graph {
    if (every head in heads { source.has(head) })
        and every laptop in laptops { laptop.history.agrees_with(source) } {
      every id: Id {
        if is_due(id, message, history.shown, heads) { source.has(id) }
      }
    }
  } by {
    ancestry_is_shared(source, history.shown, heads, heads)
  }
}

proof fn sends_within(laptops: [Laptop], sent: Message, heads: [Id]) {
  require every event in sent.events { is_announced(event.id, heads, laptops) }
  claim is_in_ancestry(sent.ids(), heads, laptops)
}

// Whether the call that `reply` is for keeps only announced events to send or to ask for again.
pub spec fn has_announced_backlog(laptops: [Laptop], reply: Message, syncs: [Announced]) -> Bool {
  laptops.get(reply.to) is some(laptop)
    and laptop.calls.get(reply.sync) is some(call)
    and syncs.get(reply.sync) is some(sync)
    and sync.peer_heads is some(heads)
    and is_in_ancestry(call.reminder.holes, heads, laptops)
    and every event in call.outbox.waiting { is_announced(event, sync.caller_heads, laptops) }
}

// Receiving a message that keeps to what was announced leads to a response that does too.
pub proof fn response_keeps_to_announced(
  earlier: [Announced],
  before: [Laptop],
  after: [Laptop],
  message: Message,
  reaction: Reaction,
) {
  spec syncs = after_receiving(earlier, message, reaction)

  require message.to < before.size and have_grown(after, before)
  require keeps_to_announced(message, earlier, before)
  require calls_keep_to_announced(before[message.to], earlier, before)
  require transfers_keep_to_announced(before[message.to], earlier, before)
  require after[message.to].has_responded(before[message.to], message, reaction)

  claim keeps_announcements(syncs, earlier)
  claim if reaction.message() is some(sent) { keeps_to_announced(sent, syncs, after) }
  claim if reaction is :request(_) { has_announced_backlog(after, message, syncs) }

  announcements_last(earlier, syncs, before, after)
  spec sync = syncs[message.sync]
  match reaction {
    :reply(sent) => {
      if message.kind is :hello(theirs) and sent.kind is :welcome(ours) {
        asks_within(after, message, sent, theirs.heads, 0)
        only_announced_events_are_due(after, message, ours.heads)
        sends_within(after, sent, ours.heads)
      } else if message.kind is :chase(heads, bookmark) {
        // The chase brought only what the caller announced, and asked only for what the peer did.
        asks_within(after, message, sent, heads, bookmark.shown_count)
        only_announced_events_are_due(after, message, bookmark.peer_heads)
        sends_within(after, sent, bookmark.peer_heads)
      }
    }
    :request(sent) => {
      if sync.peer_heads is some(heads)
          and before[message.to].calls.get(message.sync) is some(call) {
        // The same goes the other way, with the heads of the welcome that the caller took up.
        asks_within(after, message, sent, heads, call.request.shown_count)
        only_announced_events_are_due(after, message, sync.caller_heads)
        prove every event in call.outbox.waiting { is_announced(event, sync.caller_heads, after) }
        sends_within(after, sent, sync.caller_heads)
        prove is_in_ancestry(call.reminder.holes, heads, after)
        prove is_in_ancestry(call.request.wanted, heads, after)
        prove is_in_ancestry(after[message.to].calls[message.sync].reminder.holes, heads, after)
      }
    }
    else => {}
  }
}

// Only the call that the message belongs to moves on, and its new request is the response.
pub proof fn calls_go_on(
  earlier: [Announced],
  before: [Laptop],
  after: [Laptop],
  message: Message,
  reaction: Reaction,
) {
  spec syncs = after_receiving(earlier, message, reaction)

  require message.to < before.size and have_grown(after, before)
  require every at, laptop in after {
    laptop.address == at
      and before[at].address == at
      and (at == message.to or identical(laptop, before[at]))
  }

  require every laptop in before { calls_keep_to_announced(laptop, earlier, before) }
  require after[message.to].has_responded(before[message.to], message, reaction)
  require every sync: SyncId {
    (sync == message.sync and reaction is :request(_) | :complete(_, _))
      or identical(after[message.to].calls.get(sync), before[message.to].calls.get(sync))
  }

  require keeps_announcements(syncs, earlier)
  require if reaction.message() is some(sent) { keeps_to_announced(sent, syncs, after) }
  require if reaction is :request(_) { has_announced_backlog(after, message, syncs) }

  claim every laptop in after { calls_keep_to_announced(laptop, syncs, after) }

  announcements_last(earlier, syncs, before, after)
  prove calls_keep_to_announced(after[message.to], syncs, after)
}

// Only the transfer that a request belongs to gains events, and those are due.
pub proof fn transfers_go_on(
  earlier: [Announced],
  before: [Laptop],
  after: [Laptop],
  message: Message,
  reaction: Reaction,
) {
  spec syncs = after_receiving(earlier, message, reaction)

  require message.to < before.size and have_grown(after, before)
  require every at, laptop in after { at == message.to or identical(laptop, before[at]) }
  require every laptop in before { transfers_keep_to_announced(laptop, earlier, before) }
  require keeps_to_announced(message, earlier, before) and keeps_announcements(syncs, earlier)
  require after[message.to].keeps_only_what_is_due(before[message.to], message)

  claim every laptop in after { transfers_keep_to_announced(laptop, syncs, after) }

  announcements_last(earlier, syncs, before, after)
  prove keeps_to_announced(message, syncs, after)
  prove transfers_keep_to_announced(before[message.to], syncs, after)
  match message.kind {
    :hello(_) =>
      only_announced_events_are_due(after, message, after[message.to].history.shown.heads)
    :chase(_, bookmark) => only_announced_events_are_due(after, message, bookmark.peer_heads)
    else => {}
  }

  prove transfers_keep_to_announced(after[message.to], syncs, after)
}
