// Lemmas that show that each step of a network keeps to what was announced.
part of announcements

spec fn have_grown(laptops: [Laptop], earlier: [Laptop]) -> Bool {
  laptops.size == earlier.size
    and every at, laptop in laptops { laptop.history.extends(earlier[at].history) }
}

// What kept to what was announced still does, as laptops gain events and syncs go on.
pub proof fn announcements_last(
  earlier: [Announced],
  syncs: [Announced],
  before: [Laptop],
  after: [Laptop],
) {
  require keeps_announcements(syncs, earlier) and have_grown(after, before)
  claim every message: Message {
    if keeps_to_announced(message, earlier, before) { keeps_to_announced(message, syncs, after) }
  }

  claim every id: Id, heads: List<Id> {
    if is_announced(id, heads, before) { is_announced(id, heads, after) }
  }

  claim every ids: List<Id>, heads: List<Id> {
    if is_in_ancestry(ids, heads, before) { is_in_ancestry(ids, heads, after) }
  }

  claim every laptop in before {
    if transfers_keep_to_announced(laptop, earlier, before) {
      transfers_keep_to_announced(laptop, syncs, after)
    }
  }

  sources_last(before, after)
}

proof fn sources_last(before: [Laptop], after: [Laptop]) {
  require have_grown(after, before)
  claim every source: Graph {
    if every laptop in after { laptop.history.agrees_with(source) } {
      every laptop in before { laptop.history.agrees_with(source) }
    }
  }
}

// Looking behind the events that were just fetched only finds announced ones, if those were.
proof fn asks_within(
  laptops: [Laptop],
  message: Message,
  sent: Message,
  heads: [Id],
  old_count: Int,
) {
  require message.to < laptops.size
    and responds(laptops[message.to].history, message, sent, heads, old_count)
  require message.kind is :hello(_) or is_in_ancestry(message.ids(), heads, laptops)
  claim is_in_ancestry(sent.wanted, heads, laptops)
}

// An event only becomes due by being asked for, or as an ancestor of the heads.
proof fn only_announced_events_are_due(laptops: [Laptop], message: Message, heads: [Id]) {
  require message.to < laptops.size
  require message.kind is :hello(_) or is_in_ancestry(message.wanted, heads, laptops)
  require if message.kind is :chase(_, bookmark) {
    bookmark.peer_heads == heads
      and if bookmark.step is :remind(reminder) { is_in_ancestry(reminder.holes, heads, laptops) }
  }

  spec history = laptops[message.to].history
  claim every id: Id {
    if is_due(id, message, history.shown, heads) { is_announced(id, heads, laptops) }
  }

  prove every source: Graph {
    if (every head in heads { source.has(head) })
        and every laptop in laptops { laptop.history.agrees_with(source) } {
      every id: Id {
        if is_due(id, message, history.shown, heads) { source.has(id) }
      }
    }
  } by {
    ancestry_is_shared(source, history.shown, heads, heads)
  }
}

proof fn sends_within(laptops: [Laptop], sent: Message, heads: [Id]) {
  require every event in sent.events { is_announced(event.id, heads, laptops) }
  claim is_in_ancestry(sent.ids(), heads, laptops)
}

// Whether the call that `reply` is for keeps only announced events to send or to ask for again.
pub spec fn has_announced_backlog(laptops: [Laptop], reply: Message, syncs: [Announced]) -> Bool {
  laptops.get(reply.to) is some(laptop)
    and laptop.calls.get(reply.sync) is some(call)
    and syncs.get(reply.sync) is some(sync)
    and sync.peer_heads is some(heads)
    and is_in_ancestry(call.reminder.holes, heads, laptops)
    and every event in call.outbox.waiting { is_announced(event, sync.caller_heads, laptops) }
}

// Receiving a message that keeps to what was announced leads to a response that does too.
pub proof fn response_keeps_to_announced(
  earlier: [Announced],
  before: [Laptop],
  after: [Laptop],
  message: Message,
  reaction: Reaction,
) {
  spec syncs = after_receiving(earlier, message, reaction)

  require message.to < before.size and have_grown(after, before)
  require keeps_to_announced(message, earlier, before)
  require calls_keep_to_announced(before[message.to], earlier, before)
  require transfers_keep_to_announced(before[message.to], earlier, before)
  require after[message.to].has_responded(before[message.to], message, reaction)

  claim keeps_announcements(syncs, earlier)
  claim if reaction.message() is some(sent) { keeps_to_announced(sent, syncs, after) }
  claim if reaction is :request(_) { has_announced_backlog(after, message, syncs) }

  announcements_last(earlier, syncs, before, after)
  spec sync = syncs[message.sync]
  match reaction {
    :reply(sent) => {
      if message.kind is :hello(theirs) and sent.kind is :welcome(ours) {
        asks_within(after, message, sent, theirs.heads, 0)
        only_announced_events_are_due(after, message, ours.heads)
        sends_within(after, sent, ours.heads)
      } else if message.kind is :chase(heads, bookmark) {
        // The chase brought only what the caller announced, and asked only for what the peer did.
        asks_within(after, message, sent, heads, bookmark.shown_count)
        only_announced_events_are_due(after, message, bookmark.peer_heads)
        sends_within(after, sent, bookmark.peer_heads)
      }
    }
    :request(sent) => {
      if sync.peer_heads is some(heads)
          and before[message.to].calls.get(message.sync) is some(call) {
        // The same goes the other way, with the heads of the welcome that the caller took up.
        asks_within(after, message, sent, heads, call.request.shown_count)
        only_announced_events_are_due(after, message, sync.caller_heads)
        prove every event in call.outbox.waiting { is_announced(event, sync.caller_heads, after) }
        sends_within(after, sent, sync.caller_heads)
        prove is_in_ancestry(call.reminder.holes, heads, after)
        prove is_in_ancestry(call.request.wanted, heads, after)
        prove is_in_ancestry(after[message.to].calls[message.sync].reminder.holes, heads, after)
      }
    }
    else => {}
  }
}

// Only the call that the message belongs to moves on, and its new request is the response.
pub proof fn calls_go_on(
  earlier: [Announced],
  before: [Laptop],
  after: [Laptop],
  message: Message,
  reaction: Reaction,
) {
  spec syncs = after_receiving(earlier, message, reaction)

  require message.to < before.size and have_grown(after, before)
  require every at, laptop in after {
    laptop.address == at
      and before[at].address == at
      and (at == message.to or identical(laptop, before[at]))
  }

  require every laptop in before { calls_keep_to_announced(laptop, earlier, before) }
  require after[message.to].has_responded(before[message.to], message, reaction)
  require every sync: SyncId {
    (sync == message.sync and reaction is :request(_) | :complete(_, _))
      or identical(after[message.to].calls.get(sync), before[message.to].calls.get(sync))
  }

  require keeps_announcements(syncs, earlier)
  require if reaction.message() is some(sent) { keeps_to_announced(sent, syncs, after) }
  require if reaction is :request(_) { has_announced_backlog(after, message, syncs) }

  claim every laptop in after { calls_keep_to_announced(laptop, syncs, after) }

  announcements_last(earlier, syncs, before, after)
  prove calls_keep_to_announced(after[message.to], syncs, after)
}

// Only the transfer that a request belongs to gains events, and those are due.
pub proof fn transfers_go_on(
  earlier: [Announced],
  before: [Laptop],
  after: [Laptop],
  message: Message,
  reaction: Reaction,
) {
  spec syncs = after_receiving(earlier, message, reaction)

  require message.to < before.size and have_grown(after, before)
  require every at, laptop in after { at == message.to or identical(laptop, before[at]) }
  require every laptop in before { transfers_keep_to_announced(laptop, earlier, before) }
  require keeps_to_announced(message, earlier, before) and keeps_announcements(syncs, earlier)
  require after[message.to].keeps_only_what_is_due(before[message.to], message)

  claim every laptop in after { transfers_keep_to_announced(laptop, syncs, after) }

  announcements_last(earlier, syncs, before, after)
  prove keeps_to_announced(message, syncs, after)
  prove transfers_keep_to_announced(before[message.to], syncs, after)
  match message.kind {
    :hello(_) =>
      only_announced_events_are_due(after, message, after[message.to].history.shown.heads)
    :chase(_, bookmark) => only_announced_events_are_due(after, message, bookmark.peer_heads)
    else => {}
  }

  prove transfers_keep_to_announced(after[message.to], syncs, after)
}
