// Lemmas that show that each step of a network keeps to what was announced.
part of announcements

spec fn have_grown(laptops: [Laptop], earlier: [Laptop]) -> Bool {
  laptops.size == earlier.size
    and every at, laptop in laptops { laptop.history.extends(earlier[at].history) }
}

// A message that kept to what was announced still does, as laptops gain events and syncs go on.
pub proof fn announcements_last(
  earlier: [Announced],
  syncs: [Announced],
  before: [Laptop],
  after: [Laptop],
) {
  require keeps_announcements(syncs, earlier) and have_grown(after, before)
  claim every message: Message {
    if keeps_to_announced(message, earlier, before) { keeps_to_announced(message, syncs, after) }
  }

  prove every message: Message {
    if keeps_to_announced(message, earlier, before) { keeps_to_announced(message, syncs, after) }
  } by {
    spec sync = earlier[message.sync]
    ancestry_lasts(message.wanted, sync.caller_heads, before, after)
  }
}

proof fn ancestry_lasts(ids: [Id], heads: [Id], before: [Laptop], after: [Laptop]) {
  require have_grown(after, before)
  claim if is_in_ancestry(ids, heads, before) { is_in_ancestry(ids, heads, after) }
}

// Looking behind the events that were just fetched only finds announced ones, if those were.
proof fn asks_within(
  laptops: [Laptop],
  message: Message,
  sent: Message,
  offered: [Id],
  heads: [Id],
) {
  require message.to < laptops.size and laptops[message.to].exchanges(message, sent, offered, heads)
  require message.kind is :hello(_) | :welcome(_)
    or is_in_ancestry(ids_of(message.events), heads, laptops)
  claim is_in_ancestry(sent.wanted, heads, laptops)
}

// A chase or an answer carries what was asked for, and the first chase also part of what's
// announced.
proof fn sends_within(laptops: [Laptop], message: Message, sent: Message, heads: [Id]) {
  require message.to < laptops.size and is_in_ancestry(message.wanted, heads, laptops)
  require message.kind is not :hello(_)
  require every event in sent.events {
    is_due(event.id, message, laptops[message.to].history.shown, heads)
  }

  claim is_in_ancestry(ids_of(sent.events), heads, laptops)

  spec history = laptops[message.to].history
  prove every source: Graph {
    if (every head in heads { source.has(head) })
        and every laptop in laptops { laptop.history.agrees_with(source) } {
      every event in sent.events { source.has(event.id) }
    }
  } by {
    prove history.agrees_with(source)
    ancestry_is_shared(source, history.shown, heads, heads)
  }
}

// Receiving a message that keeps to what was announced leads to a response that does too.
pub proof fn response_keeps_to_announced(
  earlier: [Announced],
  before: [Laptop],
  after: [Laptop],
  message: Message,
  reaction: Reaction,
) {
  spec syncs = after_receiving(earlier, message, reaction)

  require message.to < before.size and have_grown(after, before)
  require keeps_to_announced(message, earlier, before)
  require calls_keep_to_announced(before[message.to], earlier, before)
  require after[message.to].has_responded(before[message.to], message, reaction)

  claim keeps_announcements(syncs, earlier)
  claim if reaction.message() is some(sent) { keeps_to_announced(sent, syncs, after) }

  announcements_last(earlier, syncs, before, after)
  prove keeps_to_announced(message, syncs, after)
  spec sync = syncs[message.sync]
  match reaction {
    :reply(sent) => {
      if message.kind is :hello(theirs) and sent.kind is :welcome(ours) {
        asks_within(after, message, sent, ours.heads, theirs.heads)
      } else if message.kind is :chase(heads, _) and sync.peer_heads is some(own) {
        // The chase brought only what the caller announced, and asked only for what the peer did.
        asks_within(after, message, sent, [], heads)
        sends_within(after, message, sent, own)
      }
    }
    :request(sent) => {
      if sync.peer_heads is some(heads) {
        // The same goes the other way, with the heads of the welcome that the caller took up.
        asks_within(after, message, sent, sync.caller_heads, heads)
        sends_within(after, message, sent, sync.caller_heads)
      }
    }
    else => {}
  }
}

// Only the call that the message belongs to moves on, and its new request is the response.
pub proof fn calls_go_on(
  earlier: [Announced],
  before: [Laptop],
  after: [Laptop],
  message: Message,
  reaction: Reaction,
) {
  spec syncs = after_receiving(earlier, message, reaction)

  require message.to < before.size and have_grown(after, before)
  require every at, laptop in after {
    laptop.address == at
      and before[at].address == at
      and (at == message.to or identical(laptop, before[at]))
  }

  require every laptop in before { calls_keep_to_announced(laptop, earlier, before) }
  require after[message.to].has_responded(before[message.to], message, reaction)
  require every sync: SyncId {
    (sync == message.sync and reaction is :request(_) | :complete(_, _))
      or identical(after[message.to].calls.get(sync), before[message.to].calls.get(sync))
  }

  require keeps_announcements(syncs, earlier)
  require if reaction.message() is some(sent) { keeps_to_announced(sent, syncs, after) }

  claim every laptop in after { calls_keep_to_announced(laptop, syncs, after) }

  announcements_last(earlier, syncs, before, after)
  prove calls_keep_to_announced(after[message.to], syncs, after)
}
