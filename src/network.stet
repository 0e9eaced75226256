// Several laptops, and the messages in flight between them. Whoever drives it chooses which message
// arrives, is lost or is repeated next, so its claims hold for every such choice.
part proofs/network

import ./events { Action, Id }
import ./laptop { Laptop, Meeting, Reaction, Settings, announced_by_peer }
import ./messages { Address, Message, SyncId }
import ./outbox { is_right_size }
import ./proofs/syncs/announcements {
  Announced, after_receiving, announcements_last, calls_go_on, calls_keep_to_announced,
  keeps_announcements, keeps_to_announced, response_keeps_to_announced, transfers_go_on,
  transfers_keep_to_announced,
}

// Names one copy of a message that's in flight.
pub type Packet = Size

// A laptop's reaction, once any message in it has been sent.
pub type Outcome =
  | nothing
  | replied(Packet)
  | requested(Packet)
  | completed(Meeting, goodbye: Packet)
  | gave_up

pub type Network {
  pub readonly laptops: List<Laptop>,
  pub readonly settings: Settings,
  pub readonly in_flight: Map<Packet, Message> = Map(),
  pub readonly next_sync: SyncId = 0,
  next_packet: Packet = 0,
  // What was announced in each sync, even one that has ended or been forgotten.
  announced: ProofOnly<List<Announced>> = proof_only([]),
}
  claim every address, laptop in @laptops { laptop.address == address }
  claim every _, message in @in_flight { is_truthful(message, @laptops) }
  // No message carries more events than a batch, and one that leaves any waiting is full. That
  // follows from `is_truthful`, but users rely on it, so it mustn't change along with that.
  claim every _, message in @in_flight {
    is_right_size(message.events.size, message.has_more, @settings.batch)
  }
  claim every laptop in @laptops { laptop.settings == @settings }
  claim every method { @settings == old @settings }
  claim every packet, _ in @in_flight { packet < @next_packet }
  // However stale its memory, a laptop never believes that a peer shows an event that it doesn't.
  claim every laptop in @laptops { is_right_about_peers(laptop, @laptops) }
  // A laptop asks only for what the other side announced in that sync, and the ancestors of that.
  claim every _, message in @in_flight { keeps_to_announced(message, @announced, @laptops) }
  claim every laptop in @laptops { calls_keep_to_announced(laptop, @announced, @laptops) }
  claim every laptop in @laptops { transfers_keep_to_announced(laptop, @announced, @laptops) }
  claim @announced.size == @next_sync
  claim every method { keeps_announcements(@announced, old @announced) }
  // Nothing that happens loses an event, changes one or hides one again.
  claim every method { @extends(old self) }

spec fn shows(laptops: [Laptop], at: Address, ids: [Id]) -> Bool {
  at < laptops.size and laptops[at].history.shown.has_all(ids)
}

spec fn is_right_about_peers(laptop: Laptop, laptops: [Laptop]) -> Bool {
  (every peer, heads in laptop.last_meetings {
    laptop.history.shown.has_all(heads) and shows(laptops, peer, heads)
  })
    and every _, call in laptop.calls {
      if call.peer_heads is some(heads) { shows(laptops, call.request.to, heads) }
    }
}

spec fn is_truthful(message: Message, laptops: [Laptop]) -> Bool {
  message.from < laptops.size
    and laptops[message.from].stands_by(message)
    and if message.kind is :goodbye { shows(laptops, message.to, message.confirmed) }
}

pub fn Network.new(laptop_count: Size, settings: Settings) -> Network {
  claim result.settings == settings

  Network { laptops: List.filled_by(laptop_count, address => Laptop(address, settings)), settings }
}

// Whether every laptop still has every event that it had in `earlier`.
pub spec fn Network.extends(self, earlier: Network) -> Bool {
  @laptops.size == earlier.laptops.size
    and every at, laptop in @laptops { laptop.history.extends(earlier.laptops[at].history) }
}

// The reaction that an outcome stands for, or none if its message isn't in flight.
pub spec fn Network.reaction(self, outcome: Outcome) -> Reaction? {
  match outcome {
    :nothing => Reaction.nothing
    :replied(packet) => Reaction.reply(try @in_flight.get(packet))
    :requested(packet) => Reaction.request(try @in_flight.get(packet))
    :completed(meeting, packet) => Reaction.complete(meeting, try @in_flight.get(packet))
    :gave_up => Reaction.give_up
  }
}

// Whether every laptop but this one is just as it was in `earlier`.
pub spec fn Network.only_changes(self, earlier: Network, changed: Address) -> Bool {
  @laptops.size == earlier.laptops.size
    and every at, laptop in @laptops { at == changed or identical(laptop, earlier.laptops[at]) }
}

// Whether no sync but this one has been ended, or has moved on.
pub spec fn Network.only_changes_call(self, earlier: Network, at: Address, sync: SyncId) -> Bool {
  @only_changes(earlier, at) and @laptops[at].keeps_other_calls(earlier.laptops[at], sync)
}

pub fn Network.write(edit self, at: Address, author: Str, take action: Action) -> ignorable Id {
  claim if succeeds { @laptops[at].history.has(result) }
  claim @only_changes(old self, at) and identical(@laptops[at].calls, (old @laptops)[at].calls)

  id = @laptops[at].write(author, action)
  proof truth_lasts(old @laptops, @laptops)
  proof announcements_last(@announced, @announced, old @laptops, @laptops)
  id
}

pub fn Network.forget(edit self, at: Address) {
  claim @laptops[at].calls.is_empty() and @laptops[at].last_meetings.is_empty()
  claim @only_changes(old self, at)

  @laptops[at].forget()
  proof announcements_last(@announced, @announced, old @laptops, @laptops)
}

// Starts a sync, and returns its hello. Syncs are numbered from 0, in the order that they start.
pub fn Network.call(edit self, caller: Address, peer: Address) -> Packet {
  require peer < @laptops.size
  claim @next_sync == old @next_sync + 1
  claim @only_changes_call(old self, caller, old @next_sync)
  claim identical(@laptops[caller].history, (old @laptops)[caller].history)
  claim every laptop in @laptops {
    every id, _ in laptop.transfers.under_way { id.sync < old @next_sync }
  }

  claim @in_flight.get(result) is some(hello)
    and @laptops[caller].has_called(peer, old @next_sync, hello)

  sync = @next_sync
  @next_sync += 1
  hello = @laptops[caller].call(peer, sync)
  spec caller_heads = @laptops[caller].history.shown.heads
  @announced = proof_only(@announced + [Announced { caller, peer, caller_heads, peer_heads: none }])
  proof announcements_last(old @announced, @announced, old @laptops, @laptops)
  @send(hello)
}

pub fn Network.time_out(edit self, caller: Address, sync: SyncId, round: Int) -> Outcome {
  claim @reaction(result) is some(reaction)
    and @laptops[caller].has_timed_out((old @laptops)[caller], sync, round, reaction)
  claim @only_changes_call(old self, caller, sync)

  reaction = @laptops[caller].time_out(sync, round)
  proof announcements_last(@announced, @announced, old @laptops, @laptops)
  @carry_out(reaction)
}

pub fn Network.deliver(edit self, packet: Packet) -> Outcome {
  // The message reaches its laptop, which keeps its events, and what that owes is now in flight.
  claim (old @in_flight).get(packet) is some(message)
    and @only_changes_call(old self, message.to, message.sync)
    and @laptops[message.to].keeps_events((old @laptops)[message.to], message)
    and @reaction(result) is some(reaction)
    and @laptops[message.to].has_responded((old @laptops)[message.to], message, reaction)

  // No other message is touched.
  claim not @in_flight.has(packet)
  claim every other, message in old @in_flight {
    other == packet or identical(@in_flight.get(other), some(message))
  }

  // A sync is only complete if each side holds what the other announced. `has_responded` only has
  // the peer's word for its side, and this says that the peer really does.
  claim if result is :completed(meeting, _) {
    (old @in_flight).get(packet) is some(reply)
      and (old @laptops)[reply.to].calls.get(reply.sync) is some(call)
      and call.request.to == reply.from
      and meeting.caller_heads == call.own_heads
      and meeting.peer_heads == announced_by_peer(call, reply)
      and @laptops[reply.to].history.shown.has_all(meeting.peer_heads)
      and @laptops[reply.from].history.shown.has_all(meeting.caller_heads)
  }

  message = @in_flight.swap_remove(packet) else panic("the packet isn't in flight")
  spec before = @laptops
  reaction = @laptops[message.to].receive(message)
  proof truth_lasts(before, @laptops)
  proof learns_the_truth(before[message.to], @laptops, message, reaction)
  proof response_keeps_to_announced(@announced, before, @laptops, message, reaction)
  proof calls_go_on(@announced, before, @laptops, message, reaction)
  proof transfers_go_on(@announced, before, @laptops, message, reaction)
  @announced = proof_only(after_receiving(@announced, message, reaction))
  proof announcements_last(old @announced, @announced, before, @laptops)
  @carry_out(reaction)
}

pub fn Network.lose(edit self, packet: Packet) {
  claim not @in_flight.has(packet) and identical(@laptops, old @laptops)

  @in_flight.swap_remove(packet)
}

// Puts a second copy of a message in flight.
pub fn Network.repeat(edit self, packet: Packet) -> Packet {
  claim result != packet and identical(@in_flight.get(result), (old @in_flight).get(packet))
  claim identical(@laptops, old @laptops)

  @send(@in_flight[packet])
}

fn Network.carry_out(edit self, take reaction: Reaction) -> Outcome {
  proved require if reaction.message() is some(sent) {
    is_truthful(sent, @laptops) and keeps_to_announced(sent, @announced, @laptops)
  }

  match take reaction {
    :nothing => :nothing
    :reply(message) => :replied(@send(message))
    :request(message) => :requested(@send(message))
    :complete(meeting, goodbye) => :completed(meeting, @send(goodbye))
    :give_up => :gave_up
  }
}

fn Network.send(edit self, take message: Message) -> Packet {
  proved require is_truthful(message, @laptops)
    and keeps_to_announced(message, @announced, @laptops)

  packet = @next_packet
  @next_packet += 1
  @in_flight.put(packet, message)
  packet
}
