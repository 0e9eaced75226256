// One sync on a network that works. The command doesn't use this: it's here for its claims, which
// say what the real network and laptops achieve, whatever went wrong before.
import ../../bloom { Filter }
import ../../graph { Graph, heads_stand_for_everything }
import ../../messages { Address, Message, SyncId }
import ../../network { Network, Outcome, Packet }
import ../../transfers { TransferId }
import ./progress {
  asks_for_holes, backlog, batch_makes_progress, batches, events_arrive, has_asked, is_within,
  mistaken_matches, response_asks, shows_all, summary_leaves_mistakes,
}

pub data Cost {
  caller_filter: Filter,
  peer_filter: Filter,
  round_trips: Int,
  // Events that were sent to a laptop that already showed them.
  needless: Int,
}

// Delivers each of a sync's requests and replies once, and nothing else. Returns none if the sync
// stalls, which the first claim rules out.
pub fn run(edit network: Network, caller: Address, peer: Address) -> Cost? {
  require caller < network.laptops.size and peer < network.laptops.size and caller != peer

  spec ours = (old network).laptops[caller].history
  spec theirs = (old network).laptops[peer].history
  spec batch = (old network).settings.batch

  // Only a hash collision could break this.
  proved require network.laptops[caller].history.agrees_with(network.laptops[peer].history.shown)
  proved require network.laptops[peer].history.agrees_with(network.laptops[caller].history.shown)

  claim terminates
  claim result is not none

  // No event is left missing, whatever the filters match.
  claim every id, _ in theirs.shown.events { network.laptops[caller].history.shown.has(id) }
  claim every id, _ in ours.shown.events { network.laptops[peer].history.shown.has(id) }

  // It takes a round trip for each batch, and the caller's first goes in the second. With no limit,
  // that's two. Each mistaken match adds at most one, on its own side.
  claim if result is some(cost) {
    cost.round_trips <= max(
      batches(backlog(ours, theirs.shown), batch)
        + mistaken_matches(cost.caller_filter, ours, theirs.shown),
      1
        + batches(backlog(theirs, ours.shown), batch)
        + mistaken_matches(cost.peer_filter, theirs, ours.shown),
    )
  }

  claim if result is some(cost) { cost.needless == 0 }

  var needless = 0, round_trips = 1
  spec sync = network.next_sync
  spec pair = Pair { caller, peer, sync, ours: ours.shown, theirs: theirs.shown }
  hello = network.call(caller, peer)
  :hello(our_summary) = copy network.in_flight[hello].kind else return none
  spec first_request = network.in_flight[hello]
  prove our_summary.describes(ours.shown)
  prove ours.shown.has_all(our_summary.last_meeting)
    and theirs.shown.has_all(our_summary.last_meeting)

  // The welcome starts on all that the caller lacks, but for its filter's mistaken matches.
  spec id = TransferId { sync, heads: theirs.shown.heads }
  prove network.laptops[peer].transfers.has_reached(id, 0, false)
  :replied(welcome) = deliver(edit network, hello, edit needless) else return none
  :welcome(their_summary) = copy network.in_flight[welcome].kind else return none
  spec first_reply = network.in_flight[welcome]
  spec after_welcome = network.laptops[peer].transfers.waiting(id, first_reply.has_more)
  spec to_fetch = batches(backlog(ours, theirs.shown), batch)
    + mistaken_matches(our_summary.gained, ours, theirs.shown)
  spec to_send = batches(backlog(theirs, ours.shown), batch)
    + mistaken_matches(their_summary.gained, theirs, ours.shown)
  spec limit = max(to_fetch, 1 + to_send)
  prove identical(network.laptops[peer].history, theirs)
    and identical(network.laptops[caller].history, ours)
  prove their_summary.describes(theirs.shown)
  prove ours.shown.has_all(their_summary.last_meeting)
    and theirs.shown.has_all(their_summary.last_meeting)
  proof summary_leaves_mistakes(
    our_summary,
    ours,
    first_request,
    theirs,
    first_reply,
    Set(),
    after_welcome,
    theirs.shown,
    batch,
  )
  prove asks_for_holes(theirs, first_reply, ours.shown)
  prove network.laptops[peer].transfers.has_reached(id, 1, first_reply.has_more)

  // The first chase does the same for the peer.
  spec at_first = network.laptops[caller].calls[sync].outbox.waiting
  var outcome = deliver(edit network, welcome, edit needless)
  spec updated = network.laptops[caller].history
  proof events_arrive(ours, updated, first_reply, after_welcome, theirs.shown, batch, to_fetch - 1)
  prove if outcome is :requested(packet) { is_chasing(network, packet, pair, limit - 2) } by {
    if request_of(network, outcome) is some(first) {
      spec waiting = network.laptops[caller].calls[sync].outbox.waiting
      response_asks(
        ours,
        updated,
        first_reply,
        first,
        after_welcome,
        theirs.shown,
        batch,
        to_fetch - 1,
      )
      summary_leaves_mistakes(
        their_summary, theirs, first_reply, updated, first, at_first, waiting, ours.shown, batch,
      )
    }
  }

  // Each round trip from here on leaves one message fewer to go, on every side that needs any.
  while outcome is :requested(chase) {
    invariant network.laptops.size == (old network).laptops.size and needless == 0
    invariant network.settings.batch == batch
    invariant round_trips <= limit
    invariant match outcome {
      :requested(packet) =>
        round_trips < limit and is_chasing(network, packet, pair, limit - round_trips - 1)
      :completed(_, _) => is_done(network, pair)
      else => false
    }

    decreases limit - round_trips

    spec left = limit - round_trips - 1
    outcome = round_trip(edit network, chase, edit needless, proof_only(pair), proof_only(left))
    round_trips += 1
  }

  if outcome is not :completed(_, _) { return none }
  proof heads_stand_for_everything(network.laptops[caller].history.shown, theirs.shown)
  proof heads_stand_for_everything(network.laptops[peer].history.shown, ours.shown)
  Cost {
    caller_filter: our_summary.gained,
    peer_filter: their_summary.gained,
    round_trips,
    needless,
  }
}

// The two laptops of a sync, and what the caller and the peer announced.
spec data Pair { caller: Address, peer: Address, sync: SyncId, ours: Graph, theirs: Graph }

// Delivers a chase and its answer. At most `left` more round trips can follow.
fn round_trip(
  edit network: Network,
  chase: Packet,
  edit needless: Int,
  pair: ProofOnly<Pair>,
  left: ProofOnly<Int>,
) -> Outcome {
  proved require is_chasing(network, chase, pair, left)
  claim terminates
  claim network.laptops.size == (old network).laptops.size and needless == old needless
  claim network.settings == (old network).settings
  claim match result {
    :requested(next) => left > 0 and is_chasing(network, next, pair, left - 1)
    :completed(_, _) => is_done(network, pair)
    else => false
  }

  spec batch = network.settings.batch
  spec id = TransferId { sync: pair.sync, heads: pair.theirs.heads }
  spec request = network.in_flight[chase]
  spec caller_was = network.laptops[pair.caller].history
  spec peer_was = network.laptops[pair.peer].history
  spec ours_waited = network.laptops[pair.caller].calls[pair.sync].outbox.waiting
  spec theirs_waited = network.laptops[pair.peer].transfers.waiting(id, expects_more(request))

  :replied(answer) = deliver(edit network, chase, edit needless) else return :nothing
  spec reply = network.in_flight[answer]
  spec peer_now = network.laptops[pair.peer].history
  spec theirs_waiting = network.laptops[pair.peer].transfers.waiting(id, reply.has_more)
  prove shows_all(peer_now, pair.theirs)
  prove reply.kind is :answer and not reply.has_lost_track and reply.round == request.round
  prove network.laptops[pair.peer].transfers.has_reached(id, reply.round, reply.has_more)
  proof events_arrive(peer_was, peer_now, request, ours_waited, pair.ours, batch, left)
  proof response_asks(peer_was, peer_now, request, reply, ours_waited, pair.ours, batch, left)
  proof batch_makes_progress(
    caller_was,
    request,
    peer_now,
    reply,
    theirs_waited,
    theirs_waiting,
    pair.theirs,
    batch,
    left + 1,
  )

  outcome = deliver(edit network, answer, edit needless)
  spec caller_now = network.laptops[pair.caller].history
  prove shows_all(caller_now, pair.ours)
  proof events_arrive(caller_was, caller_now, reply, theirs_waiting, pair.theirs, batch, left)
  prove if outcome is :requested(packet) {
    left > 0 and is_chasing(network, packet, pair, left - 1)
  } by {
    if request_of(network, outcome) is some(next) {
      spec ours_waiting = network.laptops[pair.caller].calls[pair.sync].outbox.waiting
      response_asks(caller_was, caller_now, reply, next, theirs_waiting, pair.theirs, batch, left)
      batch_makes_progress(
        peer_now, reply, caller_now, next, ours_waited, ours_waiting, pair.ours, batch, left,
      )
    }
  }

  outcome
}

fn deliver(edit network: Network, packet: Packet, edit needless: Int) -> Outcome {
  message = network.in_flight[packet]
  needless += message.events.count(event => network.laptops[message.to].history.shown.has(event.id))
  network.deliver(packet)
}

spec fn request_of(network: Network, outcome: Outcome) -> Message? {
  if outcome is :requested(packet) { network.in_flight.get(packet) } else { none }
}

spec fn expects_more(chase: Message) -> Bool {
  chase.kind is :chase(_, bookmark) and bookmark.step is :onward
}

// Whether the packet is the chase that the caller awaits an answer to, and once that has arrived,
// neither side will need more than `left` further messages.
spec fn is_chasing(network: Network, packet: Packet, pair: Pair, left: Int) -> Bool {
  batch = network.settings.batch
  id = TransferId { sync: pair.sync, heads: pair.theirs.heads }
  network.in_flight.get(packet) is some(chase)
    and network.laptops.get(pair.caller) is some(from)
    and network.laptops.get(pair.peer) is some(to)
    and from.calls.get(pair.sync) is some(call)
    and pair.caller != pair.peer
    and left >= 0
    and chase.kind is :chase(announced, bookmark)
    and announced == pair.ours.heads
    and bookmark.peer_heads == pair.theirs.heads
    and bookmark.step is not :remind(_)
    and bookmark.shown_count == to.history.shown.events.size
    and chase.shown_count == from.history.shown.events.size
    and chase.from == pair.caller
    and chase.to == pair.peer
    and chase.sync == pair.sync
    and from.awaits(chase, pair.ours.heads, some(pair.theirs.heads))
    and to.transfers.has_reached(id, chase.round - 1, expects_more(chase))
    and shows_all(from.history, pair.ours)
    and shows_all(to.history, pair.theirs)
    and is_within(to.history, chase, call.outbox.waiting, pair.ours, batch, left)
    and has_asked(
      from.history,
      chase,
      to.transfers.waiting(id, expects_more(chase)),
      pair.theirs,
      batch,
      left + 1,
    )
}

// Whether each side shows the heads that the other announced.
spec fn is_done(network: Network, pair: Pair) -> Bool {
  network.laptops.get(pair.caller) is some(from)
    and network.laptops.get(pair.peer) is some(to)
    and from.history.agrees_with(pair.theirs)
    and from.history.shown.has_all(pair.theirs.heads)
    and to.history.agrees_with(pair.ours)
    and to.history.shown.has_all(pair.ours.heads)
}
