// One sync on a network that works. The command doesn't use this: it's here for its claims, which
// say what the real network and laptops achieve, whatever went wrong before.
import ./bloom { Filter }
import ./graph { heads_stand_for_everything }
import ./history { History }
import ./messages { Address, Message, SyncId }
import ./network { Network, Outcome, Packet }
import ./progress {
  asks_until_done, events_arrive, is_within, mistaken_matches, fills_a_hole,
  summary_leaves_mistakes, stays_within, starts_within, goes_on_within,
}

pub data Cost {
  caller_filter: Filter,
  peer_filter: Filter,
  round_trips: Int,
  // Events that were sent to a laptop that already showed them.
  needless: Int,
}

// Delivers each of a sync's requests and replies once, and nothing else. Returns none if the sync
// stalls, which the first claim rules out.
pub fn run(edit network: Network, caller: Address, peer: Address) -> Cost? {
  require caller < network.laptops.size and peer < network.laptops.size and caller != peer

  spec ours = (old network).laptops[caller].history
  spec theirs = (old network).laptops[peer].history

  // Only a hash collision could break this.
  proved require network.laptops[caller].history.agrees_with(network.laptops[peer].history.shown)
  proved require network.laptops[peer].history.agrees_with(network.laptops[caller].history.shown)

  claim terminates
  claim result is not none

  // No event is left missing, whatever the filters match.
  claim every id, _ in theirs.shown.events { network.laptops[caller].history.shown.has(id) }
  claim every id, _ in ours.shown.events { network.laptops[peer].history.shown.has(id) }

  // It takes two round trips, and one more for each mistaken match of the filter that has more.
  claim if result is some(cost) {
    cost.round_trips
      <= 2 + max(
        mistaken_matches(cost.caller_filter, ours, theirs.shown),
        mistaken_matches(cost.peer_filter, theirs, ours.shown),
      )
  }

  claim if result is some(cost) { cost.needless == 0 }

  var needless = 0, round_trips = 1
  spec sync = network.next_sync
  hello = network.call(caller, peer)
  :hello(our_summary) = copy network.in_flight[hello].kind else return none
  spec first_request = network.in_flight[hello]
  prove our_summary.describes(ours.shown)
  prove ours.shown.has_all(our_summary.last_meeting)
    and theirs.shown.has_all(our_summary.last_meeting)

  // The welcome brings the caller all but its filter's mistaken matches.
  :replied(welcome) = deliver(edit network, hello, edit needless) else return none
  :welcome(their_summary) = copy network.in_flight[welcome].kind else return none
  spec welcomed = network.in_flight[welcome].events
  spec our_mistakes = mistaken_matches(our_summary.gained, ours, theirs.shown)
  spec their_mistakes = mistaken_matches(their_summary.gained, theirs, ours.shown)
  spec limit = 2 + max(our_mistakes, their_mistakes)
  prove identical(network.laptops[peer].history, theirs)
    and identical(network.laptops[caller].history, ours)
  prove their_summary.describes(theirs.shown)
  prove ours.shown.has_all(their_summary.last_meeting)
    and theirs.shown.has_all(their_summary.last_meeting)
  proof summary_leaves_mistakes(our_summary, ours, welcomed, theirs, theirs.shown)
  spec first_reply = network.in_flight[welcome]
  proof starts_within(network.laptops[peer], first_request, first_reply, theirs, ours.shown)

  // The first chase does the same for the peer.
  var outcome = deliver(edit network, welcome, edit needless)
  spec updated = network.laptops[caller].history
  proof events_arrive(ours, updated, welcomed, theirs, theirs.shown, our_mistakes)
  prove if request_of(network, outcome) is some(first) {
    is_within(theirs, first.events, updated, ours.shown, their_mistakes)
      and stays_within(first, updated, ours.shown, theirs.shown)
  } by {
    if request_of(network, outcome) is some(first) {
      starts_within(network.laptops[caller], first_reply, first, ours, theirs.shown)
      summary_leaves_mistakes(their_summary, theirs, first.events, updated, ours.shown)
    }
  }

  // Each round trip from here on fills a hole on every side that has one.
  while outcome is :requested(chase) {
    invariant network.laptops.size == (old network).laptops.size and needless == 0
    invariant round_trips <= limit
    invariant match outcome {
      :requested(packet) => round_trips < limit
        and is_chasing(network, packet, caller, peer, sync, ours, theirs, limit - round_trips - 1)
      :completed(_, _) => is_done(network, caller, peer, ours, theirs)
      else => false
    }

    decreases limit - round_trips

    spec left = limit - round_trips - 1
    spec request = network.in_flight[chase]
    spec caller_was = network.laptops[caller].history
    spec peer_was = network.laptops[peer].history

    :replied(answer) = deliver(edit network, chase, edit needless) else return none
    spec reply = network.in_flight[answer]
    spec peer_now = network.laptops[peer].history
    proof events_arrive(peer_was, peer_now, request.events, caller_was, ours.shown, left)
    proof goes_on_within(
      network.laptops[peer],
      request,
      caller_was,
      reply,
      [],
      theirs.shown,
      ours.shown,
    )
    proof asks_until_done(peer_now, reply.wanted, ours.shown)
    proof fills_a_hole(caller_was, request.wanted, reply.events, peer_now, theirs.shown, left)

    outcome = deliver(edit network, answer, edit needless)
    spec caller_now = network.laptops[caller].history
    proof events_arrive(caller_was, caller_now, reply.events, peer_now, theirs.shown, left - 1)
    prove if request_of(network, outcome) is some(next) {
      left > 0
        and is_within(peer_now, next.events, caller_now, ours.shown, left - 1)
        and stays_within(next, caller_now, ours.shown, theirs.shown)
    } by {
      if request_of(network, outcome) is some(next) {
        goes_on_within(
          network.laptops[caller],
          reply,
          peer_now,
          next,
          ours.shown.heads,
          ours.shown,
          theirs.shown,
        )
        asks_until_done(caller_now, next.wanted, theirs.shown)
        fills_a_hole(peer_now, reply.wanted, next.events, caller_now, ours.shown, left)
      }
    }

    round_trips += 1
  }

  if outcome is not :completed(_, _) { return none }
  proof heads_stand_for_everything(network.laptops[caller].history.shown, theirs.shown)
  proof heads_stand_for_everything(network.laptops[peer].history.shown, ours.shown)
  Cost {
    caller_filter: our_summary.gained,
    peer_filter: their_summary.gained,
    round_trips,
    needless,
  }
}

fn deliver(edit network: Network, packet: Packet, edit needless: Int) -> Outcome {
  message = network.in_flight[packet]
  needless += message.events.count(event => network.laptops[message.to].history.shown.has(event.id))
  network.deliver(packet)
}

spec fn request_of(network: Network, outcome: Outcome) -> Message? {
  if outcome is :requested(packet) { network.in_flight.get(packet) } else { none }
}

// Whether the packet is the chase that the caller awaits an answer to, and once it has arrived,
// neither side will lack more than `left` of the other's announced events.
spec fn is_chasing(
  network: Network,
  packet: Packet,
  caller: Address,
  peer: Address,
  sync: SyncId,
  ours: History,
  theirs: History,
  left: Int,
) -> Bool {
  network.in_flight.get(packet) is some(chase)
    and network.laptops.get(caller) is some(from)
    and network.laptops.get(peer) is some(to)
    and chase.kind is :chase(announced, _)
    and announced == ours.shown.heads
    and chase.from == caller
    and chase.to == peer
    and chase.sync == sync
    and from.awaits(chase, ours.shown.heads, some(theirs.shown.heads))
    and stays_within(chase, from.history, ours.shown, theirs.shown)
    and is_within(from.history, [], to.history, theirs.shown, left)
    and is_within(to.history, chase.events, from.history, ours.shown, left)
}

// Whether each side shows the heads that the other announced.
spec fn is_done(
  network: Network,
  caller: Address,
  peer: Address,
  ours: History,
  theirs: History,
) -> Bool {
  network.laptops.get(caller) is some(from)
    and network.laptops.get(peer) is some(to)
    and from.history.agrees_with(theirs.shown)
    and from.history.shown.has_all(theirs.shown.heads)
    and to.history.agrees_with(ours.shown)
    and to.history.shown.has_all(ours.shown.heads)
}
