import random
import ./bloom { BitsPerEvent }
import ./events { Event }
import ./outbox { BatchSize }
import ./samples { with_ancestors }

type Who = Int where 0 <= it <= 2
type FewBits = Int where 0 <= it <= 3
type SmallBatch = Int where 1 <= it <= 3

// A number chooses among the packets in flight, or among a laptop's calls.
type Step =
  | write(Who)
  | call(Who, Who)
  | deliver(u8)
  | lose(u8)
  | repeat(u8)
  | time_out(Who, u8)
  | forget(Who)

// Three laptops, and what an onlooker knows about them.
type World {
  network: Network,
  batch: BatchSize?,
  // The events that have reached each laptop.
  arrived: List<Set<Id>> = List.filled(3, Set<Id>()),
  written: List<Event> = [],
  // For each sync, all that the caller showed when it started.
  owed_to_peer: List<List<Id>> = [],
  // For each sync, all that the peer showed when the first hello reached it.
  owed_to_caller: Map<SyncId, List<Id>> = Map(),
  completed: Set<SyncId> = Set(),
  // The holes that each sync has counted.
  holes: Set<(SyncId, Id)> = Set(),
}

fn World.new(bits: BitsPerEvent, batch: BatchSize? = none) -> World {
  World { network: Network(3, Settings { filter_bits: bits, tries: 3, batch }), batch }
}

fn World.shown(self, at: Address) -> List<Id> { @network.laptops[at].history.shown.events.keys() }

fn choose(items: [Size], n: u8) -> Size? {
  if items.is_empty() { none } else { items[Int(n) % items.size] }
}

fn World.step(edit self, step: Step) {
  packets = @network.in_flight.keys()
  match step {
    :write(who) => {
      id = @network.write(who, "maintainer {who}", :open("issue {@written.size}"))
      @written.push(@network.laptops[who].history.shown.events[id])
      @arrived[who].add(id)
    }
    :call(caller, peer) => if caller != peer {
      _ = @network.call(caller, peer)
      @owed_to_peer.push(@shown(caller))
    }
    :deliver(n) => if choose(packets, n) is some(packet) { @deliver(packet) }
    :lose(n) => if choose(packets, n) is some(packet) { @network.lose(packet) }
    :repeat(n) => if choose(packets, n) is some(packet) { _ = @network.repeat(packet) }
    :time_out(who, n) => if choose(@network.laptops[who].calls.keys(), n) is some(sync) {
      _ = @network.time_out(who, sync, @network.laptops[who].calls[sync].request.round)
    }
    :forget(who) => @network.forget(who)
  }
}

fn World.deliver(edit self, packet: Packet) {
  message = @network.in_flight[packet]
  @arrived[message.to].extend(message.events.map(event => event.id))
  if message.kind is :hello(_) and not @owed_to_caller.has(message.sync) {
    @owed_to_caller[message.sync] = @shown(message.to)
  }

  outcome = @network.deliver(packet)
  if outcome is :replied(sent) | :requested(sent) {
    @check_what_is_asked(message, sent)
    @check_batch(@network.in_flight[sent])
  }

  if outcome is :requested(chase) {
    for id in @network.in_flight[chase].wanted { expect @holes.add((message.sync, id)) }
    if message.kind is :answer {
      for id in message.wanted { expect @holes.add((message.sync, id)) }
    }
  }

  if outcome is :completed(_, _) {
    expect @completed.add(message.sync)
    expect Set.of(@shown(message.from)).has_all(Set.of(@owed_to_peer[message.sync]))
    expect Set.of(@shown(message.to)).has_all(Set.of(@owed_to_caller[message.sync]))
  }
}

// The response asks for just the holes behind the heads that the other side announced, each once.
// While more may come, it asks for just those behind the batch.
fn World.check_what_is_asked(self, message: Message, response: Packet) {
  announced: List<Id> = match message.kind {
    :hello(summary) | :welcome(summary) => summary.heads
    :chase(heads, _) => heads
    :answer | :goodbye =>
      @network.laptops[message.to].calls[message.sync].peer_heads else panic("no welcome came")
  }

  // Following only the events that arrived stops at each hole.
  arrived = @arrived[message.to]
  newest_first = @written.filter(event => arrived.has(event.id)).reversed()
  is_midway = message.has_more or message.has_lost_track
  behind = if is_midway { message.events.map(event => event.id) } else { announced }
  holes = with_ancestors(newest_first, behind).difference(arrived)
  expect @network.in_flight[response].wanted.sorted() == holes.keys().sorted()
}

// A message keeps to the limit. One that leaves events waiting is full, and none of them is an
// ancestor of what it carries.
fn World.check_batch(self, sent: Message) {
  if @batch is some(limit) { expect sent.events.size <= limit }
  if not sent.has_more { return }

  ids = sent.events.map(event => event.id)
  expect Set.of(ids).size == @batch
  ancestry = with_ancestors(@written.reversed(), ids)
  sender = @network.laptops[sent.from]
  if sent.kind is :chase(_, _) {
    expect not sender.calls[sent.sync].outbox.waiting.has_any(ancestry)
  }

  for id, transfer in sender.transfers.under_way {
    if id.sync == sent.sync and transfer.batch == ids {
      expect not transfer.outbox.waiting.has_any(ancestry)
    }
  }
}

fn World.check_what_is_shown(self) {
  newest_first = @written.reversed()
  for at, arrived in @arrived {
    expect Set.of(@shown(at))
      == arrived.filter(id => arrived.has_all(with_ancestors(newest_first, [id])))
    expect arrived.all(id => @network.laptops[at].history.has(id))
  }
}

// However the network has behaved so far, three syncs on a working one bring everyone everything.
fn World.check_recovery(edit self) {
  pairs: List<(Who, Who)> = [(0, 1), (2, 1), (1, 0)]
  for (caller, peer) in pairs {
    @step(:call(caller, peer))
    while not @network.in_flight.is_empty() { @step(:deliver(0)) }
    expect @completed.has(@owed_to_peer.size - 1)
  }

  for at in 0..3 { expect @shown(at).size == @written.size }
}

test "the rules hold whatever the network does" (steps: List<Step>, bits: FewBits) {
  var world = World(bits, each(none, some(1), some(2)))
  for step in steps {
    world.step(step)
    world.check_what_is_shown()
  }

  world.check_recovery()
}

fn random_step(edit rng: random.Rng) -> Step {
  (who, other, n) = (rng.between(0, 2), rng.between(0, 2), u8(rng.below(256)))
  match rng.below(20) {
    0..=1 => :write(who)
    2..=4 => :call(who, other)
    5 => :lose(n)
    6 => :repeat(n)
    7..=8 => :time_out(who, n)
    9 if n < 64 => :forget(who)
    else => :deliver(n)
  }
}

// Generated lists of steps are short, and seldom deliver enough to finish a sync.
test "the rules hold through long runs of overlapping syncs" {
  batch = each(none, some(1), some(3))
  var completed = 0
  for seed in 0..60 {
    var rng = random.new(seed), world = World(seed % 4, batch)
    for _ in 0..300 { world.step(random_step(edit rng)) }

    world.check_what_is_shown()
    completed += world.completed.size
    world.check_recovery()
  }

  expect completed > 300
}

// With 64 bits for each event, no filter here is mistaken.
test "whatever happens to the batches, none leaves an event hidden or a hole to chase" (
  seed: u32,
  batch: SmallBatch,
) {
  var rng = random.new(seed), world = World(64, batch)
  for _ in 0..12 { world.step(:write(rng.between(0, 2))) }
  for _ in 0..200 {
    world.step(random_step(edit rng))
    expect world.holes.is_empty() and [0, 1, 2].all(at => world.hidden_count(at) == 0)
  }
}

// The round trips that a sync may take if no match is mistaken.
fn World.usual_round_trips(self, caller: Who, peer: Who) -> Int {
  limit = @batch else return 2
  (ours, theirs) = (Set.of(@shown(caller)), Set.of(@shown(peer)))
  max(
    theirs.difference(ours).size.ceil_div(limit),
    1 + ours.difference(theirs).size.ceil_div(limit),
  )
}

// What an onlooker saw of a sync that ran alone.
data LoneSync {
  round_trips: Int = 0,
  // The mistaken matches of whichever filter made more.
  most_mistakes: Int = 0,
  // How many events were sent to a laptop that had them hidden.
  sent_again: Int = 0,
  // What it brought the caller, batch by batch.
  brought: List<Id> = [],
}

// Runs one sync alone, in which the peer may forget after some round trips. It has to complete,
// send no event to a laptop that shows it, and ask for none that has arrived.
fn World.sync_alone(edit self, caller: Who, peer: Who, forgets_after: Int? = none) -> LoneSync {
  var seen = LoneSync {}
  @step(:call(caller, peer))
  while @network.in_flight.keys() is [packet] {
    message = @network.in_flight[packet]
    ids = message.events.map(event => event.id)
    expect not Set.of(@shown(message.to)).has_any(Set.of(ids)) and Set.of(ids).size == ids.size
    expect message.wanted.all(id => not @arrived[message.from].has(id))
    seen.sent_again += ids.count(id => @arrived[message.to].has(id))
    if message.kind is :hello(summary) | :welcome(summary) {
      lacking = @shown(message.to).filter(id => not @arrived[message.from].has(id))
      seen.most_mistakes = max(seen.most_mistakes, lacking.count(id => summary.gained.matches(id)))
    }

    if message.kind is :welcome(_) | :answer {
      seen.round_trips += 1
      seen.brought.extend(ids.sorted())
      if seen.round_trips == forgets_after { @step(:forget(peer)) }
    }

    @deliver(packet)
  }

  expect @completed.has(@owed_to_peer.size - 1)
  seen
}

// A lone sync may take the usual round trips, and one more for each mistaken match on the side that
// has more of them. Returns how many events were sent to a laptop that had them hidden.
fn World.check_cost_of_sync(edit self, caller: Who, peer: Who) -> Int {
  usual = @usual_round_trips(caller, peer)
  seen = @sync_alone(caller, peer)
  expect seen.round_trips <= usual + seen.most_mistakes
  seen.sent_again
}

test "on a working network, a mistaken match costs a round trip at most, and nothing comes twice" (
  seed: u32,
  bits: FewBits,
) {
  var rng = random.new(seed), world = World(bits * bits, each(none, some(1), some(3)))
  for _ in 0..60 {
    who = rng.between(0, 2)
    match rng.below(8) {
      0 => world.step(:forget(who))
      1..=2 => {
        peer = (who + rng.between(1, 2)) % 3
        expect world.check_cost_of_sync(who, peer) == 0
        expect Set.of(world.shown(who)) == Set.of(world.shown(peer))
      }
      else => world.step(:write(who))
    }
  }
}

// Starts a sync, and lets this many of its messages arrive, but never its goodbye. Returns the
// message that's lost.
fn World.cut_sync_short(edit self, caller: Who, peer: Who, arrivals: Int) -> Message {
  @step(:call(caller, peer))
  for _ in 0..arrivals {
    if @network.in_flight.value_at(0).kind is not :goodbye { @step(:deliver(0)) }
  }

  lost = copy @network.in_flight.value_at(0)
  @step(:lose(0))
  lost
}

fn World.hidden_count(self, at: Address) -> Int { @network.laptops[at].history.hidden.size }

test "after a lost goodbye, whoever calls next is sent only what's new" {
  var world = World(each(0, 1, 10))
  for who in [0, 0, 1, 1, 1] { world.step(:write(who)) }
  expect world.cut_sync_short(0, 1, 99).kind is :goodbye

  for who in [0, 1, 1] { world.step(:write(who)) }
  if each(false, true) { world.step(:forget(0)) }
  caller = each(0, 1)
  expect world.check_cost_of_sync(caller, 1 - caller) == 0
  expect world.shown(0).size == 8 and world.shown(1).size == 8
}

test "a sync picks up where one that was cut short left off" {
  // The filters conceal everything, so each side has fetched only the other's two newest events.
  var world = World(0)
  for who in [0, 0, 0, 1, 1, 1] { world.step(:write(who)) }
  _ = world.cut_sync_short(0, 1, 6)
  expect world.hidden_count(0) == 2 and world.hidden_count(1) == 2

  caller = each(0, 1)
  expect world.check_cost_of_sync(caller, 1 - caller) == 0
  expect world.shown(0).size == 6 and world.shown(1).size == 6
}

test "lost goodbyes and hidden events don't raise the cost of a later sync" {
  batch = each(none, some(2), some(4))
  var after_lost_goodbye = 0, with_hidden = 0, sent_again = 0
  for seed in 0..40 {
    var rng = random.new(seed), world = World(seed % 4, batch)
    for _ in 0..12 {
      for _ in 0..rng.below(8) { world.step(:write(rng.between(0, 2))) }
      if rng.below(6) == 0 { world.step(:forget(rng.between(0, 2))) }
      who = rng.between(0, 2)
      lost = world.cut_sync_short(who, (who + rng.between(1, 2)) % 3, rng.between(1, 7))
      if rng.below(2) == 0 { continue }

      for _ in 0..rng.below(4) { world.step(:write(rng.between(0, 2))) }
      caller = rng.between(0, 2)
      peer = (caller + rng.between(1, 2)) % 3
      if lost.kind is :goodbye and [lost.from, lost.to].all(at => at == caller or at == peer) {
        after_lost_goodbye += 1
      }

      if world.hidden_count(caller) + world.hidden_count(peer) > 0 { with_hidden += 1 }
      sent_again += world.check_cost_of_sync(caller, peer)
    }

    world.check_what_is_shown()
  }

  // The runs have to meet what this test is about.
  expect after_lost_goodbye >= 15 and with_hidden >= 50 and sent_again >= 10
}

test "a lone sync costs no more after overlapping syncs, repeats and late goodbyes" (
  seed: u32,
  bits: FewBits,
) {
  var rng = random.new(seed), world = World(bits, each(none, some(1), some(2)))
  for _ in 0..4 {
    for _ in 0..60 { world.step(random_step(edit rng)) }
    while not world.network.in_flight.is_empty() { world.step(:lose(0)) }
    who = rng.between(0, 2)
    _ = world.check_cost_of_sync(who, (who + rng.between(1, 2)) % 3)
  }
}

test "whenever the peer forgets, it sends the same events, in one more round trip at most" {
  batch = each(1, 2, 3)
  for seed in 0..200 {
    var rng = random.new(seed), world = World(seed % 3, batch)
    for _ in 0..4 {
      for _ in 0..rng.below(12) { world.step(:write(rng.between(0, 2))) }
      who = rng.between(0, 2)
      _ = world.cut_sync_short(who, (who + rng.between(1, 2)) % 3, rng.between(1, 14))
    }

    var mindful = copy world
    usual = mindful.sync_alone(0, 1)
    for forgets_after in 1..usual.round_trips {
      var forgetful = copy world
      seen = forgetful.sync_alone(0, 1, forgets_after)
      expect seen.round_trips <= usual.round_trips + 1 and seen.brought == usual.brought
    }
  }
}
