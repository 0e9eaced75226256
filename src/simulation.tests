// Ann and Bob have each opened this many issues, and never met.
fn diverged(counts: [Size; 2], setup: Setup) -> Simulation {
  var simulation = Simulation(["ann", "bob"], setup)
  for at, count in counts {
    for n in 0..count { simulation.write(at, :open("issue {n}")) }
  }

  simulation
}

// The same two laptops, for a test that delivers the messages itself.
pub fn diverged_network(counts: [Size; 2], settings: Settings) -> Network {
  diverged(counts, Setup { settings }).network
}

// The same, once Ann's call to Bob has ended. Bob may forget after a while.
fn after_sync(counts: [Size; 2], setup: Setup, forgets_after_ms: u32? = none) -> Simulation {
  var simulation = diverged(counts, setup)
  simulation.call(0, 1)
  if forgets_after_ms is some(ms) {
    simulation.wait(ms)
    simulation.forget(1)
  }

  simulation.wait_until_quiet()
  simulation
}

fn Simulation.shown_counts(self) -> List<Int> {
  List.filled_by(@names.size, at => @history(at).shown.events.size)
}

const complete = SyncRecord { caller: 0, peer: 1, status: :complete, transfers: 5 }

test "a sync on a working network" {
  simulation = after_sync([3, 2], Setup {})
  expect simulation.syncs == [SyncRecord { ..complete, round_trips: 2, filter_bytes: 7 }]
  expect simulation.traffic == Traffic { sent: 5 } and simulation.shown_counts() == [5, 5]
}

test "events that a filter conceals are counted as holes" {
  // Ann's head is asked for in the welcome, which leaves two holes on each side.
  simulation = after_sync([3, 2], Setup { settings: Settings { filter_bits: 0 } })
  expect simulation.syncs == [SyncRecord { ..complete, round_trips: 4, holes: 4, filter_bytes: 2 }]
}

test "repeats cause redundant transfers, and no more round trips" (seed: Int) {
  simulation = after_sync([3, 2], Setup { seed, faults: Faults { repeat: 100 } })
  record = simulation.syncs[0]
  expect record.status is :complete and record.round_trips == 2 and record.retries == 0
  expect record.redundant >= 5 and record.transfers - record.redundant == 5
  expect simulation.traffic.repeated == simulation.traffic.sent
}

test "a sync gives up if nothing gets through" {
  simulation =
    after_sync([3, 2], Setup { settings: Settings { tries: 4 }, faults: Faults { loss: 100 } })
  expect simulation.syncs
    == [SyncRecord { caller: 0, peer: 1, status: :gave_up, retries: 3, filter_bytes: 16 }]
  expect simulation.traffic == Traffic { sent: 4, lost: 4 } and simulation.shown_counts() == [3, 2]
}

test "a sync outlasts an outage" {
  var simulation = diverged([3, 2], Setup { faults: Faults { loss: 100 } })
  simulation.call(0, 1)
  simulation.wait(400)
  expect simulation.syncs[0].status is :under_way

  simulation.faults = Faults {}
  simulation.wait_until_quiet()
  expect simulation.syncs[0].status is :complete and simulation.syncs[0].retries == 3
}

test "a sync ends if its caller forgets, and not if its peer does" {
  var simulation = diverged([3, 2], Setup {})
  simulation.call(0, 1)
  simulation.call(1, 0)
  simulation.forget(0)
  simulation.wait_until_quiet()
  expect simulation.syncs.map(record => record.status) == [:forgotten, :complete]
}

test "whatever the faults, a sync ends, and is only complete if both have everything" (
  seed: Int,
  faults: Faults,
) {
  simulation = after_sync([3, 2], Setup { seed, faults, settings: Settings { filter_bits: 1 } })
  record = simulation.syncs[0]
  expect record.status is :complete | :gave_up
  if record.status is :complete {
    expect simulation.shown_counts() == [5, 5] and record.transfers - record.redundant == 5
  }

  expect simulation.network.in_flight.is_empty()
}

test "a laptop that forgets between syncs puts its whole history in the next filter" {
  var simulation = after_sync([3, 2], Setup { settings: Settings { filter_bits: 8 } })
  for forgetful in [none, some(0), some(1)] {
    if forgetful is some(at) { simulation.forget(at) }
    simulation.call(0, 1)
    simulation.wait_until_quiet()
  }

  // An empty filter takes a byte.
  expect simulation.syncs[1..].map(record => (record.filter_bytes, record.transfers))
    == [(1 + 1, 0), (5 + 1, 0), (1 + 5, 0)]
}

test "messages are lost and repeated as often as was asked" {
  var simulation = diverged([3, 2], Setup { faults: Faults { loss: 20, repeat: 40 } })
  while simulation.traffic.sent < 5000 {
    simulation.call(0, 1)
    simulation.wait_until_quiet()
  }

  Traffic { sent, lost, repeated } = simulation.traffic
  expect 180 <= lost * 1000 / sent <= 220
  expect 375 <= repeated * 1000 / (sent - lost) <= 425
}

test "a message takes 10 to 50 ms, and its repeat up to 500" {
  var firsts = List<Int>(), repeats = List<Int>()
  for seed in 0..300 {
    var simulation = Simulation(["ann", "bob"], Setup { seed, faults: Faults { repeat: 100 } })
    simulation.call(0, 1)
    for ms in 1..=600 {
      before = simulation.hellos_in_flight()
      simulation.wait(1)
      after = simulation.hellos_in_flight()
      if before == 2 and after < 2 { firsts.push(ms) }
      if after == 0 {
        repeats.push(ms)
        break
      }
    }
  }

  expect firsts.min() == 10 and firsts.max() == 50
  expect repeats.size == 300 and repeats.max() is some(490..=500)
}

fn Simulation.hellos_in_flight(self) -> Int {
  @network.in_flight.count((_, message) => message.kind is :hello(_))
}

test "with batches, the round trips are the largest of 1, A/N and 1 + B/N" {
  (peer_lacks, caller_lacks, batch) = (each(0..8), each(0..8), each(1..=4))
  settings = Settings { filter_bits: 64, batch }
  record = after_sync([peer_lacks, caller_lacks], Setup { settings }).syncs[0]
  expect record.round_trips == max(caller_lacks.ceil_div(batch), 1 + peer_lacks.ceil_div(batch))
  expect record.transfers == caller_lacks + peer_lacks and record.holes == 0
}

test "a peer that forgets midway costs a round trip and the caller's filter, at most" {
  settings = Settings { filter_bits: each(0, 1, 8), batch: each(1, 3) }
  counts: [Size; 2] = [each(2, 20), 12]
  usual = after_sync(counts, Setup { settings }).syncs[0]
  for ms in 0..800 by 40 {
    simulation = after_sync(counts, Setup { settings }, u32(ms))
    record = simulation.syncs[0]
    expect record.status is :complete and record.round_trips <= usual.round_trips + 1
    expect record.transfers == counts.sum() and record.holes <= usual.holes
    expect [0, max(counts[0] * settings.filter_bits, 1).ceil_div(8)].has(
      record.filter_bytes - usual.filter_bytes
    )
  }
}

test "the reminder shows in the trace as a hello, and its filter is counted" {
  setup = Setup { settings: Settings { filter_bits: 8, batch: 3 }, is_traced: true }
  var simulation = after_sync([3, 12], setup, 100)
  expect simulation.syncs[0].round_trips == 5 and simulation.syncs[0].filter_bytes == 3 + 12 + 3
  expect simulation.take_trace().count("hello: 1 head, 3-byte filter\n") == 2
}

test "on a poor connection, a sync in batches completes about as often as one without" {
  counts: [Size; 2] = each([0, 300], [300, 0], [300, 300])
  completed = [none, some(1), some(5)].map(batch => {
    var count = 0
    for seed in 0..20 {
      setup = Setup { seed, settings: Settings { batch }, faults: Faults { loss: 55 } }
      if after_sync(counts, setup).syncs[0].status is :complete { count += 1 }
    }

    count
  })

  expect completed.all(count => count >= 18)
}
