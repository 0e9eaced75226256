// Ann has opened three issues, and Bob two.
fn diverged(setup: Setup) -> Simulation {
  var simulation = Simulation(["ann", "bob"], setup)
  for n, at in [0, 0, 0, 1, 1] { simulation.write(at, :open("issue {n}")) }
  simulation
}

fn after_sync(setup: Setup) -> Simulation {
  var simulation = diverged(setup)
  simulation.call(0, 1)
  simulation.wait_until_quiet()
  simulation
}

fn Simulation.shown_counts(self) -> List<Int> {
  List.filled_by(@names.size, at => @history(at).shown.events.size)
}

const complete = SyncRecord { caller: 0, peer: 1, status: :complete, transfers: 5 }

test "a sync on a working network" {
  simulation = after_sync(Setup {})
  expect simulation.syncs == [SyncRecord { ..complete, round_trips: 2, filter_bytes: 7 }]
  expect simulation.traffic == Traffic { sent: 5 } and simulation.shown_counts() == [5, 5]
}

test "events that a filter conceals are counted as holes" {
  // Ann's head is asked for in the welcome, which leaves two holes on each side.
  simulation = after_sync(Setup { settings: Settings { filter_bits: 0 } })
  expect simulation.syncs == [SyncRecord { ..complete, round_trips: 4, holes: 4, filter_bytes: 2 }]
}

test "repeats cause redundant transfers, and no more round trips" (seed: Int) {
  simulation = after_sync(Setup { seed, faults: Faults { repeat: 100 } })
  record = simulation.syncs[0]
  expect record.status is :complete and record.round_trips == 2 and record.retries == 0
  expect record.redundant >= 5 and record.transfers - record.redundant == 5
  expect simulation.traffic.repeated == simulation.traffic.sent
}

test "a sync gives up if nothing gets through" {
  simulation = after_sync(Setup { settings: Settings { tries: 4 }, faults: Faults { loss: 100 } })
  expect simulation.syncs
    == [SyncRecord { caller: 0, peer: 1, status: :gave_up, retries: 3, filter_bytes: 16 }]
  expect simulation.traffic == Traffic { sent: 4, lost: 4 } and simulation.shown_counts() == [3, 2]
}

test "a sync outlasts an outage" {
  var simulation = diverged(Setup { faults: Faults { loss: 100 } })
  simulation.call(0, 1)
  simulation.wait(400)
  expect simulation.syncs[0].status is :under_way

  simulation.faults = Faults {}
  simulation.wait_until_quiet()
  expect simulation.syncs[0].status is :complete and simulation.syncs[0].retries == 3
}

test "a sync ends if its caller forgets, and not if its peer does" {
  var simulation = diverged(Setup {})
  simulation.call(0, 1)
  simulation.call(1, 0)
  simulation.forget(0)
  simulation.wait_until_quiet()
  expect simulation.syncs.map(record => record.status) == [:forgotten, :complete]
}

test "whatever the faults, a sync ends, and is only complete if both have everything" (
  seed: Int,
  faults: Faults,
) {
  simulation = after_sync(Setup { seed, faults, settings: Settings { filter_bits: 1 } })
  record = simulation.syncs[0]
  expect record.status is :complete | :gave_up
  if record.status is :complete {
    expect simulation.shown_counts() == [5, 5] and record.transfers - record.redundant == 5
  }

  expect simulation.network.in_flight.is_empty()
}

test "a laptop that forgets between syncs puts its whole history in the next filter" {
  var simulation = after_sync(Setup { settings: Settings { filter_bits: 8 } })
  for forgetful in [none, some(0), some(1)] {
    if forgetful is some(at) { simulation.forget(at) }
    simulation.call(0, 1)
    simulation.wait_until_quiet()
  }

  // An empty filter takes a byte.
  expect simulation.syncs[1..].map(record => (record.filter_bytes, record.transfers))
    == [(1 + 1, 0), (5 + 1, 0), (1 + 5, 0)]
}

test "messages are lost and repeated as often as was asked" {
  var simulation = diverged(Setup { faults: Faults { loss: 20, repeat: 40 } })
  while simulation.traffic.sent < 5000 {
    simulation.call(0, 1)
    simulation.wait_until_quiet()
  }

  Traffic { sent, lost, repeated } = simulation.traffic
  expect 180 <= lost * 1000 / sent <= 220
  expect 375 <= repeated * 1000 / (sent - lost) <= 425
}

test "a message takes 10 to 50 ms, and its repeat up to 500" {
  var firsts = List<Int>(), repeats = List<Int>()
  for seed in 0..300 {
    var simulation = Simulation(["ann", "bob"], Setup { seed, faults: Faults { repeat: 100 } })
    simulation.call(0, 1)
    for ms in 1..=600 {
      before = simulation.hellos_in_flight()
      simulation.wait(1)
      after = simulation.hellos_in_flight()
      if before == 2 and after < 2 { firsts.push(ms) }
      if after == 0 {
        repeats.push(ms)
        break
      }
    }
  }

  expect firsts.min() == 10 and firsts.max() == 50
  expect repeats.size == 300 and repeats.max() is some(490..=500)
}

fn Simulation.hellos_in_flight(self) -> Int {
  @network.in_flight.count((_, message) => message.kind is :hello(_))
}

// Ann and Bob have each opened this many issues, and Ann calls. Bob may forget after a while.
fn with_backlogs(counts: [Int; 2], settings: Settings, forgets_after_ms: u32?) -> Simulation {
  var simulation = Simulation(["ann", "bob"], Setup { settings, is_traced: true })
  for at, count in counts {
    for n in 0..count { simulation.write(at, :open("issue {n}")) }
  }

  simulation.call(0, 1)
  if forgets_after_ms is some(ms) {
    simulation.wait(ms)
    simulation.forget(1)
  }

  simulation.wait_until_quiet()
  simulation
}

test "with batches, the round trips are the largest of 1, A/N and 1 + B/N" {
  (peer_lacks, caller_lacks, batch) = (each(0..8), each(0..8), each(1..=4))
  settings = Settings { filter_bits: 64, batch }
  record = with_backlogs([peer_lacks, caller_lacks], settings, none).syncs[0]
  expect record.round_trips == max(caller_lacks.ceil_div(batch), 1 + peer_lacks.ceil_div(batch))
  expect record.transfers == caller_lacks + peer_lacks and record.holes == 0
}

test "a peer that forgets midway costs a round trip and the caller's filter, at most" {
  settings = Settings { filter_bits: each(0, 1, 8), batch: each(1, 3) }
  counts = [each(2, 20), 12]
  usual = with_backlogs(counts, settings, none).syncs[0]
  for ms in 0..800 by 40 {
    simulation = with_backlogs(counts, settings, u32(ms))
    record = simulation.syncs[0]
    expect record.status is :complete and record.round_trips <= usual.round_trips + 1
    expect record.transfers == counts.sum() and record.holes <= usual.holes
    expect [0, max(counts[0] * settings.filter_bits, 1).ceil_div(8)].has(
      record.filter_bytes - usual.filter_bytes
    )
  }
}

test "the reminder shows in the trace as a hello, and its filter is counted" {
  var simulation = with_backlogs([3, 12], Settings { filter_bits: 8, batch: 3 }, 100)
  expect simulation.syncs[0].round_trips == 5 and simulation.syncs[0].filter_bytes == 3 + 12 + 3
  expect simulation.take_trace().count("hello: 1 head, 3-byte filter\n") == 2
}

test "on a poor connection, a sync in batches completes about as often as one without" {
  counts = each([0, 300], [300, 0], [300, 300])
  completed = [none, some(1), some(5)].map(batch => {
    var count = 0
    for seed in 0..20 {
      setup = Setup { seed, settings: Settings { batch }, faults: Faults { loss: 55 } }
      var simulation = Simulation(["ann", "bob"], setup)
      for at, backlog in counts {
        for n in 0..backlog { simulation.write(at, :open("issue {n}")) }
      }

      simulation.call(0, 1)
      simulation.wait_until_quiet()
      if simulation.syncs[0].status is :complete { count += 1 }
    }

    count
  })

  expect completed.all(count => count >= 18)
}
