import ./issues
import ./laptop { Settings }
import ./simulation { Faults }

type Few = Int where 2 <= it <= 5
type FewBits = Int where 0 <= it <= 3

test "if the last syncs complete, every laptop shows the same issues, with every event" (
  seed: Int,
  maintainers: Few,
  faults: Faults,
  forget: Percent,
  filter_bits: FewBits,
) {
  workload = Workload { maintainers: u32(maintainers), events: 30, syncs: 15, forget }
  settings = Settings { filter_bits, batch: each(none, some(2)) }
  simulation = run(workload, Setup { seed, faults, settings })
  expect simulation.syncs.size == 15 + 2 * maintainers - 3
  expect simulation.syncs.all(sync => sync.status is not :under_way)

  is_settled = simulation.syncs[15..].all(sync => sync.status is :complete)
  if faults.loss == 0 { expect is_settled }
  if not is_settled { return }

  listed = issues.list(simulation.history(0).shown)
  expect listed.sum(issue => issue.events.size) == 30
  for at in 0..maintainers {
    expect issues.list(simulation.history(at).shown) == listed
    expect simulation.history(at).hidden.is_empty()
  }

  // Each event reached each other laptop for the first time exactly once.
  expect simulation.syncs.sum(sync => sync.transfers - sync.redundant) == 30 * (maintainers - 1)
}

test "a rough run meets every fault, and still ends in agreement" {
  setup = Setup { faults: Faults { loss: 30, repeat: 30 }, settings: Settings { filter_bits: 2 } }
  simulation = run(Workload { maintainers: 4, events: 300, syncs: 100, forget: 50 }, setup)
  syncs = simulation.syncs
  expect syncs.any(sync => sync.status is :forgotten) and syncs.any(sync => sync.holes > 0)
  expect syncs.any(sync => sync.retries > 0) and syncs.any(sync => sync.redundant > 0)
  for at in 0..4 { expect simulation.history(at).shown.events.size == 300 }
}

test "with the usual filter, nearly every sync takes two round trips at most" {
  syncs = run(Workload { maintainers: 4, events: 2000, syncs: 400 }, Setup {}).syncs
  expect syncs.count(sync => sync.round_trips > 2) <= syncs.size / 50
}

test "every maintainer has a different name" {
  expect Set.of(List.filled_by(100, at => name_of(at))).size == 100
}

test "nobody forgets at a chance of 0, and somebody does before every sync at 100" {
  (forget, expected) = each((0, 0), (100, 500))
  var simulation = run(Workload { events: 0, syncs: 500, forget }, Setup { is_traced: true })
  expect simulation.take_trace().count("forgets every peer") == expected
}

test "a limit that no message would exceed changes nothing" (
  seed: Int,
  faults: Faults,
  filter_bits: FewBits,
) {
  workload = Workload { events: 30, syncs: 15, forget: 20 }
  setup = Setup { seed, faults, settings: Settings { filter_bits }, is_traced: true }
  var unlimited = run(workload, setup)
  trace = unlimited.take_trace()
  largest = trace.lines().map(line => events_sent(line)).max() else 0

  settings = Settings { filter_bits, batch: max(largest, 1) }
  var limited = run(workload, Setup { ..setup, settings })
  expect limited.take_trace() == trace and limited.syncs == unlimited.syncs
}

fn events_sent(line: Str) -> Int {
  (_, some(rest)) = line.cut_text("sends ") else return 0
  rest.cut(',').0.words().count()
}
