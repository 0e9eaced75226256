import ./laptop { Settings }
import ./simulation { Faults, Setup }
import ./workload { Workload }

test "a full report lists the issues and the syncs" {
  var simulation = Simulation(["ann", "bob"], Setup {})
  crash = simulation.write(0, :open("Crash"))
  simulation.call(1, 0)
  simulation.wait_until_quiet()
  comment = simulation.write(1, :comment(crash, "Me too"))
  close = simulation.write(1, :close(crash))
  simulation.call(1, 0)
  simulation.wait_until_quiet()

  expect final_report(simulation, :full) == """
    == ann, bob: 1 issue, 3 events shown, 0 hidden
    [closed] Crash
      {crash.short()}  ann opened it
      {comment.short()}  bob: Me too  (after {crash.short()})
      {close.short()}  bob closed it  (after {comment.short()})

    sync  caller  peer  result    round trips  retries  holes  events  redundant
       1  bob     ann   complete            1        0      0       1          0
       2  bob     ann   complete            2        0      0       2          0

    Syncs         2  (2 complete)
    Round trips   3  (1 sync took 1, 1 sync took 2)
    Retries       0
    Holes chased  0
    Events moved  3  (0 redundant)
    Filter bytes  7
    Messages      8  (0 lost, 0 repeated)
    All laptops agree.

    """
}

test "laptops that differ are reported apart" {
  var simulation = Simulation(["ann", "bob", "cat"], Setup { faults: Faults { loss: 100 } })
  simulation.write(1, :open("Crash"))
  simulation.call(0, 1)
  simulation.wait_until_quiet()

  expect final_report(simulation, :brief) == """
    == ann, cat: 0 issues, 0 events shown, 0 hidden

    == bob: 1 issue, 1 event shown, 0 hidden

    Syncs          1  (1 gave up)
    Round trips    0
    Retries       19
    Holes chased   0
    Events moved   0  (0 redundant)
    Filter bytes  20
    Messages      20  (20 lost, 0 repeated)
    The laptops differ.

    """
}

test "hidden events are only counted, and text can't control the terminal" {
  var history = History()
  title = history.write("ann", :open("a\rb"))
  history.write("ann", :comment(title, "c\nd"))
  history.add(Event([Event([], "bob", :open("Absent")).id], "bob", :open("Secret")))

  text = laptop_section("ann", history, :full)
  expect text.starts_with("== ann: 1 issue, 2 events shown, 1 hidden\n[open] a�b\n")
  expect text.contains("ann: c�d") and not text.contains("Secret")
}

test "an issue that's closed and reopened is listed as open, with both events" {
  var history = History()
  crash = history.write("ann", :open("Crash"))
  close = history.write("bob", :close(crash))
  reopen = history.write("cat", :reopen(crash))

  expect laptop_section("ann", history, :full).lines()[1..] == [
    "[open] Crash",
    "  {crash.short()}  ann opened it",
    "  {close.short()}  bob closed it  (after {crash.short()})",
    "  {reopen.short()}  cat reopened it  (after {close.short()})",
  ]
}

test "laptops that show the same events still differ if one has another hidden" {
  // Cat's filter conceals both of Ann's events, and the network fails once the newer has come.
  var simulation =
    Simulation(["ann", "bob", "cat"], Setup { settings: Settings { filter_bits: 0 } })
  simulation.write(2, :open("Hang"))
  for title in ["Crash", "Leak"] { simulation.write(0, :open(title)) }
  simulation.call(1, 2)
  simulation.wait_until_quiet()
  simulation.call(2, 0)
  while simulation.history(2).hidden.is_empty() { simulation.wait(1) }
  simulation.faults = Faults { loss: 100 }
  simulation.wait_until_quiet()

  expect final_report(simulation, :brief).lines().filter(line => line.starts_with("==")) == [
    "== ann: 3 issues, 3 events shown, 0 hidden",
    "== bob: 1 issue, 1 event shown, 0 hidden",
    "== cat: 1 issue, 1 event shown, 1 hidden",
  ]
}

test "in a rough run, each count is printed under its own name" {
  settings = Settings { filter_bits: 1, tries: 2 }
  setup = Setup { settings, faults: Faults { loss: 25, repeat: 40 } }
  simulation = workload.run(Workload { events: 60, syncs: 12 }, setup)
  syncs = simulation.syncs
  lines = final_report(simulation, :full).lines().map(line => line.words().list().join(" "))

  for index, sync in syncs {
    who = "{simulation.names[sync.caller]} {simulation.names[sync.peer]}"
    counts = "{sync.round_trips} {sync.retries} {sync.holes} {sync.transfers} {sync.redundant}"
    expect lines.has("{index + 1} {who} {sync.status.text} {counts}")
  }

  (retries, holes) = (syncs.sum(sync => sync.retries), syncs.sum(sync => sync.holes))
  (moved, redundant) = (syncs.sum(sync => sync.transfers), syncs.sum(sync => sync.redundant))
  expect Set.of([retries, holes, moved, redundant]).size == 4
  expect lines.has("Retries {retries}") and lines.has("Holes chased {holes}")
  expect lines.has("Events moved {moved} ({redundant} redundant)")
}

test "the spread of round trips leaves out syncs that didn't complete" {
  done = SyncRecord { caller: 0, peer: 1, status: :complete, round_trips: 2 }
  syncs = [
    SyncRecord { ..done, round_trips: 3 },
    done,
    SyncRecord { ..done, status: :gave_up },
    done,
    SyncRecord { ..done, status: :forgotten, round_trips: 1 },
  ]
  expect round_trip_spread(syncs) == ["2 syncs took 2", "1 sync took 3"]
}
