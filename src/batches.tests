// What the command does with `--batch`.
import server/scenarios
import ./command { column, counts, recorded, report_of }

test "a backlog moves in batches, whoever calls" with scenarios {
  scenario = """
    maintainers ann bob cat dan
    open ann crash Crash on start
    comment ann crash I can reproduce it
    comment ann crash It needs an empty file
    comment ann crash It began with 2.1
    comment ann crash I have a fix
    sync bob ann
    sync bob ann
    sync ann cat
    close cat crash
    sync dan cat
    """
  report = report_of(scenario, "--batch 2")
  expect column(report, "round trips") == ["3", "1", "4", "3"]
  expect report == recorded("batches/backlog")
}

test "batches move in both directions at once" with scenarios {
  scenario = """
    maintainers ann bob
    open ann crash Crash on start
    comment ann crash I can reproduce it
    comment ann crash It needs an empty file
    comment ann crash It began with 2.1
    comment ann crash I have a fix
    comment ann crash It has a test now
    comment ann crash The fix is merged
    open bob hang Hang on exit
    comment bob hang I can reproduce it
    comment bob hang It needs an empty file
    comment bob hang It began with 2.1
    comment bob hang I have a fix
    comment bob hang It has a test now
    sync bob ann
    """
  report = report_of(scenario, "--batch 3")
  expect column(report, "round trips") == ["3"]
  expect column(report, "events") == ["13"]
  expect report == recorded("batches/both_directions")
}

test "a hole behind a batch goes ahead of what's waiting" with scenarios {
  scenario = """
    maintainers ann bob
    open bob docs Typo in the guide
    open ann crash Crash in version 2
    comment ann crash I can reproduce it
    comment ann crash It needs an empty file
    comment ann crash It began with 2.1
    comment ann crash I have a fix
    comment ann crash It has a test now
    call bob ann
    wait 80
    show bob
    wait 80
    show bob
    """
  report = report_of(scenario, "--batch 2 --filter-bits 2")
  expect counts(report) == [
    "== bob, so far: 1 issue, 1 event shown, 2 hidden",
    "== bob, so far: 2 issues, 5 events shown, 0 hidden",
    "== ann, bob: 2 issues, 7 events shown, 0 hidden",
  ]
  expect column(report, "holes") == ["1"]
  expect report == recorded("batches/hole_goes_ahead")
}

test "later batches skip the hidden events that one brings to light" with scenarios {
  scenario = """
    maintainers ann bob
    open bob docs Typo in the guide
    open ann crash Crash on start
    comment ann crash I can reproduce it
    comment ann crash It needs an empty file
    comment ann crash It began with 2.1
    comment ann crash I have a fix
    comment ann crash It has a test now
    call bob ann
    wait 280
    loss 100
    wait
    show bob
    loss 0
    comment ann docs It is on page 2
    close ann docs
    sync bob ann
    """
  report = report_of(scenario, "--batch 2 --filter-bits 0 --tries 1")
  expect counts(report) == [
    "== bob, so far: 1 issue, 1 event shown, 4 hidden",
    "== ann, bob: 2 issues, 9 events shown, 0 hidden",
  ]
  expect column(report, "events") == ["5", "4"]
  expect report == recorded("batches/hidden_events_skipped")
}

test "a lost answer only sends that round's batch again" with scenarios {
  scenario = """
    maintainers ann bob
    open ann crash Crash on start
    comment ann crash I can reproduce it
    comment ann crash It needs an empty file
    comment ann crash It began with 2.1
    comment ann crash I have a fix
    comment ann crash It has a test now
    call ann bob
    wait 160
    loss 100
    wait 60
    show bob
    loss 0
    """
  report = report_of(scenario, "--batch 2")
  expect column(report, "retries") == ["1"]
  expect column(report, "redundant") == ["2"]
  expect report == recorded("batches/lost_answer")
}

test "a sync that's cut short hides nothing, and the next carries on" with scenarios {
  scenario = """
    maintainers ann bob
    open ann crash Crash on start
    comment ann crash I can reproduce it
    comment ann crash It needs an empty file
    comment ann crash It began with 2.1
    comment ann crash I have a fix
    comment ann crash It has a test now
    comment ann crash The fix is merged
    call bob ann
    wait 120
    loss 100
    wait
    show bob
    loss 0
    sync bob ann
    """
  report = report_of(scenario, "--batch 2 --tries 2")
  expect counts(report) == [
    "== bob, so far: 1 issue, 4 events shown, 0 hidden",
    "== ann, bob: 1 issue, 7 events shown, 0 hidden",
  ]
  expect column(report, "result") == ["gave up", "complete"]
  expect column(report, "events") == ["4", "3"]
  expect report == recorded("batches/cut_short")
}

test "a caller that forgets midway keeps what it got" with scenarios {
  scenario = """
    maintainers ann bob
    open ann a Crash on exit
    comment ann a Note 1
    comment ann a Note 2
    comment ann a Note 3
    comment ann a Note 4
    call bob ann
    wait 60
    forget bob
    wait
    show bob
    sync bob ann
    """
  report = report_of(scenario, "--batch 2")
  expect column(report, "result") == ["forgotten", "complete"]
  expect column(report, "events") == ["2", "3"]
  expect report == recorded("batches/caller_forgets")
}

test "a peer that forgets midway is reminded, and carries on" with scenarios {
  scenario = """
    maintainers ann bob
    open ann a Crash on exit
    comment ann a Note 1
    comment ann a Note 2
    comment ann a Note 3
    comment ann a Note 4
    comment ann a Note 5
    comment ann a Note 6
    call bob ann
    wait 60
    forget ann
    """
  report = report_of(scenario, "--batch 2 --trace --brief")
  expect report.count("bob -> ann  hello") == 2 and report.contains("(1 sync took 5)")
  expect report == recorded("batches/peer_forgets")
}

test "a request late in a long sync has ten times `--tries`, and no more" with scenarios {
  notes = List.filled_by(39, n => "comment ann a Note {n + 1}\n").join("")
  scenario =
    "maintainers ann bob\nopen ann a Crash on exit\n{notes}call bob ann\nwait 1800\nloss 100\nwait"
  report = report_of(scenario, "--batch 1 --tries 2 --brief")
  expect report.contains("(1 gave up)") and report.contains("(20 lost, 0 repeated)")
  expect report == recorded("batches/most_tries")
}
