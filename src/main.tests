// These tests run the real main on a simulated machine.
import server/scenarios { CommandResult, run_command, start_command }

const two_branches = """
  maintainers ann bob
  open ann crash Crash on empty input
  sync bob ann
  comment ann crash I have a fix
  comment bob crash Me too
  comment bob crash Only on Tuesdays
  sync ann bob
  """

pub fn with_tool(scene: fn()) {
  scenarios.run(main, autostart: false, files: [("in", two_branches)], scene)
}

test "plays a scenario from a file or from standard input" with scenarios {
  expected = """
    == ann, bob: 1 issue, 4 events shown, 0 hidden

    Syncs         2  (2 complete)
    Round trips   3  (1 sync took 1, 1 sync took 2)
    Retries       0
    Holes chased  0
    Events moved  4  (0 redundant)
    Filter bytes  8
    Messages      8  (0 lost, 0 repeated)
    All laptops agree.

    """
  with_tool(() => {
    expect run_command("play in --brief") == CommandResult { stdout: expected }
    expect run_command("--brief play -", input: two_branches) == CommandResult { stdout: expected }
    expect run_command("play in").stdout.contains("  bob: Only on Tuesdays  (after ")
  })
}

test "each option reaches the simulation" with scenarios {
  with_tool(() => {
    expect run_command("play in --filter-bits 0").stdout.contains("Holes chased   2\n")
    expect run_command("play in --repeat 100").stdout.contains("(0 lost, 11 repeated)")

    lost = run_command("play - --loss 100 --tries 3", input: "maintainers a b\nsync a b")
    expect lost.exit_code == 0 and lost.stdout.contains("(3 lost, 0 repeated)")

    first = run_command("play in --loss 40 --seed 1")
    expect first == run_command("play in --loss 40 --seed 1")
    expect first != run_command("play in --loss 40 --seed 2")
  })
}

const hole: [u8] = embed "../scenarios/hole.txt"

test "a trace shows an event concealed, its descendants hidden, and the hole chased"
    with scenarios {
  with_tool(() => {
    scenarios.write_file("hole.txt", hole)
    printed = run_command("play hole.txt --filter-bits 2 --trace").stdout
    expect printed.lines().filter(line => line.contains("sync 2  ") or line.starts_with("==")) == [
      "   198 ms  sync 2  ann -> bob  hello: 1 head, 1-byte filter",
      "   235 ms  sync 2  bob -> ann  welcome: 1 head, 1-byte filter, sends d3030a0f 2777e76d, wants daf51210",
      "== ann, so far: 2 issues, 4 events shown, 2 hidden",
      "   248 ms  sync 2  ann -> bob  chase: sends 31ffbb5c 51691654 daf51210, wants a9345c83",
      "   260 ms  sync 2  bob -> ann  answer: sends a9345c83",
      "   260 ms  sync 2  complete",
      "   295 ms  sync 2  ann -> bob  goodbye",
      "== ann, bob: 2 issues, 7 events shown, 0 hidden",
    ]
  })
}

test "a trace shows losses and forgetting, up to a mistake in the scenario" with scenarios {
  scenario = "maintainers a b\nloss 100\ncall a b\nwait 200\nforget a\nforget c"
  with_tool(() => {
    expect run_command("play - --trace", input: scenario).stdout.lines() == [
      "     0 ms  sync 1  a -x b  hello: 0 heads, 1-byte filter",
      "   150 ms  sync 1  a -x b  hello: 0 heads, 1-byte filter",
      "   200 ms  a forgets every peer",
      "   200 ms  sync 1  forgotten",
      "",
    ]
  })
}

test "makes up a run of the size that's asked for" with scenarios {
  with_tool(() => {
    result = run_command("random --maintainers 4 --events 50 --syncs 7 --forget 50 --brief")
    expect result.exit_code == 0 and result.stdout.starts_with("== ann, bob, cat, dan: ")
    expect result.stdout.contains(", 50 events shown, 0 hidden\n")
    expect result.stdout.lines()[2].words().list()[..2] == ["Syncs", "12"]
    expect run_command("random --events 0 --syncs 0").stdout.ends_with("All laptops agree.\n")
    expect run_command("random --maintainers 1").exit_code == 2
  })
}

test "a mistake in the scenario exits with 1, after what was printed before it" with scenarios {
  with_tool(() => {
    expect run_command("play -", input: "maintainers ann\nshow ann\nshow bob") == CommandResult {
      exit_code: 1,
      stdout: "== ann, so far: 0 issues, 0 events shown, 0 hidden\n\n",
      stderr: "issue-sync: line 3: bob isn't a maintainer\n",
    }
  })
}

test "a wrong option or an unreadable scenario exits with 2" with scenarios {
  with_tool(() => {
    expect run_command("play x")
      == CommandResult { exit_code: 2, stderr: "issue-sync: \"x\": no such file or folder\n" }

    scenarios.write_file("binary", [u8(0xff)])
    expect run_command("play binary")
      == CommandResult { exit_code: 2, stderr: "issue-sync: the scenario isn't UTF-8\n" }

    for option in ["--loss 101", "--repeat=-1", "--tries 0", "--filter-bits 65"] {
      expect run_command("play in {option}").exit_code == 2
    }
  })
}

test "a reader that goes away ends the tool with 141" with scenarios {
  with_tool(() => {
    process = start_command("play in")
    process.close_output()
    expect process.wait_for_exit(1m) == 141
  })
}

fn expect_report(scenario: Str, report: Str, command: Str = "play -") {
  with_tool(() => {
    expect run_command(command, input: scenario) == CommandResult { stdout: report }
  })
}

test "a remark after the maintainers is refused, and doesn't name laptops" with scenarios {
  with_tool(() => {
    expect run_command("play -", input: "maintainers ann bob # team") == CommandResult {
      exit_code: 1,
      stderr: "issue-sync: line 1: `#` can't be a name, since it starts with `#`\n",
    }

    scenario = "# Our team\nmaintainers ann bob #team\nopen ann crash Crash on start\n"
    expect run_command("play -", input: scenario) == CommandResult {
      exit_code: 1,
      stderr: "issue-sync: line 2: `#team` can't be a name, since it starts with `#`\n",
    }
  })
}

test "a `#` inside a name, or in a label, a title or a comment, is plain text" with scenarios {
  scenario = """
    maintainers ann c#dev
    open c#dev #2 Same as #1
    comment c#dev #2 # not a remark
    sync ann c#dev
    """
  report = """
    == ann, c#dev: 1 issue, 2 events shown, 0 hidden
    [open] Same as #1
      94dd6c74  c#dev opened it
      e7e8779d  c#dev: # not a remark  (after 94dd6c74)

    sync  caller  peer   result    round trips  retries  holes  events  redundant
       1  ann     c#dev  complete            1        0      0       2          0

    Syncs         1  (1 complete)
    Round trips   1  (1 sync took 1)
    Retries       0
    Holes chased  0
    Events moved  2  (0 redundant)
    Filter bytes  4
    Messages      3  (0 lost, 0 repeated)
    All laptops agree.

    """
  expect_report(scenario, report)
}

test "a repeated hello brings a newer announcement in the middle of a chase" with scenarios {
  scenario = """
    maintainers ann bob
    open bob docs Docs are stale
    open ann crash Crash on start
    comment ann crash one
    comment ann crash two
    call bob ann
    wait 60
    comment ann crash three
    wait
    """
  report = """
    == ann, bob: 2 issues, 5 events shown, 0 hidden
    [open] Docs are stale
      32a7e16a  bob opened it
    [open] Crash on start
      a83bce66  ann opened it
      587f487c  ann: one  (after a83bce66)
      e5fc3c4c  ann: two  (after 587f487c)
      09b21cb1  ann: three  (after e5fc3c4c)

    sync  caller  peer  result    round trips  retries  holes  events  redundant
       1  bob     ann   complete            4        0      3      22         17

    Syncs          1  (1 complete)
    Round trips    4  (1 sync took 4)
    Retries        0
    Holes chased   3
    Events moved  22  (17 redundant)
    Filter bytes   3
    Messages      13  (0 lost, 13 repeated)
    All laptops agree.

    """
  expect_report(scenario, report, "play - --filter-bits 0 --repeat 100")
}

test "a backlog moves in batches, whoever calls" with scenarios {
  scenario = """
    maintainers ann bob cat dan
    open ann crash Crash on start
    comment ann crash I can reproduce it
    comment ann crash It needs an empty file
    comment ann crash It began with 2.1
    comment ann crash I have a fix
    sync bob ann
    sync bob ann
    sync ann cat
    close cat crash
    sync dan cat
    """
  report = """
    == ann, bob: 1 issue, 5 events shown, 0 hidden
    [open] Crash on start
      a83bce66  ann opened it
      1894a4a2  ann: I can reproduce it  (after a83bce66)
      28c6b6b9  ann: It needs an empty file  (after 1894a4a2)
      7dcfd06e  ann: It began with 2.1  (after 28c6b6b9)
      f353339f  ann: I have a fix  (after 7dcfd06e)

    == cat, dan: 1 issue, 6 events shown, 0 hidden
    [closed] Crash on start
      a83bce66  ann opened it
      1894a4a2  ann: I can reproduce it  (after a83bce66)
      28c6b6b9  ann: It needs an empty file  (after 1894a4a2)
      7dcfd06e  ann: It began with 2.1  (after 28c6b6b9)
      f353339f  ann: I have a fix  (after 7dcfd06e)
      834647f1  cat closed it  (after f353339f)

    sync  caller  peer  result    round trips  retries  holes  events  redundant
       1  bob     ann   complete            3        0      0       5          0
       2  bob     ann   complete            1        0      0       0          0
       3  ann     cat   complete            4        0      0       5          0
       4  dan     cat   complete            3        0      0       6          0

    Syncs          4  (4 complete)
    Round trips   11  (1 sync took 1, 2 syncs took 3, 1 sync took 4)
    Retries        0
    Holes chased   0
    Events moved  16  (0 redundant)
    Filter bytes  27
    Messages      26  (0 lost, 0 repeated)
    The laptops differ.

    """
  expect_report(scenario, report, "play - --batch 2")
}

test "batches move in both directions at once" with scenarios {
  scenario = """
    maintainers ann bob
    open ann crash Crash on start
    comment ann crash I can reproduce it
    comment ann crash It needs an empty file
    comment ann crash It began with 2.1
    comment ann crash I have a fix
    comment ann crash It has a test now
    comment ann crash The fix is merged
    open bob hang Hang on exit
    comment bob hang I can reproduce it
    comment bob hang It needs an empty file
    comment bob hang It began with 2.1
    comment bob hang I have a fix
    comment bob hang It has a test now
    sync bob ann
    """
  report = """
    == ann, bob: 2 issues, 13 events shown, 0 hidden
    [open] Hang on exit
      a778187d  bob opened it
      e6fa43ae  bob: I can reproduce it  (after a778187d)
      a823140f  bob: It needs an empty file  (after e6fa43ae)
      8a418864  bob: It began with 2.1  (after a823140f)
      f1279a14  bob: I have a fix  (after 8a418864)
      4fcaaa8e  bob: It has a test now  (after f1279a14)
    [open] Crash on start
      a83bce66  ann opened it
      1894a4a2  ann: I can reproduce it  (after a83bce66)
      28c6b6b9  ann: It needs an empty file  (after 1894a4a2)
      7dcfd06e  ann: It began with 2.1  (after 28c6b6b9)
      f353339f  ann: I have a fix  (after 7dcfd06e)
      91adaf7b  ann: It has a test now  (after f353339f)
      4622fa06  ann: The fix is merged  (after 91adaf7b)

    sync  caller  peer  result    round trips  retries  holes  events  redundant
       1  bob     ann   complete            3        0      0      13          0

    Syncs          1  (1 complete)
    Round trips    3  (1 sync took 3)
    Retries        0
    Holes chased   0
    Events moved  13  (0 redundant)
    Filter bytes  17
    Messages       7  (0 lost, 0 repeated)
    All laptops agree.

    """
  expect_report(scenario, report, "play - --batch 3")
}

test "a sync that's cut short hides nothing, and the next carries on" with scenarios {
  scenario = """
    maintainers ann bob
    open ann crash Crash on start
    comment ann crash I can reproduce it
    comment ann crash It needs an empty file
    comment ann crash It began with 2.1
    comment ann crash I have a fix
    comment ann crash It has a test now
    comment ann crash The fix is merged
    call bob ann
    wait 120
    loss 100
    wait
    show bob
    loss 0
    sync bob ann
    """
  report = """
    == bob, so far: 1 issue, 4 events shown, 0 hidden
    [open] Crash on start
      a83bce66  ann opened it
      1894a4a2  ann: I can reproduce it  (after a83bce66)
      28c6b6b9  ann: It needs an empty file  (after 1894a4a2)
      7dcfd06e  ann: It began with 2.1  (after 28c6b6b9)

    == ann, bob: 1 issue, 7 events shown, 0 hidden
    [open] Crash on start
      a83bce66  ann opened it
      1894a4a2  ann: I can reproduce it  (after a83bce66)
      28c6b6b9  ann: It needs an empty file  (after 1894a4a2)
      7dcfd06e  ann: It began with 2.1  (after 28c6b6b9)
      f353339f  ann: I have a fix  (after 7dcfd06e)
      91adaf7b  ann: It has a test now  (after f353339f)
      4622fa06  ann: The fix is merged  (after 91adaf7b)

    sync  caller  peer  result    round trips  retries  holes  events  redundant
       1  bob     ann   gave up             2        3      0       4          0
       2  bob     ann   complete            2        0      0       3          0

    Syncs          2  (1 complete, 1 gave up)
    Round trips    4  (1 sync took 2)
    Retries        3
    Holes chased   0
    Events moved   7  (0 redundant)
    Filter bytes  24
    Messages      13  (4 lost, 0 repeated)
    All laptops agree.

    """
  expect_report(scenario, report, "play - --batch 2 --tries 2")
}

test "a lost answer only sends that round's batch again" with scenarios {
  scenario = """
    maintainers ann bob
    open ann crash Crash on start
    comment ann crash I can reproduce it
    comment ann crash It needs an empty file
    comment ann crash It began with 2.1
    comment ann crash I have a fix
    comment ann crash It has a test now
    call ann bob
    wait 160
    loss 100
    wait 60
    show bob
    loss 0
    """
  report = """
    == bob, so far: 1 issue, 4 events shown, 0 hidden
    [open] Crash on start
      a83bce66  ann opened it
      1894a4a2  ann: I can reproduce it  (after a83bce66)
      28c6b6b9  ann: It needs an empty file  (after 1894a4a2)
      7dcfd06e  ann: It began with 2.1  (after 28c6b6b9)

    == ann, bob: 1 issue, 6 events shown, 0 hidden
    [open] Crash on start
      a83bce66  ann opened it
      1894a4a2  ann: I can reproduce it  (after a83bce66)
      28c6b6b9  ann: It needs an empty file  (after 1894a4a2)
      7dcfd06e  ann: It began with 2.1  (after 28c6b6b9)
      f353339f  ann: I have a fix  (after 7dcfd06e)
      91adaf7b  ann: It has a test now  (after f353339f)

    sync  caller  peer  result    round trips  retries  holes  events  redundant
       1  ann     bob   complete            4        1      0       8          2

    Syncs          1  (1 complete)
    Round trips    4  (1 sync took 4)
    Retries        1
    Holes chased   0
    Events moved   8  (2 redundant)
    Filter bytes   9
    Messages      11  (1 lost, 0 repeated)
    All laptops agree.

    """
  expect_report(scenario, report, "play - --batch 2")
}

test "a hole behind a batch goes ahead of what's waiting" with scenarios {
  scenario = """
    maintainers ann bob
    open bob docs Typo in the guide
    open ann crash Crash in version 2
    comment ann crash I can reproduce it
    comment ann crash It needs an empty file
    comment ann crash It began with 2.1
    comment ann crash I have a fix
    comment ann crash It has a test now
    call bob ann
    wait 80
    show bob
    wait 80
    show bob
    """
  report = """
    == bob, so far: 1 issue, 1 event shown, 2 hidden
    [open] Typo in the guide
      3657ab07  bob opened it

    == bob, so far: 2 issues, 5 events shown, 0 hidden
    [open] Typo in the guide
      3657ab07  bob opened it
    [open] Crash in version 2
      4cc6ca96  ann opened it
      65c8925b  ann: I can reproduce it  (after 4cc6ca96)
      9599f64e  ann: It needs an empty file  (after 65c8925b)
      fe146b39  ann: It began with 2.1  (after 9599f64e)

    == ann, bob: 2 issues, 7 events shown, 0 hidden
    [open] Typo in the guide
      3657ab07  bob opened it
    [open] Crash in version 2
      4cc6ca96  ann opened it
      65c8925b  ann: I can reproduce it  (after 4cc6ca96)
      9599f64e  ann: It needs an empty file  (after 65c8925b)
      fe146b39  ann: It began with 2.1  (after 9599f64e)
      2ea516d4  ann: I have a fix  (after fe146b39)
      71cf72ec  ann: It has a test now  (after 2ea516d4)

    sync  caller  peer  result    round trips  retries  holes  events  redundant
       1  bob     ann   complete            3        0      1       7          0

    Syncs         1  (1 complete)
    Round trips   3  (1 sync took 3)
    Retries       0
    Holes chased  1
    Events moved  7  (0 redundant)
    Filter bytes  3
    Messages      7  (0 lost, 0 repeated)
    All laptops agree.

    """
  expect_report(scenario, report, "play - --batch 2 --filter-bits 2")
}

test "a trace says which messages leave events waiting" with scenarios {
  with_tool(() => {
    printed = run_command("play in --batch 1 --trace").stdout
    expect printed.lines().filter(line => line.contains("sync 2  ")) == [
      "   198 ms  sync 2  ann -> bob  hello: 1 head, 2-byte filter",
      "   235 ms  sync 2  bob -> ann  welcome: 1 head, 3-byte filter, sends 7da146fb, wants 54c9461a, more to come",
      "   248 ms  sync 2  ann -> bob  chase: sends 54c9461a",
      "   260 ms  sync 2  bob -> ann  answer: sends f9de689a",
      "   260 ms  sync 2  complete",
      "   295 ms  sync 2  ann -> bob  goodbye",
    ]
  })
}

test "a batch is a whole number of at least 1" with scenarios {
  with_tool(() => {
    for command in ["play in", "random"] {
      for size in ["0", "-1", "1.5", "two", ""] {
        result = run_command("{command} --batch={size}")
        expect result.exit_code == 2 and result.stdout == "" and result.stderr.contains("--batch")
      }
    }
  })
}

test "later batches skip the hidden events that one brings to light" with scenarios {
  scenario = """
    maintainers ann bob
    open bob docs Typo in the guide
    open ann crash Crash on start
    comment ann crash I can reproduce it
    comment ann crash It needs an empty file
    comment ann crash It began with 2.1
    comment ann crash I have a fix
    comment ann crash It has a test now
    call bob ann
    wait 280
    loss 100
    wait
    show bob
    loss 0
    comment ann docs It is on page 2
    close ann docs
    sync bob ann
    """
  report = """
    == bob, so far: 1 issue, 1 event shown, 4 hidden
    [open] Typo in the guide
      3657ab07  bob opened it

    == ann, bob: 2 issues, 9 events shown, 0 hidden
    [closed] Typo in the guide
      3657ab07  bob opened it
      51b19945  ann: It is on page 2  (after 3657ab07, 91adaf7b)
      112cf2cc  ann closed it  (after 51b19945)
    [open] Crash on start
      a83bce66  ann opened it
      1894a4a2  ann: I can reproduce it  (after a83bce66)
      28c6b6b9  ann: It needs an empty file  (after 1894a4a2)
      7dcfd06e  ann: It began with 2.1  (after 28c6b6b9)
      f353339f  ann: I have a fix  (after 7dcfd06e)
      91adaf7b  ann: It has a test now  (after f353339f)

    sync  caller  peer  result    round trips  retries  holes  events  redundant
       1  bob     ann   gave up             5        0      5       5          0
       2  bob     ann   complete            2        0      0       4          0

    Syncs          2  (1 complete, 1 gave up)
    Round trips    7  (1 sync took 2)
    Retries        0
    Holes chased   5
    Events moved   9  (0 redundant)
    Filter bytes   4
    Messages      16  (1 lost, 0 repeated)
    All laptops agree.

    """
  expect_report(scenario, report, "play - --batch 2 --filter-bits 0 --tries 1")
}

test "marking with an unseen original, or with the issue itself, is a mistake" with scenarios {
  with_tool(() => {
    unseen = """
      maintainers ann bob
      open ann crash Crash on exit
      open bob segv Segfault when quitting
      duplicate bob segv crash
      """
    expect run_command("play -", input: unseen)
      == CommandResult { exit_code: 1, stderr: "issue-sync: line 4: bob can't see `crash` yet\n" }

    itself = """
      maintainers ann
      open ann crash Crash on exit
      duplicate ann crash crash
      """
    expect run_command("play -", input: itself) == CommandResult {
      exit_code: 1,
      stderr: "issue-sync: line 3: an issue can't be a duplicate of itself\n",
    }
  })
}

test "a request late in a long sync has ten times `--tries`, and no more" with scenarios {
  notes = List.filled_by(39, n => "comment ann a Note {n + 1}\n").join("")
  scenario =
    "maintainers ann bob\nopen ann a Crash on exit\n{notes}call bob ann\nwait 1800\nloss 100\nwait"
  report = """
    == ann: 1 issue, 40 events shown, 0 hidden

    == bob: 1 issue, 31 events shown, 0 hidden

    Syncs          1  (1 gave up)
    Round trips   31
    Retries       19
    Holes chased   0
    Events moved  31  (0 redundant)
    Filter bytes  51
    Messages      83  (20 lost, 0 repeated)
    The laptops differ.

    """
  expect_report(scenario, report, "play - --batch 1 --tries 2 --brief")
}

test "marking with an id that fits several other issues is a mistake" with scenarios {
  scenario = """
    maintainers ann bob
    open ann a Crash 64627
    open bob b Hang 28940
    open ann c Segfault
    sync ann bob
    duplicate ann c a
    """
  with_tool(() => {
    expect run_command("play -", input: scenario) == CommandResult {
      exit_code: 1,
      stderr: "issue-sync: line 6: the ID of `a`, 1fa97306, fits several issues that ann can see\n",
    }
  })
}
