// The command line, the trace and the exit codes. These tests run the real main on a simulated
// machine.
import server/scenarios { CommandResult, run_command, start_command }
import ./command { column, counts, recorded, report_of }

const two_branches = """
  maintainers ann bob
  open ann crash Crash on empty input
  sync bob ann
  comment ann crash I have a fix
  comment bob crash Me too
  comment bob crash Only on Tuesdays
  sync ann bob
  """

pub fn with_tool(scene: fn()) {
  scenarios.run(main, autostart: false, files: [("in", two_branches)], scene)
}

test "plays a scenario from a file or from standard input" with scenarios {
  expected = """
    == ann, bob: 1 issue, 4 events shown, 0 hidden

    Syncs         2  (2 complete)
    Round trips   3  (1 sync took 1, 1 sync took 2)
    Retries       0
    Holes chased  0
    Events moved  4  (0 redundant)
    Filter bytes  8
    Messages      8  (0 lost, 0 repeated)
    All laptops agree.

    """
  with_tool(() => {
    expect run_command("play in --brief") == CommandResult { stdout: expected }
    expect run_command("--brief play -", input: two_branches) == CommandResult { stdout: expected }
    expect run_command("play in").stdout.contains("  bob: Only on Tuesdays  (after ")
  })
}

const readme: [u8] = embed "../README.md"

// The lines of the text that come between these two.
fn between(text: Str, start: Str, end: Str) -> Str {
  rest = text.cut_text("{start}\n").1 else panic("the first line is there")
  rest.cut_text("{end}\n").0
}

test "the example in README.md runs as shown" with scenarios {
  page = readme.utf8_lossy()
  expect report_of(between(page, "tmp/main play - <<'END'", "END"))
    == between(page, "```text", "```")
}

test "each option reaches the simulation" with scenarios {
  with_tool(() => {
    expect run_command("play in --filter-bits 0").stdout.contains("Holes chased   2\n")
    expect run_command("play in --repeat 100").stdout.contains("(0 lost, 11 repeated)")

    lost = run_command("play - --loss 100 --tries 3", input: "maintainers a b\nsync a b")
    expect lost.exit_code == 0 and lost.stdout.contains("(3 lost, 0 repeated)")

    first = run_command("play in --loss 40 --seed 1")
    expect first == run_command("play in --loss 40 --seed 1")
    expect first != run_command("play in --loss 40 --seed 2")
  })
}

const hole: [u8] = embed "../scenarios/hole.txt"

test "a trace shows an event concealed, its descendants hidden, and the hole chased"
    with scenarios {
  with_tool(() => {
    scenarios.write_file("hole.txt", hole)
    printed = run_command("play hole.txt --filter-bits 2 --trace").stdout
    expect printed.lines().filter(line => line.contains("sync 2  ") or line.starts_with("==")) == [
      "   198 ms  sync 2  ann -> bob  hello: 1 head, 1-byte filter",
      "   235 ms  sync 2  bob -> ann  welcome: 1 head, 1-byte filter, sends d3030a0f 2777e76d, wants daf51210",
      "== ann, so far: 2 issues, 4 events shown, 2 hidden",
      "   248 ms  sync 2  ann -> bob  chase: sends 31ffbb5c 51691654 daf51210, wants a9345c83",
      "   260 ms  sync 2  bob -> ann  answer: sends a9345c83",
      "   260 ms  sync 2  complete",
      "   295 ms  sync 2  ann -> bob  goodbye",
      "== ann, bob: 2 issues, 7 events shown, 0 hidden",
    ]
  })
}

test "a trace shows a concealed chain chased, one event in each round trip" with scenarios {
  scenario = """
    maintainers ann bob
    open ann a Crash on exit
    sync bob ann
    comment ann a I can reproduce it.
    comment ann a I have a fix.
    comment bob a It began with 2.1.
    sync bob ann
    """
  with_tool(() => {
    scenarios.write_file("team/week.txt", scenario)
    result = run_command("play team/week.txt --filter-bits 0 --trace")
    expect column(result.stdout, "round trips") == ["1", "3"]
    expect column(result.stdout, "holes") == ["0", "2"]
    expect result == CommandResult { stdout: recorded("syncs/concealed_chain") }
  })
}

test "a trace says which messages leave events waiting" with scenarios {
  with_tool(() => {
    printed = run_command("play in --batch 1 --trace").stdout
    expect printed.lines().filter(line => line.contains("sync 2  ")) == [
      "   198 ms  sync 2  ann -> bob  hello: 1 head, 2-byte filter",
      "   235 ms  sync 2  bob -> ann  welcome: 1 head, 3-byte filter, sends 7da146fb, wants 54c9461a, more to come",
      "   248 ms  sync 2  ann -> bob  chase: sends 54c9461a",
      "   260 ms  sync 2  bob -> ann  answer: sends f9de689a",
      "   260 ms  sync 2  complete",
      "   295 ms  sync 2  ann -> bob  goodbye",
    ]
  })
}

test "a trace shows losses and forgetting, up to a mistake in the scenario" with scenarios {
  scenario = "maintainers a b\nloss 100\ncall a b\nwait 200\nforget a\nforget c"
  with_tool(() => {
    expect run_command("play - --trace", input: scenario).stdout.lines() == [
      "     0 ms  sync 1  a -x b  hello: 0 heads, 1-byte filter",
      "   150 ms  sync 1  a -x b  hello: 0 heads, 1-byte filter",
      "   200 ms  a forgets every peer",
      "   200 ms  sync 1  forgotten",
      "",
    ]
  })
}

test "makes up a run of the size that's asked for" with scenarios {
  with_tool(() => {
    result = run_command("random --maintainers 4 --events 50 --syncs 7 --forget 50 --brief")
    expect result.exit_code == 0 and result.stdout.starts_with("== ann, bob, cat, dan: ")
    expect result.stdout.contains(", 50 events shown, 0 hidden\n")
    expect result.stdout.lines()[2].words().list()[..2] == ["Syncs", "12"]
    expect run_command("random --events 0 --syncs 0").stdout.ends_with("All laptops agree.\n")
    expect run_command("random --maintainers 1").exit_code == 2
  })
}

test "a seed gives the same made-up run as ever, with every fault at once" with scenarios {
  faults = "--loss 20 --repeat 20 --forget 30 --filter-bits 1"
  with_tool(() => {
    result = run_command("random --seed 3 --events 8 --syncs 4 {faults} --batch 2")
    expect counts(result.stdout) == ["== ann, bob, cat: 2 issues, 8 events shown, 0 hidden"]
    expect result == CommandResult { stdout: recorded("syncs/rough_random_run") }
  })
}

test "a mistake in the scenario exits with 1, after what was printed before it" with scenarios {
  with_tool(() => {
    expect run_command("play -", input: "maintainers ann\nshow ann\nshow bob") == CommandResult {
      exit_code: 1,
      stdout: "== ann, so far: 0 issues, 0 events shown, 0 hidden\n\n",
      stderr: "issue-sync: line 3: bob isn't a maintainer\n",
    }
  })
}

test "a wrong option or an unreadable scenario exits with 2" with scenarios {
  with_tool(() => {
    expect run_command("play missing.txt") == CommandResult {
      exit_code: 2,
      stderr: "issue-sync: \"missing.txt\": no such file or folder\n",
    }

    scenarios.write_file("binary", [u8(0xff)])
    expect run_command("play binary")
      == CommandResult { exit_code: 2, stderr: "issue-sync: the scenario isn't UTF-8\n" }

    for option in ["--loss 101", "--repeat=-1", "--tries 0", "--filter-bits 65"] {
      expect run_command("play in {option}").exit_code == 2
    }
  })
}

test "a batch is a whole number of at least 1" with scenarios {
  with_tool(() => {
    for command in ["play in", "random"] {
      for size in ["0", "-1", "1.5", "two", ""] {
        result = run_command("{command} --batch={size}")
        expect result.exit_code == 2 and result.stdout == "" and result.stderr.contains("--batch")
      }
    }
  })
}

test "a reader that goes away ends the tool with 141" with scenarios {
  with_tool(() => {
    process = start_command("play in")
    process.close_output()
    expect process.wait_for_exit(1m) == 141
  })
}
