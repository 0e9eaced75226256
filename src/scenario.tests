import server/scenarios { CommandResult, run_command }
import ./command { outline, recorded, report_of }
import ./issues
import ./main { with_tool }
import ./samples { lookalikes }

fn played(lines: [Str]) -> (Simulation, Text) {
  var output = ""
  simulation = play(lines.join("\n"), Setup {}, edit output)
  (simulation, output)
}

// The problem with a line that comes after Ann has opened an issue.
fn problem_with(line: Str) -> Text {
  _ = played(["maintainers ann bob", "", "open ann crash Crash", line]) catch mistake {
    expect mistake.line_number == 4
    return mistake.problem
  }

  "none"
}

test "the steps write to issues and sync them" {
  (simulation, output) = played([
    "# A comment",
    "maintainers ann bob",
    "open ann crash Crash on  input #2",
    "show bob",
    "sync ann bob",
    "  comment bob crash Me too",
    "close bob crash",
    "reopen bob crash",
    "call ann bob",
  ])
  expect output == "== bob, so far: 0 issues, 0 events shown, 0 hidden\n\n"

  [issue] = issues.list(simulation.history(0).shown) else panic("expected one issue")
  expect issue.events.map(event => event.action) == [
    :open("Crash on input #2"),
    :comment(issue.id, "Me too"),
    :close(issue.id),
    :reopen(issue.id),
  ]
}

test "the steps control time, faults and forgetting" {
  (simulation, _) = played([
    "maintainers ann bob",
    "loss 100",
    "call ann bob",
    "wait",
    "call bob ann",
    "wait 160",
    "forget bob",
    "loss 0",
    "repeat 100",
    "sync ann bob",
  ])
  expect simulation.syncs.map(sync => (sync.status, sync.retries))
    == [(:gave_up, 19), (:forgotten, 1), (:complete, 0)]
  expect simulation.traffic.lost == 22 and simulation.traffic.repeated == 4
}

test "each mistake is named" {
  expect problem_with("merge ann bob") == "there's no step called `merge`"
  expect problem_with("maintainers cat") == "`maintainers` can only be the first step"
  expect problem_with("sync ann") == "expected `sync CALLER PEER`"
  expect problem_with("comment ann crash") == "expected `comment NAME LABEL TEXT`"
  expect problem_with("sync ann ann") == "a sync needs two different maintainers"
  expect problem_with("forget cat") == "cat isn't a maintainer"
  expect problem_with("open bob crash Again") == "the label `crash` is taken"
  expect problem_with("close ann hang") == "no issue has the label `hang`"
  expect problem_with("close bob crash") == "bob can't see `crash` yet"
  expect problem_with("loss 101") == "`101` isn't a whole number from 0 to 100"
  expect problem_with("wait -1") == "`-1` isn't a whole number from 0 to 4294967295"
}

test "`duplicate` writes a comment with the original's id" {
  (simulation, _) =
    played(["maintainers ann", "open ann a Crash", "open ann b Segfault", "duplicate ann b a"])
  [crash, segfault] = issues.list(simulation.history(0).shown) else panic("expected two issues")
  expect segfault.events.map(event => event.action)
    == [:open("Segfault"), :comment(segfault.id, "duplicate of {crash.id.short()}")]
}

test "`duplicate` needs two different issues that its author can see" {
  expect problem_with("duplicate ann crash") == "expected `duplicate NAME LABEL ORIGINAL`"
  expect problem_with("duplicate ann crash crash") == "an issue can't be a duplicate of itself"
  expect problem_with("duplicate ann crash hang") == "no issue has the label `hang`"

  apart: List<Str> = ["maintainers ann bob", "open ann a Crash", "open bob b Segfault"]
  expect played(apart + [each("duplicate bob a b", "duplicate bob b a")]) fails Mistake {
    line_number: 4,
    problem: "bob can't see `a` yet",
  }
}

test "marking with an unseen original, or with the issue itself, is a mistake" with scenarios {
  with_tool(() => {
    unseen = """
      maintainers ann bob
      open ann crash Crash on exit
      open bob segv Segfault when quitting
      duplicate bob segv crash
      """
    expect run_command("play -", input: unseen)
      == CommandResult { exit_code: 1, stderr: "issue-sync: line 4: bob can't see `crash` yet\n" }

    itself = """
      maintainers ann
      open ann crash Crash on exit
      duplicate ann crash crash
      """
    expect run_command("play -", input: itself) == CommandResult {
      exit_code: 1,
      stderr: "issue-sync: line 3: an issue can't be a duplicate of itself\n",
    }
  })
}

test "marking with an id that fits several other issues is a mistake" with scenarios {
  [crash, hang, _] = lookalikes()
  scenario = """
    maintainers ann bob
    {crash.step}
    {hang.step}
    open ann c Segfault
    sync ann bob
    duplicate ann c a
    """
  with_tool(() => {
    expect run_command("play -", input: scenario) == CommandResult {
      exit_code: 1,
      stderr: "issue-sync: line 6: the ID of `a`, 1fa97306, fits several issues that ann can see\n",
    }
  })
}

test "`duplicate` marks its issue with just that original, or else is a mistake" {
  [crash, hang, _] = lookalikes()
  var lines: List<Str> = ["maintainers ann bob", crash.step, hang.step, "open ann c Leak"]
  (has_synced, label, original) = each(
    (false, "c", "a"),
    (false, "a", "c"),
    (true, "a", "b"),
    (true, "b", "a"),
    (true, "a", "c"),
    (true, "c", "a"),
    (true, "c", "b"),
  )
  if has_synced { lines.push("sync ann bob") }
  step = "duplicate ann {label} {original}"
  if has_synced and label == "c" {
    expect played(lines + [step]) fails Mistake { line_number: 6, .. }
    return
  }

  listed = issues.list(played(lines + [step, "sync ann bob"]).0.history(each(0, 1)).shown)
  labels = Map.of_pairs([(crash.title, "a"), (hang.title, "b"), ("Leak", "c")])
  label_of = Map.of(listed, issue => (issue.id, labels[issue.title]))
  marked = listed.filter_map(issue => {
    :duplicate(id) = issue.marking else return none
    "{label_of[issue.id]} of {label_of[id]}"
  })

  expect marked == ["{label} of {original}"]
}

const readme: [u8] = embed "../README.md"

test "the steps that are known are just those that README.md lists" {
  section = readme.utf8_lossy().split_text("## ").first_where(part => part.starts_with("Scenarios"))
    else panic("README.md has a section on scenarios")

  // A row's first cell has one or more steps, each in backticks.
  var listed = Set<Text>()
  for row in section.lines().filter(line => line.starts_with("| `")) {
    for word in row[1..].cut('|').0.words() {
      if word.starts_with("`") { listed.add(word.trim_suffix(",").trim_chars("`")) }
    }
  }

  expect listed.keys().sorted() == Verb.all.map(verb => "{verb.name}").sorted()
}

test "a scenario starts with its maintainers" {
  expect played(["\u{feff}maintainers ann bob\r", ""]).0.names == ["ann", "bob"]
  expect played([each("", "maintainers", "sync ann bob")]) fails Mistake {
    line_number: 1,
    problem: "a scenario starts with `maintainers NAME...`",
  }

  expect played(["maintainers ann ann"]) fails Mistake { problem: "ann is listed twice", .. }
  expect played(["maintainers a\0"]) fails Mistake {
    problem: "a name can't hold a control character",
    ..,
  }
}

table Operand | text: Str {
  ann         | "ann"
  bob         | "bob"
  label       | "crash"
  number      | "60"
  huge        | "99999999999999999999"
}

test "any line is played or refused, and no sync is left under way" (
  lines: List<(Verb, Operand?, Operand?, Operand?)>,
) {
  var player = Player { simulation: Simulation(["ann", "bob"], Setup {}) }, output = ""
  for (verb, a, b, c) in lines {
    player.step(verb.name, [a, b, c].filter_map(operand => operand?.text), edit output) catch _ {}
  }

  player.simulation.wait_until_quiet()
  expect player.simulation.syncs.all(sync => sync.status is not :under_way)
}

// A line on which the step works, once Ann has opened two issues.
table sample_of(verb: Verb) -> Str {
  :maintainers => "maintainers ann bob"
  :open        => "open ann hang Hang"
  :comment     => "comment ann crash Thanks"
  :close       => "close ann crash"
  :reopen      => "reopen ann crash"
  :duplicate   => "duplicate ann leak crash"
  :sync        => "sync ann bob"
  :call        => "call ann bob"
  :wait        => "wait"
  :forget      => "forget ann"
  :loss        => "loss 5"
  :repeat      => "repeat 5"
  :show        => "show ann"
}

test "a remark after any step is refused, unless it's part of a title or a comment" (
  verb: Verb,
  words: List<Operand>,
  is_spaced: Bool,
) {
  remark = "#{if is_spaced { " " } else { "" }}{words.map(word => word.text).join(" ")}"
  before: List<Str> = if verb is :maintainers {
    []
  } else {
    ["maintainers ann bob", "open ann crash Crash", "open ann leak Leak"]
  }

  _ = played(before + [sample_of(verb)])

  line = "{sample_of(verb)} {remark}"
  if verb is :open | :comment {
    :open(text) | :comment(_, text) = played(before + [line]).0
        .history(0).shown.events
        .value_at(2).action
      else panic("the step wrote some text")
    expect text.ends_with(remark.trim())
  } else {
    _ = played(before + [line]) catch mistake {
      expect mistake.line_number == before.size + 1
      return
    }

    panic("the remark was taken for operands")
  }
}

test "a remark after the maintainers is refused, and doesn't name laptops" with scenarios {
  with_tool(() => {
    expect run_command("play -", input: "maintainers ann bob # team") == CommandResult {
      exit_code: 1,
      stderr: "issue-sync: line 1: `#` can't be a name, since it starts with `#`\n",
    }

    scenario = "# Our team\nmaintainers ann bob #team\nopen ann crash Crash on start\n"
    expect run_command("play -", input: scenario) == CommandResult {
      exit_code: 1,
      stderr: "issue-sync: line 2: `#team` can't be a name, since it starts with `#`\n",
    }
  })
}

test "a `#` inside a name, or in a label, a title or a comment, is plain text" with scenarios {
  scenario = """
    maintainers ann c#dev
    open c#dev #2 Same as #1
    comment c#dev #2 # not a remark
    sync ann c#dev
    """
  report = report_of(scenario)
  expect outline(report)
    == ["== ann, c#dev: 1 issue, 2 events shown, 0 hidden", "[open] Same as #1"]
  expect report.contains("c#dev: # not a remark")
  expect report == recorded("scenarios/hash_signs")
}
