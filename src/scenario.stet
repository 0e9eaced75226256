// Plays a scenario: a text with one step on each line. README.md lists the steps.
import printf
import ./events { Action, Id }
import ./marks { IssueIndex, mark_for }
import ./messages { Address }
import ./report
import ./simulation { Percent, Setup, Simulation }

pub data Mistake { line_number: Int, problem: Text }

type Problem { text: Text }

table Verb    | operands: Str {
  maintainers | "NAME..."
  open        | "NAME LABEL TITLE"
  comment     | "NAME LABEL TEXT"
  close       | "NAME LABEL"
  reopen      | "NAME LABEL"
  duplicate   | "NAME LABEL ORIGINAL"
  sync        | "CALLER PEER"
  call        | "CALLER PEER"
  wait        | "[MILLISECONDS]"
  forget      | "NAME"
  loss        | "PERCENT"
  repeat      | "PERCENT"
  show        | "NAME"
}

type Player {
  simulation: Simulation,
  // The issues, by the labels that the scenario gave them.
  issues: Map<Text, Id> = Map(),
  // The same issues, whichever laptops show them.
  index: IssueIndex = IssueIndex(),
}

// Adds what the steps print to `output`, and returns the simulation once it's quiet.
pub fn play(scenario: Str, setup: Setup, edit output: Text) -> Simulation {
  var player: Player? = none
  for index, line in scenario.trim_prefix("\u{feff}").lines() {
    words = line.words().list()
    if words.is_empty() or words[0].starts_with("#") { continue }
    {
      if edit player is some(started) {
        started.step(words[0], words[1..], edit output)
      } else {
        player = Player { simulation: Simulation(maintainers(words), setup) }
      }
    } catch Problem(problem) {
      if edit player is some(started) { output.add(report.trace_section(edit started.simulation)) }
      fail Mistake { line_number: index + 1, problem: problem.text }
    }
  }

  var finished = player else fail Mistake { line_number: 1, problem: no_maintainers }
  finished.simulation.wait_until_quiet()
  finished.simulation
}

const no_maintainers = "a scenario starts with `maintainers NAME...`"

fn maintainers(words: [Str]) -> List<Text> {
  ["maintainers", _, ..] = words else fail Problem { text: no_maintainers }
  var names = Set<Text>()
  for name in words[1..] {
    // It's likely the start of a remark, whose words would all become laptops.
    if name.starts_with("#") {
      fail Problem { text: "`{name}` can't be a name, since it starts with `#`" }
    }

    if printf.replace_control_chars(name) != name {
      fail Problem { text: "a name can't hold a control character" }
    }

    if not names.add(name) { fail Problem { text: "{name} is listed twice" } }
  }

  names.into_list()
}

fn Player.step(edit self, word: Str, operands: [Str], edit output: Text) {
  verb = Verb.from_name(word) else fail Problem { text: "there's no step called `{word}`" }
  match (verb, operands) {
    (:maintainers, _) => fail Problem { text: "`maintainers` can only be the first step" }
    (:open, [name, label, _, ..]) => {
      if @issues.has(label) { fail Problem { text: "the label `{label}` is taken" } }
      id = @write(name, label, :open(operands[2..].join(" ")))
      @issues[label] = id
      @index.add(id)
    }
    (:comment, [name, label, _, ..]) =>
      @write(name, label, :comment(@issue(label), operands[2..].join(" ")))
    (:close, [name, label]) => @write(name, label, :close(@issue(label)))
    (:reopen, [name, label]) => @write(name, label, :reopen(@issue(label)))
    (:duplicate, [name, label, original]) => @mark(name, label, original)
    (:sync, [caller, peer]) => {
      @call(caller, peer)
      @simulation.wait_until_quiet()
    }
    (:call, [caller, peer]) => @call(caller, peer)
    (:wait, []) => @simulation.wait_until_quiet()
    (:wait, [ms]) => @simulation.wait(milliseconds(ms))
    (:forget, [name]) => @simulation.forget(@address(name))
    (:loss, [chance]) => @simulation.faults.loss = percent(chance)
    (:repeat, [chance]) => @simulation.faults.repeat = percent(chance)
    (:show, [name]) => {
      output.add(report.trace_section(edit @simulation))
      history = @simulation.history(@address(name))
      output.add("{report.laptop_section("{name}, so far", history, :full)}\n")
    }
    else => fail Problem { text: "expected `{verb.name} {verb.operands}`" }
  }
}

fn Player.write(edit self, name: Str, label: Str, take action: Action) -> ignorable Id {
  at = @address(name)
  @simulation.write(at, action) catch _ { fail not_seen(name, label) }
}

fn Player.mark(edit self, name: Str, label: Str, original_label: Str) {
  (issue, original) = (@issue(label), @issue(original_label))
  if label == original_label {
    fail Problem { text: "an issue can't be a duplicate of itself" }
  }

  shown = @simulation.history(@address(name)).shown
  if not shown.has(original) { fail not_seen(name, original_label) }

  text = mark_for(original)
  if @index.is_ambiguous(shown, issue, text) {
    id = "the ID of `{original_label}`, {original.short()},"
    fail Problem { text: "{id} fits several issues that {name} can see" }
  }

  @write(name, label, :comment(issue, text))
}

fn not_seen(name: Str, label: Str) -> Problem { Problem { text: "{name} can't see `{label}` yet" } }

fn Player.call(edit self, caller: Str, peer: Str) {
  (from, to) = (@address(caller), @address(peer))
  if from == to {
    fail Problem { text: "a sync needs two different maintainers" }
  }

  @simulation.call(from, to)
}

fn Player.address(self, name: Str) -> Address {
  @simulation.names.find(name) else fail Problem { text: "{name} isn't a maintainer" }
}

fn Player.issue(self, label: Str) -> Id {
  @issues.get(label) else fail Problem { text: "no issue has the label `{label}`" }
}

fn percent(word: Str) -> Percent {
  if word.to_int() is some(number) and Percent.of(number) is some(chance) { return chance }
  fail Problem { text: "`{word}` isn't a whole number from 0 to 100" }
}

fn milliseconds(word: Str) -> u32 {
  if word.to_int() is some(number) and u32.of(number) is some(ms) { return ms }
  fail Problem { text: "`{word}` isn't a whole number from 0 to {u32.max_value()}" }
}
