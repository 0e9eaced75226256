// Makes up a project's life from a seed: maintainers write, sync and forget at random.
import cli
import random
import ./events { Action, Id }
import ./graph { Graph }
import ./simulation { Percent, Setup, Simulation }

pub type MaintainerCount = u32 where it >= 2, "must be at least 2"

pub data Workload {
  maintainers: MaintainerCount = 3,  // how many laptops there are
  events: u32 = 20,                  // how many events are written
  syncs: u32 = 8,                    // how many syncs start while they're written
  forget: Percent = 0,               // chance that some laptop forgets its peers as a sync starts
}

pub Workload is cli.Cli { forget as "--forget PERCENT" }

// About the length of a sync, so that some syncs overlap.
const max_pause_ms = 200

// Maintainers respond to one of this many latest events.
const attention_span = 8

const first_names = ["ann", "bob", "cat", "dan", "eve", "fay", "gus", "hal"]
const symptoms = ["Crash", "Hang", "Wrong answer", "Memory leak", "Slowdown"]
const occasions = ["on empty input", "after an upgrade", "with long names", "under load", "on exit"]

const remarks = [
  "I can reproduce this.",
  "It works for me.",
  "Which version is this?",
  "I have a fix on a branch.",
  "This needs a test first.",
  "It started with the last release.",
]

// Runs the workload, and then a last round of syncs on the same faulty network.
pub fn run(workload: Workload, setup: Setup) -> Simulation {
  laptop_count = Int(workload.maintainers)
  var simulation = Simulation(List.filled_by(laptop_count, at => name_of(at)), setup)
  var rng = random.stream(setup.seed, 1)
  var events_left = Int(workload.events), syncs_left = Int(workload.syncs)
  while events_left + syncs_left > 0 {
    at = rng.below(laptop_count)
    if rng.below(events_left + syncs_left) < events_left {
      events_left -= 1
      action = choose_action(simulation.history(at).shown, edit rng)
      simulation.write(at, action) catch _ { panic("the issue was chosen from those shown") }
    } else {
      syncs_left -= 1
      if rng.below(100) < workload.forget { simulation.forget(rng.below(laptop_count)) }
      simulation.call(at, (at + rng.between(1, laptop_count - 1)) % laptop_count)
    }

    simulation.wait(u32(rng.between(0, max_pause_ms)))
  }

  simulation.wait_until_quiet()
  settle(edit simulation)
  simulation
}

// Everyone calls the first maintainer, who then has every event. Everyone but the last calls again
// to fetch them.
fn settle(edit simulation: Simulation) {
  count = simulation.names.size
  for end in [count, count - 1] {
    for caller in 1..end {
      simulation.call(caller, 0)
      simulation.wait_until_quiet()
    }
  }
}

fn name_of(at: Size) -> Text {
  name = first_names[at % first_names.size]
  if at < first_names.size { name } else { "{name}{at / first_names.size + 1}" }
}

fn choose_action(shown: Graph, edit rng: random.Rng) -> Action {
  count = shown.events.size
  if count == 0 or rng.below(100) < 15 {
    return :open("{choose(symptoms, edit rng)} {choose(occasions, edit rng)}")
  }

  recent = shown.events.value_at(rng.between(max(count - attention_span, 0), count - 1))
  issue = recent.action.issue() else recent.id
  if rng.below(100) < 80 { return :comment(issue, choose(remarks, edit rng)) }
  if was_last_closed(shown, issue) { :reopen(issue) } else { :close(issue) }
}

fn choose(phrases: [Str], edit rng: random.Rng) -> Text { phrases[rng.below(phrases.size)] }

// Whether the latest change to the issue that reached this laptop closed it.
fn was_last_closed(shown: Graph, issue: Id) -> Bool {
  for at in reverse 0..shown.events.size {
    event = shown.events.value_at(at)
    if event.action == :close(issue) { return true }
    if event.action == :reopen(issue) or event.id == issue { break }
  }

  false
}
