// Whether an issue is open, closed or disputed.
import random
import server/scenarios
import ./command { headings, outline, recorded, report_of }
import ./events { Event }
import ./history { History }
import ./issues
import ./samples { graph_of, with_ancestors }

test "a close doesn't bury a reopen that its author hadn't seen" with scenarios {
  scenario = """
    maintainers ann bob
    open ann crash Crash on start
    open ann docs Docs are stale
    sync ann bob
    close ann crash
    reopen ann crash
    comment bob docs one
    comment bob docs two
    comment bob docs three
    close bob crash
    sync ann bob
    """
  report = report_of(scenario)
  expect headings(report) == ["[open, disputed] Crash on start", "[open] Docs are stale"]
  expect report == recorded("states/unseen_reopen")
}

test "a comment doesn't settle a dispute, but a close by someone who saw both sides does"
    with scenarios {
  scenario = """
    maintainers ann bob
    open ann crash Crash on start
    close ann crash
    sync ann bob
    reopen ann crash
    reopen bob crash
    close bob crash
    sync ann bob
    comment ann crash Is it fixed or not?
    show ann
    close ann crash
    show bob
    sync ann bob
    """
  report = report_of(scenario)
  expect outline(report) == [
    "== ann, so far: 1 issue, 6 events shown, 0 hidden",
    "[open, disputed] Crash on start",
    "== bob, so far: 1 issue, 5 events shown, 0 hidden",
    "[open, disputed] Crash on start",
    "== ann, bob: 1 issue, 7 events shown, 0 hidden",
    "[closed] Crash on start",
  ]
  expect report == recorded("states/settled_dispute")
}

test "two closes, or two reopens, on different branches aren't a dispute" with scenarios {
  scenario = """
    maintainers ann bob
    open ann crash Crash on start
    open ann docs Docs are stale
    close ann docs
    sync ann bob
    close ann crash
    close bob crash
    reopen ann docs
    reopen bob docs
    sync bob ann
    """
  report = report_of(scenario)
  expect headings(report) == ["[closed] Crash on start", "[open] Docs are stale"]
  expect report == recorded("states/same_change_twice")
}

test "a close that follows only one of two reopens is disputed" with scenarios {
  scenario = """
    maintainers ann bob cat
    open ann crash Crash on start
    close ann crash
    sync ann bob
    sync ann cat
    reopen ann crash
    reopen cat crash
    sync ann bob
    close bob crash
    show bob
    sync bob cat
    """
  report = report_of(scenario)
  expect outline(report) == [
    "== bob, so far: 1 issue, 4 events shown, 0 hidden",
    "[closed] Crash on start",
    "== ann: 1 issue, 3 events shown, 0 hidden",
    "[open] Crash on start",
    "== bob, cat: 1 issue, 5 events shown, 0 hidden",
    "[open, disputed] Crash on start",
  ]
  expect report == recorded("states/one_of_two_reopens")
}

test "a close overrules a reopen through another issue's events" with scenarios {
  scenario = """
    maintainers ann bob cat
    open ann crash Crash on start
    open ann docs Docs are stale
    close ann crash
    reopen ann crash
    sync ann bob
    comment bob docs See #1
    sync bob cat
    comment cat docs Done
    close cat crash
    sync cat ann
    sync cat bob
    """
  report = report_of(scenario)
  expect headings(report) == ["[closed] Crash on start", "[open] Docs are stale"]
  expect report == recorded("states/through_another_issue")
}

test "a close and a reopen on different branches end the same way everywhere" {
  root = Event([], "ann", :open("Crash"))
  close = Event([root.id], "ann", :close(root.id))
  reopen = Event([root.id], "bob", :reopen(root.id))
  expect issues.list(graph_of([root, close, reopen]))
    == issues.list(graph_of([reopen, close, root]))
}

// An issue's state, from events that are in any order. It's quickest with the oldest first.
pub fn plain_state(all: [Event], issue: Id) -> State {
  changes = all.filter(event => event.action == :close(issue) or event.action == :reopen(issue))
  overruled = with_ancestors(all.reversed(), changes.flat_map(change => change.parents))
  standing = changes.filter(change => not overruled.has(change.id))
  if standing.all(change => change.action is :reopen(_)) { return :open }
  if standing.all(change => change.action is :close(_)) { :closed } else { :disputed }
}

// Three maintainers who comment on, close and reopen a few issues, and now and then catch up.
fn quarrel(issue_count: Size, step_count: Size, edit rng: random.Rng) -> List<Event> {
  var first = History(), made = List<Event>()
  opened = List.filled_by(issue_count, n => first.write("ann", :open("issue {n}")))
  made.append(first.shown.events.values())
  var laptops = List.filled(3, first)
  for _ in 0..step_count {
    (who, issue) = (rng.below(3), opened[rng.below(issue_count)])
    action: Action = match rng.below(6) {
      0..=1 => :close(issue)
      2..=3 => :reopen(issue)
      else => :comment(issue, "remark")
    }

    if rng.below(5) == 0 {
      laptops[who].add_all(laptops[rng.below(3)].shown.events.values())
    }

    id = laptops[who].write("maintainer {who}", action)
    made.push(laptops[who].shown.events[id])
  }

  made
}

test "an issue is closed only if each reopen was seen by someone who then closed it" (seed: u32) {
  var rng = random.new(seed)
  all = quarrel(3, 20, edit rng)
  for issue in issues.list(graph_of(all)).filter(issue => issue.state is :closed) {
    closes = all.filter(event => event.action == :close(issue.id))
    seen = with_ancestors(all.reversed(), closes.map(close => close.id))
    expect all.all(event => event.action != :reopen(issue.id) or seen.has(event.id))
  }
}

test "each quarrel ends as a plain model says, however its events arrived" {
  var seen = Map<State, Int>()
  for seed in 0..40 {
    // The longest have more issues than a word has bits.
    issue_count = if seed < 4 { 150 } else { seed % 5 + 1 }
    var rng = random.new(seed), all = quarrel(issue_count, 20 + 3 * issue_count, edit rng)
    expected = Map.of(all[..issue_count], opening => (opening.id, plain_state(all, opening.id)))
    rng.shuffle(edit all)
    expect Map.of(issues.list(graph_of(all)), issue => (issue.id, issue.state)) == expected
    for _, state in expected { seen.increment(state) }
  }

  expect State.all.all(state => seen[state] >= 20)
}
