// Where duplicates are listed, in chains and in circles.
import random
import server/scenarios
import ./command { counts, headings, outline, recorded, report_of }
import ./history { History }
import ./issues
import ./marks { mark_for, plain_last_mark, plain_original, plain_standing, triage }
import ./report { laptop_section }
import ./samples { graph_of, in_layers }
import ./simulation { Setup, Simulation }

test "a duplicate follows its original's events, once its mark has arrived" with scenarios {
  scenario = """
    maintainers ann bob
    open ann crash Crash on exit
    open bob segv Segfault when quitting
    comment bob segv It started in 1.3.
    open ann docs Document the parser
    sync ann bob
    duplicate bob segv crash
    show ann
    comment ann segv I see it too.
    sync ann bob
    """
  report = report_of(scenario)
  expect outline(report) == [
    "== ann, so far: 3 issues, 4 events shown, 0 hidden",
    "[open] Crash on exit",
    "[open] Segfault when quitting",
    "[open] Document the parser",
    "== ann, bob: 2 issues, 6 events shown, 0 hidden",
    "[open] Crash on exit",
    "  duplicate: [open] Segfault when quitting",
    "[open] Document the parser",
  ]
  expect report == recorded("duplicates/under_its_original")
}

test "a duplicate and its original each keep their own state" with scenarios {
  scenario = """
    maintainers ann
    open ann slow Slow with long names
    open ann docs Document the parser
    open ann hash Names are hashed twice
    comment ann slow duplicate of 74ec51c5
    close ann slow
    show ann
    reopen ann slow
    close ann hash
    """
  report = report_of(scenario)
  expect outline(report) == [
    "== ann, so far: 2 issues, 5 events shown, 0 hidden",
    "[open] Document the parser",
    "[open] Names are hashed twice",
    "  duplicate: [closed] Slow with long names",
    "== ann: 2 issues, 7 events shown, 0 hidden",
    "[open] Document the parser",
    "[closed] Names are hashed twice",
    "  duplicate: [open] Slow with long names",
  ]
  expect report == recorded("duplicates/own_states")
}

test "a brief report doesn't count duplicates" with scenarios {
  scenario = """
    maintainers ann bob cat
    open ann a Crash on exit
    open bob b Segfault when quitting
    open bob c Core dump at shutdown
    sync ann bob
    sync cat bob
    duplicate ann b a
    duplicate bob c a
    sync ann bob
    """
  report = report_of(scenario, "--brief --batch 1")
  expect counts(report) == [
    "== ann, bob: 1 issue, 5 events shown, 0 hidden",
    "== cat: 3 issues, 3 events shown, 0 hidden",
  ]
  expect report == recorded("duplicates/brief")
}

test "a duplicate of a duplicate goes under the same original, in the usual order" with scenarios {
  scenario = """
    maintainers ann
    open ann a Hang on exit
    open ann b Crash on exit
    open ann c Segfault when quitting
    open ann d Document the parser
    open ann e Core dump at shutdown
    duplicate ann e b
    duplicate ann a c
    duplicate ann c b
    comment ann b I have a fix.
    """
  report = report_of(scenario)
  expect headings(report) == [
    "[open] Crash on exit",
    "  duplicate: [open] Hang on exit",
    "  duplicate: [open] Segfault when quitting",
    "  duplicate: [open] Core dump at shutdown",
    "[open] Document the parser",
  ]
  expect report == recorded("duplicates/chain")
}

test "an issue whose mark is disputed keeps its state and its own duplicates" with scenarios {
  scenario = """
    maintainers ann bob
    open ann a Crash on exit
    open ann b Memory leak
    open ann c Killed after an hour
    open ann d Out of memory
    sync bob ann
    duplicate ann c a
    duplicate bob c b
    duplicate ann d c
    duplicate bob d c
    close bob c
    sync ann bob
    """
  report = report_of(scenario)
  expect headings(report) == [
    "[open] Crash on exit",
    "[open] Memory leak",
    "[closed] Killed after an hour  (duplicate disputed)",
    "  duplicate: [open] Out of memory",
  ]
  expect report == recorded("duplicates/under_a_disputed_mark")
}

test "turning a mark round swaps the two issues, until the circle is broken" with scenarios {
  scenario = """
    maintainers ann
    open ann a Crash on exit
    open ann b Segfault when quitting
    duplicate ann b a
    duplicate ann a b
    show ann
    comment ann a not a duplicate
    """
  report = report_of(scenario)
  expect outline(report) == [
    "== ann, so far: 1 issue, 4 events shown, 0 hidden",
    "[open] Segfault when quitting",
    "  duplicate: [open] Crash on exit",
    "== ann: 1 issue, 5 events shown, 0 hidden",
    "[open] Crash on exit",
    "  duplicate: [open] Segfault when quitting",
  ]
  expect report == recorded("duplicates/turned_round")
}

test "in a circle, the issue whose last mark is listed first keeps its place" with scenarios {
  scenario = """
    maintainers ann bob
    open ann a Crash on exit
    open ann b Segfault when quitting
    open ann c Core dump at shutdown
    open ann d Hang on exit
    duplicate ann d a
    sync bob ann
    duplicate bob c a
    comment ann a I have a fix.
    duplicate ann a b
    duplicate ann b c
    sync ann bob
    """
  report = report_of(scenario)
  expect headings(report) == [
    "[open] Core dump at shutdown",
    "  duplicate: [open] Crash on exit",
    "  duplicate: [open] Segfault when quitting",
    "  duplicate: [open] Hang on exit",
  ]
  expect report == recorded("duplicates/circle")
}

test "a circle that's made apart isn't disputed" with scenarios {
  scenario = """
    maintainers ann bob
    open ann a Crash on exit
    open ann b Segfault when quitting
    open ann c Document the parser
    sync bob ann
    comment ann c I have a draft.
    duplicate ann a b
    duplicate bob b a
    sync ann bob
    """
  report = report_of(scenario)
  expect headings(report) == [
    "[open] Segfault when quitting",
    "  duplicate: [open] Crash on exit",
    "[open] Document the parser",
  ]
  expect report == recorded("duplicates/circle_made_apart")
}

test "two issues marked apart as duplicates of each other are both listed, the same everywhere" {
  var simulation = Simulation(["ann", "bob"], Setup {})
  crash = simulation.write(0, :open("Crash"))
  segfault = simulation.write(0, :open("Segfault"))
  simulation.call(1, 0)
  simulation.wait_until_quiet()
  by_ann = simulation.write(0, :comment(crash, mark_for(segfault)))
  by_bob = simulation.write(1, :comment(segfault, mark_for(crash)))
  simulation.call(1, 0)
  simulation.wait_until_quiet()

  expect laptop_section("either", simulation.history(each(0, 1)), :full) == """
    == either: 1 issue, 4 events shown, 0 hidden
    [open] Crash
      {crash.short()}  ann opened it
      {by_ann.short()}  ann: duplicate of {segfault.short()}  (after {segfault.short()})
      duplicate: [open] Segfault
        {segfault.short()}  ann opened it  (after {crash.short()})
        {by_bob.short()}  bob: duplicate of {crash.short()}  (after {segfault.short()})

    """
}

// Follows each issue's originals for as long as any chain could be, and then once round its circle.
fn plain_roots(originals: [Size], last_marks: [Size?]) -> List<Size> {
  List.filled_by(originals.size, start => {
    var trail: List<Size> = [start]
    for step in 0..2 * originals.size { trail.push(originals[trail[step]]) }

    trail[originals.size..].sorted_by(at => last_marks[at] else -1)[0]
  })
}

test "an older issue that leads into a circle doesn't take the place of the circle's first" {
  expect roots_of([3, 2, 3, 1, 4], [5, 6, 7, 8, none]) == [1, 1, 1, 1, 4]
}

test "every way of marking five issues has the roots that a plain model gives" {
  last_marks: List<Size?> = each([5, 6, 7, 8, 9], [9, 8, 7, 6, 5], [7, 9, 5, 8, 6])
  for way in 0..5.pow(5) {
    originals: List<Size> = List.filled_by(5, at => way / 5.pow(at) % 5)
    expect roots_of(originals, last_marks) == plain_roots(originals, last_marks)
  }
}

test "marks made apart group the issues as a plain model does, however they arrived" (seed: u32) {
  var rng = random.new(seed)
  for laptop in triage(edit rng) {
    listed = issues.list(laptop.shown)
    all: List<Size> = List.filled_by(listed.size, at => at)
    ordered = in_layers(laptop.shown.events.values())
    roots = plain_roots(
      all.map(at => plain_original(listed, at)),
      all.map(at => plain_last_mark(listed, at, ordered)),
    )

    var arrivals = laptop.shown.events.values()
    rng.shuffle(edit arrivals)
    groups = groups_of(issues.list(graph_of(arrivals)))
    expect groups.keys() == all.filter(at => roots[at] == at)
    expect listed.map(issue => issue.marking is :disputed)
      == all.map(at => plain_standing(listed, at).size > 1)
    for root, under in groups {
      expect under == all.filter(at => at != root and roots[at] == root)
    }
  }
}

test "a mark by someone who has seen everything always takes its issue out of its place" (
  seed: u32,
) {
  var rng = random.new(seed), history = History()
  opened = List.filled_by(4, n => history.write("ann", :open("issue {n}")))
  for _ in 0..12 {
    at = rng.below(4)
    (issue, original) = (opened[at], opened[(at + rng.between(1, 3)) % 4])
    history.write("ann", :comment(issue, mark_for(original)))

    listed = issues.list(history.shown)
    expect groups_of(listed).any((root, under) => {
      ids = under.map(other => listed[other].id)
      ids.has(issue) and (listed[root].id == original or ids.has(original))
    })
  }
}
