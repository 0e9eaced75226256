// Which comments are marks, and what the marks on an issue come to.
import random
import server/scenarios
import ./command { headings, outline, recorded, report_of }
import ./duplicates { groups_of }
import ./events { Action }
import ./history { History }
import ./issues { Issue }
import ./samples { graph_of, lookalikes, with_ancestors }

// The title of each duplicate, and that of the issue that it's listed under.
fn marks_among(arrivals: [Event]) -> List<(Text, Text)> {
  listed = issues.list(graph_of(arrivals))
  var pairs = List<(Text, Text)>()
  for root, under in groups_of(listed) {
    for at in under { pairs.push((listed[at].title, listed[root].title)) }
  }

  pairs
}

test "a later mark replaces an earlier one, and only the exact words take it off" {
  var history = History()
  [crash, leak, hang] = ["Crash", "Leak", "Hang"].map(title => history.write("ann", :open(title)))
    else panic("three issues were opened")
  steps: List<(Text, Text?)> = [
    ("not a duplicate", none),
    (mark_for(crash), "Crash"),
    (mark_for(leak), "Leak"),
    (mark_for(hang), "Leak"),
    ("duplicate of 00000000", "Leak"),
    ("duplicate of {crash.short().upper_ascii()}", "Leak"),
    ("duplicate of {crash.short().first_bytes(7)}", "Leak"),
    ("{mark_for(crash)}.", "Leak"),
    ("Not a duplicate", "Leak"),
    ("not a duplicate", none),
    (mark_for(crash), "Crash"),
  ]
  for (text, original) in steps {
    history.write("ann", :comment(hang, text))
    expect marks_among(history.shown.events.values())
      == if original is some(title) { [("Hang", title)] } else { [] }
  }
}

test "a later mark moves a duplicate, and `not a duplicate` puts it back" with scenarios {
  scenario = """
    maintainers ann bob
    open ann a Crash on exit
    open ann b Memory leak
    open ann c Killed after an hour
    duplicate ann c a
    sync bob ann
    duplicate bob c b
    show bob
    sync ann bob
    comment ann c not a duplicate
    sync bob ann
    """
  report = report_of(scenario)
  expect outline(report) == [
    "== bob, so far: 2 issues, 5 events shown, 0 hidden",
    "[open] Crash on exit",
    "[open] Memory leak",
    "  duplicate: [open] Killed after an hour",
    "== ann, bob: 3 issues, 6 events shown, 0 hidden",
    "[open] Crash on exit",
    "[open] Memory leak",
    "[open] Killed after an hour",
  ]
  expect report == recorded("marks/moved_and_taken_off")
}

test "a comment that's nearly a mark is just a comment" with scenarios {
  scenario = """
    maintainers ann
    open ann a Crash on exit
    comment ann a I can reproduce it.
    open ann b Segfault when quitting
    open ann c Memory leak
    comment ann b duplicate of 00000000
    comment ann b duplicate of 13390365
    comment ann b duplicate of 99d73a8c perhaps
    comment ann b Duplicate of 99d73a8c
    duplicate ann c a
    comment ann c duplicate of 64b6d3ca
    comment ann c not a duplicate after all
    """
  report = report_of(scenario)
  expect headings(report)
    == ["[open] Crash on exit", "  duplicate: [open] Memory leak", "[open] Segfault when quitting"]
  expect report == recorded("marks/nearly_marks")
}

test "a comment becomes a mark when its original arrives" with scenarios {
  scenario = """
    maintainers ann bob
    open ann a Crash on exit
    open bob b Segfault   when  quitting
    comment bob b duplicate of 99d73a8c
    show bob
    sync bob ann
    show bob
    """
  report = report_of(scenario, "--brief")
  expect outline(report) == [
    "== bob, so far: 1 issue, 2 events shown, 0 hidden",
    "[open] Segfault when quitting",
    "== bob, so far: 1 issue, 3 events shown, 0 hidden",
    "[open] Crash on exit",
    "  duplicate: [open] Segfault when quitting",
    "== ann, bob: 1 issue, 3 events shown, 0 hidden",
  ]
  expect report == recorded("marks/original_arrives")
}

test "a title isn't a mark" {
  crash = Event([], "ann", :open("Crash"))
  expect marks_among([crash, Event([crash.id], "ann", :open(mark_for(crash.id)))]).is_empty()
}

test "marks made apart are disputed, until someone who has seen both sides settles it"
    with scenarios {
  scenario = """
    maintainers ann bob
    open ann a Crash on exit
    open ann b Memory leak
    open ann c Killed after an hour
    duplicate ann c a
    sync bob ann
    comment ann c not a duplicate
    comment bob a I have a fix.
    duplicate bob c b
    sync ann bob
    comment ann c Let me look again.
    show ann
    duplicate ann c b
    sync ann bob
    """
  report = report_of(scenario)
  expect outline(report) == [
    "== ann, so far: 3 issues, 8 events shown, 0 hidden",
    "[open] Crash on exit",
    "[open] Memory leak",
    "[open] Killed after an hour  (duplicate disputed)",
    "== ann, bob: 2 issues, 9 events shown, 0 hidden",
    "[open] Crash on exit",
    "[open] Memory leak",
    "  duplicate: [open] Killed after an hour",
  ]
  expect report == recorded("marks/settled_dispute")
}

// One maintainer's events: a few comments on the first issue, and then these texts on the third.
fn apart(take start: History, author: Str, texts: [Text], edit rng: random.Rng) -> List<Event> {
  ids = start.shown.events.keys()
  for n in 0..rng.below(4) { start.write(author, :comment(ids[0], "remark {n}")) }
  for text in texts { start.write(author, :comment(ids[2], text)) }

  start.shown.events.values()
}

test "an issue leaves its place only if all who wrote apart agree, whatever else they wrote" (
  seed: u32,
) {
  var rng = random.new(seed), start = History()
  ids = ["Crash", "Leak", "Hang"].map(title => start.write("ann", :open(title)))
  choices: List<Text> = [mark_for(ids[0]), mark_for(ids[1]), "not a duplicate"]
  var all = List<Event>(), last_words = Set<Text>()
  for who in 0..rng.between(2, 3) {
    texts = List.filled_by(rng.between(1, 2), _ => choices[rng.below(3)])
    last_words.add(texts[texts.size - 1])
    all.append(apart(start, "maintainer {who}", texts, edit rng))
  }

  is_agreed = last_words.size == 1 and not last_words.has("not a duplicate")
  expect groups_of(issues.list(graph_of(all))).size == if is_agreed { 2 } else { 3 }
}

test "a mark outlasts the arrival of an issue with the same short id" with scenarios {
  [crash, hang, _] = lookalikes()
  scenario = """
    maintainers ann bob
    {crash.step}
    {hang.step}
    open ann c Segfault
    duplicate ann c a
    sync ann bob
    """
  report = report_of(scenario)
  expect headings(report)
    == ["[open] {hang.title}", "[open] {crash.title}", "  duplicate: [open] Segfault"]
  expect report == recorded("marks/same_short_id")
}

test "an ID that fits its own issue and one other names that other" with scenarios {
  [crash, hang, _] = lookalikes()
  scenario = """
    maintainers ann bob
    {crash.step}
    {hang.step}
    open ann c Memory leak
    sync ann bob
    duplicate bob b a
    duplicate ann a c
    comment bob a not a duplicate
    sync ann bob
    """
  report = report_of(scenario)
  expect headings(report) == [
    "[open] {crash.title}  (duplicate disputed)",
    "  duplicate: [open] {hang.title}",
    "[open] Memory leak",
  ]
  expect report == recorded("marks/own_short_id")
}

test "a mark that follows no issue that it fits counts only while it fits just one other" {
  [crash, hang, _] = lookalikes()
  (first, second) = (crash.opening, hang.opening)
  leak = Event([], "cat", :open("Leak"))
  mark = Event([leak.id], "cat", :comment(leak.id, mark_for(first.id)))
  expect marks_among([leak, mark]).is_empty()
  expect marks_among([leak, mark, first]) == [("Leak", crash.title)]
  expect marks_among([leak, mark, first, second]).is_empty()

  fits_its_own = Event([second.id], "bob", :comment(second.id, mark_for(first.id)))
  expect marks_among([first, second, fits_its_own]) == [(hang.title, crash.title)]
}

// Three maintainers who open, mark, unmark, close and reopen issues, and now and then catch up. A
// mark may name an issue that its author hasn't seen. Each may start with an issue whose id starts
// as the others' do.
pub fn triage(edit rng: random.Rng) -> List<History> {
  var laptops = List.filled(3, History()), opened = List<Id>()
  for who, alike in lookalikes() {
    if rng.below(3) == 0 { continue }
    laptops[who].add(alike.opening)
    opened.push(alike.opening.id)
  }

  for step in 0..40 {
    who = rng.below(3)
    if rng.below(3) == 0 {
      laptops[who].add_all(laptops[rng.below(3)].shown.events.values())
    }

    seen = opened.filter(id => laptops[who].shown.has(id))
    action: Action = match (rng.choice(seen), rng.below(8)) {
      (some(issue), 0..=3) => :comment(issue, mark_for(opened[rng.below(opened.size)]))
      (some(issue), 4) => :comment(issue, "not a duplicate")
      (some(issue), 5) => :close(issue)
      (some(issue), 6) => :reopen(issue)
      else => :open("issue {step}")
    }

    id = laptops[who].write("maintainer {who}", action)
    if action is :open(_) { opened.push(id) }
  }

  laptops
}

test "no event that arrives later changes what a mark's author meant by it" (seed: u32) {
  var rng = random.new(seed), author = History()
  alike = lookalikes().map(issue => issue.opening)
  original = alike[rng.below(3)]
  author.add(original)
  for n in 0..rng.below(3) { author.write("cat", :comment(original.id, "remark {n}")) }
  leak = author.write("cat", :open("Leak"))
  author.write("cat", :comment(leak, mark_for(original.id)))

  var arrivals = triage(edit rng).flat_map(laptop => laptop.shown.events.values()) + alike
  rng.shuffle(edit arrivals)
  author.add_all(arrivals)
  expect issues.list(author.shown).first_where(issue => issue.id == leak)?.marking
    == Marking.duplicate(original.id)
}

// The issue that this event of the issue at `at` names. Taking a mark off names the issue itself.
fn plain_named(listed: [Issue], at: Size, event: Event) -> Size? {
  :comment(_, text) = event.action else return none
  if text == "not a duplicate" { return at }
  id = try text.strip_prefix("duplicate of ")
  var fits = List<Size>()
  for other, issue in listed {
    if other != at and issue.events[0].id.short() == id { fits.push(other) }
  }

  if fits.size > 1 {
    seen = with_ancestors(listed.flat_map(issue => issue.events), event.parents)
    fits.retain(other => seen.has(listed[other].id))
  }

  if fits is [only] { only } else { none }
}

// The different issues that are named by those of the issue's marks that no other had seen.
pub fn plain_standing(listed: [Issue], at: Size) -> List<Size> {
  all = listed.flat_map(issue => issue.events)
  marks = listed[at].events.filter(event => plain_named(listed, at, event) is not none)
  seen = with_ancestors(all, marks.flat_map(mark => mark.parents))
  standing = marks.filter(mark => not seen.has(mark.id))
  Set.of(standing.filter_map(mark => plain_named(listed, at, mark))).into_list()
}

pub fn plain_original(listed: [Issue], at: Size) -> Size {
  if plain_standing(listed, at) is [only] { only } else { at }
}

pub fn plain_last_mark(listed: [Issue], at: Size, ordered: [Event]) -> Size? {
  ordered.find_last_where(
    event => event.action.issue() == listed[at].id and plain_named(listed, at, event) is not none
  )
}
