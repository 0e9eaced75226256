import random
import ./events { Action, Event }
import ./history { History }
import ./issues
import ./marks { Marking, mark_for }
import ./samples { graph_of, in_layers, lookalikes, with_ancestors }

// The title of each marked issue, and that of its original.
fn marks_among(arrivals: [Event]) -> List<(Text, Text)> {
  listed = issues.list(graph_of(arrivals))
  var marks = List<(Text, Text)>()
  for at, original in originals_of(listed) {
    if original != at { marks.push((listed[at].title, listed[original].title)) }
  }

  marks
}

test "a later mark replaces an earlier one, and only the exact words take it off" {
  var history = History()
  [crash, leak, hang] = ["Crash", "Leak", "Hang"].map(title => history.write("ann", :open(title)))
    else panic("three issues were opened")
  steps: List<(Text, Text?)> = [
    ("not a duplicate", none),
    (mark_for(crash), "Crash"),
    (mark_for(leak), "Leak"),
    (mark_for(hang), "Leak"),
    ("duplicate of 00000000", "Leak"),
    ("duplicate of {crash.short().upper_ascii()}", "Leak"),
    ("duplicate of {crash.short().first_bytes(7)}", "Leak"),
    ("{mark_for(crash)}.", "Leak"),
    ("Not a duplicate", "Leak"),
    ("not a duplicate", none),
    (mark_for(crash), "Crash"),
  ]
  for (text, original) in steps {
    history.write("ann", :comment(hang, text))
    expect marks_among(history.shown.events.values())
      == if original is some(title) { [("Hang", title)] } else { [] }
  }
}

test "a title isn't a mark" {
  crash = Event([], "ann", :open("Crash"))
  expect marks_among([crash, Event([crash.id], "ann", :open(mark_for(crash.id)))]).is_empty()
}

test "a mark that follows no issue that it fits counts only while it fits just one other" {
  // These two were found by a search for ids that start alike.
  (crash, hang) = (Event([], "ann", :open("Crash 64627")), Event([], "bob", :open("Hang 28940")))
  expect crash.id.short() == hang.id.short()

  leak = Event([], "cat", :open("Leak"))
  mark = Event([leak.id], "cat", :comment(leak.id, mark_for(crash.id)))
  expect marks_among([leak, mark]).is_empty()
  expect marks_among([leak, mark, crash]) == [("Leak", "Crash 64627")]
  expect marks_among([leak, mark, crash, hang]).is_empty()

  fits_its_own = Event([hang.id], "bob", :comment(hang.id, mark_for(crash.id)))
  expect marks_among([crash, hang, fits_its_own]) == [("Hang 28940", "Crash 64627")]
}

// Follows each issue's originals for as long as any chain could be, and then once round its circle.
fn plain_roots(originals: [Size], last_marks: [Size]) -> List<Size> {
  List.filled_by(originals.size, start => {
    var trail: List<Size> = [start]
    for step in 0..2 * originals.size { trail.push(originals[trail[step]]) }

    trail[originals.size..].sorted_by(at => last_marks[at])[0]
  })
}

test "an older issue that leads into a circle doesn't take the place of the circle's first" {
  expect roots_of([3, 2, 3, 1, 4], [5, 6, 7, 8, 0]) == [1, 1, 1, 1, 4]
}

test "every way of marking five issues has the roots that a plain model gives" {
  last_marks: List<Size> = each([5, 6, 7, 8, 9], [9, 8, 7, 6, 5], [7, 9, 5, 8, 6])
  for way in 0..5.pow(5) {
    originals: List<Size> = List.filled_by(5, at => way / 5.pow(at) % 5)
    expect roots_of(originals, last_marks) == plain_roots(originals, last_marks)
  }
}

// The issue that this event of the issue at `at` names. Taking a mark off names the issue itself.
fn plain_named(listed: [Issue], at: Size, event: Event) -> Size? {
  :comment(_, text) = event.action else return none
  if text == "not a duplicate" { return at }
  id = try text.strip_prefix("duplicate of ")
  var fits = List<Size>()
  for other, issue in listed {
    if other != at and issue.events[0].id.short() == id { fits.push(other) }
  }

  if fits.size > 1 {
    seen = with_ancestors(listed.flat_map(issue => issue.events), event.parents)
    fits.retain(other => seen.has(listed[other].id))
  }

  if fits is [only] { only } else { none }
}

// The different issues that are named by those of the issue's marks that no other had seen.
fn plain_standing(listed: [Issue], at: Size) -> List<Size> {
  all = listed.flat_map(issue => issue.events)
  marks = listed[at].events.filter(event => plain_named(listed, at, event) is not none)
  seen = with_ancestors(all, marks.flat_map(mark => mark.parents))
  standing = marks.filter(mark => not seen.has(mark.id))
  Set.of(standing.filter_map(mark => plain_named(listed, at, mark))).into_list()
}

fn plain_original(listed: [Issue], at: Size) -> Size {
  if plain_standing(listed, at) is [only] { only } else { at }
}

fn plain_last_mark(listed: [Issue], at: Size, ordered: [Event]) -> Size {
  ordered.find_last_where(
    event => event.action.issue() == listed[at].id and plain_named(listed, at, event) is not none
  ) else 0
}

// Three maintainers who open, mark, unmark, close and reopen issues, and now and then catch up. A
// mark may name an issue that its author hasn't seen. Each may start with an issue whose id starts
// as the others' do.
fn triage(edit rng: random.Rng) -> List<History> {
  var laptops = List.filled(3, History()), opened = List<Id>()
  for who, opening in lookalikes() {
    if rng.below(3) == 0 { continue }
    laptops[who].add(opening)
    opened.push(opening.id)
  }

  for step in 0..40 {
    who = rng.below(3)
    if rng.below(3) == 0 {
      laptops[who].add_all(laptops[rng.below(3)].shown.events.values())
    }

    seen = opened.filter(id => laptops[who].shown.has(id))
    action: Action = match (rng.choice(seen), rng.below(8)) {
      (some(issue), 0..=3) => :comment(issue, mark_for(opened[rng.below(opened.size)]))
      (some(issue), 4) => :comment(issue, "not a duplicate")
      (some(issue), 5) => :close(issue)
      (some(issue), 6) => :reopen(issue)
      else => :open("issue {step}")
    }

    id = laptops[who].write("maintainer {who}", action)
    if action is :open(_) { opened.push(id) }
  }

  laptops
}

test "marks made apart group the issues as a plain model does, however they arrived" (seed: u32) {
  var rng = random.new(seed)
  for laptop in triage(edit rng) {
    listed = issues.list(laptop.shown)
    all: List<Size> = List.filled_by(listed.size, at => at)
    ordered = in_layers(laptop.shown.events.values())
    roots = plain_roots(
      all.map(at => plain_original(listed, at)),
      all.map(at => plain_last_mark(listed, at, ordered)),
    )

    var arrivals = laptop.shown.events.values()
    rng.shuffle(edit arrivals)
    groups = groups_of(issues.list(graph_of(arrivals)))
    expect groups.keys() == all.filter(at => roots[at] == at)
    expect listed.map(issue => issue.marking is :disputed)
      == all.map(at => plain_standing(listed, at).size > 1)
    for root, under in groups {
      expect under == all.filter(at => at != root and roots[at] == root)
    }
  }
}

// One maintainer's events: a few comments on the first issue, and then these texts on the third.
fn apart(take start: History, author: Str, texts: [Text], edit rng: random.Rng) -> List<Event> {
  ids = start.shown.events.keys()
  for n in 0..rng.below(4) { start.write(author, :comment(ids[0], "remark {n}")) }
  for text in texts { start.write(author, :comment(ids[2], text)) }

  start.shown.events.values()
}

test "an issue leaves its place only if all who wrote apart agree, whatever else they wrote" (
  seed: u32,
) {
  var rng = random.new(seed), start = History()
  ids = ["Crash", "Leak", "Hang"].map(title => start.write("ann", :open(title)))
  choices: List<Text> = [mark_for(ids[0]), mark_for(ids[1]), "not a duplicate"]
  var all = List<Event>(), last_words = Set<Text>()
  for who in 0..rng.between(2, 3) {
    texts = List.filled_by(rng.between(1, 2), _ => choices[rng.below(3)])
    last_words.add(texts[texts.size - 1])
    all.append(apart(start, "maintainer {who}", texts, edit rng))
  }

  is_agreed = last_words.size == 1 and not last_words.has("not a duplicate")
  expect groups_of(issues.list(graph_of(all))).size == if is_agreed { 2 } else { 3 }
}

test "no event that arrives later changes what a mark's author meant by it" (seed: u32) {
  var rng = random.new(seed), author = History()
  alike = lookalikes()
  original = alike[rng.below(3)]
  author.add(original)
  for n in 0..rng.below(3) { author.write("cat", :comment(original.id, "remark {n}")) }
  leak = author.write("cat", :open("Leak"))
  author.write("cat", :comment(leak, mark_for(original.id)))

  var arrivals = triage(edit rng).flat_map(laptop => laptop.shown.events.values()) + alike
  rng.shuffle(edit arrivals)
  author.add_all(arrivals)
  expect issues.list(author.shown).first_where(issue => issue.id == leak)?.marking
    == Marking.duplicate(original.id)
}

test "a mark by someone who has seen everything always takes its issue out of its place" (
  seed: u32,
) {
  var rng = random.new(seed), history = History()
  opened = List.filled_by(4, n => history.write("ann", :open("issue {n}")))
  for _ in 0..12 {
    at = rng.below(4)
    (issue, original) = (opened[at], opened[(at + rng.between(1, 3)) % 4])
    history.write("ann", :comment(issue, mark_for(original)))

    listed = issues.list(history.shown)
    expect groups_of(listed).any((root, under) => {
      ids = under.map(other => listed[other].id)
      ids.has(issue) and (listed[root].id == original or ids.has(original))
    })
  }
}
