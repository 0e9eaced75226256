import ./events { Event }
import ./history { History }
import ./issues
import ./samples { graph_of }

// The title of each marked issue, and that of its original.
fn marks_among(arrivals: [Event]) -> List<(Text, Text)> {
  listed = issues.list(graph_of(arrivals))
  var marks = List<(Text, Text)>()
  for at, original in originals_of(listed) {
    if original != at { marks.push((listed[at].title, listed[original].title)) }
  }

  marks
}

test "a later mark replaces an earlier one, and only the exact words take it off" {
  var history = History()
  [crash, leak, hang] = ["Crash", "Leak", "Hang"].map(title => history.write("ann", :open(title)))
    else panic("three issues were opened")
  steps: List<(Text, Text?)> = [
    (retraction, none),
    (mark_for(crash), "Crash"),
    (mark_for(leak), "Leak"),
    (mark_for(hang), "Leak"),
    ("duplicate of 00000000", "Leak"),
    ("duplicate of {crash.short().upper_ascii()}", "Leak"),
    ("duplicate of {crash.short().first_bytes(7)}", "Leak"),
    ("{mark_for(crash)}.", "Leak"),
    ("Not a duplicate", "Leak"),
    ("not a duplicate", none),
    (mark_for(crash), "Crash"),
  ]
  for (text, original) in steps {
    history.write("ann", :comment(hang, text))
    expect marks_among(history.shown.events.values())
      == if original is some(title) { [("Hang", title)] } else { [] }
  }
}

test "a title isn't a mark" {
  crash = Event([], "ann", :open("Crash"))
  expect marks_among([crash, Event([crash.id], "ann", :open(mark_for(crash.id)))]).is_empty()
}

test "a mark counts only while its id fits just one other issue that's shown" {
  // These two were found by a search for ids that start alike.
  (crash, hang) = (Event([], "ann", :open("Crash 64627")), Event([], "bob", :open("Hang 28940")))
  expect crash.id.short() == hang.id.short()

  leak = Event([], "cat", :open("Leak"))
  mark = Event([leak.id], "cat", :comment(leak.id, mark_for(crash.id)))
  expect marks_among([leak, mark]).is_empty()
  expect marks_among([leak, mark, crash]) == [("Leak", "Crash 64627")]
  expect marks_among([leak, mark, crash, hang]).is_empty()

  fits_its_own = Event([hang.id], "bob", :comment(hang.id, mark_for(crash.id)))
  expect marks_among([crash, hang, fits_its_own]) == [("Hang 28940", "Crash 64627")]
}
