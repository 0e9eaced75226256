// Describes a simulation's issues, round trips and transfers as text.
import printf
import unicode { Align }
import ./duplicates
import ./events { Event, Id }
import ./history { History }
import ./issues { Issue }
import ./simulation { Simulation, Status, SyncRecord }

// A brief report counts the issues and the syncs, and doesn't list them.
pub type Detail = brief | full

pub fn final_report(simulation: Simulation, detail: Detail) -> Text {
  var sections = List<Text>()
  groups = laptops_by_view(simulation)
  for group in groups {
    names = group.map(at => simulation.names[at]).join(", ")
    sections.push(laptop_section(names, simulation.history(group[0]), detail))
  }

  if detail is :full and not simulation.syncs.is_empty() { sections.push(sync_table(simulation)) }
  verdict = if groups.size == 1 { "All laptops agree." } else { "The laptops differ." }
  sections.push("{totals(simulation)}{verdict}\n")
  sections.join("\n")
}

// The trace since the last such section, if there is any.
pub fn trace_section(edit simulation: Simulation) -> Text {
  lines = simulation.take_trace()
  if lines.is_empty() { lines } else { "{lines}\n" }
}

// Groups the laptops that hold the same events.
fn laptops_by_view(simulation: Simulation) -> List<List<Int>> {
  var groups = Map<(List<Id>, List<Id>), List<Int>>()
  for at in 0..simulation.names.size {
    history = simulation.history(at)
    groups.get_or_insert((history.shown.heads.sorted(), history.hidden.keys().sorted()), [])
      .push(at)
  }

  groups.values()
}

pub fn laptop_section(owners: Str, history: History, detail: Detail) -> Text {
  listed = issues.list(history.shown)
  groups = duplicates.groups_of(listed)
  events = history.shown.events.size.with_noun("event")
  var text = "== {owners}: {groups.size.with_noun("issue")}, {events} shown"
  text.add(", {history.hidden.size.with_commas()} hidden\n")
  if detail is :brief { return text }

  for root, under in groups {
    add_issue(edit text, listed[root], prefix: "", indent: "  ")
    for at in under {
      add_issue(edit text, listed[at], prefix: "  duplicate: ", indent: "    ")
    }
  }

  text
}

// `prefix` goes before the heading, and `indent` before each event.
fn add_issue(edit text: Text, issue: Issue, prefix: Str, indent: Str) {
  title = printf.replace_control_chars(issue.title)
  dispute = if issue.marking is :disputed { "  (duplicate disputed)" } else { "" }
  text.add("{prefix}[{issue.state.text}] {title}{dispute}\n")
  for event in issue.events { text.add("{indent}{event_line(event)}\n") }
}

fn event_line(event: Event) -> Text {
  deed = match event.action {
    :open(_) => " opened it"
    :comment(_, text) => ": {printf.replace_control_chars(text)}"
    :close(_) => " closed it"
    :reopen(_) => " reopened it"
  }

  parents = event.parents.map(parent => parent.short()).join(", ")
  after = if parents.is_empty() { "" } else { "  (after {parents})" }
  "{event.id.short()}  {event.author}{deed}{after}"
}

fn sync_table(simulation: Simulation) -> Text {
  var rows: List<List<Text>> = [
    ["sync", "caller", "peer", "result", "round trips", "retries", "holes", "events", "redundant"],
  ]
  for index, sync in simulation.syncs {
    labels: List<Text> = [
      "{index + 1}",
      simulation.names[sync.caller],
      simulation.names[sync.peer],
      sync.status.text,
    ]
    counts = [sync.round_trips, sync.retries, sync.holes, sync.transfers, sync.redundant]
    rows.push(labels + counts.map(count => count.with_commas()))
  }

  alignments: List<Align> = [:right, :left, :left, :left, :right, :right, :right, :right, :right]
  unicode.format_table(rows, alignments)
}

fn totals(simulation: Simulation) -> Text {
  syncs = simulation.syncs
  traffic = simulation.traffic
  faults = [counted(traffic.lost, "lost"), counted(traffic.repeated, "repeated")]
  redundant = counted(syncs.sum(sync => sync.redundant), "redundant")
  rows = [
    total_row("Syncs", syncs.size, status_spread(syncs)),
    total_row("Round trips", syncs.sum(sync => sync.round_trips), round_trip_spread(syncs)),
    total_row("Retries", syncs.sum(sync => sync.retries), []),
    total_row("Holes chased", syncs.sum(sync => sync.holes), []),
    total_row("Events moved", syncs.sum(sync => sync.transfers), [redundant]),
    total_row("Filter bytes", syncs.sum(sync => sync.filter_bytes), []),
    total_row("Messages", traffic.sent, faults),
  ]
  unicode.format_table(rows, [:left, :right])
}

fn total_row(label: Str, total: Int, parts: [Text]) -> List<Text> {
  var row: List<Text> = [label, total.with_commas()]
  if not parts.is_empty() { row.push("({parts.join(", ")})") }
  row
}

fn counted(count: Int, what: Str) -> Text { "{count.with_commas()} {what}" }

fn status_spread(syncs: [SyncRecord]) -> List<Text> {
  Status.all.filter_map(status => {
    count = syncs.count(sync => sync.status == status)
    if count == 0 { none } else { counted(count, status.text) }
  })
}

// How many of the completed syncs took each number of round trips.
fn round_trip_spread(syncs: [SyncRecord]) -> List<Text> {
  lengths = syncs.filter(sync => sync.status is :complete).map(sync => sync.round_trips).sorted()
  lengths.chunks_by(length => length).map(same => "{same.size.with_noun("sync")} took {same[0]}")
}
