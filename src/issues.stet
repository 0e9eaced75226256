// Turns the events that a laptop shows into issues for people to read.
import ./events { Event, Id }
import ./graph { Graph }

pub data Issue {
  id: Id,
  title: Text,
  is_open: Bool = true,
  // Starts with the event that opened the issue.
  events: List<Event>,
}

// Puts each event after its ancestors, in an order that doesn't depend on when they arrived: first
// by the longest chain of ancestors, and then by id.
fn reading_order(graph: Graph) -> List<Id> {
  var depths = Map<Id, Int>()
  for id, event in graph.events {
    depths[id] = 1 + (event.parents.map(parent => depths[parent]).max() else 0)
  }

  depths.keys().sorted_by(id => (depths[id], id))
}

pub fn list(graph: Graph) -> List<Issue> {
  var issues = Map<Id, Issue>()
  for id in reading_order(graph) {
    event = graph.events[id]
    match event.action {
      :open(title) => issues[id] = Issue { id, title, events: [event] }
      :comment(issue, _) | :close(issue) | :reopen(issue) => {
        edit found = issues.get(issue) else panic("an event descends from its issue's opening")
        found.record(event)
      }
    }
  }

  issues.values()
}

fn Issue.record(edit self, event: Event) {
  @events.push(event)
  match event.action {
    :close(_) => @is_open = false
    :open(_) | :reopen(_) => @is_open = true
    :comment(_, _) => {}
  }
}
