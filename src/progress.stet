// Why each message of a sync brings one side's announced events closer to the other side. Nothing
// here runs.
import ./bloom { Filter }
import ./events { Event, Id }
import ./graph { Graph, ancestry_is_shared, everything_leads_to_a_head, heads_stand_for_everything }
import ./history { History }
import ./laptop { Laptop }
import ./messages { Message }
import ./summary { Summary, only_mistaken_matches_are_concealed, shown_events_are_not_sent }

// How many of the announced events the filter matches, though they haven't reached its laptop.
pub spec fn mistaken_matches(filter: Filter, history: History, announced: Graph) -> Int {
  claim result >= 0

  announced.events.entry_list()
    .count(entry => not history.has(entry.key) and filter.matches(entry.key))
}

// How many of the announced events have neither arrived nor are about to.
pub spec fn missing(history: History, arriving: [Event], announced: Graph) -> Int {
  claim result >= 0

  announced.events.entry_list()
    .count(entry => not history.has(entry.key) and not arriving.has(entry.value))
}

// Whether the sender shows what it announced, and the receiver lacks at most `limit` of it.
pub spec fn is_within(
  receiver: History,
  arriving: [Event],
  sender: History,
  announced: Graph,
  limit: Int,
) -> Bool {
  receiver.agrees_with(announced)
    and (every id, event in announced.events { sender.shown.events.get(id) == event })
    and (every event in arriving {
      sender.shown.events.get(event.id) == event and not receiver.shown.has(event.id)
    })
    and missing(receiver, arriving, announced) <= max(limit, 0)
}

// The events that a summary brings leave only its mistaken matches missing.
pub proof fn summary_leaves_mistakes(
  summary: Summary,
  receiver: History,
  events: [Event],
  sender: History,
  announced: Graph,
) {
  spec shown = sender.shown

  require summary.describes(receiver.shown)
    and sender.agrees_with(receiver.shown)
    and receiver.agrees_with(announced)
  require receiver.shown.has_all(summary.last_meeting) and shown.has_all(summary.last_meeting)
  require every id, event in announced.events { shown.events.get(id) == event }
  require every id, event in shown.events {
    if shown.leads_to(id, announced.heads) and summary.seems_to_lack(shown, id) {
      events.has(event)
    }
  }

  require every event in events {
    shown.events.get(event.id) == event
      and (summary.seems_to_lack(shown, event.id) or not receiver.has(event.id))
  }

  claim is_within(
    receiver,
    events,
    sender,
    announced,
    mistaken_matches(summary.gained, receiver, announced),
  )

  everything_leads_to_a_head(announced)
  ancestry_is_shared(shown, announced, announced.heads, announced.heads)
  only_mistaken_matches_are_concealed(summary, receiver.shown, shown)
  prove every event in events { not receiver.shown.has(event.id) } by {
    if receiver.shown.has(event.id) {
      shown_events_are_not_sent(summary, receiver.shown, shown, event.id)
    }
  }

  prove every id, event in announced.events {
    receiver.has(id) or events.has(event) or summary.gained.matches(id)
  }
}

// Whether the laptop asks only for announced events that it lacks, and for some until it's done.
spec fn asks_for_holes(history: History, wanted: [Id], announced: Graph) -> Bool {
  (every id in wanted { not history.has(id) and announced.has(id) })
    and wanted.is_empty() == history.shown.has_all(announced.heads)
}

// Whether the message offers only events that its sender announced, and asks for its holes.
pub spec fn stays_within(sent: Message, sender: History, own: Graph, announced: Graph) -> Bool {
  (every event in sent.events { own.has(event.id) })
    and asks_for_holes(sender, sent.wanted, announced)
}

// Whatever a laptop has gained since it announced, its response to a summary leaves that out.
pub proof fn starts_within(
  laptop: Laptop,
  message: Message,
  sent: Message,
  own: History,
  announced: Graph,
) {
  require message.kind is :hello(_)
    or (message.kind is :welcome(_) and own.shown.has_all(message.wanted))
  require laptop.history.extends(own) and laptop.history.agrees_with(announced)
  require laptop.exchanges(message, sent, own.shown.heads, announced.heads)
  claim stays_within(sent, laptop.history, own.shown, announced)

  ancestry_is_shared(own.shown, laptop.history.shown, own.shown.heads, own.shown.heads)
}

// If a chase or an answer keeps to the announced events, then so does the response to it.
pub proof fn goes_on_within(
  laptop: Laptop,
  message: Message,
  sender: History,
  sent: Message,
  own_heads: [Id],
  own: Graph,
  announced: Graph,
) {
  require message.kind is :chase(_, _) | :answer and stays_within(message, sender, announced, own)
  require laptop.history.agrees_with(announced)
  require laptop.exchanges(message, sent, own_heads, announced.heads)
  claim stays_within(sent, laptop.history, own, announced)
}

// A laptop shows the announced heads just when none of their ancestry is missing. Until then it
// asks for some of that.
pub proof fn asks_until_done(history: History, wanted: [Id], announced: Graph) {
  require history.agrees_with(announced) and asks_for_holes(history, wanted, announced)
  claim history.shown.has_all(announced.heads) == (missing(history, [], announced) == 0)
  claim missing(history, [], announced) == 0 or (wanted.size > 0 and announced.has(wanted[0]))

  if history.shown.has_all(announced.heads) { heads_stand_for_everything(history.shown, announced) }
}

// Sending what was asked for fills at least one hole, if there is any.
pub proof fn fills_a_hole(
  receiver: History,
  wanted: [Id],
  events: [Event],
  sender: History,
  announced: Graph,
  limit: Int,
) {
  require is_within(receiver, [], sender, announced, limit)
    and asks_for_holes(receiver, wanted, announced)
  require every id, event in sender.shown.events {
    if wanted.has(id) { events.has(event) }
  }

  require every event in events {
    sender.shown.events.get(event.id) == event and wanted.has(event.id)
  }

  claim is_within(receiver, events, sender, announced, limit - 1)

  asks_until_done(receiver, wanted, announced)
}

// Once the events have arrived, no more are missing than was expected.
pub proof fn events_arrive(
  before: History,
  after: History,
  events: [Event],
  sender: History,
  announced: Graph,
  limit: Int,
) {
  require is_within(before, events, sender, announced, limit)
  require after.extends(before) and after.comes_from(before, events)
  require every event in events { after.has(event.id) }
  claim is_within(after, [], sender, announced, limit)

  prove every id, event in announced.events {
    if after.event(id) is some(held) { held == event }
  }
}
