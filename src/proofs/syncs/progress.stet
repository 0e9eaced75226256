// Why each message of a sync brings one side's announced events closer to the other side. Nothing
// here runs.
import ../../bloom { Filter }
import ../../events { Id }
import ../../graph {
  Graph, ancestry_is_shared, everything_leads_to_a_head, heads_stand_for_everything, places_last,
}
import ../../history { History }
import ../../laptop { responds, sends_batch }
import ../../messages { Message }
import ../../outbox { BatchSize, are_different }
import ../../summary { Summary, only_mistaken_matches_are_concealed, shown_events_are_not_sent }

// How many of the announced events the filter matches, though they haven't reached its laptop.
pub spec fn mistaken_matches(filter: Filter, history: History, announced: Graph) -> Int {
  claim result >= 0

  announced.events.entry_list()
    .count(entry => not history.has(entry.key) and filter.matches(entry.key))
}

// How many of the announced events the laptop doesn't show.
pub spec fn backlog(history: History, announced: Graph) -> Int {
  claim result >= 0

  announced.events.entry_list().count(entry => not history.shown.has(entry.key))
}

// How many messages it takes to carry this many events, counting one even for none.
pub spec fn batches(count: Int, batch: BatchSize?) -> Int {
  claim result >= 1

  if batch is some(size) and count > size { (count - 1) / size + 1 } else { 1 }
}

proof fn fewer_batches(fewer: Int, count: Int, batch: BatchSize?) {
  require fewer <= count
  claim batches(fewer, batch) <= batches(count, batch)
  claim if batch is some(size) and 1 <= fewer <= count - size {
    batches(fewer, batch) < batches(count, batch)
  }
}

// How many of the announced events haven't arrived, and are neither about to nor waiting to.
spec fn concealed(history: History, arriving: [Id], waiting: Set<Id>, announced: Graph) -> Int {
  claim result >= 0

  announced.events.entry_list().count(
    entry => not history.has(entry.key)
      and not arriving.has(entry.key)
      and not waiting.has(entry.key)
  )
}

// Those, and the ones that are waiting.
spec fn unsent(history: History, arriving: [Id], waiting: Set<Id>, announced: Graph) -> Int {
  claim result >= 0

  announced.events.entry_list().count(
    entry => waiting.has(entry.key) or (not history.has(entry.key) and not arriving.has(entry.key))
  )
}

// The most messages that it can still take. Each one is full, or is the last of those that were
// waiting, or fills a hole.
spec fn messages_left(
  history: History,
  arriving: [Id],
  waiting: Set<Id>,
  announced: Graph,
  batch: BatchSize?,
) -> Int {
  batches(unsent(history, arriving, waiting, announced), batch)
    - (if waiting.is_empty() { 1 } else { 0 })
    + concealed(history, arriving, waiting, announced)
}

pub spec fn shows_all(history: History, announced: Graph) -> Bool {
  every id, event in announced.events { history.shown.events.get(id) == event }
}

// Whether the events in `sent` and those that it leaves waiting were announced, and aren't shown by
// the receiver.
spec fn is_needed(receiver: History, sent: Message, waiting: Set<Id>, announced: Graph) -> Bool {
  receiver.agrees_with(announced)
    and sent.is_midway() == not waiting.is_empty()
    and (every event in sent.events {
      announced.events.get(event.id) == event
        and not receiver.shown.has(event.id)
        and not waiting.has(event.id)
    })
    and every id in waiting { announced.has(id) and not receiver.shown.has(id) }
}

// Whether `sent` brings only what's needed, and at most `limit` more messages will bring the rest.
pub spec fn is_within(
  receiver: History,
  sent: Message,
  waiting: Set<Id>,
  announced: Graph,
  batch: BatchSize?,
  limit: Int,
) -> Bool {
  is_needed(receiver, sent, waiting, announced)
    and messages_left(receiver, sent.ids(), waiting, announced, batch) <= max(limit, 0)
}

// Whether the message asks only for announced events that its sender lacks.
pub spec fn asks_for_holes(history: History, message: Message, announced: Graph) -> Bool {
  every id in message.wanted { not history.has(id) and announced.has(id) }
}

// Whether the receiver's response says which waiting events it now shows, and asks for a hole if
// none are waiting and it isn't done. At most `limit` more messages will bring it the rest.
pub spec fn has_asked(
  receiver: History,
  response: Message,
  waiting: Set<Id>,
  announced: Graph,
  batch: BatchSize?,
  limit: Int,
) -> Bool {
  receiver.agrees_with(announced)
    and asks_for_holes(receiver, response, announced)
    and (not waiting.is_empty()
      or response.wanted.is_empty() == receiver.shown.has_all(announced.heads))
    and (every id in waiting {
      announced.has(id) and receiver.shown.has(id) == response.uncovered.has(id)
    })
    and messages_left(receiver, [], waiting, announced, batch) <= max(limit, 0)
}

// The response to a summary leaves only its mistaken matches concealed. It leaves out whatever the
// sender has gained since it announced.
pub proof fn summary_leaves_mistakes(
  summary: Summary,
  receiver: History,
  message: Message,
  sender: History,
  sent: Message,
  waited: Set<Id>,
  waiting: Set<Id>,
  announced: Graph,
  batch: BatchSize?,
) {
  spec shown = sender.shown

  require message.kind is :hello(theirs) | :welcome(theirs) and identical(theirs, summary)
  require summary.describes(receiver.shown) and asks_for_holes(receiver, message, announced)
  require sender.agrees_with(receiver.shown) and receiver.agrees_with(announced)
  require receiver.shown.has_all(summary.last_meeting) and shown.has_all(summary.last_meeting)
  require shows_all(sender, announced) and waited.is_empty()
  require sends_batch(shown, message, sent, announced.heads, waited, waiting, batch)
  require every event in sent.events { shown.events.get(event.id) == event }
  require sent.is_midway() == sent.has_more

  claim is_within(
    receiver,
    sent,
    waiting,
    announced,
    batch,
    batches(backlog(receiver, announced), batch)
      - 1
      + mistaken_matches(summary.gained, receiver, announced),
  )

  everything_leads_to_a_head(announced)
  ancestry_is_shared(shown, announced, announced.heads, announced.heads)
  ancestry_is_shared(announced, shown, announced.heads, announced.heads)
  only_mistaken_matches_are_concealed(summary, receiver.shown, shown)
  prove every id: Id {
    if receiver.shown.has(id) { not summary.seems_to_lack(shown, id) }
  } by {
    shown_events_are_not_sent(summary, receiver.shown, shown, id)
  }

  spec ids = sent.ids()
  lists_its_events(sent)
  prove is_needed(receiver, sent, waiting, announced)
  prove every id, _ in announced.events {
    receiver.has(id) or ids.has(id) or waiting.has(id) or summary.gained.matches(id)
  }

  prove concealed(receiver, ids, waiting, announced)
    <= mistaken_matches(summary.gained, receiver, announced)
  prove unsent(receiver, ids, waiting, announced) + carried(ids, announced)
    <= backlog(receiver, announced)
  leaves_fewer_batches(receiver, ids, waiting, announced, batch, backlog(receiver, announced))
}

proof fn lists_its_events(message: Message) {
  claim every event in message.events { message.ids().has(event.id) }
  claim every id in message.ids() {
    any event in message.events { event.id == id }
  }

  claim message.ids().size == message.events.size
}

// How many of the announced events are among these.
spec fn carried(ids: [Id], announced: Graph) -> Int {
  claim result >= 0

  announced.events.entry_list().count(entry => ids.has(entry.key))
}

proof fn each_is_carried(ids: [Id], announced: Graph) {
  require are_different(ids) and every id in ids { announced.has(id) }
  claim carried(ids, announced) >= ids.size
  decreases ids.size

  if ids.size > 0 {
    spec rest = ids[..ids.size - 1]
    spec last = ids[ids.size - 1]
    each_is_carried(rest, announced)
    prove every id: Id { ids.has(id) == (rest.has(id) or id == last) }
  }
}

// A message that leaves events waiting is full, so what's unsent takes one batch fewer.
proof fn leaves_fewer_batches(
  receiver: History,
  ids: [Id],
  waiting: Set<Id>,
  announced: Graph,
  batch: BatchSize?,
  before: Int,
) {
  spec left = unsent(receiver, ids, waiting, announced)

  require left + carried(ids, announced) <= before
  require (every id in ids { announced.has(id) }) and every id in waiting { announced.has(id) }
  require waiting.is_empty() or (are_different(ids) and batch is some(size) and ids.size == size)

  claim batches(left, batch) + (if waiting.is_empty() { 0 } else { 1 }) <= batches(before, batch)

  // Taking a whole batch off the count saves a message, so long as something is left.
  fewer_batches(left, before, batch)
  if not waiting.is_empty() {
    each_is_carried(ids, announced)
    prove waiting.has(waiting.key_at(0)) and announced.has(waiting.key_at(0))
  }
}

// Each response to a chase or an answer leaves one message fewer to go.
pub proof fn batch_makes_progress(
  receiver: History,
  message: Message,
  sender: History,
  sent: Message,
  waited: Set<Id>,
  waiting: Set<Id>,
  announced: Graph,
  batch: BatchSize?,
  limit: Int,
) {
  require message.kind is :answer
    or (message.kind is :chase(_, bookmark) and bookmark.step is not :remind(_))
  require has_asked(receiver, message, waited, announced, batch, limit)
    and shows_all(sender, announced)
  require sends_batch(sender.shown, message, sent, announced.heads, waited, waiting, batch)
  require every event in sent.events { sender.shown.events.get(event.id) == event }
  require sent.is_midway() == sent.has_more
  claim is_within(receiver, sent, waiting, announced, batch, limit - 1)

  spec ids = sent.ids()
  lists_its_events(sent)
  prove is_needed(receiver, sent, waiting, announced)
  prove every id: Id {
    (ids.has(id) or waiting.has(id))
      == (message.wanted.has(id) or (waited.has(id) and not receiver.shown.has(id)))
  }

  spec was_unsent = unsent(receiver, [], waited, announced)
  spec was_concealed = concealed(receiver, [], waited, announced)

  // Each event in the batch was unsent, and no longer is.
  prove unsent(receiver, ids, waiting, announced) + carried(ids, announced) <= was_unsent
  leaves_fewer_batches(receiver, ids, waiting, announced, batch, was_unsent)
  prove concealed(receiver, ids, waiting, announced) <= was_concealed
  if waited.is_empty() and message.wanted.is_empty() {
    heads_stand_for_everything(receiver.shown, announced)
    prove waiting.is_empty() and was_unsent == 0 and was_concealed == 0
  } else if waited.is_empty() {
    spec hole = message.wanted[0]
    prove announced.has(hole) and not receiver.has(hole) and not waited.has(hole)
    prove ids.has(hole) or waiting.has(hole)
    prove concealed(receiver, ids, waiting, announced) < was_concealed
  }
}

// Whether `after` is `before`, once it has the message's events.
pub spec fn has_taken_in(after: History, before: History, message: Message) -> Bool {
  after.extends(before)
    and after.comes_from(before, message.events)
    and after.shown.keeps_order(before.shown)
    and every event in message.events { after.has(event.id) }
}

// Once the events have arrived, no more messages are needed than was expected. If that was none,
// the announced heads are shown.
pub proof fn events_arrive(
  before: History,
  after: History,
  message: Message,
  waiting: Set<Id>,
  announced: Graph,
  batch: BatchSize?,
  limit: Int,
) {
  require is_within(before, message, waiting, announced, batch, limit)
    and has_taken_in(after, before, message)
  claim after.agrees_with(announced)
  claim messages_left(after, [], waiting, announced, batch) <= max(limit, 0)
  claim limit > 0 or after.shown.has_all(announced.heads)

  prove every id, event in announced.events {
    if after.event(id) is some(held) { held == event }
  }

  spec ids = message.ids()
  lists_its_events(message)
  prove every id: Id {
    if before.has(id) or ids.has(id) { after.has(id) }
  }

  prove concealed(after, [], waiting, announced) <= concealed(before, ids, waiting, announced)
  fewer_batches(
    unsent(after, [], waiting, announced),
    unsent(before, ids, waiting, announced),
    batch,
  )
  if limit <= 0 {
    prove waiting.is_empty() and concealed(after, [], waiting, announced) == 0
    prove every id, _ in announced.events { after.has(id) }
    prove every head in announced.heads { after.shown.has(head) } by {
      is_shown_at_last(after, announced, head)
    }
  }
}

proof fn is_shown_at_last(history: History, announced: Graph, id: Id) {
  require history.agrees_with(announced) and announced.has(id)
  require every other, _ in announced.events { history.has(other) }
  claim history.shown.has(id)
  decreases announced.place(id) + 1

  prove every parent in announced.events[id].parents { history.shown.has(parent) } by {
    is_shown_at_last(history, announced, parent)
  }
}

// The response to a batch says all that its sender needs to know for the next.
pub proof fn response_asks(
  before: History,
  after: History,
  message: Message,
  response: Message,
  waiting: Set<Id>,
  announced: Graph,
  batch: BatchSize?,
  limit: Int,
) {
  require is_within(before, message, waiting, announced, batch, limit)
    and has_taken_in(after, before, message)
  require responds(after, message, response, announced.heads, before.shown.events.size)
  claim has_asked(after, response, waiting, announced, batch, limit)

  events_arrive(before, after, message, waiting, announced, batch, limit)
  places_last(after.shown, before.shown)
  lists_its_events(message)
  prove announced.has_all(announced.heads) and every id in message.ids() { announced.has(id) }
  prove asks_for_holes(after, response, announced)
}
