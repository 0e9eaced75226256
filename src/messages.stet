// What laptops send each other. The caller sends a request, and its peer sends a reply:
//
//     hello    ->              the caller's summary
//              <-  welcome     the peer's summary, and what the caller likely lacks
//     chase    ->              what the peer likely lacks or asked for, and the caller's holes
//              <-  answer      what the caller asked for, and the peer's holes
//     …                        more of those two, until neither side has a hole
//     goodbye  ->              the heads that both now hold, to remember. It gets no reply.
//
// If a message has a limit, the events that don't fit wait, and go in later chases and answers. The
// peer has to remember which of its events are waiting. If it forgets, the caller reminds it:
//
//     chase    ->              asks for the next batch
//              <-  answer      no events, since the peer has lost track
//     chase    ->              a reminder, from which the peer works out what was waiting
//              <-  answer      the next batch
//
// A trace calls that second chase a hello if its reminder has the caller's summary.
import ./events { Event, Id }
import ./graph { Graph }
import ./summary { Summary }

pub type Address = Size

// Tells a sync's replies from those of others, so it's never used for a second sync.
pub type SyncId = Size

pub type Kind =
  | hello(Summary)
  | welcome(Summary)
  // It repeats the heads that both sides announced, so all that the peer has to remember of a sync
  // is which events are waiting.
  | chase(announced: List<Id>, Bookmark)
  | answer
  | goodbye

// Where a chase picks up the peer's side of the sync.
pub data Bookmark {
  // The heads of the welcome that counts.
  peer_heads: List<Id>,
  // From the last reply.
  shown_count: Size,
  step: Step,
}

pub type Step =
  | afresh            // The last reply left nothing waiting.
  | onward            // It had more to come.
  | remind(Reminder)  // The peer had lost track.

// All that a peer needs in order to work out again which of its events were waiting.
pub data Reminder {
  // The hello's summary. It's none once all the likely events have come.
  summary: Summary? = none,
  // Whether the peer had all of the summary's heads when it sent the welcome. It may have got them
  // since, but it has to choose the same events as it did then.
  ignores_filter: Bool = false,
  // The highest `sent_up_to` of any reply.
  sent_up_to: Size = 0,
  // All that the chases have said to skip.
  uncovered: List<Id> = [],
  // The events that the caller has asked for.
  holes: List<Id> = [],
}

// Whether the bookmark has a reminder by which this event was still waiting.
pub spec fn Bookmark.reminds_of(self, id: Id, shown: Graph) -> Bool {
  @step is :remind(reminder)
    and (reminder.holes.has(id) or reminder.seems_to_lack(id, @peer_heads, shown))
}

pub spec fn Reminder.seems_to_lack(self, id: Id, heads: [Id], shown: Graph) -> Bool {
  @summary is some(summary)
    and shown.has_all(heads)
    and shown.leads_to(id, heads)
    and summary.is_judged_missing(shown, id, @ignores_filter)
    and shown.place(id) >= @sent_up_to
    and not @uncovered.has(id)
}

pub data Message {
  from: Address,
  to: Address,
  sync: SyncId,
  // Counts the sync's requests. A reply has the round of its request.
  round: Int,
  kind: Kind,
  events: List<Event> = [],
  // Whether it leaves events waiting.
  has_more: Bool = false,
  // In a reply that does, no event waits among this many of the sender's oldest.
  sent_up_to: Size = 0,
  // In an answer, whether the peer no longer knows which events were waiting.
  has_lost_track: Bool = false,
  wanted: List<Id> = [],
  // Events that the sender shows. Since it never loses one, this stays true however late or often
  // the message arrives.
  confirmed: List<Id> = [],
  // How many events the sender shows, so that its next message can say which are new.
  shown_count: Size = 0,
  // If it was told of more to come, the events that the sender has come to show since its last
  // message, apart from the batch that it just got. Later batches skip them. Its heads wouldn't do,
  // since the other side may never have heard of those.
  uncovered: List<Id> = [],
  // In a hello, the first sync that the caller still has under way with this peer.
  oldest_sync: SyncId = 0,
}

pub spec fn Message.ids(self) -> [Id] { @events.map(event => event.id) }

// Whether more events may follow from the same side without being asked for.
pub spec fn Message.is_midway(self) -> Bool {
  match @kind {
    :chase(_, _) => @has_more
    :welcome(_) | :answer => @has_more or @has_lost_track
    :hello(_) | :goodbye => false
  }
}

pub fn Message.summary(self) -> read Summary? {
  match @kind {
    :hello(summary) | :welcome(summary) => summary
    :chase(_, Bookmark { step: :remind(Reminder { summary: some(summary), .. }), .. }) => summary
    else => none
  }
}

// One line about what the message carries, for a trace.
pub fn Message.description(self) -> Text {
  var parts = List<Text>()
  if @summary() is some(summary) {
    parts.push(summary.heads.size.with_noun("head"))
    parts.push("{summary.gained.byte_count()}-byte filter")
  }

  if not @events.is_empty() {
    parts.push("sends {short_ids(@events.map(event => event.id))}")
  }

  if not @wanted.is_empty() { parts.push("wants {short_ids(@wanted)}") }
  if @has_more { parts.push("more to come") }

  if parts.is_empty() { @word() } else { "{@word()}: {parts.join(", ")}" }
}

fn short_ids(ids: [Id]) -> Text { ids.map(id => id.short()).join(" ") }

// A chase that repeats the caller's summary is saying hello again.
fn Message.word(self) -> Text {
  match @kind {
    :hello(_) => "hello"
    :welcome(_) => "welcome"
    :chase(_, _) => if @summary() is none { "chase" } else { "hello" }
    :answer => "answer"
    :goodbye => "goodbye"
  }
}

// Starts a message that goes back the other way.
pub fn Message.response(self, take kind: Kind) -> Message {
  Message { from: @to, to: @from, sync: @sync, round: @round, kind }
}
