// The rules that each laptop follows. They use no clock or network: each takes what happened, and
// returns what to send.
part duties, proofs/laptop

import ./bloom { BitsPerEvent }
import ./events { Action, Event, Id }
import ./graph { Graph }
import ./history { History }
import ./holes { HoleFinder, is_good_request, shortcuts_last }
import ./messages { Address, Bookmark, Kind, Message, Reminder, Step, SyncId }
import ./outbox { BatchSize, Outbox, is_batch, is_right_size, outbox_lasts }
import ./summary { Summary }
import ./transfers { Batch, TransferId, Transfers, transfers_last }

pub type Tries = Int where it >= 1, "must be at least 1"

pub data Settings {
  filter_bits: BitsPerEvent = 10,
  // How many times a request is sent before its sync is given up, apart from any tries passed on.
  tries: Tries = 20,
  // With none, a message may carry any number of events.
  batch: BatchSize? = none,
}

// A sync that this laptop started.
pub data Call {
  own_heads: List<Id>,
  // It's none until the peer's welcome comes.
  peer_heads: List<Id>? = none,
  // The request that awaits a reply.
  request: Message,
  times_sent: Int = 1,
  // How many times it may be sent. Ten times the setting needn't fit in an Int.
  tries: i128,
  // Whether an earlier request of this sync, or its reply, left events waiting.
  has_waited: Bool = false,
  // Whether an earlier reply left nothing waiting, so that all the holes were looked for.
  has_searched_from_heads: Bool = false,
  outbox: Outbox = Outbox(),
  // Kept up to date in case the peer forgets.
  reminder: Reminder,
}

// What each side of a completed sync had announced.
pub data Meeting { caller_heads: List<Id>, peer_heads: List<Id> }

pub type Reaction =
  | nothing
  | reply(Message)
  // Send this, and call `time_out` once its reply is overdue.
  | request(Message)
  | complete(Meeting, goodbye: Message)
  | give_up

pub fn Reaction.message(self) -> read Message? {
  match self {
    :reply(message) | :request(message) | :complete(_, message) => message
    :nothing | :give_up => none
  }
}

pub type Laptop {
  pub readonly address: Address,
  pub readonly history: History = History(),
  finder: HoleFinder = HoleFinder(),
  pub readonly calls: Map<SyncId, Call> = Map(),
  // For each peer, heads that both held when they last met. These only make filters smaller.
  pub readonly last_meetings: Map<Address, List<Id>> = Map(),
  pub readonly transfers: Transfers,
  pub readonly settings: Settings,
}
  claim every _, call in @calls {
    call.request.from == @address and call.request.confirmed == []
  }
  claim every _, call in @calls { call.request.kind is :hello(_) | :chase(_, _) }
  claim every _, call in @calls { @history.shown.has_all(call.own_heads) }
  claim @finder.is_for(@history)
  claim @transfers.limit == @settings.batch and @transfers.is_for(@history.shown)
  claim every _, call in @calls { call.outbox.is_for(@history.shown) }
  claim every _, call in @calls {
    is_right_size(call.request.events.size, call.request.has_more, @settings.batch)
  }
  // A request has at least the tries that were set, and is never sent over ten times as often.
  claim every _, call in @calls {
    1 <= call.times_sent <= call.tries and @settings.tries <= call.tries <= 10 * @settings.tries
  }
  claim every _, call in @calls { call.has_waited or call.tries == @settings.tries }
  claim every method { @settings == old @settings }
  // A call's peer and the heads that it announced stay as they were when it started.
  claim every method except [call] {
    every sync, call in @calls {
      (old @calls).get(sync) is some(was)
        and call.own_heads == was.own_heads
        and call.request.to == was.request.to
    }
  }

pub fn Laptop.new(address: Address, settings: Settings) -> Laptop {
  claim result.address == address and result.settings == settings

  Laptop { address, transfers: Transfers(settings.batch), settings }
}

// Whether the message is this laptop's, keeps to its limit, and confirms or offers only what it
// shows.
pub spec fn Laptop.stands_by(self, message: Message) -> Bool {
  message.from == @address
    and is_right_size(message.events.size, message.has_more, @settings.batch)
    and @history.shown.has_all(message.confirmed)
    and if message.kind is :welcome(summary) { @history.shown.has_all(summary.heads) }
}

pub fn Laptop.write(edit self, author: Str, take action: Action) -> ignorable Id {
  claim if succeeds { @history.has(result) }
  claim @history.extends(old @history)
  claim identical(@calls, old @calls) and identical(@last_meetings, old @last_meetings)
  claim identical(@transfers, old @transfers)

  id = @history.write(author, action)
  proof backlogs_last(old self, @history.shown)
  proof shortcuts_last(@finder, old @history, @history)
  id
}

// Starts a sync, and returns its first request.
pub fn Laptop.call(edit self, peer: Address, sync: SyncId) -> Message {
  claim @has_called(peer, sync, result)
  claim @keeps_other_calls(old self, sync)
  claim @stands_by(result)
  claim identical(@transfers, old @transfers)

  summary = @summary_for(peer)
  kind = Kind.hello(summary)
  shown_count = @history.shown.events.size
  var oldest_sync = sync
  for other, call in @calls {
    if call.request.to == peer { oldest_sync = min(oldest_sync, other) }
  }

  request = Message { from: @address, to: peer, sync, round: 1, kind, shown_count, oldest_sync }
  @calls[sync] = Call {
    own_heads: @history.shown.heads,
    request,
    tries: @settings.tries,
    reminder: Reminder { summary },
  }

  request
}

// Drops all that the laptop knows about its peers, including the syncs that it has under way.
pub fn Laptop.forget(edit self) {
  @calls.clear()
  @last_meetings.clear()
  @transfers.clear()
}

// Sends a request again, unless it has had its reply or its last try.
pub fn Laptop.time_out(edit self, sync: SyncId, round: Int) -> Reaction {
  claim every id, call in @calls {
    (old @calls).get(id) is some(was)
      and call.own_heads == was.own_heads
      and call.peer_heads == was.peer_heads
      and identical(call.outbox, was.outbox)
      and identical(call.reminder, was.reminder)
  }

  claim identical(@transfers, old @transfers)
  claim if result.message() is some(sent) { @stands_by(sent) }
  claim @has_timed_out(old self, sync, round, result)
  claim @keeps_other_calls(old self, sync)

  edit call = @calls.get(sync) else return :nothing
  if call.request.round != round { return :nothing }
  if call.times_sent >= call.tries {
    @calls.swap_remove(sync)
    return :give_up
  }

  call.times_sent += 1
  :request(call.request)
}

pub fn Laptop.receive(edit self, message: Message) -> Reaction {
  proved require message.to == @address

  claim never panics except [too_many_rounds]
  claim @keeps_events(old self, message)
  claim @has_responded(old self, message, result)
  claim @learns_only_from(old self, message, result)
  claim @keeps_only_what_is_due(old self, message)
  claim if result.message() is some(sent) { @stands_by(sent) }

  // A message only touches the call whose reply it is.
  claim every sync: SyncId {
    (sync == message.sync and result is :request(_) | :complete(_, _))
      or identical(@calls.get(sync), (old @calls).get(sync))
  }

  // Events are worth keeping even if the message is too late for its sync.
  @history.add_all(message.events)
  proof backlogs_last(old self, @history.shown)
  proof shortcuts_last(@finder, old @history, @history)

  match message.kind {
    :hello(summary) => :reply(@welcome(message, summary))
    :chase(announced, bookmark) => :reply(@answer(message, announced, bookmark))
    :welcome(_) | :answer => @continue_call(message)
    :goodbye => {
      @last_meetings[message.from] = message.confirmed
      @transfers.end(message.sync)
      :nothing
    }
  }
}

fn Laptop.welcome(edit self, hello: Message, summary: Summary) -> Message {
  proved require hello.kind is :hello(theirs) and identical(theirs, summary)
  claim @has_welcomed(old self, hello, result)
  claim @keeps_only_what_is_due(old self, hello)
  claim @stands_by(result) or hello.to != @address
  claim @only_answers(old self)

  shown = @history.shown
  @transfers.end_abandoned(hello)
  batch = @transfers.start(hello, shown.heads, shown, summary.likely_missing(shown, shown.heads))
  Message {
    ..hello.response(:welcome(@summary_for(hello.from))),
    events: events_to_send(@history, batch.ids),
    has_more: batch.has_more,
    sent_up_to: batch.sent_up_to(shown),
    wanted: @finder.search(@history, summary.heads),
    confirmed: summary.heads.filter(head => shown.has(head)),
    shown_count: shown.events.size,
  }
}

fn Laptop.answer(edit self, chase: Message, announced: [Id], bookmark: Bookmark) -> Message {
  proved require chase.kind is :chase(heads, place)
    and heads == announced
    and identical(place, bookmark)
  claim @has_answered(old self, chase, result)
  claim @keeps_only_what_is_due(old self, chase)
  claim @stands_by(result) or chase.to != @address
  claim @only_answers(old self)

  known = @transfers.carry_on(chase, bookmark, @history.shown)
  batch = known else Batch { ids: [], has_more: false }

  // The welcome has already searched from the caller's heads.
  stage: Stage = if chase.has_more { :midway } else { :filling_holes }
  needs = needs_after(@history, edit @finder, chase, stage, announced, bookmark.shown_count)
  Message {
    ..chase.response(:answer),
    events: events_to_send(@history, batch.ids),
    has_more: batch.has_more,
    sent_up_to: batch.sent_up_to(@history.shown),
    has_lost_track: known is none,
    wanted: needs.wanted,
    confirmed: announced.filter(head => @history.shown.has(head)),
    shown_count: @history.shown.events.size,
    uncovered: needs.uncovered,
  }
}

// Completes the call if neither side has a hole left, and otherwise chases the holes.
fn Laptop.continue_call(edit self, reply: Message) -> Reaction {
  proved require reply.to == @address and reply.kind is :welcome(_) | :answer

  edit call = @calls.get(reply.sync) else return :nothing
  if call.request.to != reply.from or call.request.round != reply.round { return :nothing }
  if reply.kind is :welcome(summary) { call.peer_heads = summary.heads }
  peer_heads = call.peer_heads else return :nothing

  if @history.shown.has_all(peer_heads) and call.own_heads.all(head => reply.confirmed.has(head)) {
    meeting = Meeting { caller_heads: call.own_heads, peer_heads }
    confirmed = call.own_heads + peer_heads.filter(head => not call.own_heads.has(head))
    @calls.swap_remove(reply.sync)
    @last_meetings[reply.from] = confirmed
    return :complete(meeting, Message { ..reply.response(:goodbye), confirmed })
  }

  call.pass_on_tries(reply, @settings.tries)
  call.move_on(@history, edit @finder, reply, peer_heads, @settings.batch)
  :request(call.request)
}

// A sync in batches may need thousands of requests, and any one that runs out of tries ends it. So
// the lucky ones save tries for the unlucky.
fn Call.pass_on_tries(edit self, reply: Message, own_tries: Tries) {
  @has_waited = @has_waited or @request.has_more or reply.has_more
  if @has_waited {
    @tries = min(@tries - @times_sent + own_tries, 10 * i128(own_tries))
  }
}

// Replaces the request that `reply` is for with the next chase.
fn Call.move_on(
  edit self,
  history: History,
  edit finder: HoleFinder,
  reply: Message,
  peer_heads: [Id],
  limit: BatchSize?,
) {
  proved require history.shown.has_all(@own_heads) and @outbox.is_for(history.shown)
  proved require finder.is_for(history) and reply.kind is :welcome(_) | :answer
  claim finder.is_for(history)
  claim @outbox.is_for(history.shown) and @request.confirmed == []
  claim @own_heads == old @own_heads and @peer_heads == old @peer_heads
  claim @tries == old @tries and @has_waited == old @has_waited
  claim @has_moved_on(old self, history, reply, peer_heads, limit)

  batch = @take_batch(history.shown, reply, limit)
  stage = @stage_at(reply)
  needs = needs_after(history, edit finder, reply, stage, peer_heads, @request.shown_count)
  if stage is :likely_events_came { @has_searched_from_heads = true }
  step = @keep_reminder(history, reply, stage, needs)

  bookmark = Bookmark { peer_heads, shown_count: reply.shown_count, step }
  @times_sent = 1
  @request = Message {
    ..reply.response(:chase(@own_heads, bookmark)),
    round: reply.round.checked_add(1) else too_many_rounds(),
    events: events_to_send(history, batch),
    has_more: not @outbox.waiting.is_empty(),
    wanted: needs.wanted,
    shown_count: history.shown.events.size,
    uncovered: needs.uncovered,
  }
}

// The events for the next chase, from those that were waiting and those that the reply makes due.
fn Call.take_batch(edit self, shown: Graph, reply: Message, limit: BatchSize?) -> List<Id> {
  proved require shown.has_all(@own_heads) and @outbox.is_for(shown)
  proved require reply.kind is :welcome(_) | :answer
  claim every id: Id {
    if result.has(id) or @outbox.waiting.has(id) {
      is_owed(id, reply, shown, @own_heads, old @outbox.waiting)
    } else {
      not is_owed(id, reply, shown, @own_heads, old @outbox.waiting) or not shown.has(id)
    }
  }

  likely_missing: List<Id> = if reply.kind is :welcome(summary) {
    summary.likely_missing(shown, @own_heads)
  } else {
    []
  }

  @outbox.skip(reply.uncovered)
  @outbox.next_batch(shown, likely_missing + reply.wanted, limit)
}

fn Call.stage_at(self, reply: Message) -> Stage {
  if reply.has_more or reply.has_lost_track { return :midway }
  if reply.kind is :answer and @has_searched_from_heads {
    :filling_holes
  } else {
    :likely_events_came
  }
}

// Brings the reminder up to date with the reply, and returns where the peer should pick up.
fn Call.keep_reminder(
  edit self,
  history: History,
  reply: Message,
  stage: Stage,
  needs: Needs,
) -> Step {
  if stage is not :midway {
    @reminder = Reminder {}
    return :afresh
  }

  if reply.kind is :welcome(_) {
    @reminder.ignores_filter = @own_heads.all(head => reply.confirmed.has(head))
  }

  @reminder.sent_up_to = max(@reminder.sent_up_to, reply.sent_up_to)
  @reminder.uncovered.extend(needs.uncovered)
  @reminder.holes.extend(@request.wanted)
  if not reply.has_lost_track { return :onward }

  @reminder.holes.retain(id => not history.has(id))
  :remind(@reminder)
}

// How far the other side has got with sending its events, as of its latest message.
type Stage =
  // More is to come, so a head that's missing may only be waiting its turn.
  | midway
  // For the first time nothing waits, so a hole may lie anywhere behind its heads.
  | likely_events_came
  // It has sent all that was asked for, so any holes that are left lie behind its last events.
  | filling_holes

// What a chase or an answer asks the other side to send, and to skip.
data Needs { wanted: List<Id>, uncovered: List<Id> = [] }

// `heads` are those that the other side announced, and `old_count` is how many events this laptop
// showed when it last told that side.
fn needs_after(
  history: History,
  edit finder: HoleFinder,
  message: Message,
  stage: Stage,
  heads: [Id],
  old_count: Size,
) -> Needs {
  proved require finder.is_for(history)
  claim finder.is_for(history)

  match stage {
    :midway => Needs {
      wanted: finder.search_behind(history, message.events),
      uncovered: uncovered(history.shown, old_count, message),
    }
    :likely_events_came => Needs { wanted: finder.search(history, heads) }
    :filling_holes => Needs { wanted: finder.search_on(history, heads, message.events) }
  }
}

// The events that have been shown since there were `count`, other than those in the message.
fn uncovered(shown: Graph, count: Size, message: Message) -> List<Id> {
  claim every id: Id {
    result.has(id) == (shown.place(id) >= count and not message.ids().has(id))
  }

  brought = Set.of(message.events.map(event => event.id))
  shown.added_after(count).filter(id => not brought.has(id))
}

fn too_many_rounds() -> never { panic("the count of rounds overflowed") }

fn Laptop.summary_for(self, peer: Address) -> Summary {
  Summary.of(@history.shown, @last_meetings.get(peer) else [], @settings.filter_bits)
}

// A peer only asks for the ancestry of heads that this laptop announced, so one that asks for
// anything else is mistaken, and there's nothing to send it.
fn events_to_send(history: History, ids: [Id]) -> List<Event> {
  claim every id, event in history.shown.events {
    if ids.has(id) { result.has(event) }
  }

  claim every event in result {
    ids.has(event.id) and history.shown.events.get(event.id) == event
  }

  claim result.size <= ids.size
  claim if history.shown.has_all(ids) { result.map(event => event.id) == ids }

  ids.filter_map(id => history.shown.events.get(id))
}
