// What a laptop owes for each message, in the terms that its claims use.
part of laptop

// Whether it has the message's events and all that it had before, and no others.
pub spec fn Laptop.keeps_events(self, earlier: Laptop, message: Message) -> Bool {
  (every event in message.events { @history.has(event.id) })
    and @history.extends(earlier.history)
    and @history.shown.keeps_order(earlier.history.shown)
    and @history.comes_from(earlier.history, message.events)
    and if message.events.is_empty() { identical(@history, earlier.history) }
}

// The heads that the peer's welcome announced, whether it's this reply or came earlier.
pub spec fn announced_by_peer(call: Call, reply: Message) -> List<Id>? {
  if reply.kind is :welcome(summary) { summary.heads } else { call.peer_heads }
}

// What a call has to achieve is never changed, except by its peer's welcome. A meeting is only
// remembered from a goodbye, which this laptop has either received or sent.
pub spec fn Laptop.learns_only_from(
  self,
  earlier: Laptop,
  message: Message,
  reaction: Reaction,
) -> Bool {
  (every sync, call in @calls {
    earlier.calls.get(sync) is some(was)
      and call.own_heads == was.own_heads
      and call.request.to == was.request.to
      and (call.peer_heads == was.peer_heads
        or (call.request.to == message.from and call.peer_heads == announced_by_peer(was, message)))
  })
    and every peer, heads in @last_meetings {
      earlier.last_meetings.get(peer) == heads
        or (peer == message.from and message.kind is :goodbye and heads == message.confirmed)
        or (peer == message.from
          and reaction is :complete(_, goodbye)
          and heads == goodbye.confirmed)
    }
}

// Whether `hello` announces what the laptop shows, and the laptop awaits its reply.
pub spec fn Laptop.has_called(self, peer: Address, sync: SyncId, hello: Message) -> Bool {
  hello.kind is :hello(summary)
    and @announces(summary, peer)
    and hello.from == @address
    and hello.to == peer
    and hello.sync == sync
    and hello.round == 1
    and hello.events.is_empty()
    and hello.wanted.is_empty()
    and hello.shown_count == @history.shown.events.size
    and @awaits(hello, @history.shown.heads, none)
    and not @calls[sync].has_waited
    and @calls[sync].outbox.waiting.is_empty()
    and @calls[sync].reminder.holes.is_empty()
}

// Whether every call but this one is just as it was in `earlier`.
pub spec fn Laptop.keeps_other_calls(self, earlier: Laptop, sync: SyncId) -> Bool {
  every other: SyncId {
    other == sync or identical(@calls.get(other), earlier.calls.get(other))
  }
}

// A request that's still awaited is sent again, until it has had all its tries.
pub spec fn Laptop.has_timed_out(
  self,
  earlier: Laptop,
  sync: SyncId,
  round: Int,
  reaction: Reaction,
) -> Bool {
  if earlier.calls.get(sync) is some(call) and call.request.round == round {
    if call.times_sent < call.tries {
      reaction is :request(again)
        and identical(again, call.request)
        and @calls.get(sync) is some(now)
        and identical(now.request, again)
        and now.times_sent == call.times_sent + 1
        and now.tries == call.tries
        and now.has_waited == call.has_waited
    } else {
      reaction is :give_up and not @calls.has(sync)
    }
  } else {
    reaction is :nothing and identical(self, earlier)
  }
}

// Whether the reaction is the one that's owed for `message`, by a laptop that was `earlier`.
pub spec fn Laptop.has_responded(
  self,
  earlier: Laptop,
  message: Message,
  reaction: Reaction,
) -> Bool {
  match message.kind {
    :hello(_) => reaction is :reply(welcome) and @has_welcomed(earlier, message, welcome)
    :chase(_, _) => reaction is :reply(answer) and @has_answered(earlier, message, answer)
    :welcome(_) | :answer => if earlier.calls.get(message.sync) is some(call)
        and call.request.to == message.from
        and call.request.round == message.round
        and announced_by_peer(call, message) is some(peer_heads) {
      @carries_on(message, reaction, call, peer_heads)
    } else {
      reaction is :nothing
    }
    :goodbye => reaction is :nothing
  }
}

// The caller completes a sync once both sides show the other's heads, and until then it chases on.
pub spec fn Laptop.carries_on(
  self,
  reply: Message,
  reaction: Reaction,
  call: Call,
  peer_heads: [Id],
) -> Bool {
  own_heads = call.own_heads
  if own_heads.all(head => reply.confirmed.has(head)) and @history.shown.has_all(peer_heads) {
    reaction is :complete(meeting, goodbye)
      and meeting.caller_heads == own_heads
      and meeting.peer_heads == peer_heads
      and goodbye.kind is :goodbye
      and goodbye.from == reply.to
      and goodbye.to == reply.from
      and goodbye.sync == reply.sync
      and goodbye.events.is_empty()
      and goodbye.wanted.is_empty()
      and (every id: Id {
        goodbye.confirmed.has(id) == (own_heads.has(id) or peer_heads.has(id))
      })
      and not @calls.has(reply.sync)
  } else {
    reaction is :request(chase)
      and @awaits(chase, own_heads, some(peer_heads))
      and @calls[chase.sync].has_moved_on(call, @history, reply, peer_heads, @settings.batch)
      and @calls[chase.sync].has_tries_from(call, reply, @settings.tries)
      and chase.sync == reply.sync
  }
}

// From the first request or reply that leaves events waiting, each request has its own tries and
// those that the last one didn't use, up to ten times its own.
pub spec fn Call.has_tries_from(self, earlier: Call, reply: Message, own_tries: Int) -> Bool {
  unused = earlier.tries - earlier.times_sent
  @has_waited == (earlier.has_waited or earlier.request.has_more or reply.has_more)
    and @tries == if @has_waited { min(own_tries + unused, 10 * own_tries) } else { own_tries }
}

// A welcome carries only events that are due. Unless its hello is a repeat, it's the first batch of
// them all.
pub spec fn Laptop.has_welcomed(self, earlier: Laptop, hello: Message, welcome: Message) -> Bool {
  hello.kind is :hello(theirs)
    and welcome.kind is :welcome(ours)
    and @announces(ours, hello.from)
    and responds(@history, hello, welcome, theirs.heads, 0)
    and @confirms(hello, welcome, theirs.heads)
    and (every event in welcome.events { is_due(event.id, hello, @history.shown, ours.heads) })
    and @moves_transfer_on(earlier, hello, welcome, ours.heads, false)
}

pub spec fn Laptop.has_answered(self, earlier: Laptop, chase: Message, answer: Message) -> Bool {
  chase.kind is :chase(announced, bookmark)
    and answer.kind is :answer
    and responds(@history, chase, answer, announced, bookmark.shown_count)
    and @confirms(chase, answer, announced)
    and (every event in answer.events {
      is_due(event.id, chase, @history.shown, bookmark.peer_heads)
        or earlier.transfers.holds(
          TransferId { sync: chase.sync, heads: bookmark.peer_heads },
          event.id,
        )
    })
    and @moves_transfer_on(earlier, chase, answer, bookmark.peer_heads, bookmark.step is :onward)
}

// A reply has the next batch if its request is the next one, and this laptop hasn't forgotten the
// events that were waiting.
pub spec fn Laptop.moves_transfer_on(
  self,
  earlier: Laptop,
  request: Message,
  reply: Message,
  own_heads: List<Id>,
  had_more: Bool,
) -> Bool {
  id = TransferId { sync: request.sync, heads: own_heads }
  waited = earlier.transfers.waiting(id, had_more)
  waiting = @transfers.waiting(id, reply.has_more)
  if earlier.transfers.has_reached(id, request.round - 1, had_more) {
    not reply.has_lost_track
      and @transfers.has_reached(id, request.round, reply.has_more)
      and sends_batch(@history.shown, request, reply, own_heads, waited, waiting, @settings.batch)
  } else {
    true
  }
}

// Whether the call's request is now the chase that follows `reply`.
pub spec fn Call.has_moved_on(
  self,
  earlier: Call,
  history: History,
  reply: Message,
  peer_heads: [Id],
  limit: BatchSize?,
) -> Bool {
  @request.kind is :chase(announced, bookmark)
    and announced == earlier.own_heads
    and bookmark.peer_heads == peer_heads
    and bookmark.shown_count == reply.shown_count
    and match bookmark.step {
      :afresh => not reply.is_midway()
      :onward => reply.has_more and not reply.has_lost_track
      :remind(reminder) => reply.has_lost_track and reminder.holes == @reminder.holes
    }
    and (every id in @reminder.holes {
      earlier.reminder.holes.has(id) or earlier.request.wanted.has(id)
    })
    and @request.round == reply.round + 1
    and @times_sent == 1
    and responds(history, reply, @request, peer_heads, earlier.request.shown_count)
    and sends_batch(
      history.shown, reply, @request, announced, earlier.outbox.waiting, @outbox.waiting, limit,
    )
}

// Whether `sent` goes back with events that are shown, and asks for what keeps the peer's heads
// from being shown. While more is to come, it asks instead for the holes behind the batch, and says
// what else has been shown since there were `old_count` events.
pub spec fn responds(
  history: History,
  message: Message,
  sent: Message,
  peer_heads: [Id],
  old_count: Int,
) -> Bool {
  shown = history.shown
  fetched = if message.kind is :chase(_, _) | :answer { message.events } else { [] }
  sent.from == message.to
    and sent.to == message.from
    and sent.sync == message.sync
    and sent.shown_count == shown.events.size
    and (every event in sent.events { shown.events.get(event.id) == event })
    and (every id in sent.uncovered { shown.has(id) })
    and if message.is_midway() {
      is_good_request(history, sent.wanted, message.ids(), []) and every id: Id {
        if shown.has(id) and shown.place(id) >= old_count {
          sent.uncovered.has(id) or message.ids().has(id)
        }
      }
    } else {
      is_good_request(history, sent.wanted, peer_heads, fetched)
    }
}

// Whether just the events that are owed are now either in `sent` or waiting. It leaves some waiting
// only if it's full, and then none of them is older than one that it carries.
pub spec fn sends_batch(
  shown: Graph,
  message: Message,
  sent: Message,
  own_heads: [Id],
  waited: Set<Id>,
  waiting: Set<Id>,
  limit: BatchSize?,
) -> Bool {
  sent.has_more == not waiting.is_empty()
    and is_right_size(sent.events.size, sent.has_more, limit)
    and (not sent.has_more or is_batch(sent.ids(), waiting, shown, limit))
    and (every id, event in shown.events {
      if is_owed(id, message, shown, own_heads, waited) {
        sent.events.has(event) or waiting.has(id)
      }
    })
    and (every event in sent.events { is_owed(event.id, message, shown, own_heads, waited) })
    and every id in waiting { is_owed(id, message, shown, own_heads, waited) }
}

// An event that was waiting is owed until the other side says that it shows it.
pub spec fn is_owed(
  id: Id,
  message: Message,
  shown: Graph,
  own_heads: [Id],
  waited: Set<Id>,
) -> Bool {
  is_due(id, message, shown, own_heads) or (waited.has(id) and not message.uncovered.has(id))
}

// An event is due if it was asked for, or if we announced it and a summary's sender seems to lack
// it, or if a reminder says that it was waiting.
pub spec fn is_due(id: Id, message: Message, shown: Graph, own_heads: [Id]) -> Bool {
  (message.kind is not :hello(_) and message.wanted.has(id))
    or (message.kind is :hello(summary) | :welcome(summary)
      and shown.leads_to(id, own_heads)
      and summary.seems_to_lack(shown, id))
    or (message.kind is :chase(_, bookmark) and bookmark.reminds_of(id, shown))
}

// Only a request adds to a transfer, and only to its own, and only the events that it makes due.
pub spec fn Laptop.keeps_only_what_is_due(self, earlier: Laptop, message: Message) -> Bool {
  match message.kind {
    :hello(_) => @adds_what_is_due(earlier, message, @history.shown.heads)
    :chase(_, bookmark) => @adds_what_is_due(earlier, message, bookmark.peer_heads)
    :welcome(_) | :answer | :goodbye => @transfers.is_part_of(earlier.transfers)
  }
}

pub spec fn Laptop.adds_what_is_due(
  self,
  earlier: Laptop,
  request: Message,
  own_heads: List<Id>,
) -> Bool {
  key = TransferId { sync: request.sync, heads: own_heads }
  @transfers.only_adds_to(earlier.transfers, key) and every id: Id {
    if @transfers.holds(key, id) {
      earlier.transfers.holds(key, id) or is_due(id, request, @history.shown, own_heads)
    }
  }
}

// Whether `reply` is for the request's round, and says just which of the caller's heads are shown.
pub spec fn Laptop.confirms(self, request: Message, reply: Message, heads: [Id]) -> Bool {
  reply.round == request.round
    and every head in heads { reply.confirmed.has(head) == @history.shown.has(head) }
}

// Whether the summary is of what's shown, since the meeting with `peer` that's remembered.
pub spec fn Laptop.announces(self, summary: Summary, peer: Address) -> Bool {
  summary.describes(@history.shown) and summary.last_meeting == (@last_meetings.get(peer) else [])
}

// Whether the request has just had its first try, in a call with these heads to exchange.
pub spec fn Laptop.awaits(self, request: Message, own_heads: [Id], peer_heads: [Id]?) -> Bool {
  @calls.get(request.sync) is some(call)
    and identical(call.request, request)
    and call.times_sent == 1
    and call.own_heads == own_heads
    and call.peer_heads == peer_heads
}
