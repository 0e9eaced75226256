// What a laptop owes for each message, in the terms that its claims use.
part of laptop

// Whether it has the message's events and all that it had before, and no others.
pub spec fn Laptop.keeps_events(self, earlier: Laptop, message: Message) -> Bool {
  (every event in message.events { @history.has(event.id) })
    and @history.extends(earlier.history)
    and @history.comes_from(earlier.history, message.events)
    and if message.events.is_empty() { identical(@history, earlier.history) }
}

// The heads that the peer's welcome announced, whether it's this reply or came earlier.
pub spec fn announced_by_peer(call: Call, reply: Message) -> List<Id>? {
  if reply.kind is :welcome(summary) { summary.heads } else { call.peer_heads }
}

// What a call has to achieve is never changed, except by its peer's welcome. A meeting is only
// remembered from a goodbye, which this laptop has either received or sent.
pub spec fn Laptop.learns_only_from(
  self,
  earlier: Laptop,
  message: Message,
  reaction: Reaction,
) -> Bool {
  (every sync, call in @calls {
    earlier.calls.get(sync) is some(was)
      and call.own_heads == was.own_heads
      and call.request.to == was.request.to
      and (call.peer_heads == was.peer_heads
        or (call.request.to == message.from and call.peer_heads == announced_by_peer(was, message)))
  })
    and every peer, heads in @last_meetings {
      earlier.last_meetings.get(peer) == heads
        or (peer == message.from and message.kind is :goodbye and heads == message.confirmed)
        or (peer == message.from
          and reaction is :complete(_, goodbye)
          and heads == goodbye.confirmed)
    }
}

// Whether `hello` announces what the laptop shows, and the laptop awaits its reply.
pub spec fn Laptop.has_called(self, peer: Address, sync: SyncId, hello: Message) -> Bool {
  hello.kind is :hello(summary)
    and @announces(summary, peer)
    and hello.from == @address
    and hello.to == peer
    and hello.sync == sync
    and hello.round == 1
    and hello.events.is_empty()
    and hello.wanted.is_empty()
    and @awaits(hello, @history.shown.heads, none)
}

// Whether every call but this one is just as it was in `earlier`.
pub spec fn Laptop.keeps_other_calls(self, earlier: Laptop, sync: SyncId) -> Bool {
  every other: SyncId {
    other == sync or identical(@calls.get(other), earlier.calls.get(other))
  }
}

// A request that's still awaited is sent again, until it has had all its tries.
pub spec fn Laptop.has_timed_out(
  self,
  earlier: Laptop,
  sync: SyncId,
  round: Int,
  reaction: Reaction,
) -> Bool {
  if earlier.calls.get(sync) is some(call) and call.request.round == round {
    if call.times_sent < @settings.tries {
      reaction is :request(again)
        and identical(again, call.request)
        and @calls.get(sync) is some(now)
        and identical(now.request, again)
        and now.times_sent == call.times_sent + 1
    } else {
      reaction is :give_up and not @calls.has(sync)
    }
  } else {
    reaction is :nothing and identical(self, earlier)
  }
}

// Whether the reaction is the one that's owed for `message`, by a laptop that was `earlier`.
pub spec fn Laptop.has_responded(
  self,
  earlier: Laptop,
  message: Message,
  reaction: Reaction,
) -> Bool {
  match message.kind {
    :hello(theirs) => reaction is :reply(welcome)
      and welcome.kind is :welcome(ours)
      and @announces(ours, message.from)
      and @exchanges(message, welcome, ours.heads, theirs.heads)
      and @confirms(message, welcome, theirs.heads)
    :chase(announced, _) => reaction is :reply(answer)
      and answer.kind is :answer
      and @exchanges(message, answer, [], announced)
      and @confirms(message, answer, announced)
    :welcome(_) | :answer => if earlier.calls.get(message.sync) is some(call)
        and call.request.to == message.from
        and call.request.round == message.round
        and announced_by_peer(call, message) is some(peer_heads) {
      @carries_on(message, reaction, call.own_heads, peer_heads)
    } else {
      reaction is :nothing
    }
    :goodbye => reaction is :nothing
  }
}

// The caller completes a sync once both sides show the other's heads, and until then it chases on.
pub spec fn Laptop.carries_on(
  self,
  reply: Message,
  reaction: Reaction,
  own_heads: [Id],
  peer_heads: [Id],
) -> Bool {
  if own_heads.all(head => reply.confirmed.has(head)) and @history.shown.has_all(peer_heads) {
    reaction is :complete(meeting, goodbye)
      and meeting.caller_heads == own_heads
      and meeting.peer_heads == peer_heads
      and goodbye.kind is :goodbye
      and goodbye.from == reply.to
      and goodbye.to == reply.from
      and goodbye.sync == reply.sync
      and goodbye.events.is_empty()
      and goodbye.wanted.is_empty()
      and (every id: Id {
        goodbye.confirmed.has(id) == (own_heads.has(id) or peer_heads.has(id))
      })
      and not @calls.has(reply.sync)
  } else {
    reaction is :request(chase)
      and chase.kind is :chase(announced, _)
      and announced == own_heads
      and chase.round == reply.round + 1
      and @exchanges(reply, chase, own_heads, peer_heads)
      and @awaits(chase, own_heads, some(peer_heads))
  }
}

// Whether `sent` goes back with just the events that are due, and asks for what keeps the peer's
// heads from being shown.
pub spec fn Laptop.exchanges(
  self,
  message: Message,
  sent: Message,
  own_heads: [Id],
  peer_heads: [Id],
) -> Bool {
  shown = @history.shown
  fetched = if message.kind is :chase(_, _) | :answer { message.events } else { [] }
  sent.from == message.to
    and sent.to == message.from
    and sent.sync == message.sync
    and (every id, event in shown.events {
      if is_due(id, message, shown, own_heads) { sent.events.has(event) }
    })
    and (every event in sent.events {
      shown.events.get(event.id) == event and is_due(event.id, message, shown, own_heads)
    })
    and @history.is_good_request(sent.wanted, peer_heads, fetched)
}

// An event is due if it was asked for, or if we announced it and a summary's sender seems to lack
// it.
pub spec fn is_due(id: Id, message: Message, shown: Graph, own_heads: [Id]) -> Bool {
  (message.kind is not :hello(_) and message.wanted.has(id))
    or (message.kind is :hello(summary) | :welcome(summary)
      and shown.leads_to(id, own_heads)
      and summary.seems_to_lack(shown, id))
}

// Whether `reply` is for the request's round, and says just which of the caller's heads are shown.
pub spec fn Laptop.confirms(self, request: Message, reply: Message, heads: [Id]) -> Bool {
  reply.round == request.round
    and every head in heads { reply.confirmed.has(head) == @history.shown.has(head) }
}

// Whether the summary is of what's shown, since the meeting with `peer` that's remembered.
pub spec fn Laptop.announces(self, summary: Summary, peer: Address) -> Bool {
  summary.describes(@history.shown) and summary.last_meeting == (@last_meetings.get(peer) else [])
}

// Whether the request has just had its first try, in a call with these heads to exchange.
pub spec fn Laptop.awaits(self, request: Message, own_heads: [Id], peer_heads: [Id]?) -> Bool {
  @calls.get(request.sync) is some(call)
    and identical(call.request, request)
    and call.times_sent == 1
    and call.own_heads == own_heads
    and call.peer_heads == peer_heads
}
