// Several laptops, and the messages in flight between them. Whoever drives it chooses which message
// arrives, is lost or is repeated next, so its claims hold for every such choice.
import ./events { Action, Id }
import ./laptop { Laptop, Meeting, Reaction, Settings }
import ./messages { Address, Message, SyncId }

// Names one copy of a message that's in flight.
pub type Packet = Size

// A laptop's reaction, once any message in it has been sent.
pub type Outcome =
  | nothing
  | replied(Packet)
  | requested(Packet)
  | completed(Meeting, goodbye: Packet)
  | gave_up

pub type Network {
  pub readonly laptops: List<Laptop>,
  pub readonly in_flight: Map<Packet, Message> = Map(),
  next_packet: Packet = 0,
}
  claim every address, laptop in @laptops { laptop.address == address }
  claim every _, message in @in_flight { is_truthful(message, @laptops) }

spec fn is_truthful(message: Message, laptops: [Laptop]) -> Bool {
  message.from < laptops.size and laptops[message.from].stands_by(message)
}

pub fn Network.new(laptop_count: Size, settings: Settings) -> Network {
  Network { laptops: List.filled_by(laptop_count, address => Laptop(address, settings)) }
}

// Whether every laptop still has every event that it had in `earlier`.
pub spec fn Network.extends(self, earlier: Network) -> Bool {
  @laptops.size == earlier.laptops.size
    and every at, laptop in @laptops { laptop.history.extends(earlier.laptops[at].history) }
}

pub fn Network.write(edit self, at: Address, author: Str, take action: Action) -> ignorable Id {
  claim @extends(old self)

  @laptops[at].write(author, action)
}

pub fn Network.forget(edit self, at: Address) {
  claim @extends(old self)

  @laptops[at].forget()
}

// Starts a sync, and returns its hello.
pub fn Network.call(edit self, caller: Address, peer: Address, sync: SyncId) -> Packet {
  require peer < @laptops.size
  claim @extends(old self)

  @send(@laptops[caller].call(peer, sync))
}

pub fn Network.time_out(edit self, caller: Address, sync: SyncId, round: Int) -> Outcome {
  claim @extends(old self)
  claim result is not :completed(_, _)

  @carry_out(@laptops[caller].time_out(sync, round))
}

pub fn Network.deliver(edit self, packet: Packet) -> Outcome {
  claim @extends(old self)

  // A sync is only complete if each side holds what the other announced.
  claim if result is :completed(meeting, _) {
    (old @in_flight).get(packet) is some(reply)
      and @laptops[reply.to].history.shown.has_all(meeting.peer_heads)
      and @laptops[reply.from].history.shown.has_all(meeting.caller_heads)
  }

  message = @in_flight.swap_remove(packet) else panic("the packet isn't in flight")
  @carry_out(@laptops[message.to].receive(message))
}

pub fn Network.lose(edit self, packet: Packet) {
  claim @extends(old self)

  @in_flight.swap_remove(packet)
}

// Puts a second copy of a message in flight.
pub fn Network.repeat(edit self, packet: Packet) -> Packet {
  claim @extends(old self)

  @send(@in_flight[packet])
}

fn Network.carry_out(edit self, take reaction: Reaction) -> Outcome {
  proved require if reaction.message() is some(sent) { is_truthful(sent, @laptops) }

  match take reaction {
    :nothing => :nothing
    :reply(message) => :replied(@send(message))
    :request(message) => :requested(@send(message))
    :complete(meeting, goodbye) => :completed(meeting, @send(goodbye))
    :give_up => :gave_up
  }
}

fn Network.send(edit self, take message: Message) -> Packet {
  proved require is_truthful(message, @laptops)

  packet = @next_packet
  @next_packet += 1
  @in_flight.put(packet, message)
  packet
}
