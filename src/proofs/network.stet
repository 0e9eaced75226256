// Lemmas about network.stet.
part of network

// What was true of the laptops stays true as they gain events.
proof fn truth_lasts(before: [Laptop], after: [Laptop]) {
  require before.size == after.size
  require every at, laptop in after {
    laptop.address == before[at].address
      and laptop.settings == before[at].settings
      and laptop.history.extends(before[at].history)
  }

  claim every message: Message {
    if is_truthful(message, before) { is_truthful(message, after) }
  }

  claim every laptop in before {
    if is_right_about_peers(laptop, before) { is_right_about_peers(laptop, after) }
  }
}

// A laptop that only learns about peers from a truthful message stays right, and so is its goodbye.
proof fn learns_the_truth(
  earlier: Laptop,
  laptops: [Laptop],
  message: Message,
  reaction: Reaction,
) {
  require message.to < laptops.size and is_truthful(message, laptops)
  require is_right_about_peers(earlier, laptops)

  spec receiver = laptops[message.to]

  require receiver.history.extends(earlier.history)
    and receiver.learns_only_from(earlier, message, reaction)
  require receiver.has_responded(earlier, message, reaction)
  require if reaction.message() is some(sent) {
    receiver.stands_by(sent) and sent.from == message.to
  }

  claim is_right_about_peers(receiver, laptops)
  claim if reaction.message() is some(sent) { is_truthful(sent, laptops) }

  prove if reaction is :complete(_, goodbye) {
    shows(laptops, message.from, goodbye.confirmed) and goodbye.to == message.from
  }
}
