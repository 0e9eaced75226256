// Lemmas about laptop.stet.
part of laptop

// The events that were waiting keep their places as more are shown.
proof fn backlogs_last(earlier: Laptop, shown: Graph) {
  require shown.keeps_order(earlier.history.shown)
  claim earlier.transfers.is_for(shown)
  claim every _, call in earlier.calls { call.outbox.is_for(shown) }

  transfers_last(earlier.transfers, earlier.history.shown, shown)
  prove every _, call in earlier.calls { call.outbox.is_for(shown) } by {
    outbox_lasts(call.outbox, [], none, earlier.history.shown, shown)
  }
}

// Whether it has changed nothing but its transfers and its shortcuts.
spec fn Laptop.only_answers(self, earlier: Laptop) -> Bool {
  @address == earlier.address
    and identical(@history, earlier.history)
    and identical(@calls, earlier.calls)
    and identical(@last_meetings, earlier.last_meetings)
}
