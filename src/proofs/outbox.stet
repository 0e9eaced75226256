// Lemmas about outbox.stet.
part of outbox

// No event is sent while an ancestor of it is waiting.
pub proof fn parents_go_first(ids: [Id], waiting: Set<Id>, shown: Graph, limit: BatchSize?) {
  require is_batch(ids, waiting, shown, limit)
  claim every id in waiting {
    every sent in ids { not shown.leads_to(id, [sent]) }
  }

  prove every id in waiting {
    every sent in ids { not shown.leads_to(id, [sent]) }
  } by {
    ancestors_come_first(shown, id, sent)
  }
}

// An outbox and its last batch stay right as the graph grows.
pub proof fn outbox_lasts(
  outbox: Outbox,
  batch: [Id],
  limit: BatchSize?,
  earlier: Graph,
  shown: Graph,
) {
  require shown.keeps_order(earlier) and outbox.is_for(earlier)
  claim outbox.is_for(shown)
  claim if is_batch(batch, outbox.waiting, earlier, limit) {
    is_batch(batch, outbox.waiting, shown, limit)
  }

  places_last(shown, earlier)
}
