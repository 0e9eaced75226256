// Lemmas about transfers.stet.
part of transfers

pub proof fn transfers_last(transfers: Transfers, earlier: Graph, shown: Graph) {
  require shown.keeps_order(earlier) and transfers.is_for(earlier)
  claim transfers.is_for(shown)

  prove every _, transfer in transfers.under_way {
    transfer.outbox.is_for(shown)
      and is_batch(transfer.batch, transfer.outbox.waiting, shown, transfers.limit)
  } by {
    outbox_lasts(transfer.outbox, transfer.batch, transfers.limit, earlier, shown)
  }
}
