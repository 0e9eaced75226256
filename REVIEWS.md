# Reviews

## 2027-01-07, at ff260b7
One bug, which is a slow run. I saw no wrong answer, lost event or panic.

### What I tried
- 30,000 random scenarios, against a separate model that reads the trace (not committed). They mixed
  marks, closes and reopens with losses, repeats, forgetting, overlapping and cut-short syncs,
  filters of 0 to 64 bits, and batches of 1 to 5 or none. Every listing and count of events matched,
  and no sync was complete before its caller had the peer's events. In the two thirds whose syncs
  ran alone, both sides got everything, nothing shown was sent, and no hole was asked for twice.
- The 24 given cases, and sizes up to a million events, a million syncs, 1,000 maintainers, 500,000
  marked or closed issues, 20,000 syncs at once and a 20 MB title.
- Issues whose short ids are the same, CR LF, a byte-order mark, control characters and other
  alphabets. A scenario that's empty, cut inside a character, given twice, or reached through a link
  or a pipe. The report piped back in, a full disk, and extreme options.

### Bug: a sync of 100,000 events takes nearly four minutes
    awk 'BEGIN {
      print "maintainers bob m0 m1 m2 m3 m4\nopen bob own Mine\nopen m0 a Crash"
      for (n = 0; n < 50000; n++) print "comment m0 a " n
      for (m = 1; m < 5; m++) print "sync m" m " m0"
      for (n = 0; n < 10000; n++) {
        for (m = 0; m < 5; m++) print "comment m" m " a " n
        for (m = 0; m < 7; m++) print "sync m" (m % 4 + 1) " m0"
      }
      print "sync bob m0"
    }' | tmp/main play - --brief --filter-bits 0 --batch 2

One maintainer works alone, then five work together and sync often, and then Bob catches up.

- **Right:** about a second. That's what the same scenario takes with `--batch 1`, which needs more
  round trips, with `--batch 5`, or with no batch.
- **Seen:** 228 s on an otherwise idle machine, though Bob does get every event. Half the history
  takes 33 s, and the full size with three maintainers in place of five takes 73 s.

README.md names this kind of run, but says "about 16 seconds" for this size and these options. I saw
it only with `--filter-bits 0`. With 1 bit or 10, it takes a second.

### For the owner to decide
README.md, NOTES.md or the ticket allows each of these. I tried each, and it could hurt a user.

1. **A comment on another issue can decide which mark wins.** Ann and Bob both see C marked as a
   duplicate of A. Apart, Ann writes `not a duplicate` on C, and a minute later Bob marks it as a
   duplicate of B. If Ann had first commented on A, Bob's mark has no effect after the sync. If Bob
   had, it wins. No heading shows the disagreement, as one does for a close and a reopen.
2. **Turning a mark round does nothing.** With A opened first, `duplicate ann b a` and then
   `duplicate ann a b` make a circle, so B stays under A, though Ann wrote the second mark knowing
   of the first. She also has to write `not a duplicate` on B.
3. **Two issues with the same short id undo marks, with no warning.** After `open ann a Crash 64627`
   and `open bob b Hang 28940`, both are `1fa97306`. A third issue that Ann has marked as a
   duplicate of the first is listed and counted again once they sync. Another `duplicate` step is
   accepted, and marks nothing. Expect about one such pair among 100,000 issues.
4. **Hidden events are sent again.** Bob opens `Mine`, and Ann opens `Crash 102` and adds 5,000
   comments. After `call bob ann`, `wait 70`, `loss 100`, `forget bob` and `wait`, Bob holds all
   5,000, hidden behind the one event that his filter concealed. `loss 0` and `sync bob ann` send
   them all again.
5. **Rule 6 leaves out a message from a sync that has ended.** Bob opens an issue. Then
   `call ann bob`, `wait 40`, `forget ann` and `sync ann bob` send Ann that event when she already
   shows it, though nothing is lost and the first sync ended before the second began.
6. **Forgetting makes long runs slow.** README.md's `random --maintainers 5 --events 100000 --syncs
   20000 --brief` takes 1 s, but 14 s with `--forget 1` and 81 s with `--forget 10`.
7. **`random` can end with the laptops differing, and exit with 0.** At `--loss 70`, 40 of the seeds
   from 1 to 200 do. The report says so, but a script that reads only the exit code wouldn't know.

## 2027-01-07, a second review, at 817f828
One bug, which is another slow run. I saw no wrong answer, lost event or panic. The first review's
bug is still open, since the code hasn't changed.

### What I tried
I looked mostly at what README.md says is only tested. The scripts aren't committed.

- 60,000 random histories, each synced alone on a working network, and again with losses and
  repeats, with the peer forgetting up to four times, and with both. The counts of round trips,
  holes and events were right. Faults alone never added a round trip. Each forgetting after the
  welcome added one at most, and on a working network the same events came. A `--batch` that no
  message would exceed changed nothing.
- 30,000 scenarios of overlapping batched syncs and forgetting, against a model that reads the
  trace. Later batches skipped what other syncs had brought, no hole was asked for twice, and each
  count of redundant events was right.
- 5,000 `random` runs, against the programs from before `--batch` and before marks. They printed
  the same, and the totals matched the trace. Unless it forgot, no peer lost track of what waited.
- The times of about 80 large runs, with heavy losses, few tries, syncs cut short and resumed,
  several peers at once, and up to 1,000 maintainers with `--batch 1`.
- Odd spaces and direction marks in names and titles, CR alone, and closed input and output.

### Bug: catching up in small batches on a poor connection takes minutes
    awk 'BEGIN {
      print "maintainers ann bob\nopen ann a Crash\nsync bob ann"
      for (n = 0; n < 100000; n++) print "comment ann a " n
      print "loss 60"
      for (n = 0; n < 3500; n++) print "sync bob ann"
    }' | tmp/main play - --brief --batch 1

Bob is back from a long break. His syncs keep giving up, and he calls again until he has everything.

- **Right:** a few seconds. README.md says that this backlog "takes about a second with `--batch 1`,
  even with losses and repeats". Its exceptions don't apply: the filter is the usual one, the two
  have met, and nobody forgets. With `--tries 200`, about as many messages take 0.4 s.
- **Seen:** 131 s on an otherwise idle machine, though Bob does get every event. Half the events
  and syncs take 29 s. The full size takes 8 s with `--batch 20`.

`random` does it too. `random --maintainers 5 --events 40000 --syncs 8000 --loss 70 --brief` takes
225 s with `--batch 2`, and 3 s with `--batch 5`. With `--batch 2` and README.md's 100,000 events
and 20,000 syncs, I stopped it after 11 minutes.

### For the owner to decide
README.md, NOTES.md or the ticket allows each of these. They go on from the first review's seven.

8. **On a poor connection, `--batch` makes a sync much less likely to complete.** Any one request
   that runs out of tries ends it. Ann has 20,000 events, and `sync bob ann` runs at `--loss 50`. Of
   the seeds from 1 to 100, 99 complete with no batch, and 4 with `--batch 20`. Bob keeps what he
   got. But each new call sends a filter of all that he has got so far, so the bug's scenario sends
   2.2 GB of filters, against 0.5 MB with no batch.
9. **Calling several peers at once mostly fetches the same events from each.** Ann, Cat and Dan hold
   the same 20,000 events, and Bob calls all three, with `--batch 20`. He's sent 54,600 events, of
   which 34,600 are redundant, and it takes 915 round trips where one peer alone takes 1,000.
10. **A hole in one issue can hide a reopen of another.** Ann opens `Crash` as `a` and closes it,
    and Bob syncs and opens `Mine`. Ann opens `Typo 15965`, and reopens `a`. After `call bob ann`,
    `wait 10` and `forget bob`, Bob holds the reopen and every earlier event of that issue, but
    lists it as `[closed]`. The only sign is `1 hidden`, which doesn't say which issue it's about.
11. **An open duplicate of a closed issue is easy to miss.** After `duplicate ann b a` and
    `close ann a`, the count is one issue, and its heading is `[closed]`. B is still open, but only
    its indented heading says so.
