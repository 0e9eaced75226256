# Notes

## Open questions
- Should a circle that's made apart be disputed too? If Ann marks A as a duplicate of B while Bob
  marks B as one of A, the usual order of their marks decides which keeps its place. So a comment on
  another issue can still tip that, and neither is told. Both issues are listed either way.

## Rules that must always hold
1. I never see an event before all of its ancestors, and I see it as soon as they're all here.
2. An event that reached my laptop is never lost, changed or listed twice, whatever is repeated or
   forgotten.
3. If I'm told that a sync is complete, each of us holds what the other announced, and its entire
   ancestry.
4. A mistaken filter match costs me at most one more round trip, and never an event.
5. Laptops that hold the same events show the same issues. Those that show the same events give each
   issue the same state. The order in which the events came makes no difference.
6. While the network works and syncs run one at a time, nobody sends me an event that I can already
   see, even if one of us has forgotten the other.
7. An issue shows as closed only if each reopen was seen by someone who then closed it.
8. My laptop asks only for what its peer announced in that sync, and the ancestors of that.
9. With `--batch N`, no message carries more than N events, whatever is lost, repeated or forgotten.
10. Whatever N is, a sync that runs alone on a working network completes, and each of us then shows
    all that the other showed. Rule 6 holds for it too.
11. Marking an issue as a duplicate never opens or closes it, or any other.
12. A run with no marks lists and counts every issue in its usual place.
13. My sync gives up only when a request has used all its tries, and no request is sent more than
    ten times `--tries`.
14. An issue is listed as a duplicate only if all that stands on it names the same original.
15. Whatever the marks say, each issue is listed once, and laptops that show the same events list
    them alike.

## Other rules
- An event names the newest events of the whole laptop, and not just of its own issue. So an
  announcement stays as short as the list of maintainers, but a hole in one issue can hide a later
  event of another.
- The filter covers only events that are shown. So if a sync is cut short, the next may send hidden
  events again.
- The last syncs of `random` meet the same faults as the others, and the report says if the laptops
  still differ.
- Peers neither lie nor lose events. A laptop only forgets what it knows about its peers.
- An issue's events are listed by the length of their longest chain of ancestors, and then by id.
  Issues are listed in the same order, by the events that opened them.
- A mark's ID is matched against the issues that the laptop shows now. So a plain comment becomes a
  mark when its original arrives. Since its author hadn't seen that original, it's a plain comment
  again if a second issue that fits arrives. A plain comment leaves any earlier mark in force.
- A `not a duplicate` on an issue with no mark still disputes a mark that's made apart from it.
- An ID that fits the comment's own issue and just one other marks it as a duplicate of that other.
- A sync has to bring what each side showed when it announced, and needn't bring what's written
  later. If a hello is answered more than once, the welcome that reaches the caller first counts.
  The others may bring newer events, even once the sync has ended. Those are kept, and counted in
  its row.
- Only the caller declares a sync complete. Its goodbye tells the peer, and isn't sent again. If
  it's lost, the peer remembers an earlier meeting, and its next filter is larger.
- A laptop that already has all of its peer's newest events ignores the peer's filter, since it
  knows just what the peer lacks.
- Forgetting ends the syncs that the laptop started. Those that it's answering go on. If it had
  events waiting, its next answer brings none, and the caller then reminds it where they had got to.
  That request has the hello's filter again, unless only holes were left. With the filter, a trace
  calls it a hello, though it carries events as a chase does.
- Waiting events go in the order in which their sender came to show them. That puts parents first,
  and a hole ahead of all that was waiting.
- Only the reply that the caller takes up can start the passing on of tries, and not a lost or late
  one. A request has used as many tries as it had been sent when that reply came.
- Holes that don't fit wait like other events, and aren't asked for again.
- While more is to come, a laptop asks only for the holes behind each batch. It asks for any others
  once nothing is waiting.
- A caller's head that the peer's filter conceals is asked for in the welcome, as it is without
  `--batch`. It waits its turn, and isn't counted as a hole.
- A laptop may name each event that a batch brought to light, so that later batches skip it. Each is
  named once, by its id, and that list can be as long as the run of events that was hidden.
- Later batches also skip events that the receiver has come to show through another sync.
- A copy of a chase that comes after the next chase, or after the goodbye, may be answered with no
  events, if any had to wait in that sync.
- A peer keeps a sync's waiting events until the goodbye, or until a later hello from that caller
  shows that the sync has ended.
- Events that came in a sync that never completed are kept.
- A message takes 10 to 50 ms, and its repeat up to 500 ms. A request is sent again after 150 ms.
- `loss` and `repeat` don't affect messages that are already on their way.
- After its last step, a scenario waits until the network is quiet.
- `show` lists the issues even with `--brief`.
- In a scenario, each run of spaces in a title or a comment becomes one space.
