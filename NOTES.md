# Notes

## Rules that must always hold
1. I never see an event before all of its ancestors, and I see it as soon as they're all here.
2. An event that reached my laptop is never lost, changed or listed twice, whatever is repeated or
   forgotten, and even if its sync never completes.
3. If I'm told that a sync is complete, each of us holds what the other announced, and its entire
   ancestry.
4. A mistaken filter match costs me at most one more round trip, and never an event.
5. Laptops that hold the same events show the same ones, in whatever order they came. Those that
   show the same events list the issues alike: each once and with the same state, whatever the
   marks say.
6. With or without `--batch`, a sync that runs alone on a working network completes, and each of us
   then shows all that the other showed. Nobody sends me an event that I can already see, even if
   one of us has forgotten the other. That holds only if no message of an earlier sync is still on
   its way.
7. My laptop asks only for what its peer announced in that sync, and the ancestors of that.
8. With `--batch N`, no message carries more than N events, whatever is lost, repeated or forgotten.
9. My sync gives up only when a request has used all its tries, and no request is sent more than
   ten times `--tries`.
10. An issue shows as closed only if each reopen was seen by someone who then closed it.
11. Marking an issue as a duplicate never opens or closes it, or any other.
12. An issue is listed as a duplicate only if all that stands on it names the same original.

## Other rules
### Events and marks
- An event names the newest events of the whole laptop, and not just of its own issue. So an
  announcement stays as short as the list of maintainers, but a hole in one issue can hide a later
  event of another.
- A mark's ID is matched against the issues that the laptop shows now, other than the comment's own.
  So a plain comment becomes a mark when its original arrives. Since its author hadn't seen that
  original, it's a plain comment again if a second issue that fits arrives. A plain comment leaves
  any earlier mark in force.
- A `not a duplicate` on an issue with no mark still disputes a mark that's made apart from it.

### Syncs
- Peers neither lie nor lose events. A laptop only forgets what it knows about its peers.
- The filter covers only events that are shown. So if a sync is cut short, the next may send hidden
  events again.
- A laptop that already has all of its peer's newest events ignores the peer's filter, since it
  knows just what the peer lacks.
- A sync has to bring what each side showed when it announced, and needn't bring what's written
  later. If a hello is answered more than once, the welcome that reaches the caller first counts.
  The others may bring newer events, even once the sync has ended. Those are kept, and counted in
  its row.
- A caller's head that the peer lacks is asked for in the welcome, even if the peer's filter
  conceals it. It isn't counted as a hole.
- A goodbye isn't sent again. If it's lost, the peer remembers an earlier meeting, and its next
  filter is larger.
- Forgetting ends the syncs that the laptop started. Those that it's answering go on.

### Batches
- Waiting events go in the order in which their sender came to show them. A hole or a head that's
  asked for and doesn't fit waits like the others, and isn't asked for again.
- While more is to come, a laptop asks only for the holes behind each batch. It asks for any others
  once nothing is waiting.
- Later batches skip the events that the receiver has come to show, even through another sync. It
  names each of them once, by its id, and that list can be as long as the run of events that was
  hidden.
- If a peer forgets while it has events waiting, its next answer brings none. The caller's reminder
  has no filter if only holes were left, and a trace then calls it a chase. With the filter, a trace
  calls it a hello, though it carries events as a chase does.
- Only the reply that the caller takes up can start the passing on of tries, and not a lost or late
  one. A request has used as many tries as it had been sent when that reply came.
- A copy of a chase that comes after the next chase, or after the goodbye, may be answered with no
  events, if any had to wait in that sync.
- A peer keeps a sync's waiting events until the goodbye, or until a later hello from that caller
  shows that the sync has ended.

### The simulation
- A message takes 10 to 50 ms, and its repeat up to 500 ms. A request is sent again after 150 ms.
- The last syncs of `random` meet the same faults as the others, and the report says if the laptops
  still differ.
- `loss` and `repeat` don't affect messages that are already on their way.
- After its last step, a scenario waits until the network is quiet.
- `show` lists the issues even with `--brief`.
- In a scenario, each run of spaces in a title or a comment becomes one space.
