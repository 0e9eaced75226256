# issue-sync

The maintainers of a project keep its issues on their own laptops, and sync them in pairs, with no
server. This command simulates that over a network that loses, repeats and reorders messages. It
shows which issues each laptop ends up with, and how many round trips and transfers that took.

In this scenario, Ann opens an issue and Bob fetches it. They each comment while they're apart, and
then they sync again.

```sh
stet build
tmp/main play - <<'END'
maintainers ann bob
open ann crash Crash on exit
sync bob ann
comment ann crash I have a fix.
comment bob crash It began with 2.1.
sync bob ann
END
```

The command prints the issue, which both laptops now have with both comments, and what each sync
cost.

```text
== ann, bob: 1 issue, 3 events shown, 0 hidden
[open] Crash on exit
  99d73a8c  ann opened it
  613f7e9d  bob: It began with 2.1.  (after 99d73a8c)
  9963ef76  ann: I have a fix.  (after 99d73a8c)

sync  caller  peer  result    round trips  retries  holes  events  redundant
   1  bob     ann   complete            1        0      0       1          0
   2  bob     ann   complete            2        0      0       2          0

Syncs         2  (2 complete)
Round trips   3  (1 sync took 1, 1 sync took 2)
Retries       0
Holes chased  0
Events moved  3  (0 redundant)
Filter bytes  7
Messages      8  (0 lost, 0 repeated)
All laptops agree.
```

## How a sync works
Opening an issue, commenting on it, closing it and reopening it are *events*. Each event has an id,
and names its *parents*, which were the newest events on its author's laptop. Its parents, their
parents and so on are its *ancestors*. A laptop's *heads* are the newest events that it shows, which
no other shown event names as a parent. Ann and Bob each have two heads at the end of the example.

A laptop *shows* an event once all of its ancestors have arrived, and keeps it *hidden* until then.
A *hole* is an event that a laptop knows it needs, but hasn't got.

The laptop that starts a sync is the *caller*, and the other is its *peer*. A sync that completes is
a *meeting*, and both laptops remember which events they then shared. At the next sync, each
*announces* its heads in a *summary*. That also has a Bloom *filter*, which is a compact record of
the events that the laptop has gained since their last meeting. A filter sometimes matches an event
by mistake. The other side then doesn't send that event, which leaves a hole.

1. The caller sends a *hello*, which has its summary.
2. The peer replies with a *welcome*. That has its own summary, and the events that the caller
   likely lacks.
3. Unless both now have everything, the caller sends a *chase*. That has the events that the peer
   likely lacks or has asked for, and asks for the caller's holes.
4. The peer replies with an *answer*. That has the events that were asked for, and asks for the
   peer's holes. Chases and answers go on until neither side has a hole.
5. The caller declares the sync complete, and tells the peer in a *goodbye*.

Hellos and chases are *requests*, and a request with its reply is a *round trip*. A request is sent
again if no reply comes. A laptop may also *forget* all that it knows about its peers, but it never
loses an event.

## Running it
`play` follows a scenario from a file, or from standard input if the file is `-`. `random` makes up
a run from a seed, and ends it with a round of syncs that reaches everyone.

    tmp/main play scenarios/hole.txt --filter-bits 2 --trace
    tmp/main random --loss 20 --repeat 20 --forget 30
    tmp/main random --maintainers 5 --events 100000 --syncs 20000 --brief
    tmp/main random --events 200 --syncs 0 --batch 20 --brief --trace

`--loss` and `--repeat` give the percentage of messages that are lost or arrive twice. With a lower
`--filter-bits`, filters are smaller and more often mistaken. `--trace` prints each message, and
`--brief` leaves out the lists of issues and syncs. `--help` lists all the options, and so does
`random --help`. The same options always give the same run.

The exit code is 0 if the simulation ran, even if its syncs gave up. It's 1 for a mistake in the
scenario, 2 for a wrong option or a file that can't be read, and 3 if the output can't be written.

## Scenarios
A scenario has one step on each line. Blank lines and those that start with `#` are skipped. A `#`
later in a line is plain text, and doesn't start a remark.

| Step | What it does |
|-|-|
| `maintainers NAME...` | Names the laptops. It comes first. A name can't start with `#`. |
| `open NAME LABEL TITLE` | Opens an issue on NAME's laptop. Later steps call it LABEL. |
| `comment NAME LABEL TEXT`, `close NAME LABEL`, `reopen NAME LABEL` | Adds to an issue that NAME can see. |
| `duplicate NAME LABEL ORIGINAL` | Comments `duplicate of ID` on LABEL, with the id of the issue labelled ORIGINAL. They have to be two issues that NAME can see, and the ID mustn't fit several other than LABEL. |
| `sync CALLER PEER` | Starts a sync, and waits until the network is quiet. |
| `call CALLER PEER` | Starts a sync, and doesn't wait, so that syncs can overlap or be cut short. |
| `wait`, `wait MILLISECONDS` | Waits until the network is quiet, or for that long. |
| `loss PERCENT`, `repeat PERCENT` | Changes the chance that a message is lost, or arrives twice. |
| `forget NAME` | Drops all that NAME knows about peers. The events stay. |
| `show NAME` | Prints NAME's issues as they are now. |

## The report
Laptops that hold the same events share one list of issues. The *usual order* of events is by their
longest chain of ancestors, and then by id. Each issue's events are listed in that order, and the
issues go in the order of the events that opened them.

An issue's heading depends on the events that are shown, as it does for `show`. A close or a reopen
*stands* unless it's an ancestor of another close or reopen of the same issue, through the events of
any issue.

| What stands | Heading |
|-|-|
| nothing, or only reopens | `[open] TITLE` |
| only closes | `[closed] TITLE` |
| a close and a reopen | `[open, disputed] TITLE` |

So a comment doesn't settle a dispute, but a close or a reopen by someone who has seen both sides
does. Closing a closed issue, or reopening an open one, counts like any other close or reopen.

After the issues, each sync has a row.

| Column | What it says |
|-|-|
| result | `complete`, `gave up` after too many tries, or `forgotten` by its caller midway |
| round trips | Requests that got their reply. Without `--batch`, usually one if the caller has no news, and otherwise two |
| retries | Requests that were sent again, because no reply came |
| holes | Events that had to be asked for by id, after the likely ones had come or from behind a batch. Not those that only waited their turn |
| events | Events that arrived, in both directions |
| redundant | Those of them that their receiver already had |

## Duplicates
A comment whose whole text is `duplicate of ID` *marks* its issue as a duplicate. ID is the eight
characters that are listed for another issue's opening, and that issue is the *original*. If ID fits
no other issue that the laptop shows, it's just a comment. The comment `not a duplicate` takes a
mark off.

Two issues can have the same ID, as about one pair among 100,000 issues does. If ID fits several
other issues, and just one of their openings is an ancestor of the comment, that one is the
original. Otherwise it's just a comment. So earlier marks stay as they were, but once a laptop shows
both issues, it can't mark a third as a duplicate of either. The step `duplicate` is then a mistake
in the scenario.

A mark or a `not a duplicate` *stands* unless it's an ancestor of another of either kind on the same
issue. If those that stand all say the same, that counts. Otherwise the issue keeps its place and is
counted, and its heading ends with `(duplicate disputed)`. Its own duplicates go under it as usual.
A mark or a `not a duplicate` by someone who has seen all sides settles it. A plain comment doesn't.

In the report and in `show`, a duplicate follows its original's events, and isn't counted as an
issue. It keeps its own state and events, and can still be commented on, closed and reopened.

    [open] Crash on exit
      99d73a8c  ann opened it
      duplicate: [open] Segfault when quitting
        e13ac85f  bob opened it
        dd12f90d  bob: duplicate of 99d73a8c  (after 99d73a8c, e13ac85f)

A duplicate of a duplicate goes under the same original, and several under one are in the usual
order. If marks form a circle, take each issue's last listed mark. The issue whose mark comes first
in the usual order of events keeps its place, and the others go under it. So marking an original as
a duplicate of its own duplicate swaps them. The older mark counts again if the circle is broken.

A circle that two maintainers make while they're apart isn't disputed. Both agree that the issues
are the same, and the issues are listed together.

## Batches
With `--batch N`, no message carries more than N events. The others wait, and go in later chases and
answers of the same sync, parents first and in both directions at once. So a sync that's cut short
keeps what it got, and a lost message costs just that round's batches. In a trace, the line of a
message that leaves events waiting ends with `, more to come`.

If the caller lacks A events and its peer lacks B, a sync on a working network takes the largest of
1, A/N and 1 + B/N round trips, each rounded up, and at most one more for each mistaken match. A
hole behind a batch is asked for at once, and goes ahead of what's waiting. Later batches skip any
hidden events that come to light. If the peer forgets midway, that can cost one more round trip, in
which the caller says `hello` again, with the same filter and its next batch.

A sync gives up when a request has been sent `--tries` times with no reply. But once a request or
its reply leaves events waiting, that request and each later one in that sync passes its unused
tries to the next. That one has them on top of its own, up to ten times `--tries` in all. Each sync
starts afresh.

## How long it takes
A laptop that has forgotten a peer, or never met it, has to put its whole history in the next
filter. So a long run with `--forget`, or with many maintainers, takes time in proportion to its
events times its syncs. Among five maintainers, 20,000 events and 4,000 syncs take about 3 seconds
with `--forget 10`. Without it, five times as many take about one. Among 100, 10,000 events and
5,000 syncs take about 13.

Fetching 100,000 events takes about a second with `--batch 1`, even with repeats, or at a loss of up
to 70. Catching up is still slow once a request needs, on average, nearly `--tries` tries or
more, so that it has few to pass on. With the usual 20, that's from a loss of about 75. Most calls
then give up early, and each new one sends a filter of all that has come so far. Calling 3,500 times
for those events takes 6 seconds at `loss 75`. At `loss 80`, or at `loss 60` with `--tries 5`, it
takes over a minute, and fetches a seventh. More `--tries` or a larger batch makes it quick again.

With `--filter-bits 0` and any batch, catching up on a chain of 50,000 events, under as many on five
branches, takes about a second.

## What's proved
The compiler proves what this section says for every input, and not just for those that were tried.

These hold for every order in which messages arrive, are lost or are repeated, and whoever forgets:
- A laptop shows an event only if it shows its entire ancestry, and keeps one hidden only while a
  parent isn't shown.
- A message that's delivered reaches its laptop, which keeps its events and gains no others. A
  laptop never loses an event, changes one or hides one again.
- A laptop declares a sync complete only if both sides show the heads that the other announced, and
  so their entire ancestry. That's all that the other showed when it announced.
- A summary's filter matches every event that its sender has gained since the meeting that it names,
  and both laptops really show that meeting's events, even if a goodbye was lost or came late.
- No message carries more events than `--batch` allows, and one that leaves any waiting is full. No
  new batch has an event whose ancestor is left waiting.
- Given the other side's summary, a laptop picks each event that it announced and the other doesn't
  show, to go now or in a later batch. It misses one only if the filter matches it by mistake and no
  ancestor of it was picked. This doesn't cover a hello that's repeated once events are waiting.
- Every hello and chase that arrives gets a reply.
- A shown event that's asked for, or is waiting, goes in the next chase or answer or keeps waiting,
  unless the other side has said to skip it. This doesn't cover a late or repeated chase, or a peer
  that has dropped what was waiting.
- While an announced event isn't shown, each welcome, chase and answer asks for at least one event
  that hasn't arrived, and only for ones that the other side can send. While more is to come, it
  only has to ask if an event of the latest batch is hidden.
- A laptop asks only for the events that the other side announced in that sync, and their ancestors.
  Its chases and answers carry only those that it announced itself, and their ancestors. If a
  repeated hello brings several welcomes, the first to arrive is the peer's announcement.
- A request whose reply is overdue is sent again until it has had all its tries, and only then does
  its sync give up. Tries are passed on just as Batches says, so no request is sent more than ten
  times `--tries`.
- One sync's messages and timeouts never end another, and forgetting only ends the laptop's own.

The next three hold for a sync that runs alone on a working network, so long as no message of an
earlier sync is still on its way. They hold with any size of filter or batch, and whatever earlier
faults have left behind, such as hidden events or a stale or forgotten meeting:
- It completes, and each side then shows all that the other showed. So a mistaken match never leaves
  an event missing.
- It takes at most two round trips, or with `--batch N`, the largest of 2, A/N and 1 + B/N, rounded
  up. A counts the peer's events that the caller doesn't show, and B the reverse. Each mistaken
  match may add one more, but only those of the filter that makes more mistakes count.
- It never sends an event to a laptop that shows it.

These hold for issues:
- Laptops that hold the same events show the same ones, and list the same issues, in whatever order
  the events came. Laptops that show the same events give each issue the same state.
- Each listed issue is open, closed or disputed just as the table of headings says. It's closed only
  if each of its reopens is an ancestor of one of its closes.
- Sorting puts the shown events in the usual order, each just once, and none before a parent.
- A comment, and so a mark, never itself changes any issue's state. Its arrival can still bring a
  hidden close or reopen to light.
- Each listed issue is a duplicate, disputed or neither just as Duplicates says. So it's listed as a
  duplicate only if all that stands on it names the same original. Laptops that show the same events
  agree on that, and on each issue's last mark.
- If a mark's author had seen its original, no later event changes which issue it names.
- A duplicate is grouped under the end of its chain of originals. If they reach a circle, it's under
  the issue there whose last mark comes first.
- Whatever the marks say, grouping the duplicates ends, and neither loses an issue nor repeats one.
  An issue with no mark, or a disputed one, keeps its place. The groups keep the order that the
  issues had, and so do the duplicates in each.

Between sorting and grouping, the events are gathered into issues, and that step is only tested. So
it isn't proved that the list has every issue and event, or that they're still in the usual order.

### Where the proofs stop
- Whatever compares two laptops' events, or follows an ancestry from one to another, assumes that no
  two events have the same SHA-256 hash.
- The proofs are about `Network` and the laptops in it, whose messages are values that nobody
  forges. The simulation that drives it, with its clock, is outside them.
- The sync that runs alone is `run` in src/proofs/syncs/lone_sync.stet. It delivers each request and
  reply once, and meanwhile nobody writes, forgets or times out, and no other message arrives.
- A peer should drop a sync's waiting events only when it forgets, or that sync has ended. It isn't
  proved that another sync's messages leave them alone.
- The proofs say nothing of code that panics or runs out of memory. Receiving a message is proved
  not to panic, short of overflowing the count of rounds. Other guards are checked at run time, such
  as that an event's issue was opened before it's listed, and that an original is in the list.

## What's only tested
Tests check the following, and no proof covers it.

These are about syncs:
- Syncs complete while messages are being lost or repeated, or while they overlap, and all laptops
  then end up with the same issues. On a poor connection, a sync in batches completes about as often
  as one without.
- Filters are seldom mistaken, and remembering a meeting makes them smaller.
- A laptop asks for all the holes behind its peer's heads at once, and for each just once. The
  shortcuts that speed up its search change neither the holes nor their order.
- A sync with no mistaken match takes just the round trips given under Batches. Every hole behind a
  batch is asked for at once, and goes ahead of what's waiting. A `--batch` that no message would
  exceed changes nothing.
- A repeated request gets the same batch, and a late one doesn't disturb the batches that follow.
- A peer that forgets midway goes on to send the same events, none of them already shown, in one
  more round trip at most. A peer drops the waiting events of syncs that have ended.
- A message lists no event twice. If no sync was ever cut short, one that runs alone sends no event
  that its receiver has, even hidden.

These are about events, issues and the command:
- An id depends on all that its event says, and a new event follows all that's shown.
- The sorted events are gathered into the right issues.
- A mark reads `duplicate of ID`, with the ID that the list prints. The step `duplicate` writes just
  that comment, or is a mistake if that would mark nothing.
- A mark by someone who has seen everything takes its issue out of its place, even in a circle.
- Duplicates and disputes are printed and counted as this page says, and a run with no marks lists
  every issue in the usual order.
- The simulated delays and faults, the scenarios, and all that the command counts and prints are as
  described.

## The code
Start with src/messages.stet, which draws the exchange, and src/laptop.stet, which has the rules
that each laptop follows.

| Modules in src/ | What they do |
|-|-|
| events, graph, history | They keep a laptop's events, shown and hidden. |
| summary, bloom, holes | They work out which events the other side lacks, and which this one does. |
| outbox, transfers | They hold the events that wait for a later batch. |
| laptop, messages, duties | They run a sync. duties says, for the claims, what a laptop owes for each message. |
| network, simulation | They join the laptops, and give them a clock and faults. |
| main, scenario, workload | They drive the simulation. |
| issues, states, marks | They list the issues, and decide which are closed, disputed or duplicates. |
| standing, descent | They answer questions about ancestry for states and marks. |
| duplicates, report | They group the issues under their originals, and print them. |

The command runs nothing in src/proofs/. Each file there has the lemmas of the module with the same
name. The modules in src/proofs/syncs/ are about whole syncs: lone_sync proves what one achieves,
with the lemmas in progress, and announcements shows what each side may ask for.

A rule's tests are in the .tests file that's named for its subject, such as src/marks.tests or
src/batches.tests. The whole reports that they expect are in src/recorded/. The scripts in test/ run
the built program, mostly on large inputs. `stet prove` checks the proofs, and `stet test --scripts`
runs all the tests.
