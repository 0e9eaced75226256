# issue-sync

Maintainers keep a project's issues on their own laptops, as events that each name the events before
them. Two laptops sync by exchanging their newest events and a Bloom filter of what they've gained
since they last met. Each sends what the other likely lacks, and then they chase any holes that a
mistaken match left. This command simulates that over a network that loses, repeats and reorders
messages, and prints the issues, the round trips and the redundant transfers.

    stet build
    tmp/main random --loss 20 --repeat 20 --forget 30
    tmp/main random --maintainers 5 --events 100000 --syncs 20000 --brief
    tmp/main play scenarios/hole.txt --filter-bits 2 --trace

`random` makes up a run from a seed, and ends it with a round of syncs that reaches everyone. `play`
follows a scenario. `--help` lists the options, and so does `random --help`. The same options always
give the same run. The exit code is 0 if the simulation ran, even if its syncs gave up, 1 for a
mistake in the scenario, and 2 for a wrong option or a file that can't be read.

## Scenarios
A scenario has one step on each line. Blank lines and those that start with `#` are skipped.

| Step | What it does |
|-|-|
| `maintainers NAME...` | Names the laptops. It comes first. |
| `open NAME LABEL TITLE` | Opens an issue on NAME's laptop. Later steps call it LABEL. |
| `comment NAME LABEL TEXT`, `close NAME LABEL`, `reopen NAME LABEL` | Adds to an issue that NAME can see. |
| `sync CALLER PEER` | Starts a sync, and waits until the network is quiet. |
| `call CALLER PEER` | Starts a sync, and doesn't wait, so that syncs can overlap or be cut short. |
| `wait`, `wait MILLISECONDS` | Waits until the network is quiet, or for that long. |
| `loss PERCENT`, `repeat PERCENT` | Changes the chance that a message is lost, or arrives twice. |
| `forget NAME` | Drops all that NAME knows about peers. The events stay. |
| `show NAME` | Prints NAME's issues as they are now. |

## The report
Laptops that hold the same events share one list of issues. Then each sync has a row:

| Column | What it says |
|-|-|
| result | `complete`, `gave up` after too many tries, or `forgotten` by its caller midway |
| round trips | Requests that got their reply. Usually one if the caller has no news, and otherwise two |
| retries | Requests that were sent again, because no reply came |
| holes | Events that had to be asked for by id, after the likely ones had come |
| events | Events that arrived, in both directions |
| redundant | Those of them that their receiver already had |

## What's proved
These hold for every order in which messages arrive, are lost or are repeated, and whoever forgets:
- A laptop shows an event only if it shows its entire ancestry, and keeps one hidden only while a
  parent isn't shown.
- A laptop keeps every event that it receives, never changes one, and never hides one again.
- A laptop declares a sync complete only if both sides show the newest events that the other
  announced, and so their entire ancestry. Showing another's newest events means showing all that it
  showed, unless two events have the same SHA-256 hash.
- A filter matches every event that was put in it.

## What's only tested
- That syncs do complete, and that all laptops end up with the same issues.
- That the events sent first are those the filter doesn't match, and their descendants.
- That a sync takes at most two round trips, and one more for each mistaken match.
- That a lone sync on a working network sends no event twice, even after forgetting.
- The order of an issue's events, whether it's open, and all that the command counts and prints.

## The code
src/laptop.stet has the rules that each laptop follows, and src/messages.stet draws the exchange.
They rest on history, graph, summary and bloom. src/network.stet joins the laptops, and
src/simulation.stet gives it a clock and faults. scenario and workload drive that, and report prints.

A laptop that has forgotten a peer has to put its whole history in the next filter, so a long run
with `--forget` takes time in proportion to its events times its syncs. 20,000 events and 4,000
syncs take about 3 seconds with `--forget 10`. Without it, five times as many take about one.
