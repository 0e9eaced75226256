import random
import server/scenarios
import ./command { column, counts, recorded, report_of }

// A laptop that has opened this many issues.
fn laptop(address: Address, issue_count: Size, settings: Settings = Settings {}) -> Laptop {
  var made = Laptop(address, settings)
  for n in 0..issue_count { made.write("maintainer {address}", :open("issue {n}")) }
  made
}

fn sent_by(reaction: Reaction) -> Message { reaction.message() else panic("nothing was sent") }

// Runs a sync in which nothing is lost, and returns how many events each message carried.
fn exchange(edit caller: Laptop, edit peer: Laptop) -> List<Int> {
  var message = caller.call(peer.address, 0), carried = List<Int>()
  while message.kind is not :goodbye {
    carried.push(message.events.size)
    edit receiver = if message.to == peer.address { peer } else { caller }
    message = sent_by(receiver.receive(message))
  }

  expect peer.receive(message) is :nothing
  carried
}

// The same, for a sync that leaves the laptops level.
fn run_sync(edit caller: Laptop, edit peer: Laptop) -> List<Int> {
  carried = exchange(edit caller, edit peer)
  expect caller.history.shown.events == peer.history.shown.events and caller.calls.is_empty()
  carried
}

fn filter_bytes(edit caller: Laptop, peer: Address) -> Int {
  :hello(summary) = caller.call(peer, 0).kind else panic("a call starts with a hello")
  summary.gained.byte_count()
}

test "a sync takes one round trip if the caller has no news, and two if it has" {
  var ann = laptop(0, 0), bob = laptop(1, 3)
  expect run_sync(edit ann, edit bob) == [0, 3]
  expect run_sync(edit ann, edit bob) == [0, 0]

  for n in 0..4 { ann.write("ann", :open("more {n}")) }
  bob.write("bob", :open("more"))
  expect run_sync(edit ann, edit bob) == [0, 1, 4, 0]
}

test "two empty laptops sync" {
  var ann = laptop(0, 0), bob = laptop(1, 0)
  expect run_sync(edit ann, edit bob) == [0, 0]
}

test "both sides chase their holes at once, even if the filters conceal everything" {
  blind = Settings { filter_bits: 0 }
  var ann = laptop(0, 2, blind), bob = laptop(1, 3, blind)
  expect run_sync(edit ann, edit bob) == [0, 0, 1, 1, 1, 1, 0, 1]
}

test "both remember a meeting, and forgetting it only makes the filter larger" {
  settings = Settings { filter_bits: 8 }
  var ann = laptop(0, 20, settings), bob = laptop(1, 30, settings)
  _ = run_sync(edit ann, edit bob)
  for n in 0..2 { ann.write("ann", :open("more {n}")) }
  for n in 0..3 { bob.write("bob", :open("more {n}")) }
  expect filter_bytes(edit ann, 1) == 2 and filter_bytes(edit bob, 0) == 3

  ann.forget()
  bob.forget()
  expect filter_bytes(edit ann, 1) == 52 and filter_bytes(edit bob, 0) == 53
  bob.forget()
  expect run_sync(edit ann, edit bob).sum() == 5
}

test "a request is sent again until its tries run out" {
  var ann = laptop(0, 1, Settings { tries: 3 })
  hello = ann.call(1, 7)
  for _ in 0..2 { expect ann.time_out(7, 1) == :request(hello) }
  expect ann.time_out(7, 1) is :give_up
  expect ann.time_out(7, 1) is :nothing
}

test "only the awaited reply moves a call on" {
  var ann = laptop(0, 1), bob = laptop(1, 1)
  welcome = sent_by(bob.receive(ann.call(1, 7)))
  expect ann.receive(Message { ..welcome, sync: 8 }) is :nothing
  expect ann.receive(Message { ..welcome, from: 2 }) is :nothing

  expect ann.receive(welcome) is :request(_)
  expect ann.receive(welcome) is :nothing
  expect ann.time_out(7, 1) is :nothing
}

test "a hello that's repeated after its sync brings what the peer has written since" {
  var ann = laptop(0, 0), bob = laptop(1, 1)
  hello = ann.call(1, 7)
  expect ann.receive(sent_by(bob.receive(hello))) is :complete(_, _)

  late = bob.write("bob", :open("late"))
  expect ann.receive(sent_by(bob.receive(hello))) is :nothing
  expect ann.history.shown.has(late)
}

test "a repeated hello brings a newer announcement in the middle of a chase" with scenarios {
  scenario = """
    maintainers ann bob
    open bob docs Docs are stale
    open ann crash Crash on start
    comment ann crash one
    comment ann crash two
    call bob ann
    wait 60
    comment ann crash three
    wait
    """
  report = report_of(scenario, "--filter-bits 0 --repeat 100")
  expect counts(report) == ["== ann, bob: 2 issues, 5 events shown, 0 hidden"]
  expect column(report, "redundant") == ["17"]
  expect report == recorded("syncs/repeated_hello")
}

test "a sync survives its peer forgetting, and leaves out what's written after the hello" {
  var ann = laptop(0, 1), bob = laptop(1, 1)
  welcome = sent_by(bob.receive(ann.call(1, 7)))
  late = ann.write("ann", :open("late"))
  bob.forget()

  answer = sent_by(bob.receive(sent_by(ann.receive(welcome))))
  expect ann.receive(answer) is :complete(_, _)
  expect bob.history.shown.events.size == 2 and not bob.history.has(late)
}

test "a repeated request gets its batch again, and a late one doesn't disturb the transfer" {
  pairs = Settings { batch: 2 }
  var ann = laptop(0, 0, pairs), bob = laptop(1, 7, pairs)
  hello = ann.call(1, 7)
  welcome = sent_by(bob.receive(hello))
  first = sent_by(ann.receive(welcome))
  answer = sent_by(bob.receive(first))
  expect sent_by(bob.receive(first)).events == answer.events

  last_but_one = sent_by(bob.receive(sent_by(ann.receive(answer))))
  expect sent_by(bob.receive(hello)).events == welcome.events
  expect sent_by(bob.receive(first)).events.is_empty()

  last = sent_by(bob.receive(sent_by(ann.receive(last_but_one))))
  expect [welcome, answer, last_but_one, last].flat_map(reply => reply.events)
    == bob.history.shown.events.values()
  expect bob.receive(sent_by(ann.receive(last))) is :nothing and bob.transfers.under_way.is_empty()
}

test "the batches follow whichever welcome comes first" {
  pairs = Settings { batch: 2 }
  var ann = laptop(0, 0, pairs), bob = laptop(1, 3, pairs)
  hello = ann.call(1, 7)
  older = sent_by(bob.receive(hello))
  bob.write("bob", :open("between"))
  newer = sent_by(bob.receive(hello))
  bob.write("bob", :open("after both"))

  (first, second, announced) = each((older, newer, 3), (newer, older, 4))
  chase = sent_by(ann.receive(first))
  expect ann.receive(second) is :nothing
  expect ann.receive(sent_by(bob.receive(chase))) is :complete(_, _)
  expect ann.history.shown.events.size == announced
}

// Bob has written eight events. Ann has the third to the sixth hidden, and one that Cat wrote after
// those, which Bob has never heard of.
fn with_hidden_events(settings: Settings) -> (Laptop, Laptop) {
  var ann = laptop(0, 0, settings)
  bob = laptop(1, 8, settings)
  hidden = copy bob.history.shown.events.values()[2..6]
  ann.history.add_all(hidden + [Event([hidden[3].id], "cat", :open("Elsewhere"))])
  (ann, bob)
}

test "events that come to light are skipped, even behind one that their sender doesn't know" {
  var (ann, bob) = with_hidden_events(Settings { batch: 2 })
  expect exchange(edit ann, edit bob) == [0, 2, 0, 2]

  (ann, bob) = with_hidden_events(Settings { batch: 2 })
  expect exchange(edit bob, edit ann) == [0, 0, 2, 0, 2, 0]
}

test "they're skipped even if the first answer to say so is lost" {
  var (ann, bob) = with_hidden_events(Settings { batch: 2 })
  chase = sent_by(bob.receive(sent_by(ann.receive(bob.call(0, 7)))))
  _ = ann.receive(chase)
  expect sent_by(bob.receive(sent_by(ann.receive(chase)))).events
    == bob.history.shown.events.values()[6..]
}

test "they're skipped even if their sender forgets" {
  var (ann, bob) = with_hidden_events(Settings { batch: 2 })
  chase = sent_by(ann.receive(sent_by(bob.receive(ann.call(1, 7)))))
  bob.forget()
  reminder = sent_by(ann.receive(sent_by(bob.receive(chase))))
  expect sent_by(bob.receive(reminder)).events == bob.history.shown.events.values()[6..]
}

test "a hello that's repeated after the peer forgot doesn't restart the transfer" {
  single = Settings { batch: 1 }
  var ann = laptop(0, 0, single), bob = laptop(1, 4, single)
  hello = ann.call(1, 7)
  var request = hello
  for _ in 0..2 {
    request = sent_by(ann.receive(sent_by(bob.receive(request))))
  }

  bob.forget()
  _ = bob.receive(hello)

  reminder = sent_by(ann.receive(sent_by(bob.receive(request))))
  expect sent_by(bob.receive(reminder)).events == [bob.history.shown.events.value_at(2)]
}

test "a peer drops the waiting events of a sync that ended with no goodbye, and no others" {
  settings = Settings { batch: 1, tries: 1 }
  var ann = laptop(0, 0, settings), bob = laptop(1, 3, settings), cat = laptop(2, 0, settings)
  _ = bob.receive(cat.call(1, 4))
  for sync in [5, 6] { _ = bob.receive(ann.call(1, sync)) }
  expect ann.time_out(5, 1) is :give_up

  _ = bob.receive(ann.call(1, 7))
  expect bob.transfers.under_way.keys().map(id => id.sync) == [4, 6, 7]
}

// How many times in all the request would be sent, if no reply to it ever came.
fn tries_left(take caller: Laptop, request: Message) -> Int {
  var times = 1
  while caller.time_out(request.sync, request.round) is :request(_) { times += 1 }

  times
}

test "once events have waited, each request passes on its unused tries, up to ten times its own" (
  seed: u32,
) {
  var rng = random.new(seed)
  settings = Settings {
    filter_bits: each(0, 10),
    tries: rng.between(1, 4),
    batch: each(none, some(1), some(3)),
  }

  var ann = laptop(0, 0, settings), bob = laptop(1, 0, settings)
  for sync in 0..3 {
    for n in 0..rng.below(2) * rng.below(25) { ann.write("ann", :open("issue {n}")) }
    for n in 0..rng.below(2) * rng.below(25) { bob.write("bob", :open("issue {n}")) }

    var request = ann.call(1, sync), allowed = settings.tries, has_waited = false
    while request.kind is not :goodbye {
      expect tries_left(ann, request) == allowed

      used = if rng.below(8) == 0 { rng.between(1, allowed) } else { 1 }
      for _ in 1..used {
        expect ann.time_out(sync, request.round) == :request(request)
      }

      if rng.below(10) == 0 { bob.forget() }
      reply = sent_by(bob.receive(request))
      has_waited = has_waited or request.has_more or reply.has_more
      if has_waited {
        allowed = min(allowed - used + settings.tries, 10 * settings.tries)
      }

      request = sent_by(ann.receive(reply))
    }
  }
}

test "tries are passed on even if they're the most that can be set" {
  settings = Settings { tries: Int.max_value(), batch: 1 }
  var ann = laptop(0, 0, settings), bob = laptop(1, 15, settings)
  expect run_sync(edit ann, edit bob).sum() == 15
}
