// Drives a network by a simulated clock and seeded faults, and counts what each sync costs.
import random
import ./events { Action, Id }
import ./history { History }
import ./laptop { Settings }
import ./messages { Address, Message, SyncId }
import ./network { Network, Outcome, Packet }

const min_delay_ms = 10
const max_delay_ms = 50

// Longer than any round trip, so a request is only sent again if something was lost.
const timeout_ms = 150

// A repeat can come long after its sync has ended.
const max_repeat_delay_ms = 500

pub type Percent = Int where 0 <= it <= 100, "must be from 0 to 100"

// The chances that a message is lost, and that one which isn't lost arrives twice.
pub data Faults { loss: Percent = 0, repeat: Percent = 0 }

pub table Status | text: Str {
  under_way      | "under way"
  complete       | "complete"
  gave_up        | "gave up"
  forgotten      | "forgotten"
}

pub data SyncRecord {
  caller: Address,
  peer: Address,
  status: Status = :under_way,
  // Requests whose replies came.
  round_trips: Int = 0,
  // Requests that were sent again.
  retries: Int = 0,
  // Events that were asked for by id, after the likely ones had come.
  holes: Int = 0,
  // Events that arrived, and those of them that their receiver already had.
  transfers: Int = 0,
  redundant: Int = 0,
  filter_bytes: Int = 0,
}

pub data Traffic { sent: Int = 0, lost: Int = 0, repeated: Int = 0 }

type Task = deliver(Packet) | time_out(SyncId, round: Int)

// `order` breaks ties, so that a run depends on nothing but its seed.
type Appointment { at_ms: Int, order: Int, task: Task }

fn is_earlier(a: Appointment, b: Appointment) -> Bool { (a.at_ms, a.order) < (b.at_ms, b.order) }

pub type Simulation {
  pub faults: Faults,
  // The maintainers, by their laptops' addresses.
  pub readonly names: List<Text>,
  // The syncs, by the numbers that the network gave them.
  pub readonly syncs: List<SyncRecord> = [],
  pub readonly traffic: Traffic = Traffic {},
  network: Network,
  rng: random.Rng,
  now_ms: Int = 0,
  agenda: Heap<Appointment> = Heap(),
  appointment_count: Int = 0,
  is_traced: Bool,
  trace: Text = "",
}

pub data Setup {
  seed: Int = 1,
  settings: Settings = Settings {},
  faults: Faults = Faults {},
  is_traced: Bool = false,
}

pub fn Simulation.new(take names: List<Text>, setup: Setup) -> Simulation {
  network = Network(names.size, setup.settings)
  Simulation {
    faults: setup.faults,
    names,
    network,
    rng: random.new(setup.seed),
    is_traced: setup.is_traced,
  }
}

pub fn Simulation.history(self, at: Address) -> read History { @network.laptops[at].history }

pub fn Simulation.write(edit self, at: Address, take action: Action) -> ignorable Id {
  @network.write(at, @names[at], action)
}

pub fn Simulation.forget(edit self, at: Address) {
  @note("{@names[at]} forgets every peer")
  for sync in @network.laptops[at].calls.keys() { @end(sync, :forgotten) }
  @network.forget(at)
}

// Starts a sync, which goes on as time passes.
pub fn Simulation.call(edit self, caller: Address, peer: Address) {
  @syncs.push(SyncRecord { caller, peer })
  @send_request(@network.call(caller, peer))
}

pub fn Simulation.wait(edit self, ms: u32) {
  end = @now_ms + ms
  while @agenda.peek() is some(next) and next.at_ms <= end { @run_next() }
  @now_ms = end
}

// Lets time pass until every sync has ended and no message is in flight.
pub fn Simulation.wait_until_quiet(edit self) {
  while not @agenda.is_empty() { @run_next() }
}

fn Simulation.run_next(edit self) {
  next = @agenda.pop(is_earlier) else panic("the agenda is empty")
  @now_ms = next.at_ms
  match next.task {
    :deliver(packet) => @deliver(packet)
    :time_out(sync, round) => {
      outcome = @network.time_out(@syncs[sync].caller, sync, round)
      if outcome is :requested(_) { @syncs[sync].retries += 1 }
      @follow_up(sync, outcome)
    }
  }
}

fn Simulation.deliver(edit self, packet: Packet) {
  @note_message(packet, "->")
  message = @network.in_flight[packet]
  sync = message.sync
  redundant = message.events.count(event => @history(message.to).has(event.id))

  // A welcome asks for heads before the likely events are sent, so those aren't holes yet.
  peer_holes = if message.kind is :answer { message.wanted.size } else { 0 }
  edit record = @syncs[sync]
  record.transfers += message.events.size
  record.redundant += redundant

  outcome = @network.deliver(packet)
  if outcome is :requested(_) | :completed(_, _) { record.round_trips += 1 }
  if outcome is :requested(chase) {
    record.holes += peer_holes + @network.in_flight[chase].wanted.size
  }

  @follow_up(sync, outcome)
}

fn Simulation.follow_up(edit self, sync: SyncId, outcome: Outcome) {
  match outcome {
    :nothing => {}
    :replied(packet) => @send(packet)
    :requested(packet) => @send_request(packet)
    :completed(_, goodbye) => {
      @end(sync, :complete)
      @send(goodbye)
    }
    :gave_up => @end(sync, :gave_up)
  }
}

fn Simulation.end(edit self, sync: SyncId, status: Status) {
  @syncs[sync].status = status
  @note("sync {sync + 1}  {status.text}")
}

fn Simulation.send_request(edit self, packet: Packet) {
  request = @network.in_flight[packet]
  @schedule(timeout_ms, :time_out(request.sync, request.round))
  @send(packet)
}

// Decides the fate of a message that has just been put in flight.
fn Simulation.send(edit self, packet: Packet) {
  message = @network.in_flight[packet]
  @traffic.sent += 1
  if message.summary() is some(summary) {
    @syncs[message.sync].filter_bytes += summary.gained.byte_count()
  }

  if @rng.below(100) < @faults.loss {
    @traffic.lost += 1
    @note_message(packet, "-x")
    @network.lose(packet)
    return
  }

  delay = @rng.between(min_delay_ms, max_delay_ms)
  @schedule(delay, :deliver(packet))
  if @rng.below(100) < @faults.repeat {
    @traffic.repeated += 1
    @schedule(@rng.between(delay, max_repeat_delay_ms), :deliver(@network.repeat(packet)))
  }
}

fn Simulation.schedule(edit self, delay_ms: Int, task: Task) {
  @agenda.push(
    Appointment { at_ms: @now_ms + delay_ms, order: @appointment_count, task },
    is_earlier,
  )
  @appointment_count += 1
}

// Returns the lines of the trace that haven't been taken yet.
pub fn Simulation.take_trace(edit self) -> Text { replace(edit @trace, "") }

fn Simulation.note(edit self, line: Str) {
  if @is_traced { @trace.add("{"{@now_ms}".pad_start(6)} ms  {line}\n") }
}

fn Simulation.note_message(edit self, packet: Packet, arrow: Str) {
  if not @is_traced { return }
  message = @network.in_flight[packet]
  route = "{@names[message.from]} {arrow} {@names[message.to]}"
  @note("sync {message.sync + 1}  {route}  {message.description()}")
}
