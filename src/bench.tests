import ./audit
import ./config { Config, Name }
import ./helpers { change_of, history_of, names, trio }
import ./history { Entry, Event, Holding }
import ./node { Envelope, Node, Output }
import ./operation { Outcome, Report, Request }
import ./rules { Breach }

pub const everyone = names("ann bob cy dee eve fay")

// A few nodes, whose messages are delivered just as a test says. ann, bob and cy are the founders.
pub data Bench {
  nodes: Map<Name, Node>,
  in_flight: List<(Name, Envelope)> = [],
  reports: Map<Name, Report> = Map(),
  entries: List<Entry> = [],
  time: Int = 0,
  departed: Set<Name> = Set(),
  asked_in: Map<Name, List<Config>> = Map(),  // Where each open request has sent its queries.
}

pub fn Bench.new() -> Bench {
  Bench { nodes: Map.of(everyone, name => (name, Node(name, trio(), everyone))) }
}

pub fn Bench.apply(edit self, name: Name, take output: Output) {
  for envelope in output.sent {
    if envelope.message is :query(_, query) { @asked_in.get_or_insert(name, []).push(query.config) }
    @in_flight.push((name, envelope))
  }

  if output.finished is some(report) {
    // A request's graph shows just where it went.
    var visited = @asked_in.swap_remove(name) else panic("a request asks before it finishes")
    visited.dedup()
    expect report.trail.map(visit => visit.config) + [report.config] == visited

    @reports[name] = report
    @log(name, :finished(report))
  }
}

fn Bench.log(edit self, who: Name, event: Event) {
  @time += 1
  @entries.push(Entry { time: @time, who, event })
}

pub fn Bench.start(edit self, name: Name, request: Request) {
  @reports.swap_remove(name)
  @log(name, :began(request))
  @apply(name, @nodes[name].start(request))
}

// Delivers the oldest message among these computers, and returns false if there's none.
pub fn Bench.deliver_one(edit self, among: Str) -> Bool {
  group = names(among)
  index = @in_flight.find_where(((from, envelope)) => group.has(from) and group.has(envelope.to))
    else return false
  @deliver(index)
  true
}

pub fn Bench.deliver(edit self, index: Int) {
  (from, envelope) = @in_flight.remove(index)
  Envelope { to, message } = envelope
  if @departed.has(to) and message is :query(_, _) | :roll_call(_) | :ask_directions { return }

  was_told = @nodes[to].may_switch_off
  @apply(to, @nodes[to].receive(from, message))
  if @nodes[to].may_switch_off and not was_told {
    holdings = @nodes.map((name, node) => (name, Holding.of(node.replica.knowledge)))
    @log(to, :told_to_switch_off(Map.of_pairs(holdings)))
  }
}

// Ends a proposer's five seconds. To the audit, answers that were held back for so long look like
// answers that it slept through.
pub fn Bench.close_roll(edit self, name: Name) {
  @log(name, :slept)
  @log(name, :woke)
  @time += 5000
  @apply(name, @nodes[name].close_roll())
}

// From now on this computer is no help to anyone. It can still finish its own request.
pub fn Bench.depart(edit self, name: Name) {
  if @departed.add(name) { @log(name, :switched_off) }
}

pub fn Bench.breaches(self) -> List<Breach> { audit.breaches(history_of(@entries)) }

// Lets these computers talk until they're quiet. All other messages stay in flight.
pub fn Bench.settle(edit self, among: Str) {
  while @deliver_one(among) {}
}

pub fn Bench.tick(edit self, name: Name) { @apply(name, @nodes[name].tick(everyone)) }

// Gives a computer this many ticks, and lets it talk to the others after each.
pub fn Bench.wait(edit self, name: Name, ticks: Int, among: Str) {
  for _ in 0..ticks {
    @tick(name)
    @settle("{name} {among}")
  }
}

// Lets these computers talk until one of them has begun this many more rounds.
pub fn Bench.run_rounds(edit self, name: Name, count: Int, among: Str) {
  target = @nodes[name].round_number + count
  while @nodes[name].round_number < target { expect @deliver_one(among) }
}

pub fn Bench.run(edit self, name: Name, request: Request, among: Str) -> Outcome? {
  @start(name, request)
  @settle("{name} {among}")
  @reports.get(name)?.outcome
}

pub fn Bench.roster_seen_by(edit self, name: Name, among: Str) -> Text? {
  :read(record) = try @run(name, :read, among) else return none
  record.roster
}

pub fn change(words: Str) -> Request { :change(change_of(words)) }

// What a read shows of the slots, as in "April: dee, May: eve".
pub fn Bench.slots_seen_by(edit self, name: Name, among: Str) -> Text? {
  _ = try @run(name, :read, among)
  @reports[name].slots.held().map(seat => "{seat.slot}: {seat.member}").join(", ")
}
