// Plays a scenario: one node for each computer, joined by the simulated network.
import ./config { Config, Name }
import ./history { Entry, Event, History, Holding, visitor }
import ./network { Network, Time, Weather }
import ./node { Node, Output }
import ./operation { Request }
import ./scenario { Scenario, Step }
import ./ticker { Ticker }

// How long a computer waits for others who may have crashed, not counting the time that it's
// asleep.
const max_wait = 5000

type Wait { deadline: Time? = none }  // It has none until it begins.

fn Wait.begin_once(edit self, now: Time) {
  if @deadline is none { @deadline = now + max_wait }
}

fn Wait.extend(edit self, time_asleep: Time) {
  if edit @deadline is some(deadline) { deadline += time_asleep }
}

fn Wait.is_over(self, now: Time) -> Bool { @deadline is some(deadline) and now >= deadline }

type Power = on | asleep(since: Time) | off

type Computer {
  node: Node,
  power: Power = :on,
  backlog: Deque<Request> = Deque(),
  roll_wait: Wait = Wait {},      // For answers from the hosts that its change would leave.
  farewell_wait: Wait = Wait {},  // For answers from the hosts that it retired, before it goes.
}

type Simulation {
  computers: Map<Name, Computer>,
  network: Network,
  now: Time = 0,
  ticker: Ticker = Ticker(),
  entries: List<Entry> = [],
}

pub fn run(scenario: Scenario, weather: Weather, seed: Int) -> History {
  founding = Config.founded_by(scenario.founders)
  neighbors = scenario.computers()
  var computers = Map<Name, Computer>()
  for name in neighbors + [visitor] {
    computers[name] = Computer { node: Node(name, founding, neighbors) }
  }

  var simulation = Simulation { computers, network: Network(weather, seed) }
  for step in scenario.steps.sorted_by(step => step.time) {
    simulation.run_until(step.time)
    simulation.play(step)
  }

  simulation.run_until(none)
  simulation.play(Step { time: simulation.now, who: visitor, action: :request(:read) })
  simulation.run_until(none)
  simulation.log_unfinished()
  History {
    founding,
    entries: simulation.entries,
    messages_sent: simulation.network.sent,
    messages_lost: simulation.network.lost,
  }
}

// Runs until just before `end`, or until nothing more can happen.
fn Simulation.run_until(edit self, end: Time?) {
  while @next_event_time() is some(time) and not (end is some(limit) and time >= limit) {
    @now = time
    if @network.take_due(time) is some(packet) {
      @drive(packet.envelope.to, node => node.receive(packet.from, packet.envelope.message))
    } else {
      @tick()
    }
  }
}

fn Simulation.next_event_time(self) -> Time? {
  tick = @ticker.next_due() else return @network.next_due()
  min(tick, @network.next_due() else tick)
}

// Ticks the clock of each computer that has a use for it. A real one would keep asking hosts that
// are down, and neighbors who know no more than it does, but nothing could come of that. So an
// outage costs little, and a request still asks again on the first tick when that could help.
fn Simulation.tick(edit self) {
  var is_at_rest = @network.next_due() is none
  names = @computers.keys().filter(name => @computers[name].power is :on)
  running = Set.of(names)
  homes = names  // The visitor isn't in anybody's address book.
    .filter(name => name != visitor)
    .map(name => (name, @computers[name].home_size()))
  for name in names {
    computer = @computers[name]
    guides = computer.guides_among(homes)
    if not guides.is_empty() or not computer.node.is_stalled(running) or computer.is_leaving() {
      is_at_rest = false
      @drive(name, node => node.tick(guides))
    }
  }

  @ticker.note_tick(@now, is_at_rest)
}

// Of any two homes, the one with more changes includes the other.
fn Computer.home_size(self) -> Int { @node.replica.knowledge.home.change_count() }

// Those who could give this computer's request directions that it doesn't have.
fn Computer.guides_among(self, homes: [(Name, Int)]) -> List<Name> {
  if not @node.is_busy() { return [] }
  own_size = @home_size()
  homes.filter_map(((name, size)) => if size > own_size { name } else { none })
}

// True if it has nothing left to do but wait on its farewells.
fn Computer.is_leaving(self) -> Bool { @node.may_switch_off and not @node.is_busy() }

fn Simulation.play(edit self, step: Step) {
  @now = step.time
  edit computer = @computers[step.who]
  match (step.action, computer.power) {
    (:request(request), :off) => @log_progress(step.who, :never_began(request))
    (:request(request), _) => computer.backlog.push_back(request)
    (:sleep, :on) => {
      computer.power = :asleep(@now)
      @log_progress(step.who, :slept)
    }
    (:wake, :asleep(since)) => {
      computer.roll_wait.extend(@now - since)
      computer.farewell_wait.extend(@now - since)
      computer.power = :on
      @log_progress(step.who, :woke)
    }
    (:sleep | :wake, _) => return
  }

  @ticker.note_step(@now)
  if @computers[step.who].power is :on { @attend_to(step.who) }
}

// Passes an event to a computer's node, unless it isn't running.
fn Simulation.drive(edit self, name: Name, event: fn(edit Node) -> Output) {
  edit computer = @computers[name]
  if computer.power is not :on { return }

  round_before = computer.node.round_number
  was_told = computer.node.may_switch_off
  output = event(edit computer.node)
  if computer.node.round_number != round_before { @ticker.note_progress(@now) }
  if computer.node.may_switch_off and not was_told {
    holdings = Map.of_pairs(
      @computers.map((each_name, other) => (each_name, Holding.of(other.node.replica.knowledge)))
    )
    @log_progress(name, :told_to_switch_off(holdings))
  }

  @carry_out(name, output)
  @attend_to(name)
}

// Does whatever a running computer is due to do, besides what its node does with messages and
// ticks.
fn Simulation.attend_to(edit self, name: Name) {
  if @computers[name].node.is_calling_roll() { @wait_for_roll(name) }
  if @computers[name].node.is_busy() { return }

  if @computers[name].backlog.pop_front() is some(request) {
    @begin(name, request)
  } else if @computers[name].is_leaving() {
    @wait_for_farewells(name)
  }
}

// Each change has a whole wait of its own, and the wait for farewells begins again after a request.
fn Simulation.begin(edit self, name: Name, request: Request) {
  @computers[name].roll_wait = Wait {}
  @computers[name].farewell_wait = Wait {}
  @log_progress(name, :began(request))
  @carry_out(name, @computers[name].node.start(request))
}

fn Simulation.wait_for_roll(edit self, name: Name) {
  @ticker.note_waiting(@now)
  edit computer = @computers[name]
  computer.roll_wait.begin_once(@now)
  if computer.roll_wait.is_over(@now) { @carry_out(name, computer.node.close_roll()) }
}

// A computer that's leaving is switched off by its volunteer as soon as it has passed the same word
// to the hosts that it retired, or has waited long enough for them.
fn Simulation.wait_for_farewells(edit self, name: Name) {
  @ticker.note_waiting(@now)
  @computers[name].farewell_wait.begin_once(@now)

  computer = @computers[name]
  if computer.node.farewells_owed.all(host => @computers[host].power is :off)
      or computer.farewell_wait.is_over(@now) {
    @computers[name].power = :off
    @log_progress(name, :switched_off)
  }
}

fn Simulation.carry_out(edit self, name: Name, output: Output) {
  if output.finished is some(report) { @log_progress(name, :finished(report)) }

  may_lose = not @ticker.is_impatient(@now)
  for envelope in output.sent { @network.send(@now, name, envelope, may_lose) }
}

fn Simulation.log_progress(edit self, who: Name, take event: Event) {
  @ticker.note_progress(@now)
  @entries.push(Entry { time: @now, who, event })
}

fn Simulation.log_unfinished(edit self) {
  for who, computer in @computers {
    if computer.node.current_walk() is some(walk) {
      @entries.push(Entry { time: @now, who, event: :stuck(walk) })
    }

    for request in computer.backlog {
      @entries.push(Entry { time: @now, who, event: :never_began(request) })
    }
  }
}
