// The simulated network soon spreads news to everyone, which can hide a missing step. These tests
// keep cutting it into small groups, and hold all other messages back for as long as they like.
import random
import ./bench { Bench, change, everyone }
import ./config { Config, Name }
import ./helpers { names, reports_in, trio, verdicts_in }
import ./history { visitor }
import ./node { Node }
import ./operation { Request }
import ./sheet { fits_one_sheet }
import ./slots { Seat }

// A shortcut takes two ticks, and these computers can only make nine additions and removals.
const enough_ticks = 2 * 9 + 2

// What retired hosts do with a farewell. One that's obeyed arrives the moment that it's sent.
type Farewells = ignored | obeyed

fn any_request(edit rng: random.Rng, turn: Int) -> Request {
  (founder, newcomer) = (everyone[rng.below(3)], everyone[3 + rng.below(3)])
  match rng.below(6) {
    0 => :read
    1..=2 => :write("turn {turn}")
    3 => change("+{newcomer}")
    4 => change("-{everyone[rng.below(everyone.size)]}")
    else => change("+{newcomer} -{founder}")
  }
}

// Mostly a fight over one slot. A free usually names somebody who holds it or is bidding.
fn Bench.slot_request(self, edit rng: random.Rng, turn: Int) -> Request {
  if rng.chance(0.2) { return any_request(edit rng, turn) }
  if rng.chance(0.2) { return :read }
  if rng.chance(0.5) { return :take_slot("May", none) }

  someone = everyone[rng.below(everyone.size)]
  slots = @nodes[someone].replica.knowledge.slots
  active =
    everyone.filter(member => slots.standing(Seat { slot: "May", member }).status is not :out)
  :free_slot(Seat { slot: "May", member: rng.choice(active + [someone]) else someone })
}

// The same fight, in which two members keep being named as givers, and in frees.
fn Bench.handover_request(self, name: Name, edit rng: random.Rng, turn: Int) -> Request {
  if rng.chance(0.3) { return @slot_request(edit rng, turn) }
  if rng.chance(0.2) { return :read }
  named = if rng.chance(0.5) { "dee" } else { "eve" }
  take_or_free(named, name is "dee" | "eve" or rng.chance(0.2))
}

fn take_or_free(named: Name, is_take: Bool) -> Request {
  if is_take { :take_slot("May", named) } else { :free_slot(Seat { slot: "May", member: named }) }
}

type Mix = edits | sign_ups | handovers

fn Bench.start_any(edit self, name: Name, mix: Mix, edit rng: random.Rng, turn: Int) {
  if @nodes[name].is_busy() { return }
  request = match mix {
    :edits => any_request(edit rng, turn)
    :sign_ups => @slot_request(edit rng, turn)
    :handovers => @handover_request(name, edit rng, turn)
  }

  @start(name, request)
}

fn Bench.play_hostile_schedule(
  edit self,
  edit rng: random.Rng,
  farewells: Farewells,
  mix: Mix = :edits,
) {
  for turn in 0..60 {
    name = everyone[rng.below(everyone.size)]
    @start_any(name, mix, edit rng, turn)
    if rng.chance(0.3) { @tick(name) }

    hosts = (@nodes[name].current_walk() else panic("it has a request")).at.hosts()
    expect not hosts.is_empty()
    var group = a_majority(hosts, edit rng) + [name]

    // The hosts may be gone, so there has to be somebody else to ask for directions.
    if group.any(member => @departed.has(member)) {
      @tick(name)
      group.push(everyone[rng.below(everyone.size)])
    }

    for _ in 0..rng.below(30) {
      if not @deliver_own(name, group.join(" ")) { break }
      @expect_newest_edit_is_safe()
      if farewells is :obeyed { @obey_farewells() }
    }
  }
}

fn a_majority(hosts: [Name], edit rng: random.Rng) -> List<Name> {
  rng.sample(hosts, hosts.size / 2 + 1)
}

// Like deliver_one, but only for the queries of one computer and the answers to them.
fn Bench.deliver_own(edit self, name: Name, among: Str) -> Bool {
  group = names(among)
  index = @in_flight.find_last_where(((from, envelope)) => match envelope.message {
    :query(_, _) | :ask_directions => from == name and group.has(envelope.to)
    // A roll call spreads no news, and has to reach computers that aren't hosts yet.
    :roll_call(_) => from == name
    :present(_) => envelope.to == name
    else => envelope.to == name and group.has(from)
  }) else return false

  @deliver(index)
  true
}

fn Bench.latest_config(self) -> Config {
  reports_in(@entries).max_by(report => report.config.change_count())?.config else trio()
}

// Most hosts of the latest configuration have each roster that was saved or read, or a newer one.
fn Bench.expect_newest_edit_is_safe(self) {
  hosts = @latest_config().hosts()
  for report in reports_in(@entries) {
    if report.outcome is :read(record) | :wrote(record) {
      behind =
        hosts.count(host => @nodes[host].replica.knowledge.record.stamp.is_older_than(record.stamp))
      expect 2 * behind < hosts.size
    }
  }
}

// The audit checks that the remaining hosts have the roster. They also have to be able to direct
// anyone who comes looking for the host that has gone.
fn Bench.obey_farewells(edit self) {
  while @in_flight.find_where(((_, envelope)) => envelope.message is :farewell) is some(index) {
    leaver = @in_flight[index].1.to
    hosts = @latest_config().hosts()
    guides = hosts.count(host => @nodes[host].replica.knowledge.home.retired.has(leaver))
    expect not hosts.has(leaver) and 2 * guides > hosts.size

    @deliver(index)
    @depart(leaver)
  }
}

// Loses all that was held back, and expects every request to finish without the departed hosts.
fn Bench.recover(edit self) {
  @in_flight.clear()
  for _ in 0..enough_ticks {
    for name in everyone { @tick(name) }
    while not @in_flight.is_empty() {
      @deliver(0)
      @obey_farewells()
    }
  }

  expect @nodes.all((_, node) => not node.is_busy() and node.farewells_owed.is_empty())
}

test "the rules hold under hostile schedules" {
  set_time_limit(120s)
  batch = each(0..4)
  for seed in 100 * batch..100 * (batch + 1) {
    var bench = Bench(), rng = random.new(seed)
    bench.play_hostile_schedule(edit rng, :ignored)
    bench.settle("ann bob cy dee eve fay")
    expect bench.nodes.all((_, node) => not node.is_busy())
    expect bench.breaches() == []
  }
}

test "under hostile schedules, a host can go the moment that its farewell is sent" {
  set_time_limit(120s)
  batch = each(4..8)
  var early_departures = 0, shortcuts = 0
  for seed in 100 * batch..100 * (batch + 1) {
    var bench = Bench(), rng = random.new(seed)
    bench.play_hostile_schedule(edit rng, :obeyed)
    early_departures += bench.departed.size
    shortcuts += reports_in(bench.entries)
      .count(report => report.trail.any(visit => visit.exit is :shortcut(_, _)))
    bench.recover()
    expect bench.departed == bench.latest_config().retired.value

    // Somebody who only knows the founders needs no more than a majority of the final hosts.
    bench.nodes[visitor] = Node(visitor, trio(), everyone)
    bench.start(visitor, :read)
    bench.wait(visitor, enough_ticks, a_majority(bench.latest_config().hosts(), edit rng).join(" "))
    expect bench.reports.has(visitor)
    expect bench.breaches() == []
  }

  // Otherwise the schedule would have stopped testing what it's for.
  expect early_departures >= 100 and shortcuts >= 100
}

// The schedules above mostly let one computer finish a round before another moves. This mixes
// single messages, so that the proposers' notices cross on their way to the hosts.
test "however their messages cross, three retirements leave a host" {
  set_time_limit(120s)
  batch = each(0..4)
  var completions = 0
  for seed in 250 * batch..250 * (batch + 1) {
    var bench = Bench(), rng = random.new(seed)
    for (name, host) in [("dee", "ann"), ("eve", "bob"), ("fay", "cy")] {
      bench.start(name, change("-{host}"))
    }

    while not bench.in_flight.is_empty() {
      index = rng.below(bench.in_flight.size)
      if rng.chance(0.2) { _ = bench.in_flight.remove(index) } else { bench.deliver(index) }
    }

    bench.recover()
    expect bench.breaches() == []
    completions += bench.latest_config().retired.size
  }

  // Refusing everything would leave a host too.
  expect completions >= 100
}

fn Bench.play_single_messages(edit self, edit rng: random.Rng, mix: Mix, turns: Int) {
  for turn in 0..turns {
    name = everyone[rng.below(everyone.size)]
    @start_any(name, mix, edit rng, turn)
    if rng.chance(0.03) { @tick(name) }
    if @nodes[name].is_calling_roll() and rng.chance(0.1) { @close_roll(name) }
    if @in_flight.is_empty() { continue }

    // Most picks are recent messages, so that requests get on while others grow very stale.
    count = @in_flight.size
    index = count - 1 - rng.below(if rng.chance(0.2) { count } else { min(count, 8) })
    if rng.chance(0.05) { @in_flight.insert(0, @in_flight[index]) }
    if rng.chance(0.1) { _ = @in_flight.remove(index) } else { @deliver(index) }
    @expect_newest_edit_is_safe()
    @obey_farewells()
  }
}

test "the rules hold when single messages of any request cross, repeat and get lost" (seed: Int) {
  set_time_limit(120s)
  var bench = Bench(), rng = random.new(seed)
  bench.play_single_messages(edit rng, :edits, 600)
  bench.recover()
  expect bench.departed == bench.latest_config().retired.value
  expect bench.breaches() == []
}

test "under either kind of schedule, a slot behaves like a single sheet of paper" {
  set_time_limit(120s)
  (is_single, batch) = (each(false, true), each(0..2))
  mix = each(Mix.sign_ups, Mix.handovers)
  var kinds = Map<Text, Int>()
  for seed in 150 * batch..150 * (batch + 1) {
    var bench = Bench(), rng = random.new(seed)
    if is_single {
      bench.play_single_messages(edit rng, mix, 1500)
    } else {
      bench.play_hostile_schedule(edit rng, :obeyed, mix)
    }

    bench.recover()
    _ = bench.run("fay", :read, everyone.join(" "))
    expect bench.breaches() == [] and fits_one_sheet("May", bench.entries)
    for verdict in verdicts_in(bench.entries) { kinds.increment("{verdict}".cut('(').0) }
  }

  // Refusing everything would pass too.
  expect kinds.size == 4 and kinds.all((_, count) => count >= 30)
}

// None of them is a host, so what one has written stays with it while it's held back.
const members = names("dee eve fay gus")

// The schedules above seldom hold one request back while several others run from start to end. Here
// a request is often left just as it has written something, and uma reads after every turn.
fn Bench.play_long_pauses(edit self, edit rng: random.Rng) {
  for name in names("gus uma") { @nodes[name] = Node(name, trio(), everyone) }
  for _ in 0..60 {
    index = rng.below(members.size)
    name = members[index]
    if not @nodes[name].is_busy() {
      // dee and eve take the slot from each other, and the rest mostly free it from them.
      named = members[if index < 2 { 1 - index } else { rng.below(2) }]
      @start(name, take_or_free(named, index < 2 or rng.chance(0.1)))
    }

    group = (a_majority(trio().hosts(), edit rng) + [name]).join(" ")
    while @nodes[name].is_busy() {
      (round, before) = (@nodes[name].round_number, copy @nodes[name].replica.knowledge.slots)
      expect @deliver_own(name, group)
      has_written =
        @nodes[name].round_number > round and @nodes[name].replica.knowledge.slots != before
      if has_written and rng.chance(0.4) { break }
    }

    if rng.chance(0.2) { _ = @deliver_own(name, group) }
    _ = @run("uma", :read, a_majority(trio().hosts(), edit rng).join(" "))
    @in_flight.retain(((from, envelope)) => @nodes[from].is_busy() or @nodes[envelope.to].is_busy())
  }
}

test "a handover leaves no vacancy, however long a take or a free is held back" {
  set_time_limit(120s)
  batch = each(0..4)
  var terms = 0
  for seed in 150 * batch..150 * (batch + 1) {
    var bench = Bench(), rng = random.new(seed)
    bench.play_long_pauses(edit rng)
    bench.settle("ann bob cy dee eve fay gus")
    _ = bench.run("uma", :read, "ann bob")
    expect bench.nodes.all((_, node) => not node.is_busy())
    expect bench.breaches() == [] and fits_one_sheet("May", bench.entries)
    terms += bench.reports["uma"].slots.standings.values().sum(standing => standing.term)
  }

  // Otherwise few handovers would have found their givers holding the slot.
  expect terms >= 300
}
