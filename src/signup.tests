// Races for a slot, with their messages in an order that's chosen by hand.
import ./bench { Bench, change }
import ./helpers { names, verdict_of }
import ./operation { Request }

const take_may = Request.take_slot("May", none)

fn free_may(member: Name) -> Request { :free_slot(Seat { slot: "May", member }) }

fn Bench.verdict_for(self, name: Name) -> Verdict? { verdict_of(try @reports.get(name)) }

fn Bench.ask(edit self, name: Name, request: Request, among: Str) -> Verdict? {
  _ = @run(name, request, among)
  @verdict_for(name)
}

// A take's rounds look, store what they found, store its bid, and store the result.
fn Bench.begin_take(edit self, name: Name, rounds: Int, among: Str) {
  @start(name, take_may)
  @run_rounds(name, rounds, "{name} {among}")
}

test "a slot that one majority gave is refused to others by any majority, but not to its holder" {
  var bench = Bench()
  expect bench.ask("dee", take_may, "ann bob") == :taken
  expect bench.ask("eve", take_may, "bob cy") == :held_by("dee")
  expect bench.ask("dee", take_may, "ann cy") == :taken
  expect bench.ask("dee", :take_slot("may", none), "ann cy") == :taken
  expect bench.slots_seen_by("fay", "bob cy") == "May: dee, may: dee"
}

test "of two takes, at most one wins, however far each has got" {
  var bench = Bench()
  bench.begin_take("dee", each(0..=3), "ann bob")
  bench.begin_take("eve", each(0..=1), "bob cy")
  bench.settle(each("eve bob cy", "eve ann bob cy dee"))
  bench.settle("ann bob cy dee eve")
  winners = names("dee eve").filter(name => bench.verdict_for(name) == :taken)
  expect bench.reports.size == 2 and winners.size <= 1
  expect bench.slots_seen_by("fay", "ann cy") == winners.map(name => "May: {name}").join("")
}

test "bids that cross are both refused, are never read, and then block nobody" {
  var bench = Bench()
  bench.begin_take("dee", 2, "ann bob")
  bench.begin_take("eve", 2, "bob cy")
  for pair in ["dee ann", "eve cy"] { bench.settle(pair) }
  expect bench.slots_seen_by("fay", "ann cy") == ""
  for name in names("dee eve") { bench.run_rounds(name, 1, "{name} ann cy") }
  bench.settle("ann bob cy dee eve")
  expect bench.verdict_for("dee") == :rival("eve") and bench.verdict_for("eve") == :rival("dee")
  expect bench.ask("fay", take_may, "ann bob") == :taken
}

test "a bid for one slot doesn't block another" {
  var bench = Bench()
  bench.begin_take("dee", 3, "ann bob")
  expect bench.ask("eve", :take_slot("June", none), "ann bob") == :taken
  expect bench.ask("eve", take_may, "ann bob") == :rival("dee")
}

test "once an unfinished take has been read or has refused another, every later read sees it" {
  var bench = Bench()
  bench.begin_take("dee", 3, "ann bob")
  bench.settle("dee ann")
  _ = bench.run("eve", each(Request.read, take_may), "ann bob")
  expect bench.slots_seen_by("fay", "bob cy") == "May: dee"
}

test "a take that the hosts move away from is carried on, and still has no rival" {
  var bench = Bench()
  bench.begin_take("eve", each(0..=3), "ann bob")
  _ = bench.run("dee", change("+dee -ann -bob -cy"), "ann bob")
  _ = bench.ask("dee", take_may, "")
  bench.settle("eve bob cy dee")
  winners = names("dee eve").filter(name => bench.verdict_for(name) == :taken)
  expect winners.size == 1 and bench.slots_seen_by("dee", "") == "May: {winners[0]}"
}

test "a free gets a crashed member's bid out of the way, and only that member's" {
  var bench = Bench()
  bench.begin_take("dee", 2, "ann bob")
  bench.settle("dee ann")
  expect bench.ask("eve", take_may, "ann bob") == :rival("dee")
  expect bench.ask("fay", free_may("eve"), "bob cy") == :freed
  expect bench.ask("eve", take_may, "bob cy") == :rival("dee")
  expect bench.ask("fay", free_may("dee"), "bob cy") == :freed
  expect bench.ask("eve", take_may, "ann cy") == :taken
}

test "a take that wakes after a free never displaces the next holder" {
  var bench = Bench()
  rounds = each(0..=3)
  bench.begin_take("dee", rounds, "ann bob")
  expect bench.ask("fay", free_may("dee"), "bob cy") == :freed
  expect bench.ask("eve", take_may, "bob cy") == :taken
  bench.settle("dee ann bob")
  expect bench.verdict_for("dee") == if rounds == 3 { Verdict.taken } else { :held_by("eve") }
  expect bench.slots_seen_by("fay", "ann bob") == "May: eve"
}

test "a take that wakes after a free gets the slot, unless it had been decided" {
  var bench = Bench()
  rounds = each(0..=3)
  bench.begin_take("dee", rounds, "ann bob")
  expect bench.ask("fay", free_may("dee"), "bob cy") == :freed
  bench.settle("dee ann bob")
  expect bench.verdict_for("dee") == :taken
  expect bench.slots_seen_by("fay", "ann cy") == if rounds == 3 { "" } else { "May: dee" }
}

test "a free ends a take's second bid, even though it can't see that bid" {
  var bench = Bench()
  bench.begin_take("dee", 2, "ann bob")
  expect bench.ask("fay", free_may("dee"), "ann bob") == :freed

  // dee finds that it was freed, bids again, and only reaches ann.
  bench.run_rounds("dee", 2, "dee ann bob")
  bench.settle("dee ann")
  expect bench.nodes["ann"].replica.knowledge.slots.other_who_is(:bidding, Seat {
    slot: "May",
    member: "eve",
  }) == "dee"

  expect bench.ask("fay", free_may("dee"), "bob cy") == :freed
  expect bench.ask("eve", take_may, "ann bob") == :taken
}

test "a free that wakes late doesn't free the slot a second time" {
  var bench = Bench()
  _ = bench.ask("dee", take_may, "ann bob")
  bench.start("fay", free_may("dee"))
  bench.run_rounds("fay", 2, "fay ann bob")
  bench.settle("fay ann")
  expect bench.slots_seen_by("eve", "ann bob") == ""
  next = each("dee", "eve")
  expect bench.ask(next, take_may, "bob cy") == :taken
  bench.settle("fay ann bob cy")
  expect bench.verdict_for("fay") == :freed
  expect bench.slots_seen_by("fay", "ann cy") == "May: {next}"
}

test "a refused free changes nothing" {
  var bench = Bench()
  _ = bench.ask("dee", take_may, "ann bob")
  before = copy bench.nodes["bob"].replica.knowledge
  expect bench.ask("fay", free_may("eve"), "bob cy") == :held_by("dee")
  expect bench.nodes["bob"].replica.knowledge == before
}

fn take_may_from(giver: Name) -> Request { :take_slot("May", giver) }

fn held_by_dee() -> Bench {
  var bench = Bench()
  expect bench.ask("dee", take_may, "ann bob") == :taken
  bench
}

// A handover's rounds look, store what they found, and store its new term, its bid and the result.
fn Bench.begin_handover(edit self, name: Name, rounds: Int, among: Str) {
  @start(name, take_may_from("dee"))
  @run_rounds(name, rounds, "{name} {among}")
}

test "a handover only takes a slot from the member who is named, and only that slot" {
  var bench = held_by_dee()
  expect bench.ask("dee", :take_slot("June", none), "ann bob") == :taken
  expect bench.ask("eve", take_may_from(each("eve", "fay")), "bob cy") == :held_by("dee")
  expect bench.ask("eve", take_may_from("dee"), "bob cy") == :taken
  expect bench.slots_seen_by("fay", "ann cy") == "June: dee, May: eve"
}

test "however far a handover has got, nobody finds the slot vacant" {
  var bench = held_by_dee()
  rounds = each(0..=4)
  bench.begin_handover("eve", rounds, "ann bob")
  bench.settle("eve ann")
  among = each("ann cy", "bob cy")
  holder = if rounds == 4 and among == "ann cy" { "eve" } else { "dee" }
  expect bench.slots_seen_by("fay", among) == "May: {holder}"
  expect bench.ask("fay", take_may, among) == :held_by(holder)
  bench.settle("eve ann bob")
  expect bench.verdict_for("eve") == :taken and bench.slots_seen_by("fay", among) == "May: eve"
}

test "if two handovers cross and both are refused, the giver keeps the slot" {
  var bench = held_by_dee()
  bench.begin_handover("eve", 3, "ann bob")
  bench.begin_handover("fay", 3, "bob cy")
  for pair in ["eve ann", "fay cy"] { bench.settle(pair) }
  for name in names("eve fay") { bench.run_rounds(name, 1, "{name} ann cy") }
  bench.settle("ann bob cy eve fay")
  expect bench.verdict_for("eve") == :rival("fay") and bench.verdict_for("fay") == :rival("eve")
  expect bench.slots_seen_by("dee", "ann bob") == "May: dee"
  expect bench.ask("fay", take_may_from("dee"), "ann bob") == :taken
}

test "a handover that began on a vacant slot takes it from a giver who got there first" {
  var bench = Bench()
  bench.begin_handover("eve", each(0..=2), "ann bob")
  expect bench.ask("dee", take_may, "bob cy") == :taken
  bench.settle("eve ann bob")
  expect bench.verdict_for("eve") == :taken and bench.slots_seen_by("fay", "ann cy") == "May: eve"
}

test "a handover of a vacant slot treats the giver's bid like any other" {
  var bench = Bench()
  bench.begin_take("dee", 3, "ann bob")
  expect bench.ask("eve", take_may_from("dee"), "bob cy") == :rival("dee")
  bench.settle("dee ann bob")
  expect bench.slots_seen_by("fay", "ann cy") == "May: dee"
}

test "slow frees of the taker, which found the slot vacant, can't make a handover leave it so" {
  var bench = Bench()

  // fay's free only reaches cy, whose own free builds on it. eve hears of neither.
  bench.start("fay", free_may("eve"))
  bench.run_rounds("fay", 2, "fay ann bob")
  bench.start("cy", free_may("eve"))
  bench.settle("fay cy")
  bench.run_rounds("cy", 1, "cy bob")

  expect bench.ask("dee", take_may, "ann bob") == :taken
  bench.start("eve", take_may_from("dee"))
  bench.run_until_holding("eve", "ann bob")
  bench.settle("ann bob cy fay")
  expect bench.verdict_for("fay") == :freed and bench.verdict_for("cy") == :freed
  expect bench.slots_seen_by("fay", "ann bob") == "May: dee"
  bench.settle("eve ann bob")
  expect bench.verdict_for("eve") == :taken and bench.slots_seen_by("fay", "ann cy") == "May: eve"
}

// Stops when a take has won, and no host has heard of that.
fn Bench.run_until_holding(edit self, name: Name, among: Str) {
  while not @nodes[name].replica.knowledge.slots.held().has(Seat { slot: "May", member: name }) {
    expect @deliver_one("{name} {among}")
  }
}

test "a slow free of the taker, from between two of the giver's holds, can't leave the slot vacant" {
  var bench = held_by_dee()
  bench.begin_handover("eve", 3, "ann bob")
  expect bench.ask("fay", free_may("dee"), "ann bob") == :freed
  bench.start("fay", free_may("eve"))
  bench.run_rounds("fay", 2, "fay ann bob")
  expect bench.ask("dee", take_may, "ann bob") == :taken
  bench.run_until_holding("eve", "ann bob")
  bench.settle("ann bob fay")
  expect bench.verdict_for("fay") == :freed and bench.slots_seen_by("fay", "ann bob") == "May: dee"
  bench.settle("eve ann bob")
  expect bench.slots_seen_by("fay", "ann cy") == "May: eve"
}

test "two frees get a crashed handover out of the way, and it displaces nobody when it wakes" {
  var bench = held_by_dee()
  rounds = each(3, 4)
  bench.begin_handover("eve", rounds, "ann bob")
  if rounds == 3 { bench.settle("eve ann") }
  expect bench.ask("fay", free_may("eve"), "bob cy") == :held_by("dee")
  for member in names("dee eve") {
    expect bench.ask("fay", free_may(member), "bob cy") == :freed
  }

  next = each("dee", "fay")
  expect bench.ask(next, take_may, "ann cy") == :taken
  bench.settle("eve ann bob")

  // One that hadn't been decided is judged afresh, and may then take the slot from dee.
  is_afresh = rounds == 3
  expect bench.verdict_for("eve")
    == if is_afresh and next == "fay" { Verdict.held_by("fay") } else { :taken }
  holder = if is_afresh and next == "dee" { "eve" } else { next }
  expect bench.slots_seen_by("fay", "ann bob") == "May: {holder}"
}
