import ./bench { Bench, change, everyone }
import ./helpers { names, trio }

test "the roster is blank at first" {
  var bench = Bench()
  expect bench.roster_seen_by("dee", "ann bob") == ""
}

test "an edit that one majority saved is read from another" {
  var bench = Bench()
  expect bench.run("dee", :write("first"), "ann bob") is some(:wrote(_))
  expect bench.roster_seen_by("eve", "bob cy") == "first"
}

test "a later edit wins, whoever makes it" {
  var bench = Bench()
  _ = bench.run("eve", :write("first"), "ann bob")
  _ = bench.run("dee", :write("second"), "bob cy")
  expect bench.roster_seen_by("fay", "ann cy") == "second"
}

test "a minority isn't enough, however often its answer is repeated" {
  var bench = Bench()
  bench.start("dee", :read)
  bench.in_flight = bench.in_flight + bench.in_flight
  bench.settle("dee ann")
  expect bench.nodes["dee"].round_number == 1
}

test "an answer to an earlier round doesn't count" {
  var bench = Bench()
  bench.start("dee", :write("first"))
  bench.run_rounds("dee", 1, "dee ann bob")

  // cy's answer to the first round arrives, and then only ann's to the second.
  expect bench.deliver_one("dee cy") and bench.deliver_one("dee cy")
  bench.in_flight.retain(((_, envelope)) => envelope.message is not :answer(2, _))
  bench.settle("dee ann")
  expect not bench.reports.has("dee")
}

test "a read doesn't return an edit that it only met while storing" {
  var bench = Bench()
  bench.start("eve", :read)
  bench.run_rounds("eve", 1, "eve ann bob")
  bench.start("dee", :write("first"))
  bench.run_rounds("dee", 1, "dee ann bob")
  bench.settle("dee ann")
  bench.settle("eve ann bob")
  expect bench.reports["eve"].outcome is :read(record) and record.roster == ""
}

test "once an unfinished edit has been read, every later read sees it" {
  var bench = Bench()
  bench.start("dee", :write("first"))
  bench.run_rounds("dee", 1, "dee ann bob")
  bench.settle("dee ann")
  expect bench.roster_seen_by("eve", "ann bob") == "first"
  expect bench.roster_seen_by("fay", "bob cy") == "first"
}

test "the roster moves to an entirely new set of hosts" {
  var bench = Bench()
  _ = bench.run("ann", :write("first"), "bob")
  expect bench.run("dee", change("+dee +eve -ann -bob -cy"), "bob cy eve") is some(:changed(_))
  expect bench.roster_seen_by("eve", "dee") == "first"
}

test "a reader that only knows the founders follows the pointers" {
  var bench = Bench()
  _ = bench.run("dee", change("+dee -ann -bob -cy"), "ann bob")
  _ = bench.run("dee", :write("moved"), "")
  expect bench.roster_seen_by("fay", "bob cy dee") == "moved"
  expect bench.reports["fay"].config.hosts() == ["dee"]
}

test "a writer that only knows the founders outranks the edits made since they left" {
  var bench = Bench()
  _ = bench.run("dee", change("+dee -ann -bob -cy"), "ann bob")
  for roster in ["first", "second"] { _ = bench.run("dee", :write(roster), "") }
  _ = bench.run("fay", :write("third"), "bob cy dee")
  expect bench.roster_seen_by("dee", "") == "third"
}

test "an edit that reaches the old hosts after the move is carried on by its writer" {
  var bench = Bench()
  bench.start("eve", :write("late"))
  bench.run_rounds("eve", 1, "eve ann bob")
  _ = bench.run("dee", change("+dee -ann -bob -cy"), "ann bob")
  bench.settle("eve bob cy")
  expect not bench.reports.has("eve")
  bench.settle("eve bob cy dee")
  expect bench.reports.has("eve") and bench.roster_seen_by("dee", "") == "late"
}

test "an edit that was read and then replaced doesn't come back when its writer moves on" {
  var bench = Bench()
  bench.start("eve", :write("first"))
  bench.run_rounds("eve", 1, "eve ann bob")
  bench.settle("eve ann")
  expect bench.roster_seen_by("fay", "ann bob") == "first"
  _ = bench.run("fay", :write("second"), "ann bob")
  _ = bench.run("dee", change("+dee -ann -bob -cy"), "ann bob")
  bench.settle("eve bob cy dee")
  expect bench.reports.has("eve") and bench.roster_seen_by("dee", "") == "second"
}

test "two changes that fork the configuration are both kept" {
  var bench = Bench()
  for name in names("dee eve") {
    bench.start(name, change("+{name}"))
    bench.run_rounds(name, 3, "{name} ann bob")
  }

  bench.settle("ann bob cy dee eve")
  expect bench.nodes["ann"].replica.pointers.count(pointer => pointer.from == trio()) == 2
  expect bench.reports["dee"].config == trio("+dee +eve")
  expect bench.reports["eve"].config == trio("+dee +eve")
}

test "a host isn't told to switch off until its successor has the roster" {
  var bench = Bench()
  _ = bench.run("ann", :write("first"), "bob")
  expect bench.run("eve", change("+dee -ann -bob -cy"), "ann bob cy") is none

  // dee answers the roll call, and then hears nothing more.
  expect bench.deliver_one("eve dee") and bench.deliver_one("eve dee")
  bench.settle("ann bob cy eve")
  expect bench.nodes["eve"].current_walk()?.at == trio("+dee -ann -bob -cy")
  expect not bench.nodes["ann"].may_switch_off
  bench.settle("ann bob cy dee eve")
  expect bench.nodes["dee"].replica.knowledge.record.roster == "first"
  expect bench.nodes.filter((_, node) => node.may_switch_off).keys() == names("ann bob cy")
  expect bench.nodes["eve"].farewells_owed.is_empty()
}

test "a change that names the wrong computer is refused whole" {
  var bench = Bench()
  expect bench.run("dee", change("+dee -fay"), "ann bob") == :refused(:never_a_host("fay"))
  _ = bench.run("dee", change("-cy"), "ann bob")
  expect bench.run("eve", change("+cy"), "ann bob") == :refused(:retired_for_good("cy"))
  expect bench.reports["eve"].config == trio("-cy")
}

test "lost queries are sent again" {
  var bench = Bench()
  bench.start("dee", :read)
  bench.in_flight.clear()
  bench.wait("dee", 2, "ann bob")
  expect bench.reports.has("dee")
}

test "a lost farewell is sent again until it's heard" {
  var bench = Bench()
  _ = bench.run("dee", change("-cy"), "ann bob")
  bench.in_flight.clear()
  bench.wait("dee", 1, "cy")
  expect bench.nodes["cy"].may_switch_off
  expect bench.nodes["dee"].tick(everyone).sent.is_empty()
}

test "a reader finds the roster after the founders and the proposer have all gone" {
  var bench = Bench()
  _ = bench.run("ann", :write("first"), "bob")
  _ = bench.run("ann", change("+dee -ann -bob -cy"), "bob dee")
  bench.start("fay", :read)
  bench.wait("fay", 3, "dee")
  expect bench.reports["fay"].outcome is :read(record) and record.roster == "first"
  expect bench.reports["fay"].trail.map(visit => visit.exit)
    == [:shortcut(trio("+dee -ann -bob -cy"), :silence)]
}

test "at a tick, a reader skips ahead unless the pointers have led it as far as its home" {
  var bench = Bench()
  for words in ["+dee", "+eve"] { _ = bench.run("ann", change(words), "bob cy dee eve") }

  // It takes three rounds to leave a configuration.
  rounds = each(1..=6)
  bench.start("fay", :read)
  bench.run_rounds("fay", rounds, "fay ann bob cy")
  bench.wait("fay", 1, "ann bob cy")

  last_exit = bench.reports["fay"].trail.last()?.exit
  home = trio("+dee +eve")
  expect last_exit == if rounds < 6 { :shortcut(home, :far_behind) } else { :pointers([home]) }
}

test "a computer gives directions while it's busy with its own request" {
  var bench = Bench()
  _ = bench.run("ann", change("+dee -ann -bob -cy"), "bob dee")
  bench.start("dee", :read)
  bench.in_flight.clear()
  bench.start("fay", :read)
  bench.wait("fay", 3, "dee")
  expect bench.nodes["dee"].is_busy() and bench.reports.has("fay")
}

test "the last host can be replaced, but not just retired" {
  var bench = Bench()
  expect bench.run("dee", change("-ann -bob -cy"), "ann bob") == :refused(:no_host_left)
  expect bench.run("dee", change("+dee -ann -bob -cy"), "ann bob") is some(:changed(_))
}

test "of two retirements that would leave no host, at most one goes ahead" {
  var bench = Bench()
  head_start = each(1..=8)
  bench.start("dee", change("-ann -bob"))
  bench.run_rounds("dee", head_start - 1, "dee ann bob cy")
  bench.start("eve", change("-cy"))
  bench.settle("eve ann bob cy")
  bench.settle("dee eve ann bob cy")
  expect bench.reports.size == 2
  expect bench.reports.values().count(report => report.outcome is :changed(_)) == 1
  expect bench.roster_seen_by("fay", "ann bob cy") == ""
}

test "three retirements that each meet just one of the others at first don't all go ahead" {
  var bench = Bench()
  for (name, host) in [("dee", "ann"), ("eve", "bob"), ("fay", "cy")] {
    bench.start(name, change("-{host}"))
    bench.settle("{name} {host}")
  }

  // dee's look meets eve's notice, eve's meets fay's, and fay's meets dee's.
  for pair in ["dee bob", "eve cy", "fay ann"] { expect bench.deliver_one(pair) }
  for pair in ["dee bob", "eve cy", "fay ann"] { expect bench.deliver_one(pair) }
  for name in names("dee eve fay") { bench.run_rounds(name, 1, "{name} ann bob cy") }

  bench.settle("ann bob cy dee eve fay")
  expect bench.reports.size == 3 and bench.breaches() == []
  expect bench.reports.values().any(report => report.outcome == :refused(:no_host_left))
}

test "a notice counts, whichever host of the majority has it" {
  var bench = Bench()
  bench.start("dee", change("-ann -bob"))
  bench.run_rounds("dee", 2, "dee ann bob")

  // dee is going ahead. Of the hosts that eve reaches, only bob knows.
  order = each(["bob", "cy"], ["cy", "bob"])
  bench.start("eve", change("-cy"))
  for _ in 0..3 {
    for host in order {
      expect bench.deliver_one("eve {host}") and bench.deliver_one("eve {host}")
    }
  }

  expect bench.reports.get("eve")?.outcome == :refused(:no_host_left)
}

test "a refused retirement doesn't block a later one" {
  var bench = Bench()
  expect bench.run("dee", change("-ann -bob -cy"), "ann bob") == :refused(:no_host_left)
  expect bench.run("eve", change("-ann"), "bob cy") is some(:changed(_))
}

test "a retired host can be retired again, even while all the others are under notice" {
  var bench = Bench()
  _ = bench.run("dee", change("-cy"), "ann bob")
  bench.start("eve", change("-ann -bob"))
  bench.run_rounds("eve", 1, "eve ann bob")
  expect bench.run("fay", change("-cy"), "ann bob cy") is some(:changed(_))
  expect bench.nodes["cy"].may_switch_off
}

test "a proposer's notice keeps the hosts that it has retired" {
  var bench = Bench()
  _ = bench.run("dee", change("-ann"), "bob cy")
  _ = bench.run("dee", change("-bob"), "bob cy")
  _ = bench.run("dee", change("-cy"), "cy")
  expect bench.nodes["cy"].replica.knowledge.notices.given_by("dee") == Set.of(names("ann bob"))
}

test "half of the remaining hosts aren't enough, however often they answer" {
  var bench = Bench()
  expect bench.run("dee", change("-ann"), "ann bob") is none
  bench.wait("dee", 5, "ann bob eve fay")
  expect bench.nodes.all((_, node) => node.replica.pointers.is_empty())
  bench.settle("dee ann bob cy")
  expect bench.reports["dee"].config == trio("-ann")
}

test "an answer to an earlier request doesn't show that a host is awake" {
  var bench = Bench()
  _ = bench.run("dee", change("-ann"), "ann bob")
  bench.close_roll("dee")
  bench.settle("dee ann bob")
  expect bench.reports["dee"].outcome == :refused(:too_few_answered)

  // cy answers the old queries and the old roll call, but not the new ones.
  old_messages = replace(edit bench.in_flight, [])
  _ = bench.run("dee", change("-ann"), "ann bob")
  bench.in_flight = old_messages
  bench.settle("dee ann bob cy")
  expect bench.nodes["dee"].is_calling_roll() and not bench.reports.has("dee")
}

test "an answer doesn't count once the time is up" {
  var bench = Bench()
  _ = bench.run("dee", change("-ann"), "ann bob")
  bench.close_roll("dee")
  bench.settle("dee cy")
  bench.settle("dee ann bob cy")
  expect bench.reports["dee"].outcome == :refused(:too_few_answered)
  expect bench.nodes.all((_, node) => node.replica.pointers.is_empty())
}

test "a waiting proposer needs the hosts that its change would leave by then" {
  var bench = Bench()
  _ = bench.run("dee", change("-ann"), "ann bob")
  expect bench.run("fay", change("+eve -cy"), "ann bob eve") is some(:changed(_))

  // cy's answer would have been enough before, but now it has to be eve's.
  bench.settle("dee ann bob cy")
  expect bench.nodes["dee"].is_calling_roll()
  bench.settle("dee ann bob eve")
  expect bench.reports["dee"].config == trio("+eve -ann -cy")
}

test "a computer that's retired while its addition waits is refused as retired" {
  var bench = Bench()
  _ = bench.run("dee", change("+eve -ann -bob"), "ann bob")
  for words in ["+eve", "-eve"] { _ = bench.run("fay", change(words), "ann bob cy") }
  bench.close_roll("dee")
  bench.settle("dee ann bob cy")
  expect bench.reports["dee"].outcome == :refused(:retired_for_good("eve"))
}

test "a waiting retirement keeps its place ahead of a later one" {
  var bench = Bench()
  _ = bench.run("dee", change("-ann"), "ann bob")
  bench.start("eve", change("-bob -cy"))
  bench.run_rounds("eve", 1, "eve ann bob")
  bench.settle("dee ann bob cy")
  bench.settle("eve ann bob cy")
  expect bench.reports["dee"].outcome is :changed(_)
  expect bench.reports["eve"].outcome == :refused(:no_host_left)
}
