// The audit is only worth having if it objects, so these give it histories that break each rule.
import ./helpers { change_of, trio }
import ./history { Event }
import ./operation { Outcome }
import ./walk { Walk }

type Events = List<(Name, Event)>

fn broken(events: Events) -> List<Rule> {
  entries = events.map(((who, event)) => Entry { time: 0, who, event })
  history = History { founding: trio(), entries, messages_sent: 0, messages_lost: 0 }
  breaches(history).map(breach => breach.rule)
}

fn call(who: Name, request: Request, outcome: Outcome, config: Config) -> Events {
  [(who, :began(request)), (who, :finished(Report { outcome, trail: [], config }))]
}

const blank = Record {}
const first = Record { stamp: Stamp { count: 1, author: "ann" }, roster: "first" }

fn writes(record: Record) -> Events {
  call(record.stamp.author, :write(record.roster), :wrote(record), trio())
}

fn reads(record: Record, config: Config = trio()) -> Events {
  call(visitor, :read, :read(record), config)
}

fn changes(words: Str, config: Config) -> Events {
  call("dee", :change(change_of(words)), :changed(change_of(words)), config)
}

// Tells ann to switch off, while these computers hold the first edit.
fn farewell(holders: [Str]) -> Events {
  holdings = Map.of(trio().hosts(), host => {
    (host, if holders.has(host) { first.stamp } else { blank.stamp })
  })

  [("ann", :told_to_switch_off(holdings))]
}

test "a read may miss an edit only while that's unfinished and unseen" {
  drafting: Events = [("ann", :began(:write("first")))]
  expect broken(drafting + reads(blank) + reads(first)) == []
  expect broken(drafting + reads(first) + reads(blank)) == [:edits_kept]
  expect broken(writes(first) + reads(blank)) == [:edits_kept]
}

test "a roster can't be made up, and a later edit can't be outranked" {
  expect broken(reads(first)) == [:edits_kept]
  outranked = Record { stamp: Stamp { count: 1, author: "al" }, roster: "second" }
  expect broken(writes(first) + writes(outranked)) == [:edits_kept]
}

test "the membership has the completed changes and no others" {
  expect broken(changes("+dee", trio("+dee")) + reads(blank, trio("+dee"))) == []
  expect broken(changes("+dee", trio())) == [:changes_kept]
  expect broken(changes("+dee", trio("+dee")) + reads(blank)) == [:changes_kept]
  expect broken(reads(blank, trio("-ann"))) == [:changes_kept]
}

test "a farewell needs a completed removal, and a majority of new hosts with the roster" {
  removal = writes(first) + changes("-ann", trio("-ann"))
  expect broken(removal + farewell(["bob", "cy"]) + [("ann", :switched_off)]) == []
  expect broken(removal + farewell(["ann", "bob"])) == [:safe_departure]
  expect broken(writes(first) + farewell(["bob", "cy"])) == [:safe_departure]
  expect broken(removal + [("ann", :switched_off)]) == [:safe_departure]
}

test "the last host can't go" {
  expect broken(changes("-ann -bob -cy", trio("-ann -bob -cy"))) == [:never_hostless]
}

test "only sleeping hosts excuse a stuck request" {
  stuck: Events = [("eve", :stuck(Walk(trio())))]
  one_asleep: Events = [("bob", :slept)]
  expect broken(one_asleep + stuck) == [:stays_readable]
  expect broken(one_asleep + [("cy", :slept)] + stuck) == []

  departure = changes("-ann -bob", trio("-ann -bob")) + farewell([]) + [("ann", :switched_off)]
  expect broken(departure + one_asleep + stuck) == [:stays_readable]
}
