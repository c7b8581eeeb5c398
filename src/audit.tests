// The audit is only worth having if it objects, so these give it histories that break each rule.
import random
import ./helpers { Events, broken, change_of, history_of, names, trio }
import ./history { Event, Holding, visitor }
import ./proposal { Refusal }
import ./walk { Visit, Walk }

const blank = Record {}
const first = Record { stamp: Stamp { count: 1, author: "ann" }, roster: "first" }

fn version(count: Int, author: Name, roster: Text) -> Record {
  Record { stamp: Stamp { count, author }, roster }
}

fn call(who: Name, request: Request, outcome: Outcome, config: Config) -> Events {
  [(who, :began(request)), (who, :finished(Report { outcome, trail: [], config }))]
}

fn writes(record: Record) -> Events {
  call(record.stamp.author, :write(record.roster), :wrote(record), trio())
}

fn saves(who: Name, record: Record) -> Events {
  [(who, :finished(Report { outcome: :wrote(record), trail: [], config: trio() }))]
}

fn reads(record: Record, config: Config = trio()) -> Events {
  call(visitor, :read, :read(record), config)
}

fn changes(words: Str, config: Config) -> Events {
  call("dee", :change(change_of(words)), :changed(change_of(words)), config)
}

fn proposes(who: Name, words: Str) -> Events { [(who, :began(:change(change_of(words))))] }

fn is_refused(who: Name, reason: Refusal, config: Config = trio()) -> Events {
  [(who, :finished(Report { outcome: :refused(reason), trail: [], config }))]
}

// Tells ann to switch off, while these computers hold the first edit.
fn farewell(holders: [Str]) -> Events {
  holdings = Map.of(trio().hosts(), host => {
    (host, Holding { stamp: if holders.has(host) { first.stamp } else { blank.stamp } })
  })

  [("ann", :told_to_switch_off(holdings))]
}

// Edits and reads.

test "a read may miss an edit only while that's unfinished and unseen" {
  drafting: Events = [("ann", :began(:write("first")))]
  expect broken(drafting + reads(blank) + reads(first)) == []
  expect broken(drafting + reads(first) + reads(blank)) == [:edits_kept]
  expect broken(writes(first) + reads(blank)) == [:edits_kept]
}

test "a roster can't be made up, and a later edit can't be outranked" {
  expect broken(reads(first)) == [:edits_kept]
  outranked = Record { stamp: Stamp { count: 1, author: "al" }, roster: "second" }
  expect broken(writes(first) + writes(outranked)) == [:edits_kept]
}

test "an edit can't take effect twice" {
  overwritten =
    [("ann", Event.began(:write("first")))] + reads(first) + writes(version(2, "bob", "second"))
  again = version(3, "ann", "first")
  expect broken(overwritten + saves("ann", first)) == []
  expect broken(overwritten + reads(again)) == [:edits_kept]
  expect broken(overwritten + saves("ann", again)) == [:edits_kept]
  expect broken(overwritten + saves("ann", first) + reads(again)) == [:edits_kept]
}

test "the same text may be written again, as a new edit" {
  again = version(2, "ann", "first")
  expect broken(writes(first) + writes(again) + reads(again)) == []
  expect broken(writes(first) + writes(first)) == [:edits_kept]
}

test "an edit can't be saved under another author's stamp" {
  drafting = ["ann", "bob"].map(who => (copy who, Event.began(:write("first"))))
  expect broken(drafting + saves("bob", first)) == [:edits_kept]
}

// Edits and reads, against a slow model.

// A read or an edit as its caller saw it, with no stamps.
type Span { began: Int, ended: Int?, is_edit: Bool, roster: Text }

fn spans_of(events: Events) -> List<Span> {
  var spans = List<Span>()
  for began, (who, event) in events {
    :began(request) = event else continue
    ended = events[began + 1..].find_where(later => later.0 == who).map(gap => began + 1 + gap)
    if request is :write(roster) {
      spans.push(Span { began, ended, is_edit: true, roster })
    } else if ended is some(at)
        and events[at].1 is :finished(Report { outcome: :read(record), .. }) {
      spans.push(Span { began, ended, is_edit: false, roster: record.roster })
    }
  }

  spans
}

// Tries every order, to see if one roster that served a request at a time could have done this.
fn fits_one_roster(spans: List<Span>, roster: Str) -> Bool {
  first_end = spans.filter_map(span => span.ended).min() else return true
  for index, span in spans {
    if span.began > first_end or not (span.is_edit or span.roster == roster) { continue }
    if fits_one_roster(spans[..index] + spans[index + 1..], span.roster) { return true }
  }

  false
}

// Makes up events at random, and keeps each that the audit lets through.
fn history_that_passes(seed: Int) -> Events {
  var rng = random.new(seed), events: Events = [], busy = Set<Name>()
  authors = names("ann bob")
  for _ in 0..120 {
    who = names("ann bob cy dee")[rng.below(4)]
    roster = names("first second")[rng.below(2)]
    if not busy.has(who) {
      busy.add(who)
      events.push((who, :began(if authors.has(who) { :write(roster) } else { :read })))
      continue
    }

    record = if rng.chance(0.1) {
      blank
    } else {
      version(rng.between(1, 5), authors[rng.below(2)], roster)
    }

    outcome: Outcome = if authors.has(who) { :wrote(record) } else { :read(record) }
    events.push((who, :finished(Report { outcome, trail: [], config: trio() })))
    if broken(events).is_empty() { busy.swap_remove(who) } else { _ = events.pop() }
  }

  events
}

test "the slow model of one roster can't go back to an older edit" {
  expect not fits_one_roster(spans_of(writes(first) + reads(blank)), "")
}

test "any history that passes could have come from a single roster" {
  set_time_limit(120s)
  for seed in 0..200 {
    expect fits_one_roster(spans_of(history_that_passes(seed)), "")
  }
}

// The membership.

test "the membership has the completed changes and no others" {
  expect broken(changes("+dee", trio("+dee")) + reads(blank, trio("+dee"))) == []
  expect broken(changes("+dee", trio())) == [:changes_kept]
  expect broken(changes("+dee", trio("+dee")) + reads(blank)) == [:changes_kept]
  expect broken(reads(blank, trio("-ann"))) == [:changes_kept]
}

test "an unfinished change can't be missed once a request has finished with it" {
  seen = proposes("eve", "+eve") + reads(blank, trio("+eve"))
  expect broken(seen) == []
  expect broken(seen + reads(blank)) == [:changes_kept]
}

test "a refused change leaves no trace" {
  proposal = proposes("eve", "+eve -fay")
  expect broken(proposal + is_refused("eve", :never_a_host("fay"))) == []
  expect broken(proposal + is_refused("eve", :never_a_host("fay"), trio("+eve"))) == [:changes_kept]
}

test "a change that has to be refused isn't made" {
  expect broken(changes("-fay", trio("-fay"))) == [:changes_kept]
  expect broken(changes("-ann", trio("-ann")) + changes("+ann", trio("-ann"))) == [:changes_kept]
}

// Grounds for refusing a change.

test "a computer is only said not to be a host if its addition wasn't settled" {
  (addition, removal) = (changes("+fay", trio("+fay")), proposes("eve", "-fay"))
  refusal = is_refused("eve", :never_a_host("fay"), trio("+fay"))
  expect broken(removal + addition + refusal) == []
  expect broken(addition + removal + refusal) == [:changes_kept]
  expect broken(proposes("eve", "-ann") + is_refused("eve", :never_a_host("fay")))
    == [:changes_kept]
}

test "a computer is only said to be retired if it is" {
  removal = changes("-ann", trio("-ann"))
  refusal = is_refused("eve", :retired_for_good("ann"), trio("-ann"))
  expect broken(proposes("eve", "+ann") + removal + refusal) == []
  expect broken(proposes("eve", "+eve") + removal + refusal) == [:changes_kept]
  expect broken(proposes("eve", "+ann") + is_refused("eve", :retired_for_good("ann")))
    == [:changes_kept]
}

test "a retirement is only refused for leaving no host if every host was leaving meanwhile" {
  (proposal, refusal) = (proposes("eve", "-ann"), is_refused("eve", :no_host_left))
  rival = proposes("fay", "-bob -cy -gus")
  rival_ends = is_refused("fay", :never_a_host("gus"))
  expect broken(proposal + refusal) == [:changes_kept]
  expect broken(rival + proposal + refusal) == []
  expect broken(proposal + rival + rival_ends + refusal) == []
  expect broken(rival + rival_ends + proposal + refusal) == [:changes_kept]
  expect broken(rival + proposes("eve", "+eve -ann") + refusal) == [:changes_kept]
}

test "a change that takes no host away isn't refused for leaving none" {
  rival = changes("-cy", trio("-cy")) + proposes("fay", "-ann -bob")
  refusal = is_refused("eve", :no_host_left, trio("-cy"))
  expect broken(rival + proposes("eve", each("-cy", "+ann")) + refusal) == [:changes_kept]
}

type TimedEvents = List<(Time, Name, Event)>

// Judges dee's change, which begins at 1000 ms and is refused for too few answers.
fn accepts_silence(
  others: TimedEvents,
  words: Str = "-ann",
  end: Time = 6000,
  messages_lost: Int = 0,
  way: List<Config> = [trio()],
) -> Bool {
  trail = way[..way.size - 1].map(config => Visit { config, exit: :pointers([]) })
  report = Report { outcome: :refused(:too_few_answered), trail, config: way[way.size - 1] }
  own: TimedEvents = [
    (1000, "dee", :began(:change(change_of(words)))),
    (end, "dee", :finished(report)),
  ]
  entries = (others + own)
    .sorted_by(event => event.0)
    .map(((time, who, event)) => Entry { time, who, event })
  rules = breaches(history_of(entries, messages_lost)).map(breach => breach.rule)
  expect rules == [] or rules == [:changes_kept]
  rules.is_empty()
}

fn crash(who: Name) -> TimedEvents { [(0, who, :slept)] }

fn nap(who: Name, from: Time, until: Time) -> TimedEvents {
  [(from, who, :slept), (until, who, :woke)]
}

test "too few answers need half of the remaining hosts to have been asleep" {
  expect not accepts_silence([])
  expect accepts_silence(crash("cy"))
  expect not accepts_silence(crash("ann") + crash("eve"))
  expect not accepts_silence(crash("cy"), "+dee -ann")
  expect accepts_silence(crash("cy") + crash("eve"), "+eve")
}

test "a host's sleep only explains its silence if that spanned the wait" {
  expect not accepts_silence(each(nap("cy", 0, 500), nap("cy", 0, 3000), nap("cy", 3000, 9000)))
  expect accepts_silence(nap("cy", 1100, 5900))
  expect accepts_silence(nap("cy", 0, 3000) + nap("cy", 3001, 9000))
}

test "too few answers need five seconds in which the proposer was awake" {
  expect accepts_silence(crash("cy"), end: 5900)
  expect not accepts_silence(crash("cy"), end: 5899)
  expect not accepts_silence(crash("cy") + nap("dee", 2000, 3000))
  expect accepts_silence(nap("dee", 2000, 3000), end: 7000)
  expect not accepts_silence(nap("dee", 0, 1000))
}

test "lost messages only explain too few answers if something else was going on" {
  reading: TimedEvents = [(each(0, 2000), "eve", :began(:read))]
  expect accepts_silence(reading, messages_lost: 1)
  expect not accepts_silence(reading)
  expect not accepts_silence([], messages_lost: 1)
}

test "a host that was replaced before a change began doesn't explain too few answers" {
  way = [trio(), trio("+eve -cy")]
  replacement = changes("+eve -cy", way[1]).map(((_, event)) => (500, copy "eve", event))
  expect not accepts_silence(crash("cy") + replacement, way: way)
  expect accepts_silence(crash("eve") + replacement, way: way)
}

// Farewells.

test "a farewell needs a completed removal, and a majority of new hosts with the roster" {
  removal = writes(first) + changes("-ann", trio("-ann"))
  expect broken(removal + farewell(["bob", "cy"]) + [("ann", :switched_off)]) == []
  expect broken(removal + farewell(["ann", "bob"])) == [:safe_departure]
  expect broken(writes(first) + farewell(["bob", "cy"])) == [:safe_departure]
  expect broken(removal + [("ann", :switched_off)]) == [:safe_departure]
}

// The configurations on a request's way.

test "the last host can't go" {
  expect broken(changes("-ann -bob -cy", trio("-ann -bob -cy"))) == [:never_hostless]
}

test "a request can't pass through a configuration that has no host" {
  trail = [Visit { config: trio("-ann -bob -cy"), exit: :shortcut(trio(), :silence) }]
  report = Report { outcome: :read(blank), trail, config: trio() }
  reading: Events = [("eve", :began(:read)), ("eve", :finished(report))]
  expect broken(proposes("dee", "-ann -bob -cy") + reading) == [:never_hostless]
}

test "a request can't be stuck where there's no host, though it has heard of a newcomer" {
  var walk = Walk(trio())
  walk.propose(change_of("+dee"))
  walk.skip_to(trio("-ann -bob -cy"), :silence)
  proposals = proposes("dee", "+dee") + proposes("eve", "-ann -bob -cy")
  expect broken(proposals + [("dee", :stuck(walk))]) == [:never_hostless]
}

test "a refused change can't be what a request is stuck on" {
  refused = proposes("eve", "+eve -ann -bob -fay") + is_refused("eve", :never_a_host("fay"))
  stuck: Events = [("eve", :slept), (visitor, :stuck(Walk(trio("+eve -ann -bob -fay"))))]
  expect broken(refused + stuck) == [:changes_kept]
}

// Where a walk might go, while dee's addition and the founders' retirement are under way, and after
// fay's addition was refused.
table Stop | words: Str           | has_host: Bool | is_allowed: Bool {
  founding | ""                   | true           | true
  joined   | "+dee"               | true           | true
  replaced | "+dee -ann -bob -cy" | true           | true
  deserted | "-ann -bob -cy"      | false          | true
  refused  | "+fay -gus"          | true           | false
  made_up  | "-ann -bob -cy -hal" | false          | false
}

type Stops = List<Stop> where it.size <= 4

test "each configuration on a request's way is judged, whether or not the request finished" (
  stops: Stops,
  is_stuck: Bool,
) {
  var walk = Walk(trio())
  for stop in stops { walk.skip_to(trio(stop.words), :silence) }
  walk.skip_to(trio(), :silence)

  ending: Events = if is_stuck {
    [("uma", :slept), ("uma", :stuck(walk))]
  } else {
    [("uma", :finished(Report { outcome: :read(blank), trail: walk.trail, config: walk.at }))]
  }

  proposals = proposes("dee", "+dee") + proposes("eve", "-ann -bob -cy")
  refused = proposes("fay", "+fay -gus") + is_refused("fay", :never_a_host("gus"))
  rules = broken(proposals + refused + [("uma", :began(:read))] + ending)
  expect rules.has(:never_hostless) == stops.any(stop => not stop.has_host)
  expect rules.has(:changes_kept) == stops.any(stop => not stop.is_allowed)
}

// Excuses for a stuck request.

test "only sleeping hosts excuse a stuck request" {
  stuck: Events = [("eve", :stuck(Walk(trio())))]
  one_asleep: Events = [("bob", :slept)]
  expect broken(one_asleep + stuck) == [:stays_readable]
  expect broken(one_asleep + [("cy", :slept)] + stuck) == []

  departure = changes("-ann -bob", trio("-ann -bob")) + farewell([]) + [("ann", :switched_off)]
  expect broken(departure + one_asleep + stuck) == [:stays_readable]
}

test "a host that was told to switch off is no excuse, even if it went to sleep instead" {
  departure = changes("-ann -bob", trio("-ann -bob")) + farewell([])
  stuck: Events = [("ann", :slept), ("bob", :slept), ("eve", :stuck(Walk(trio())))]
  expect broken(departure + stuck) == [:stays_readable]
}

table Fate         | is_told: Bool | is_running: Bool {
  awake            | false         | true
  asleep           | false         | false
  told             | true          | true
  told_then_asleep | true          | false
  off              | true          | false
}

test "whatever became of the retired hosts, only those that weren't told can be waited for" {
  fates = [each(Fate.all), each(Fate.all), each(Fate.all)]
  holdings = Map<Name, Holding>.of_pairs([("dee", Holding { stamp: blank.stamp })])
  var events = changes("+dee -ann -bob -cy", trio("+dee -ann -bob -cy"))
  for index, host in trio().hosts() {
    fate = fates[index]
    if fate.is_told { events.push((host, :told_to_switch_off(holdings))) }
    if not fate.is_running {
      events.push((host, if fate is :off { :switched_off } else { :slept }))
    }
  }

  rules = broken(events + [("eve", :stuck(Walk(trio())))])
  if fates.count(fate => fate.is_running or fate.is_told) >= 2 {
    expect rules == [:stays_readable]
  } else if not fates.any(fate => fate.is_told) {
    expect rules == []
  }
}
