// Whole runs on the simulated network, from scenarios that are written out or generated.
import random
import ./audit
import ./helpers { change_of, names, reports_in, trio, verdicts_in }
import ./moves { Member, Move, Moves, SlotMove, step_of }
import ./naps { Naps }
import ./network { Percent }
import ./operation { Outcome }
import ./scenario { Action }
import ./sheet { fits_one_sheet }
import ./signup { Verdict }
import ./slots { Seat }
import ./transcript

const stormy = Weather { loss: 30, repeats: 20, late: 20 }

const calm = Weather {}

// Long after the generated steps have played out, on any network.
const much_later = 100_000_000

fn play(text: Str, weather: Weather = stormy, seed: Int = 1) -> History {
  history = run(scenario.parse(text), weather, seed)
  expect audit.breaches(history) == []
  history
}

type FounderCount = Int where 1 <= it <= 4

fn plan_of(founder_count: FounderCount, moves: Moves) -> Scenario {
  Scenario {
    founders: Member.all[..founder_count].map(member => "{member}"),
    steps: moves.map(((time, who, move)) => step_of(time, "{who}", move)),
  }
}

// A request that leaves the hosts as they are.
type RosterMove = Move where it is :read | :write | :take_slot | :take_from(_) | :free_slot(_)

// A scenario's line for a move, which is on its own week's slot if it's on any.
fn line_for(time: Time, who: Str, move: Move, week: Int) -> Text {
  "\n{step_of(time, who, move, "week-{week}").line()}"
}

// Steps for a computer that takes many short naps, which either miss every tick or cover them all.
fn naps(who: Str, phase: Time) -> Text {
  List
    .filled_by(60, index => 1000 + 50 * index + phase)
    .map(time => "\n{time} {who} sleep\n{time + 20} {who} wake")
    .join("")
}

fn History.those_who(self, matches: fn(Event) -> Bool) -> List<Name> {
  @entries.filter(entry => matches(entry.event)).map(entry => entry.who).sorted()
}

// The time of a computer's last event of some kind.
fn History.time_of(self, who: Name, matches: fn(Event) -> Bool) -> Time {
  (@entries.last_where(entry => entry.who == who and matches(entry.event))
    else panic("the event never happened")).time
}

fn History.time_asleep(self, who: Name, from: Time, until: Time) -> Time {
  var total = 0, since = 0
  for entry in @entries.filter(entry => entry.who == who) {
    time = entry.time.clamp(from, until)
    if entry.event is :slept { since = time }
    if entry.event is :woke { total += time - since }
  }

  total
}

// How long a computer that has switched off was awake with nothing more to do.
fn History.time_lingered(self, who: Name) -> Time {
  ready = @time_of(who, event => event is :finished(_) | :told_to_switch_off(_))
  off = @time_of(who, event => event is :switched_off)
  off - ready - @time_asleep(who, ready, off)
}

fn History.final_roster(self) -> Text? {
  if (try @closing_report()).outcome is :read(record) { record.roster } else { none }
}

fn History.outcome_for(self, who: Name) -> Outcome? {
  reports_in(@entries.filter(entry => entry.who == who)).last()?.outcome
}

fn History.verdicts_for(self, who: Name) -> List<Verdict> {
  verdicts_in(@entries.filter(entry => entry.who == who))
}

fn History.has_unanswered_change(self) -> Bool {
  reports_in(@entries).any(report => report.outcome is :refused(:too_few_answered))
}

// Changes of hosts, among other requests.

test "all the founders leave at once while the roster is edited" {
  history = play(
    """
      hosts ann bob cy
      0 ann change +dee -ann
      0 bob change +eve -bob
      0 cy change +fay -cy
      5 gus write first
      6 gus write second
      """,
    seed: each(1..=10),
  )
  expect history.final_roster() == "second"
  expect history.closing_report()?.config.hosts().sorted() == names("dee eve fay")
  expect history.those_who(event => event is :switched_off) == names("ann bob cy")
}

test "a crashed host can be replaced" {
  history = play("hosts ann bob cy\n0 cy sleep\n1 ann write first\n2 bob change +dee -cy")
  expect history.final_roster() == "first"
  expect history.closing_report()?.config.hosts() == names("ann bob dee")
  expect history.those_who(event => event is :stuck(_) | :switched_off).is_empty()
}

// Each of these is a race that generated steps seldom set up, so it's run on many networks.
const races = [
  "hosts ann bob\n0 ann change -ann\n0 bob change -bob\n0 cy write kept",
  "hosts ann bob cy\n0 dee change -ann\n0 eve change -bob\n0 fay change -cy\n9 gus write kept",
  """
    hosts ann bob cy
    0 dee change +dee -ann -bob -cy
    0 eve change +eve -ann -bob -cy
    0 fay change +fay -ann -bob -cy
    30 gus write first
    40 hal write second
    50 ivy read
    60 dee write third
    60 eve write fourth
    60 fay read
    """,
]

test "the rules hold in races between departures" {
  set_time_limit(120s)
  text = races[each(0..races.size)]
  for seed in 0..150 { expect play(text, stormy, seed).closing_report() is not none }
}

test "the rules hold whatever the volunteers do" (
  founder_count: FounderCount,
  moves: Moves,
  weather: Weather,
  seed: Int,
) {
  plan = plan_of(founder_count, moves)
  history = run(plan, weather, seed)
  expect audit.breaches(history) == []

  // No request just vanishes, which the audit wouldn't see. The visitor makes one more.
  endings = history.those_who(event => event is :finished(_) | :stuck(_) | :never_began(_))
  callers = plan.steps.filter(step => step.action is :request(_)).map(step => step.who)
  expect endings == (callers + [visitor]).sorted()
}

type HostCount = Int where 0 <= it <= 3

test "a request visits few configurations, however many changes its computer has missed" (
  steady_count: HostCount,
  move: RosterMove,
  has_slept: Bool,
  weather: Weather,
  is_calm: Bool,
  seed: Int,
) {
  // Some hosts stay throughout, and can answer for the configurations that they were in.
  steady = names("ann bob cy")[..steady_count].join(" ")
  var text = "hosts h0 {steady}" + line_for(0, "uma", move, 1)
  if has_slept { text.add("\n15 uma sleep\n{much_later} uma wake") }
  for n in 1..=20 { text.add("\n{100_000 * n} h{n} change +h{n} -h{n - 1}") }
  text.add(line_for(much_later, "vic", move, 2))

  history = play(text, if is_calm { calm } else { weather }, seed)
  expect history.closing_report()?.config.has_host("h20") == true
  for report in reports_in(history.entries) { expect report.trail.size <= 10 }
}

// Waiting for enough answers.

const unanswered_change = "hosts ann bob cy\n0 cy sleep\n0 dee change -ann"

test "a change is refused after five waking seconds of asking, whatever else goes on" {
  others = "\n1000 ann write first\n2000 bob read\n3000 bob change +eve\n3500 bob change -eve"
  rest = each(
    "",
    "\n2000 dee sleep\n90000 dee wake",
    naps("dee", 10),
    naps("dee", 40),
    "\n0 eve sleep{others}",
  )
  history = play(unanswered_change + rest, calm)
  end = history.time_of("dee", event => event is :finished(_))
  expect history.outcome_for("dee") == :refused(:too_few_answered)
  expect 5000 <= end - history.time_asleep("dee", 0, end) <= 5100
  expect history.closing_report()?.config.hosts() == names("ann bob cy")
}

test "a change's five seconds only begin once its other checks have passed" {
  history = play("{unanswered_change}\n0 bob sleep\n20000 bob wake\n24000 cy wake", calm)
  expect history.outcome_for("dee") is some(:changed(_))
}

test "a change counts a host that wakes up just in time, and not one that's just too late" {
  expect play("{unanswered_change}\n4900 cy wake", calm).outcome_for("dee") is some(:changed(_))
  expect play("{unanswered_change}\n5100 cy wake", calm).outcome_for("dee") is some(:refused(_))
}

test "reads and edits go on while a change waits" {
  history = play("{unanswered_change}\n1000 ann write first\n1000 bob read", calm)
  for who in names("ann bob") {
    expect history.time_of(who, event => event is :finished(_)) < 1100
  }
}

// What becomes of a computer in a change from ann, bob and cy.
table Role      | is_awake: Bool | is_named: Bool {
  awake         | true           | false
  awake_named   | true           | true
  crashed       | false          | false
  crashed_named | false          | true
}

test "on its own, a change is made just if most of the remaining hosts are awake" (
  roles: [Role; 5],
  weather: Weather,
  is_hopeless: Bool,
  seed: Int,
) {
  // fay proposes to join, to retire the founders that are named, and to add the others.
  var text = "hosts ann bob cy", words = "+fay", remaining: List<Role> = [:awake]
  for index, name in names("ann bob cy dee eve") {
    (role, is_founder) = (roles[index], index < 3)
    if not role.is_awake { text.add("\n0 {name} sleep") }
    if role.is_named {
      words.add(if is_founder { " -{name}" } else { " +{name}" })
    }

    if role.is_named != is_founder { remaining.push(role) }
  }

  loss: Percent = if is_hopeless { 100 } else { weather.loss }
  history = play("{text}\n0 fay change {words}", Weather { ..weather, loss }, seed)
  if roles[..3].count(role => role.is_awake) < 2 {
    expect history.outcome_for("fay") is none
  } else if 2 * remaining.count(role => role.is_awake) > remaining.size {
    expect history.outcome_for("fay") == :changed(change_of(words))
    expect history.closing_report()?.config == trio(words)
  } else {
    expect history.outcome_for("fay") == :refused(:too_few_answered)
    expect history.closing_report()?.config == trio()
  }
}

test "with everybody awake and nothing lost, no change is refused for too few answers" (
  founder_count: FounderCount,
  moves: Moves,
  weather: Weather,
  seed: Int,
) {
  var plan = plan_of(founder_count, moves)
  plan.steps.retain(step => step.action is not :sleep)
  expect not run(plan, Weather { ..weather, loss: 0 }, seed).has_unanswered_change()
}

test "no change is refused for too few answers when hosts keep leaving and messages are late" {
  set_time_limit(120s)
  var text = "hosts h0"
  for index in 1..=12 {
    text.add("\n0 ann change +h{index} -h{index - 1}\n{400 * index} n{index} change +n{index}")
    text.add("\n{400 * index} n{index} change -n{index}")
  }

  history = play(text, Weather { late: 100 }, each(1..=5))
  expect not history.has_unanswered_change() and not history.has_stuck_request()
}

// Farewells, and switching off.

const unanswered_farewell = "hosts ann bob cy\n0 cy sleep\n0 ann change -ann -cy"

test "a retired proposer goes as soon as its farewells are answered" {
  expect play("hosts ann bob cy\n0 ann change -ann -cy", calm).time_lingered("ann") <= 20
  woken = play("{unanswered_farewell}\n3000 cy wake", calm)
  expect 3000 < woken.time_of("ann", event => event is :switched_off) <= 3100
}

test "a retired proposer waits five waking seconds for a crashed host" {
  rest = each("", "\n2000 ann sleep\n90000 ann wake", naps("ann", 10), naps("ann", 40))
  history = play(unanswered_farewell + rest, each(calm, stormy, Weather { loss: 100 }))
  expect 5000 <= history.time_lingered("ann") <= 5100
}

test "the wait for farewells begins again after another request" {
  history = play("{unanswered_farewell}\n4000 ann write late", calm)
  expect history.final_roster() == "late"
  expect 5000 <= history.time_lingered("ann") <= 5100
}

test "a proposer that had to wait for answers still gives its farewells five seconds" {
  history =
    play("hosts ann bob cy\n0 cy sleep\n0 dee sleep\n0 ann change +dee -ann -cy\n4000 dee wake")
  expect 5000 <= history.time_lingered("ann") <= 5100
}

test "a proposer that stays on repeats its farewell for as long as it takes" {
  history = play("hosts ann bob cy\n0 cy sleep\n0 ann change -cy\n31536000000 cy wake")
  expect history.those_who(event => event is :switched_off) == ["cy"]
}

test "a host that's told switches off within five waking seconds, unless it's asleep or stuck" (
  founder_count: FounderCount,
  moves: Moves,
  weather: Weather,
  seed: Int,
) {
  // gus retires itself along with hal, who has crashed.
  var plan = plan_of(founder_count, moves)
  plan.steps.push(Step { time: 0, who: "hal", action: :sleep })
  for words in ["+gus", "+hal", "-gus -hal"] {
    plan.steps.push(Step { time: 0, who: "gus", action: :request(:change(change_of(words))) })
  }

  history = run(plan, weather, seed)
  stuck = history.those_who(event => event is :stuck(_))
  for who in history.those_who(event => event is :told_to_switch_off(_)) {
    ends_asleep = Naps.of(history).is_asleep(who, history.entries.size)
    expect ends_asleep or stuck.has(who) or history.time_lingered(who) <= 5100
  }
}

test "a computer that has switched off does nothing more" {
  history = play("hosts ann bob\n0 ann change -ann\n90000 ann wake\n90001 ann write late")
  expect history.those_who(event => event is :never_began(_)) == ["ann"]
  expect history.final_roster() == ""
}

// Slots.

// Each is a time, who moves then, which of two slots it's for, and the move.
type SlotMoves = List<(u8, Member, Bool, SlotMove)> where it.size <= 12

test "each slot behaves like a single sheet of paper, whatever else the volunteers do" (
  founder_count: FounderCount,
  moves: Moves,
  slot_moves: SlotMoves,
  weather: Weather,
  seed: Int,
) {
  var plan = plan_of(founder_count, moves)
  for (time, who, is_may, move) in slot_moves {
    plan.steps.push(step_of(time, "{who}", move, if is_may { "May" } else { "may" }))
  }

  history = run(plan, weather, seed)
  expect audit.breaches(history) == []
  expect fits_one_sheet("May", history.entries) and fits_one_sheet("may", history.entries)
}

test "whenever a taker crashes, a free clears the way, and waking displaces nobody" {
  set_time_limit(120s)
  weather = each(calm, stormy)
  var blocked = 0
  for moment in 0..80 {
    history = play(
      """
        hosts ann bob cy
        0 ann take May
        {if weather == calm { moment } else { 10 * moment }} ann sleep
        10000 eve take May
        20000 eve free May eve
        20000 eve free May ann
        30000 fay change +fay -bob +gus
        40000 eve take May
        50000 ann wake
        """,
      weather,
      moment,
    )

    [first, .., last] = history.verdicts_for("eve") else panic("eve's requests all finish")
    if first == :rival("ann") { blocked += 1 }
    expect last == :taken and history.verdicts_for("ann").size == 1
    expect history.closing_report()?.slots.held() == [Seat { slot: "May", member: "eve" }]
  }

  expect blocked > 0
}

test "a crowd's takes of one slot all finish, even on the worst network, and then block nobody" {
  crowd = List.filled_by(8, index => "\n0 n{index} take May\n0 n{index} free May n{index}").join("")
  history = play(
    "hosts ann bob cy{crowd}\n900000 eve take May",
    each(calm, stormy, Weather { loss: 100 }),
    each(1..=3),
  )
  expect not history.has_stuck_request() and history.verdicts_for("eve") == [:taken]
}

test "whenever a handover's taker crashes, the slot has a holder for every read and take" {
  set_time_limit(120s)
  weather = each(calm, stormy)
  var holders = Set<Name>()
  for moment in 0..100 {
    history = play(
      """
        hosts ann bob cy
        0 dee take May
        10000 ann take May from dee
        {10000 + if weather == calm { moment } else { 10 * moment }} ann sleep
        10020 fay take May
        10030 uma read
        20000 gus change +gus -bob +hal
        30000 fay take May
        30000 uma read
        40000 ann wake
        """,
      weather,
      moment,
    )

    for verdict in history.verdicts_for("fay") {
      :held_by(holder) = verdict else panic("fay is always refused for a holder")
      holders.add(holder)
    }

    expect history.verdicts_for("ann") == [:taken] and fits_one_sheet("May", history.entries)
    expect history.closing_report()?.slots.held() == [Seat { slot: "May", member: "ann" }]
  }

  expect holders == Set.of(names("ann dee"))
}

test "of a crowd's handovers at most one wins, even on the worst network, and the rest block nobody" {
  crowd = List.filled_by(8, index => "n{index}")
  steps = crowd.map(who => "\n200000 {who} take May from dee").join("")
  history = play(
    "hosts ann bob cy\n0 dee take May{steps}\n900000 eve take May from dee",
    each(calm, stormy, Weather { loss: 100 }),
    each(1..=3),
  )
  winners = (crowd + ["eve"]).filter(who => history.verdicts_for(who) == [:taken])
  expect not history.has_stuck_request() and winners.size == 1
  expect history.closing_report()?.slots.held() == [Seat { slot: "May", member: winners[0] }]
}

// Outages and bad networks.

test "without a majority a request waits, however long that takes" {
  text = "hosts ann bob\n0 bob sleep\n1 ann write first\n2 ann read"
  stuck = play(text)
  expect stuck.those_who(event => event is :stuck(_)) == [visitor, "ann"]
  expect stuck.those_who(event => event is :never_began(_)) == ["ann"]
  expect play("{text}\n1000000000000 bob wake").final_roster() == "first"
}

test "every request goes on when the sleepers wake, however long it has waited" (
  founder_count: FounderCount,
  moves: Moves,
  weather: Weather,
  is_hopeless: Bool,
  waits: [u32; 5],
  seed: Int,
) {
  var plan = plan_of(founder_count, moves)
  for index, member in Member.all {
    plan.steps.push(Step { time: 256 + 200 * Int(waits[index]), who: "{member}", action: :wake })
  }

  loss: Percent = if is_hopeless { 100 } else { weather.loss }
  history = run(plan, Weather { ..weather, loss }, seed)
  expect audit.breaches(history) == [] and not history.has_stuck_request()
}

test "a stuck request is only said to be waiting for computers that are down" (
  founder_count: FounderCount,
  moves: Moves,
  seed: Int,
) {
  history = run(plan_of(founder_count, moves), stormy, seed)
  var down = Set<Name>()
  for entry in history.entries {
    if entry.event is :slept | :switched_off { down.add(entry.who) }
    if entry.event is :woke { down.swap_remove(entry.who) }
  }

  var explained = 0
  for line in transcript.lines(history, []) {
    (place, some(cause)) = line.cut_text(" waiting for ") else continue
    explained += 1
    if cause == "a majority" {
      hosts =
        names(place.trim().trim_suffix("]").cut('[').1 else panic("hosts are listed in brackets"))
      expect 2 * hosts.count(host => down.has(host)) >= hosts.size
    } else {
      expect down.any(name => cause == "{name} to wake up")
    }
  }

  expect explained == history.those_who(event => event is :stuck(_)).size
}

test "whatever is left waiting sends nothing, until something happens that could help it" (
  founder_count: FounderCount,
  moves: Moves,
  weather: Weather,
  pause: u16,
  seed: Int,
) {
  // gus is no host, and knows only the founders.
  var plan = plan_of(founder_count, moves)
  plan.steps.push(Step { time: much_later, who: "gus", action: :sleep })
  expected = run(plan, weather, seed).messages_sent

  for index in 1..=6 {
    action: Action = if index % 2 == 1 { :wake } else { :sleep }
    plan.steps.push(Step { time: much_later + index * Int(pause), who: "gus", action })
  }

  expect run(plan, weather, seed).messages_sent == expected
}

test "an outage adds little to a crowd's messages, however they're spaced and however it ends" (
  moves: [RosterMove; 3],
  pause: u16,
  does_wake: Bool,
  repeats: Percent,
  seed: Int,
) {
  crowd = List.filled_by(24, n => line_for(n * Int(pause), "m{n}", moves[n % 3], n)).join("")
  ending = if does_wake { "\n{much_later} ann wake" } else { "" }
  usual = play("hosts ann bob cy{crowd}", Weather { repeats }, seed)
  outage =
    play("hosts ann bob cy\n0 ann sleep\n0 bob sleep{crowd}{ending}", Weather { repeats }, seed)
  expect outage.has_stuck_request() != does_wake
  expect outage.messages_sent <= 2 * usual.messages_sent
}

test "even the worst network only slows a run down" {
  history =
    play("hosts ann\n0 ann write first\n0 bob change +bob -ann", Weather { loss: 100, late: 100 })
  expect history.final_roster() == "first"
  expect history.those_who(event => event is :switched_off) == ["ann"]
}

// Steps that do nothing.

test "waking a computer that's awake doesn't keep the network losing messages" {
  text = "hosts ann\n0 ann read"
  wakes = List.filled_by(100, index => "\n{900 * index} ann wake").join("")
  weather = Weather { loss: 100 }
  expect play(text + wakes, weather).entries[1].time == play(text, weather).entries[1].time
}

test "a sleep or a wake that does nothing leaves the whole run as it was" (
  founder_count: FounderCount,
  moves: Moves,
  weather: Weather,
  seed: Int,
) {
  // gus sleeps throughout, and hal never does.
  var plan = plan_of(founder_count, moves)
  plan.steps.push(Step { time: 0, who: "gus", action: :sleep })
  plan.steps.push(Step { time: 9000, who: "hal", action: :request(:read) })
  expected = run(plan, weather, seed)

  var rng = random.new(seed)
  plan.steps.push(Step { time: rng.below(9000), who: "gus", action: :sleep })
  plan.steps.push(Step { time: rng.below(9000), who: "hal", action: :wake })
  expect run(plan, weather, seed) == expected
}
