// Checks a run's history against the rules in NOTES.md. It compares stamps and counts majorities in
// its own way on purpose, so that a slip in the nodes' code isn't repeated here. All that it checks
// about the slots is in slot_audit.stet.
import ./config { Change, Config, Name }
import ./history { Entry, History, Holding }
import ./naps { Naps }
import ./network { Time }
import ./operation { Outcome, Report, Request }
import ./replica { Record, Stamp }
import ./rules { Breach, Rule, hosts_of, most_hosts }
import ./slot_audit { SettledSlots }
import ./walk { Visit }

// A proposer asks for five seconds, which may be 100 ms out.
const shortest_wait = 4900

// A host can only miss all of that asking if it's asleep in both the first half second and the
// last.
const shortest_absence = 4000

type Rank = (Int, Name)
fn rank(stamp: Stamp) -> Rank { (stamp.count, stamp.author) }

// An addition or a removal.
type Fact = added(Name) | retired(Name)

fn facts(added: Set<Name>, retired: Set<Name>) -> Set<Fact> {
  Set.of(added.map(name => Fact.added(name)) + retired.map(name => Fact.retired(name)))
}

fn facts_of(config: Config) -> Set<Fact> { facts(config.added, config.retired) }

fn has_all_of(whole: Config, part: Config) -> Bool {
  whole.added.has_all(part.added) and whole.retired.has_all(part.retired)
}

// What finished requests have shown to their callers. Any request that begins later has to see it.
type Settled {
  newest: Rank,
  facts: Set<Fact>,  // The founders, and the changes that have completed.
  config: Config,    // The latest that a request has finished in.
  slots: SettledSlots = SettledSlots(),
}

// The text and each seat have to be with a majority, though not all with the same one.
fn Settled.has_moved_to(self, holdings: Map<Name, Holding>) -> Bool {
  most_hosts(@config, host => rank(holdings[host].stamp) >= @newest)
    and @slots.have_moved_to(@config, holdings)
}

type Call {
  request: Request,
  began: Time,
  is_alone: Bool,  // No other request has overlapped it, and nothing else has happened.
  settled_at_start: Settled,
  version: Rank? = none,       // An edit's stamp, once anybody has reported it.
  leaving: Set<Name> = Set(),  // Whom this change, and those that overlapped it, asked to retire.
}

type Audit {
  has_losses: Bool,
  naps: Naps,
  settled: Settled,
  open_calls: Map<Name, Call> = Map(),
  // Each version that has been read or saved, and the blank roster.
  rosters: Map<Rank, Text> = Map.of_pairs([((0, ""), "")]),
  told: Set<Name> = Set(),
  off: Set<Name> = Set(),
}

pub fn breaches(history: History) -> List<Breach> {
  var audit = Audit {
    has_losses: history.messages_lost > 0,
    naps: Naps.of(history),
    settled: Settled {
      newest: rank(Stamp {}),
      facts: facts_of(history.founding),
      config: history.founding,
    },
  }

  var found = List<Breach>()
  for position, entry in history.entries {
    for rule in audit.broken_by(entry, position) { found.push(Breach { rule, entry }) }
    audit.note(entry)
  }

  found + slot_audit.breaches(history, audit.naps)
}

// Keeps what later entries will be judged by. It judges nothing itself.
fn Audit.note(edit self, entry: Entry) {
  for who, edit call in @open_calls {
    if who != entry.who { call.is_alone = false }
  }

  match entry.event {
    :began(request) => {
      @open_calls[entry.who] = Call {
        request,
        began: entry.time,
        is_alone: @open_calls.is_empty(),
        settled_at_start: @settled,
      }

      @note_who_is_leaving()
    }
    :finished(report) => @note_ending(entry.who, report)
    :told_to_switch_off(_) => @told.add(entry.who)
    :switched_off => @off.add(entry.who)
    :slept | :woke | :never_began(_) | :stuck(_) => {}
  }
}

fn Audit.note_who_is_leaving(edit self) {
  var leaving = Set<Name>()
  for _, call in @open_calls {
    if call.request is :change(change) { leaving.add_all(change.retire) }
  }

  for _, edit call in @open_calls {
    if call.request is :change(_) { call.leaving.add_all(leaving) }
  }
}

fn Audit.note_ending(edit self, who: Name, report: Report) {
  call = @open_calls.swap_remove(who) else panic("a request begins before it finishes")
  match (call.request, report.outcome) {
    (:read, :read(record)) | (:write(_), :wrote(record)) => @note_version(record)
    (:change(change), :changed(_)) => @settled.facts.add_all(facts(change.add, change.retire))
    else => {}
  }

  if has_all_of(report.config, @settled.config) { @settled.config = report.config }
  @settled.slots.note(report)
}

fn Audit.note_version(edit self, record: Record) {
  version = rank(record.stamp)
  if version > @settled.newest { @settled.newest = version }
  if @rosters.has(version) { return }

  @rosters[version] = record.roster
  if edit @open_calls.get(record.stamp.author) is some(call) { call.version = version }
}

// A rule, and whether an entry kept it.
type Check = (Rule, Bool)

// Judges an entry by those before it.
fn Audit.broken_by(self, entry: Entry, position: Int) -> List<Rule> {
  who = entry.who
  checks: List<Check> = match entry.event {
    :finished(report) => @check_ending(entry, report)
    :told_to_switch_off(holdings) => [
      (:safe_departure, @settled.facts.has(:retired(who)) and @settled.has_moved_to(holdings)),
    ]
    :switched_off => [(:safe_departure, @told.has(who))]
    :stuck(walk) => {
      is_excused = @naps.is_asleep(who, position) or @excuses_waiting_at(walk.at, position)
      @check_way(walk.trail, [walk.at, walk.goal]) + [(:stays_readable, is_excused)]
    }
    :began(_) | :slept | :woke | :never_began(_) => []
  }

  checks.filter_map(((rule, is_kept)) => if is_kept { none } else { rule })
}

fn Audit.check_ending(self, ending: Entry, report: Report) -> List<Check> {
  call = @open_calls[ending.who]
  refused = if report.outcome is :changed(_) { none } else { ending.who }
  var checks: List<Check> = [
    (:edits_kept, @admits_record(ending.who, call, report.outcome)),
    (:changes_kept, @admits_config(call, report) and @has_grounds(call, report, ending)),
  ]
  checks.append(@check_way(report.trail, [report.config], refused))
  checks.push((:slots_kept, call.settled_at_start.slots.admit(call.request, report)))
  checks
}

// The history is linearizable if each edit has one stamp, and ordering the requests by their stamps
// agrees with real time.
fn Audit.admits_record(self, who: Name, call: Call, outcome: Outcome) -> Bool {
  match (call.request, outcome) {
    (:read, :read(record)) =>
      @admits_version(record) and rank(record.stamp) >= call.settled_at_start.newest
    (:write(_), :wrote(record)) => @admits_version(record)
      and record.stamp.author == who
      and (call.version == rank(record.stamp) or not @rosters.has(rank(record.stamp)))
    (:change(_), :changed(_) | :refused(_)) => true
    (:take_slot(_, _) | :free_slot(_), :slot(_, _)) => true
    else => false
  }
}

// A version that's new has to be the edit that its author is making now. That edit can't have
// appeared under another stamp, or it could take effect a second time and undo a later one.
fn Audit.admits_version(self, record: Record) -> Bool {
  version = rank(record.stamp)
  if @rosters.get(version) is some(roster) { return roster == record.roster }

  call = @open_calls.get(record.stamp.author) else return false
  call.version is none
    and call.request == :write(record.roster)
    and version > call.settled_at_start.newest
}

fn Audit.admits_config(self, call: Call, report: Report) -> Bool {
  var required = call.settled_at_start.facts.union(facts_of(call.settled_at_start.config))
  if call.request is :change(change) and report.outcome is :changed(_) {
    required.add_all(facts(change.add, change.retire))
  }

  // Requests finish in configurations that form a chain, and never on two sides of a fork.
  (found, latest) = (report.config, @settled.config)
  is_on_chain = has_all_of(found, latest) or has_all_of(latest, found)
  is_on_chain and facts_of(found).has_all(required)
}

// Wherever a request has been or is bound for, there's a host, and no refused or made-up change.
fn Audit.check_way(self, trail: [Visit], rest: List<Config>, refused: Name? = none) -> List<Check> {
  way = trail.map(visit => visit.config) + rest
  possible = @possible_facts(refused)
  [
    (:never_hostless, way.all(config => not hosts_of(config).is_empty())),
    (:changes_kept, way.all(config => possible.has_all(facts_of(config)))),
  ]
}

// The changes that have completed or are under way. A refused one is neither, so this leaves out
// that of the proposer who is being refused just now.
fn Audit.possible_facts(self, refused: Name?) -> Set<Fact> {
  var possible = copy @settled.facts
  for who, call in @open_calls {
    if call.request is :change(change) and who != refused {
      possible.add_all(facts(change.add, change.retire))
    }
  }

  possible
}

// Says whether a change was rightly made or refused. That was decided in some configuration between
// the latest one when the request began, and the one that it finished in.
fn Audit.has_grounds(self, call: Call, report: Report, ending: Entry) -> Bool {
  :change(change) = call.request else return true
  (earliest, latest) = (call.settled_at_start.config, report.config)
  match report.outcome {
    :changed(made) => made == change
      and not earliest.retired.has_any(change.add)
      and latest.added.has_all(change.retire)
    :refused(:never_a_host(name)) => change.retire.has(name) and not earliest.added.has(name)
    :refused(:retired_for_good(name)) => change.add.has(name) and latest.retired.has(name)
    :refused(:no_host_left) => not earliest.retired.has_all(change.retire)
      and call.leaving.has_all(hosts_of(earliest).union(change.add))
    :refused(:too_few_answered) => @explains_silence(call, change, report, ending)
    :read(_) | :wrote(_) | :slot(_, _) => false
  }
}

// The proposer has to have been awake for long enough, and something has to have kept the answers
// from it. Lost messages alone can't, since the network stops losing them when nothing else
// happens.
fn Audit.explains_silence(self, call: Call, change: Change, report: Report, ending: Entry) -> Bool {
  own_naps = @naps.between(ending.who, call.began, ending.time)
  time_awake = ending.time - call.began - own_naps.sum(((from, until)) => until - from)
  if time_awake < shortest_wait { return false }
  if not own_naps.is_empty() or (@has_losses and not call.is_alone) { return true }

  way = report.trail.map(visit => visit.config) + [report.config]
  way.any(config => {
    remaining = Config(config.added.union(change.add), config.retired.union(change.retire))
    has_all_of(config, call.settled_at_start.config) and not most_hosts(remaining, host => {
      naps = @naps.between(host, call.began, ending.time)
      naps.is_empty() or naps[naps.size - 1].1 - naps[0].0 < shortest_absence
    })
  })
}

// Sleeping hosts are an excuse. Those that were told to switch off aren't, if the latest hosts are
// there to give directions.
fn Audit.excuses_waiting_at(self, config: Config, position: Int) -> Bool {
  has_lost_a_host = hosts_of(config).has_any(@told)
  not @is_reachable(config, position)
    and not (has_lost_a_host and @is_reachable(@settled.config, position))
}

fn Audit.is_reachable(self, config: Config, position: Int) -> Bool {
  most_hosts(config, host => not @naps.is_asleep(host, position) and not @off.has(host))
}
