// Checks a run's history against the rules in NOTES.md. It compares stamps and counts majorities in
// its own way on purpose, so that a slip in the nodes' code isn't repeated here. All that it checks
// about the slots is in slot_audit.stet.
import ./config { Change, Config, Name }
import ./history { Entry, History, Holding }
import ./naps { Naps }
import ./network { Time }
import ./operation { Report, Request }
import ./replica { Record, Stamp }
import ./rules { Breach, Rule, hosts_of, most_hosts }
import ./slot_audit { SettledSlots }
import ./walk { Visit }

// A proposer asks for five seconds, which may be 100 ms out.
const shortest_wait = 4900

// A host can only miss all of that asking if it's asleep in both the first half second and the
// last.
const shortest_absence = 4000

type Rank = (Int, Name)
fn rank(stamp: Stamp) -> Rank { (stamp.count, stamp.author) }

// An addition or a removal.
type Fact = added(Name) | retired(Name)

fn facts(added: Set<Name>, retired: Set<Name>) -> Set<Fact> {
  Set.of(added.map(name => Fact.added(name)) + retired.map(name => Fact.retired(name)))
}

fn facts_of(config: Config) -> Set<Fact> { facts(config.added, config.retired) }

// What finished requests have shown to their callers. Any request that begins later has to see it.
type Settled {
  newest: Rank,
  facts: Set<Fact>,  // The founders, and the changes that have completed.
  config: Config,    // The latest that a request has finished in.
  slots: SettledSlots = SettledSlots(),
}

// The text and each seat have to be with a majority, though not all with the same one.
fn Settled.has_moved_to(self, holdings: Map<Name, Holding>) -> Bool {
  most_hosts(@config, host => rank(holdings[host].stamp) >= @newest)
    and @slots.have_moved_to(@config, holdings)
}

type Call {
  request: Request,
  began: Time,
  is_alone: Bool,  // No other request has overlapped it, and nothing else has happened.
  settled_at_start: Settled,
  version: Rank? = none,       // An edit's stamp, once anybody has reported it.
  leaving: Set<Name> = Set(),  // Whom this change, and those that overlapped it, asked to retire.
}

type Audit {
  has_losses: Bool,
  naps: Naps,
  settled: Settled,
  open_calls: Map<Name, Call> = Map(),
  // Each version that has been read or saved, and the blank roster.
  rosters: Map<Rank, Text> = Map.of_pairs([((0, ""), "")]),
  told: Set<Name> = Set(),
  off: Set<Name> = Set(),
}

pub fn breaches(history: History) -> List<Breach> {
  var audit = Audit {
    has_losses: history.messages_lost > 0,
    naps: Naps.of(history),
    settled: Settled {
      newest: rank(Stamp {}),
      facts: facts_of(history.founding),
      config: history.founding,
    },
  }

  var found = List<Breach>()
  for position, entry in history.entries {
    for rule in audit.broken_by(entry, position) { found.push(Breach { rule, entry }) }
  }

  found + slot_audit.breaches(history, audit.naps)
}

fn Audit.broken_by(edit self, entry: Entry, position: Int) -> List<Rule> {
  for who, edit call in @open_calls {
    if who != entry.who { call.is_alone = false }
  }

  var verdicts = List<(Rule, Bool)>()
  match entry.event {
    :began(request) => {
      @open_calls[entry.who] = Call {
        request,
        began: entry.time,
        is_alone: @open_calls.is_empty(),
        settled_at_start: @settled,
      }

      @note_who_is_leaving()
    }
    :finished(report) => {
      verdicts.push((:edits_kept, @accept_record(entry.who, report)))
      call = @open_calls.swap_remove(entry.who) else panic("a request begins before it finishes")
      verdicts.push(
        (:changes_kept, @accept_config(call, report) and @has_grounds(call, report, entry))
      )
      verdicts.append(@judge_way(report.trail, [report.config]))
      verdicts.push((:slots_kept, call.settled_at_start.slots.admit(call.request, report)))
      @settled.slots.note(report)
    }
    :told_to_switch_off(holdings) => {
      @told.add(entry.who)
      has_moved = @settled.has_moved_to(holdings)
      verdicts.push((:safe_departure, @settled.facts.has(:retired(entry.who)) and has_moved))
    }
    :switched_off => {
      @off.add(entry.who)
      verdicts.push((:safe_departure, @told.has(entry.who)))
    }
    :stuck(walk) => {
      verdicts.append(@judge_way(walk.trail, [walk.at, walk.goal]))
      verdicts.push(
        (
          :stays_readable,
          @naps.is_asleep(entry.who, position) or @excuses_waiting_at(walk.at, position),
        )
      )
    }
    :slept | :woke | :never_began(_) => {}
  }

  verdicts.filter_map(((rule, held)) => if held { none } else { rule })
}

// The history is linearizable if each edit has one stamp, and ordering the requests by their stamps
// agrees with real time.
fn Audit.accept_record(edit self, who: Name, report: Report) -> Bool {
  call = @open_calls[who]
  match (call.request, report.outcome) {
    (:read, :read(record)) =>
      @accept_version(record) and rank(record.stamp) >= call.settled_at_start.newest
    (:write(_), :wrote(record)) =>
      @accept_version(record) and @open_calls[who].version == rank(record.stamp)
    (:change(_), :changed(_) | :refused(_)) => true
    (:take_slot(_, _) | :free_slot(_), :slot(_, _)) => true
    else => false
  }
}

// A version that's new has to be the edit that its author is making now. That edit can't have
// appeared under another stamp, or it could take effect a second time and undo a later one.
fn Audit.accept_version(edit self, record: Record) -> Bool {
  version = rank(record.stamp)
  if version > @settled.newest { @settled.newest = version }
  if @rosters.get(version) is some(roster) { return roster == record.roster }

  @rosters[version] = record.roster
  edit call = @open_calls.get(record.stamp.author) else return false
  replace(edit call.version, version) is none
    and call.request == :write(record.roster)
    and version > call.settled_at_start.newest
}

fn Audit.accept_config(edit self, call: Call, report: Report) -> Bool {
  var required = call.settled_at_start.facts.union(facts_of(call.settled_at_start.config))
  if call.request is :change(change) and report.outcome is :changed(_) {
    required.add_all(facts(change.add, change.retire))
    @settled.facts.add_all(facts(change.add, change.retire))
  }

  // Requests finish in configurations that form a chain, and never on two sides of a fork.
  found = facts_of(report.config)
  latest = facts_of(@settled.config)
  if found.has_all(latest) { @settled.config = report.config }
  is_on_chain = found.has_all(latest) or latest.has_all(found)

  is_on_chain and found.has_all(required)
}

// Wherever a request has been or is bound for, there's a host, and no refused or made-up change.
fn Audit.judge_way(self, trail: [Visit], rest: List<Config>) -> List<(Rule, Bool)> {
  way = trail.map(visit => visit.config) + rest
  possible = @possible_facts()
  [
    (:never_hostless, way.all(config => not hosts_of(config).is_empty())),
    (:changes_kept, way.all(config => possible.has_all(facts_of(config)))),
  ]
}

// The changes that have completed or are under way. A refused one is neither.
fn Audit.possible_facts(self) -> Set<Fact> {
  var possible = copy @settled.facts
  for _, call in @open_calls {
    if call.request is :change(change) { possible.add_all(facts(change.add, change.retire)) }
  }

  possible
}

fn Audit.note_who_is_leaving(edit self) {
  var leaving = Set<Name>()
  for _, call in @open_calls {
    if call.request is :change(change) { leaving.add_all(change.retire) }
  }

  for _, edit call in @open_calls {
    if call.request is :change(_) { call.leaving.add_all(leaving) }
  }
}

// Says whether a change was rightly made or refused. That was decided in some configuration between
// the latest one when the request began, and the one that it finished in.
fn Audit.has_grounds(self, call: Call, report: Report, ending: Entry) -> Bool {
  :change(change) = call.request else return true
  (earliest, latest) = (call.settled_at_start.config, report.config)
  match report.outcome {
    :changed(made) => made == change
      and not earliest.retired.has_any(change.add)
      and latest.added.has_all(change.retire)
    :refused(:never_a_host(name)) => change.retire.has(name) and not earliest.added.has(name)
    :refused(:retired_for_good(name)) => change.add.has(name) and latest.retired.has(name)
    :refused(:no_host_left) => not earliest.retired.has_all(change.retire)
      and call.leaving.has_all(hosts_of(earliest).union(change.add))
    :refused(:too_few_answered) => @explains_silence(call, change, report, ending)
    :read(_) | :wrote(_) | :slot(_, _) => false
  }
}

// The proposer has to have been awake for long enough, and something has to have kept the answers
// from it. Lost messages alone can't, since the network stops losing them when nothing else
// happens.
fn Audit.explains_silence(self, call: Call, change: Change, report: Report, ending: Entry) -> Bool {
  own_naps = @naps.between(ending.who, call.began, ending.time)
  time_awake = ending.time - call.began - own_naps.sum(((from, until)) => until - from)
  if time_awake < shortest_wait { return false }
  if not own_naps.is_empty() or (@has_losses and not call.is_alone) { return true }

  way = report.trail.map(visit => visit.config) + [report.config]
  way.any(config => {
    remaining = Config(config.added.union(change.add), config.retired.union(change.retire))
    facts_of(config).has_all(facts_of(call.settled_at_start.config))
      and not most_hosts(remaining, host => {
        naps = @naps.between(host, call.began, ending.time)
        naps.is_empty() or naps[naps.size - 1].1 - naps[0].0 < shortest_absence
      })
  })
}

// Sleeping hosts are an excuse. Those that were told to switch off aren't, if the latest hosts are
// there to give directions.
fn Audit.excuses_waiting_at(self, config: Config, position: Int) -> Bool {
  has_lost_a_host = hosts_of(config).has_any(@told)
  not @is_reachable(config, position)
    and not (has_lost_a_host and @is_reachable(@settled.config, position))
}

fn Audit.is_reachable(self, config: Config, position: Int) -> Bool {
  most_hosts(config, host => not @naps.is_asleep(host, position) and not @off.has(host))
}
