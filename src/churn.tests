import ./audit
import ./helpers { reports_in, verdicts_in }
import ./network { Weather }
import ./scenario { parse }
import ./simulation

test "under churn the rules hold, nothing is stuck, and retired hosts switch off" (
  weather: Weather,
  seed: Int,
) {
  history = simulation.run(scenario(3, seed), weather, seed)
  expect audit.breaches(history) == []
  expect not history.has_stuck_request()

  var off = Map<Name, Time>()
  for entry in history.entries {
    if entry.event is :switched_off { off[entry.who] = entry.time }
  }

  // A host only stays on if its farewell was lost for five seconds, and then its proposer went.
  var missed = Set<Name>()
  for entry in history.entries {
    if entry.event is :finished(report)
        and report.outcome is :changed(change)
        and history.messages_lost > 0
        and off.get(entry.who) is some(time)
        and time >= entry.time + 5000 {
      missed.add_all(change.retire)
    }

    if entry.event is :told_to_switch_off(_) { expect off.has(entry.who) }
  }

  expect history.closing_report()?.config.retired.value == missed.union(Set.of(off.keys()))
}

test "churn makes forks, shortcuts and departures" {
  history = simulation.run(scenario(12, 2), Weather { loss: 5, late: 5 }, 2)
  visits = reports_in(history.entries).flat_map(report => report.trail)
  expect visits.any(visit => visit.exit is :pointers(successors) and successors.size > 1)
  expect visits.any(visit => visit.exit is :shortcut(_, _))
  expect history.entries.count(entry => entry.event is :switched_off) >= 10
}

test "churn makes takes and frees that succeed, and each kind of refusal" {
  verdicts = verdicts_in(simulation.run(scenario(30, 2), Weather {}, 2).entries)
  expect verdicts.has(:taken) and verdicts.has(:freed)
  expect verdicts.any(verdict => verdict is :held_by(_))
  expect verdicts.any(verdict => verdict is :rival(_))
}

test "churn makes handovers that find their givers holding the slot" {
  history = simulation.run(scenario(30, 2), Weather {}, 2)
  standings = (history.closing_report() else panic("nothing is stuck")).slots.standings
  expect standings.any((_, standing) => standing.term > 0)
}

test "a printed scenario reads back the same" (seed: Int) {
  expect parse(scenario(20, seed).lines().join("\n")) == scenario(20, seed)
}
