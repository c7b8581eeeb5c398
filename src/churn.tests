import ./audit
import ./network { Weather }
import ./scenario { parse }
import ./simulation

test "under churn the rules hold, nothing is stuck, and every retired host switches off" (
  weather: Weather,
  seed: Int,
) {
  history = simulation.run(scenario(3, seed), weather, seed)
  expect audit.breaches(history) == []
  expect not history.has_stuck_request()

  switched_off = history.entries.filter(entry => entry.event is :switched_off)
  expect history.closing_report()?.config.retired == Set.of(switched_off.map(entry => entry.who))
}

test "churn makes forks, shortcuts and departures" {
  history = simulation.run(scenario(12, 1), Weather { loss: 5, late: 5 }, 1)
  visits = history.entries.flat_map(entry => {
    if entry.event is :finished(report) { report.trail } else { [] }
  })

  expect visits.any(visit => visit.exit is :pointers(successors) and successors.size > 1)
  expect visits.any(visit => visit.exit is :shortcut(_))
  expect history.entries.count(entry => entry.event is :switched_off) >= 10
}

test "a printed scenario reads back the same" (seed: Int) {
  expect parse(scenario(20, seed).lines().join("\n")) == scenario(20, seed)
}
