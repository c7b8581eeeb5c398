import ./audit
import ./helpers { names }
import ./scenario as scenarios

const stormy = Weather { loss: 30, repeats: 20, late: 20 }

fn play(text: Str, weather: Weather = stormy, seed: Int = 1) -> History {
  history = run(scenarios.parse(text), weather, seed)
  expect audit.breaches(history) == []
  history
}

fn History.those_who(self, matches: fn(Event) -> Bool) -> List<Name> {
  @entries.filter(entry => matches(entry.event)).map(entry => entry.who).sorted()
}

fn History.final_roster(self) -> Text? {
  if (try @closing_report()).outcome is :read(record) { record.roster } else { none }
}

test "all the founders leave at once while the roster is edited" {
  history = play(
    """
      hosts ann bob cy
      0 ann change +dee -ann
      0 bob change +eve -bob
      0 cy change +fay -cy
      5 gus write first
      6 gus write second
      """,
    seed: each(1..=10),
  )
  expect history.final_roster() == "second"
  expect history.closing_report()?.config.hosts().sorted() == names("dee eve fay")
  expect history.those_who(event => event is :switched_off) == names("ann bob cy")
}

test "a crashed host can be replaced" {
  history = play("hosts ann bob cy\n0 cy sleep\n1 ann write first\n2 bob change +dee -cy")
  expect history.final_roster() == "first"
  expect history.closing_report()?.config.hosts() == names("ann bob dee")
  expect history.those_who(event => event is :stuck(_) | :switched_off).is_empty()
}

test "without a majority a request waits, however long that takes" {
  text = "hosts ann bob\n0 bob sleep\n1 ann write first\n2 ann read"
  stuck = play(text)
  expect stuck.those_who(event => event is :stuck(_)) == [visitor, "ann"]
  expect stuck.those_who(event => event is :never_began(_)) == ["ann"]
  expect play("{text}\n1000000000000 bob wake").final_roster() == "first"
}

test "a computer that has switched off does nothing more" {
  history = play("hosts ann bob\n0 ann change -ann\n90000 ann wake\n90001 ann write late")
  expect history.those_who(event => event is :never_began(_)) == ["ann"]
  expect history.final_roster() == ""
}

test "even the worst network only slows a run down" {
  history =
    play("hosts ann\n0 ann write first\n0 bob change +bob -ann", Weather { loss: 100, late: 100 })
  expect history.final_roster() == "first"
  expect history.those_who(event => event is :switched_off) == ["ann"]
}
