import ./audit
import ./helpers { history_of }

test "a broken rule is reported with the place to look" {
  breach = Breach { rule: :never_hostless, entry: Entry { time: 7, who: "ann", event: :woke } }
  expect audit_lines([breach]).filter(line => not line.starts_with("ok"))
    == ["BROKEN  the roster always had a host: see ann at 7 ms"]
}

test "a brief transcript ends with the same BROKEN lines, one for each rule" {
  entries = [7, 8].map(time => Entry { time, who: "ann", event: :switched_off })
  history = history_of(entries)
  breaches = audit.breaches(history)
  broken = lines(history, breaches).filter(line => line.starts_with("BROKEN"))
  expect breaches.size == 2 and broken.size == 1
  expect brief_lines(history, breaches) == ["ann: switches off", "ann: switches off", broken[0]]
}
