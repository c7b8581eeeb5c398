test "a broken rule is reported with the place to look" {
  breach = Breach { rule: :never_hostless, entry: Entry { time: 7, who: "ann", event: :woke } }
  expect verdicts([breach]).filter(line => not line.starts_with("ok"))
    == ["BROKEN  the roster always had a host: see ann at 7 ms"]
}
