import ./helpers { history_of }
import ./history { Entry }

fn sample() -> Naps {
  entries: List<Entry> = [
    Entry { time: 10, who: "ann", event: :slept },
    Entry { time: 10, who: "bob", event: :slept },
    Entry { time: 20, who: "ann", event: :woke },
    Entry { time: 20, who: "ann", event: :slept },
    Entry { time: 30, who: "bob", event: :woke },
  ]
  Naps.of(history_of(entries))
}

test "a computer is asleep from just after it falls asleep until just after it wakes" {
  expect List.filled_by(6, position => sample().asleep_since("ann", position))
    == [none, 0, 0, none, 3, 3]
  expect sample().is_asleep("bob", 4) and not sample().is_asleep(each("bob", "cy"), 5)
}

test "naps are cut to the times that are asked about" {
  expect sample().between("ann", 15, 25) == [(15, 20), (20, 25)]
  expect sample().between("bob", 0, 25) == [(10, 25)]
  expect sample().between("bob", 30, 40) == [] and sample().between("cy", 0, 40) == []
}
