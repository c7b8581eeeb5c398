// When each computer was asleep, according to a run's history.
import ./config { Name }
import ./history { History }
import ./network { Time }

// Entries may share a time, so the position in the history says which came first.
type Edge { position: Int, time: Time }

type Nap { slept: Edge, woke: Edge? = none }

pub type Naps { by_computer: Map<Name, List<Nap>> }

pub fn Naps.of(history: History) -> Naps {
  var by_computer = Map<Name, List<Nap>>()
  for position, entry in history.entries {
    edge = Edge { position, time: entry.time }
    if entry.event is :slept {
      by_computer.get_or_insert(entry.who, []).push(Nap { slept: edge })
    }

    if entry.event is :woke and edit by_computer.get(entry.who) is some(naps) {
      naps[naps.size - 1].woke = edge
    }
  }

  Naps { by_computer }
}

// Where a computer fell asleep, if it's still asleep just before this position.
pub fn Naps.asleep_since(self, who: Name, position: Int) -> Int? {
  nap = try (try @by_computer.get(who)).last_where(nap => nap.slept.position < position)
  if nap.woke is some(woke) and woke.position < position { none } else { nap.slept.position }
}

pub fn Naps.is_asleep(self, who: Name, position: Int) -> Bool {
  @asleep_since(who, position) is not none
}

// The parts of a computer's naps that fall between two times, in order.
pub fn Naps.between(self, who: Name, start: Time, end: Time) -> List<(Time, Time)> {
  naps = @by_computer.get(who) else return []
  naps
    .map(nap => (max(nap.slept.time, start), min(nap.woke?.time else end, end)))
    .filter(((from, until)) => from < until)
}
