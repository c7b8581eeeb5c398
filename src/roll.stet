// The computers that have answered during one request. A proposer only goes ahead when most of the
// hosts that its change would leave are among them, since nobody could undo the change without
// them.
import ./config { Config, Name }

pub type Roll {
  pub readonly first_round: Int,  // Answers with a lower number belong to earlier requests.
  pub readonly present: Set<Name>,
  pub readonly is_closed: Bool = false,  // The proposer has asked for long enough.
}

pub fn Roll.new(caller: Name, first_round: Int) -> Roll {
  Roll { first_round, present: Set.of([caller]) }
}

pub fn Roll.mark(edit self, from: Name, round: Int) {
  if round >= @first_round and not @is_closed { @present.add(from) }
}

pub fn Roll.close(edit self) { @is_closed = true }

pub fn Roll.has_most_of(self, config: Config) -> Bool { config.is_majority(@present) }

pub fn Roll.absent_among(self, names: List<Name>) -> List<Name> {
  names.filter(name => not @present.has(name))
}
