// A configuration is the set of all the additions and removals that have been made. Changes only
// accumulate, so concurrent ones combine in any order, and nobody has to choose between them.

// A computer's name.
pub type Name = Text

// What one volunteer proposes.
pub data Change { add: Set<Name> = Set(), retire: Set<Name> = Set() }

// As in "+dee +eve -ann". Equal changes have the same words.
pub fn Change.words(self) -> Text {
  (@add.map(name => "+{name}").sorted() + @retire.map(name => "-{name}").sorted()).join(" ")
}

// Every message and graph has copies, so those that are the same share their memory.
pub data Config { added: Frozen<Set<Name>>, retired: Frozen<Set<Name>> }

pub fn Config.new(take added: Set<Name>, take retired: Set<Name>) -> Config {
  Config { added: Frozen.of(added), retired: Frozen.of(retired) }
}

pub fn Config.founded_by(hosts: [Name]) -> Config { Config(Set.of(hosts), Set()) }

pub fn Config.has_host(self, name: Name) -> Bool { @added.has(name) and not @retired.has(name) }

pub spec fn Config.has_host_after(self, change: Change, name: Name) -> Bool {
  (@added.has(name) or change.add.has(name))
    and not @retired.has(name)
    and not change.retire.has(name)
}

pub fn Config.hosts(self) -> List<Name> {
  claim every name: Name {
    result.has(name) == (@added.has(name) and not @retired.has(name))
  }

  @added.keys().filter(name => not @retired.has(name))
}

pub fn Config.change_count(self) -> Int { @added.size + @retired.size }

// A configuration that includes another, and differs from it, always has more changes.
pub proof fn a_part_is_smaller(part: Config, whole: Config) {
  require whole.includes(part)
  claim part == whole or part.change_count() < whole.change_count()

  pigeonhole(part.added.keys(), name => name, whole.added.keys())
  pigeonhole(part.retired.keys(), name => name, whole.retired.keys())
}

pub fn Config.includes(self, other: Config) -> Bool {
  claim result
    == (every name in other.added { @added.has(name) }
      and every name in other.retired { @retired.has(name) })

  @added.has_all(other.added) and @retired.has_all(other.retired)
}

pub fn Config.has_change(self, change: Change) -> Bool {
  claim result
    == (every name in change.add { @added.has(name) }
      and every name in change.retire { @retired.has(name) })

  @added.has_all(change.add) and @retired.has_all(change.retire)
}

// True if this has every change of the two, and no other.
pub spec fn Config.unites(self, first: Config, second: Config) -> Bool {
  every name: Name {
    @added.has(name) == (first.added.has(name) or second.added.has(name))
      and @retired.has(name) == (first.retired.has(name) or second.retired.has(name))
  }
}

// True if each change here is in `first` or in one of the others.
pub spec fn Config.is_drawn_from(self, first: Config, others: [Config]) -> Bool {
  every name in @added {
    first.added.has(name) or any other in others { other.added.has(name) }
  }
    and every name in @retired {
      first.retired.has(name) or any other in others { other.retired.has(name) }
    }
}

pub fn Config.absorb(edit self, other: Config) {
  claim @unites(old self, other)

  if other.includes(self) {
    self = other
  } else if not @includes(other) {
    @added.edit_value(added => added.add_all(other.added))
    @retired.edit_value(retired => retired.add_all(other.retired))
  }
}

pub fn Config.after(take self, change: Change) -> Config {
  claim every name: Name {
    result.added.has(name) == (@added.has(name) or change.add.has(name))
  }

  claim every name: Name {
    result.retired.has(name) == (@retired.has(name) or change.retire.has(name))
  }

  Config(@added.union(change.add), @retired.union(change.retire))
}

// Computers that aren't hosts here don't count.
pub fn Config.is_majority(self, computers: Set<Name>) -> Bool {
  claim result == (@hosts().count(host => computers.has(host)) > @hosts().size / 2)

  hosts = @hosts()
  2 * hosts.count(host => computers.has(host)) > hosts.size
}

// Whatever is left with one majority is found by asking any other.
pub proof fn majorities_share_a_host(config: Config, first: Set<Name>, second: Set<Name>) {
  require config.is_majority(first), config.is_majority(second)
  claim any host in config.hosts() { first.has(host) and second.has(host) }
}
