// Keeps concurrent retirements from leaving the roster with no host, which DynaStore leaves to its
// users. A proposer first gives notice of whom it means to retire, then reads everybody's notices,
// and only goes ahead if some host is under none.
//
// Of any group of proposers that went ahead, the last to give notice saw all of the others'. The
// host that it counted on is therefore in their combined configuration, and none of them retires
// it.
import ./config { Change, Config, Name }

// The hosts that one proposer has retired or means to. Those that it has retired stay listed, since
// a reader may see this notice before it sees their removal.
data Notice { version: Int, hosts: Set<Name> }

pub type Notices { by_proposer: Map<Name, Notice> = Map() }

pub fn Notices.new() -> Notices { Notices {} }

pub fn Notices.given_by(self, proposer: Name) -> Set<Name> {
  @by_proposer.get(proposer)?.hosts else Set()
}

// Replaces a proposer's notice. Only that proposer may call this.
pub fn Notices.give(edit self, proposer: Name, take hosts: Set<Name>) {
  version = (@by_proposer.get(proposer)?.version else 0) + 1
  @by_proposer[proposer] = Notice { version, hosts }
}

pub fn Notices.absorb(edit self, other: Notices) {
  for proposer, notice in other.by_proposer {
    known_version = @by_proposer.get(proposer)?.version else 0
    if known_version < notice.version { @by_proposer[proposer] = notice }
  }
}

pub spec fn Notices.spares(self, host: Name) -> Bool {
  every _, notice in @by_proposer { not notice.hosts.has(host) }
}

// Says whether a host would remain after this change, even if every notice were acted on.
pub fn Notices.leave_a_host(self, current: Config, change: Change) -> Bool {
  claim result == any host in current.after(change).hosts() { @spares(host) }

  remaining = current.after(change).hosts()
  remaining.any(host => @by_proposer.all((_, notice) => not notice.hosts.has(host)))
}
