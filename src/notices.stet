// Keeps concurrent retirements from leaving the roster with no host, which DynaStore leaves to its
// users. A proposer first gives notice of whom it means to retire, then reads everybody's notices,
// and only goes ahead if some host is under none.
//
// Of any group of proposers that went ahead, the last to give notice saw all of the others'. The
// host that it counted on is therefore in their combined configuration, and none of them retires
// it.
import ./config { Change, Config, Name }

// The hosts that one proposer has retired or means to. Those that it has retired stay listed, since
// a reader may see this notice before it sees their removal.
data Notice { version: Int, hosts: Set<Name> }

// Every message has a copy, so those that are the same share their memory.
pub type Notices { by_proposer: Frozen<Map<Name, Notice>> = Frozen.of(Map()) }
  claim every _, notice in @by_proposer { notice.version >= 1 }

pub fn Notices.new() -> Notices { Notices {} }

pub fn Notices.given_by(self, proposer: Name) -> Set<Name> {
  claim every host: Name { result.has(host) == @lists(proposer, host) }

  @by_proposer.get(proposer)?.hosts else Set()
}

// True if this proposer's notice names this host.
pub spec fn Notices.lists(self, proposer: Name, host: Name) -> Bool {
  @by_proposer.get(proposer) is some(notice) and notice.hosts.has(host)
}

// A proposer who has given no notice is at version 0.
pub spec fn Notices.version(self, proposer: Name) -> Int {
  if @by_proposer.get(proposer) is some(notice) { notice.version } else { 0 }
}

// True if each of the other's notices is here, or has been replaced by its proposer.
pub spec fn Notices.cover(self, other: Notices) -> Bool {
  every proposer: Name { @version(proposer) >= other.version(proposer) }
}

pub spec fn Notices.agree_on(self, other: Notices, proposer: Name) -> Bool {
  identical(@by_proposer.get(proposer), other.by_proposer.get(proposer))
}

pub spec fn Notices.only_differ_for(self, other: Notices, proposer: Name) -> Bool {
  every name: Name { name == proposer or @agree_on(other, name) }
}

// Replaces a proposer's notice. Only that proposer may call this.
pub fn Notices.give(edit self, proposer: Name, take hosts: Set<Name>) {
  claim every host: Name { @lists(proposer, host) == hosts.has(host) }
  claim @version(proposer) > (old self).version(proposer)
  claim @only_differ_for(old self, proposer)

  version = (@by_proposer.get(proposer)?.version else 0) + 1
  notice = Notice { version, hosts }
  @by_proposer.edit_value(notices => { notices[proposer] = notice })
}

pub fn Notices.absorb(edit self, other: Notices) {
  // Of each proposer's two notices, the later one is kept whole.
  claim every proposer: Name {
    if other.version(proposer) > (old self).version(proposer) {
      @agree_on(other, proposer)
    } else {
      @agree_on(old self, proposer)
    }
  }

  for proposer, notice in other.by_proposer {
    known_version = @by_proposer.get(proposer)?.version else 0
    if known_version < notice.version {
      @by_proposer.edit_value(notices => { notices[proposer] = notice })
    }
  }
}

pub spec fn Notices.spares(self, host: Name) -> Bool {
  every proposer: Name { not @lists(proposer, host) }
}

// Says whether a host would remain after this change, even if every notice were acted on.
pub fn Notices.leave_a_host(self, current: Config, change: Change) -> Bool {
  claim result == any host: Name { current.has_host_after(change, host) and @spares(host) }

  remaining = current.after(change).hosts()
  remaining.any(host => @by_proposer.all((_, notice) => not notice.hosts.has(host)))
}
