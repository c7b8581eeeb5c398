// What a change of hosts does each time that it has stored the roster with a majority.
//
// Its proposer gives notice of whom it means to retire, and checks the change against the hosts and
// the others' notices. Then it calls the roll, and goes ahead once most of the hosts that the
// change would leave have answered. If the change is refused at either point, the notice is taken
// back.
import ./config { Change, Config, Name }
import ./notices { Notices }
import ./replica { Knowledge, Replica }
import ./roll { Roll }
import ./walk { Walk }

pub type Refusal = never_a_host(Name) | retired_for_good(Name) | no_host_left | too_few_answered

pub type Phase =
  | checking              // Storing its notice, and reading the others'.
  | confirming            // Waiting to hear from the remaining hosts.
  | applying              // Moving the roster to a configuration that has the change.
  | withdrawing(Refusal)  // Taking the notice back, so that it blocks nobody else.

pub type Proposal {
  pub readonly change: Change,
  pub readonly earlier_notice: Set<Name>,  // What a refusal puts the proposer's notice back to.
  pub readonly phase: Phase = :checking,
}

// A proposer gives notice before it asks anything, and keeps what it had given notice of before.
pub fn Proposal.announce(change: Change, proposer: Name, edit replica: Replica) -> Proposal {
  earlier_notice = replica.knowledge.notices.given_by(proposer)
  replica.give_notice(proposer, earlier_notice.union(change.retire))
  Proposal { change, earlier_notice }
}

pub spec fn Proposal.is_announced(self, proposer: Name, before: Notices, after: Notices) -> Bool {
  every host: Name {
    @earlier_notice.has(host) == before.lists(proposer, host)
      and after.lists(proposer, host) == (@earlier_notice.has(host) or @change.retire.has(host))
  }
}

pub spec fn Proposal.is_undecided(self) -> Bool { @phase is :checking | :confirming }

// True if this is the same proposal as before, and hasn't gone back on anything.
pub spec fn Proposal.continues(self, before: Proposal) -> Bool {
  identical(self, Proposal { ..before, phase: @phase })
    and (@phase == before.phase or (before.is_undecided() and @phase is not :checking))
}

// A change only goes ahead if most of the hosts that it would leave are present. It's only refused
// for too few answers if they aren't, and the time is up.
pub spec fn Proposal.has_heeded(self, roll: Roll, current: Config) -> Bool {
  is_answered = current.after(@change).is_majority(roll.present)
  match @phase {
    :applying => is_answered
    :withdrawing(:too_few_answered) => roll.is_closed and not is_answered
    else => true
  }
}

// True if this is what an undecided proposal may become after a store in `current`. If it has to
// wait for answers, it's decided again after a later store, without the notices.
pub spec fn Proposal.follows(
  self,
  before: Proposal,
  current: Config,
  known: Notices,
  roll: Roll,
) -> Bool {
  weighed = if before.phase is :checking { known } else { Notices() }
  match @phase {
    :checking => false
    :confirming => may_go_ahead(@change, current, weighed)
      and not roll.is_closed
      and not current.after(@change).is_majority(roll.present)
    :applying | :withdrawing(:too_few_answered) => may_go_ahead(@change, current, weighed)
    :withdrawing(reason) => is_grounds(reason, @change, current, weighed)
  }
}

// Call this after each store, with what that carried. Returns true if the request is over.
pub fn Proposal.advance(
  edit self,
  proposer: Name,
  sent: Knowledge,
  roll: Roll,
  edit walk: Walk,
  edit replica: Replica,
) -> Bool {
  match @phase {
    :checking | :confirming => {
      @phase = @decision(walk.at, replica.knowledge.notices, roll)
      if @phase is :applying { walk.propose(@change) }
      if @phase is :withdrawing(_) { replica.give_notice(proposer, copy @earlier_notice) }
      false
    }
    // The first store only moved the roster. Another has to spread the new home, so that there's
    // somebody to give directions after the old hosts have switched off.
    :applying => sent.home.has_change(@change)
    :withdrawing(_) => true
  }
}

fn Proposal.decision(self, current: Config, known: Notices, roll: Roll) -> Phase {
  // Notices are only weighed once. Whoever gave one since then has had to allow for this one.
  weighed = if @phase is :checking { known } else { Notices() }
  if refusal(@change, current, weighed) is some(reason) { return :withdrawing(reason) }
  if roll.has_most_of(current.after(@change)) { return :applying }
  if roll.is_closed { :withdrawing(:too_few_answered) } else { :confirming }
}

pub fn Proposal.is_calling(self, roll: Roll) -> Bool {
  @phase is :confirming and not roll.is_closed
}

// The configuration that the change would leave, if the proposer is still waiting to hear from most
// of its hosts.
pub fn Proposal.awaited(self, current: Config, roll: Roll) -> Config? {
  if not @is_calling(roll) { return none }
  remaining = current.after(@change)
  if roll.has_most_of(remaining) { none } else { remaining }
}

spec fn is_grounds(reason: Refusal, change: Change, current: Config, notices: Notices) -> Bool {
  match reason {
    :retired_for_good(name) => change.add.has(name) and current.retired.has(name)
    :never_a_host(name) => change.retire.has(name) and not current.added.has(name)
    :no_host_left => any name in change.retire { current.has_host(name) } and every name: Name {
      if current.has_host_after(change, name) { not notices.spares(name) }
    }
    :too_few_answered => false  // That depends on the roll, and comes after the other three.
  }
}

spec fn may_go_ahead(change: Change, current: Config, notices: Notices) -> Bool {
  every name in change.add { not current.retired.has(name) }
    and every name in change.retire { current.added.has(name) }
    and not is_grounds(:no_host_left, change, current, notices)
}

// Whichever of the notices that it saw are acted on, and whatever is added, a retirement that goes
// ahead leaves somebody to host the roster.
pub proof fn a_host_outlasts_a_retirement(
  change: Change,
  current: Config,
  notices: Notices,
  later: Config,
) {
  require may_go_ahead(change, current, notices)
  require any name in change.retire { current.has_host(name) }
  require later.includes(current), later.has_change(change)
  require every name in later.retired {
    current.retired.has(name) or change.retire.has(name) or not notices.spares(name)
  }

  claim any name in later.added { not later.retired.has(name) }
}

fn refusal(change: Change, current: Config, notices: Notices) -> Refusal? {
  claim (result is none) == may_go_ahead(change, current, notices)
  claim if result is some(reason) { is_grounds(reason, change, current, notices) }

  for name in change.add {
    if current.retired.has(name) { return :retired_for_good(name) }
  }

  for name in change.retire {
    if not current.added.has(name) { return :never_a_host(name) }
  }

  // Retiring a host again takes none away, and may be the only way to get it its farewell.
  if current.retired.has_all(change.retire) or notices.leave_a_host(current, change) {
    none
  } else {
    :no_host_left
  }
}
