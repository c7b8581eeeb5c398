// One request, from its start to its outcome. It moves on each time that a majority has answered.
import ./config { Change, Config, Name }
import ./notices { Notices }
import ./replica { Knowledge, Query, Record, Replica, Stamp }
import ./roll { Roll }
import ./round { Round }
import ./signup { Phase, Signup, Verdict }
import ./slots { Seat, SlotName, Slots, Standing }
import ./walk { Cause, Visit, Walk }

pub type Request =
  | read
  | write(Text)
  | change(Change)
  | take_slot(SlotName)
  | take_over(Seat)  // A handover, from this seat's member.
  | free_slot(Seat)

pub type Outcome =
  | read(Record)
  | wrote(Record)
  | changed(Change)
  | refused(Refusal)
  | slot(SlotName, Verdict)

pub type Refusal = never_a_host(Name) | retired_for_good(Name) | no_host_left | too_few_answered

// How an operation ended, the configurations that it passed through, and the one it ended in.
pub data Report {
  outcome: Outcome,
  trail: List<Visit>,
  config: Config,
  slots: Slots = Slots(),  // What its last store carried, which is what a read shows.
}

type Task =
  | reading
  | drafting(Text)  // An edit that has no stamp yet.
  | writing(Record)
  | checking(Change, earlier_notice: Set<Name>)    // Giving notice, and reading the others'.
  | confirming(Change, earlier_notice: Set<Name>)  // Waiting to hear from the remaining hosts.
  | applying(Change)
  | withdrawing(Refusal)  // Taking the notice back, so that it blocks nobody else.
  | signing(Signup)

pub type Operation { pub readonly author: Name, task: Task, pub readonly walk: Walk }
  claim if @task is :applying(change) { @walk.goal.has_change(change) }
  claim if @task is :drafting(_) { @walk.stage is not :store }

pub fn Operation.new(author: Name, request: Request, edit replica: Replica) -> Operation {
  claim result.author == author and result.is_new_for(request)
  claim result.walk.at == old replica.knowledge.home and result.walk.goal == result.walk.at
  claim replica.knowledge.record == old replica.knowledge.record
  claim identical(replica.knowledge.slots, old replica.knowledge.slots)
  claim identical(replica.knowledge.home, old replica.knowledge.home)

  // A proposer gives notice before it asks anything, and keeps what it had given notice of before.
  claim if result.task is :checking(change, earlier_notice) {
    every host: Name {
      earlier_notice.has(host) == (old replica.knowledge.notices).lists(author, host)
        and replica.knowledge.notices.lists(author, host)
          == (earlier_notice.has(host) or change.retire.has(host))
    }
  }

  claim replica.knowledge.notices.only_differ_for(old replica.knowledge.notices, author)
  claim request is :change(_) or identical(replica, old replica)

  task: Task = match request {
    :read => :reading
    :write(roster) => :drafting(roster)
    :change(change) => {
      earlier_notice = replica.knowledge.notices.given_by(author)
      replica.give_notice(author, earlier_notice.union(change.retire))
      :checking(change, earlier_notice)
    }
    :take_slot(slot) => :signing(Signup.to_take(Seat { slot, member: author }, author))
    :take_over(seat) => :signing(Signup.to_take(Seat { ..seat, member: author }, seat.member))
    :free_slot(seat) => :signing(Signup.to_free(seat))
  }

  Operation { author, task, walk: Walk(replica.knowledge.home) }
}

pub spec fn Operation.is_new_for(self, request: Request) -> Bool {
  @walk.stage is :look and @walk.trail.is_empty() and match request {
    :read => @task is :reading
    :write(roster) => @task is :drafting(draft) and draft == roster
    :change(change) => @task is :checking(checked, _) and checked == change
    :take_slot(slot) => @is_new_signup(:taking, Seat { slot, member: @author }, @author)
    :take_over(seat) => @is_new_signup(:taking, Seat { ..seat, member: @author }, seat.member)
    :free_slot(seat) => @is_new_signup(:freeing, seat, seat.member)
  }
}

spec fn Operation.is_new_signup(self, phase: Phase, seat: Seat, giver: Name) -> Bool {
  @task is :signing(signup)
    and signup.phase == phase
    and signup.seat == seat
    and signup.giver == giver
    and signup.standing == Standing {}
    and signup.target is none
}

// True if this is the same request as before. An edit that had a stamp still has that one.
pub spec fn Operation.continues(self, before: Operation) -> Bool {
  @author == before.author
    and (identical(@task, before.task) or match (before.task, @task) {
      (:drafting(roster), :writing(record)) =>
        record.roster == roster and record.stamp.author == @author
      (:checking(change, notice), :confirming(confirmed, kept)) =>
        identical(confirmed, change) and identical(kept, notice)
      (:checking(change, _) | :confirming(change, _), :applying(applied)) => applied == change
      (:checking(_, _) | :confirming(_, _), :withdrawing(_)) => true
      (:signing(earlier), :signing(signup)) =>
        signup.seat == earlier.seat and signup.giver == earlier.giver
      else => false
    })
}

// The walk takes one step, and gains no change of its own unless that was just approved.
pub spec fn Operation.has_stepped(self, before: Operation, successors: [Config]) -> Bool {
  if before.task is :checking(change, _) | :confirming(change, _) and @task is :applying(_) {
    @walk.has_proposed(before.walk, change)
  } else {
    @walk.has_advanced(before.walk, successors)
  }
}

// A change only goes ahead if most of the hosts that it would leave are present. It's only refused
// for too few answers if they aren't, and the time is up.
pub spec fn Operation.has_heeded(self, before: Operation, roll: Roll) -> Bool {
  :checking(change, _) | :confirming(change, _) = before.task else return true
  is_answered = before.walk.at.after(change).is_majority(roll.present)
  match @task {
    :applying(_) => is_answered
    :withdrawing(:too_few_answered) => roll.is_closed and not is_answered
    else => true
  }
}

// True if this outcome is earned, once a majority has stored `sent` and has no pointer.
pub spec fn Operation.may_end_with(self, outcome: Outcome, sent: Knowledge) -> Bool {
  match outcome {
    // A read only returns a roster that it has just put where later reads will find it.
    :read(record) => @task is :reading and record == sent.record
    // An edit is saved once they have been given it, or a newer one.
    :wrote(record) => @task is :writing(written)
      and record == written
      and not sent.record.stamp.is_older_than(record.stamp)
    // A change completes in a configuration that has it, whose hosts were told that it's made.
    :changed(change) => @task is :applying(applied)
      and change == applied
      and @walk.at.has_change(change)
      and sent.home.has_change(change)
    :refused(reason) => @task is :withdrawing(found) and reason == found
    // A take or a free ends once they have been given what it wrote, or something newer.
    :slot(slot, verdict) => @task is :signing(signup)
      and slot == signup.seat.slot
      and signup.may_end_with(verdict, sent.slots)
      and signup.is_written_in(sent.slots)
  }
}

// True if the query is for the walk's current stage, and carries any edit or standing that the
// request has written.
pub spec fn Operation.is_asking(self, query: Query) -> Bool {
  identical(query.config, @walk.at)
    and match @walk.stage {
      :point(successors) => identical(query.successors, successors)
      else => query.successors.is_empty()
    }
    and @has_edit_in(query.knowledge)
}

pub spec fn Operation.has_edit_in(self, knowledge: Knowledge) -> Bool {
  match @task {
    :writing(record) => not knowledge.record.stamp.is_older_than(record.stamp)
    :signing(signup) => signup.is_written_in(knowledge.slots)
    else => true
  }
}

// What to ask the hosts next.
pub fn Operation.query(self, replica: Replica) -> Query {
  Query { config: @walk.at, successors: @walk.successors_to_leave(), knowledge: replica.knowledge }
}

pub fn Operation.is_confirming(self) -> Bool { @task is :confirming(_, _) }

pub spec fn Operation.is_waiting_for(self, roll: Roll) -> Bool {
  @task is :confirming(change, _)
    and @walk.stage is :store
    and not roll.is_closed
    and not @walk.at.after(change).is_majority(roll.present)
}

// The configuration that a change would leave, if its proposer has to hear from more of those hosts
// before another store could decide it.
pub fn Operation.awaited(self, roll: Roll) -> Config? {
  claim (result is not none) == @is_waiting_for(roll)

  :confirming(change, _) = @task else return none
  if roll.is_closed or @walk.stage is not :store { return none }
  remaining = @walk.at.after(change)
  if roll.has_most_of(remaining) { none } else { remaining }
}

pub fn Operation.skip_to(edit self, home: Config, cause: Cause) { @walk.skip_to(home, cause) }

pub spec fn Operation.has_skipped(self, before: Operation, home: Config, cause: Cause) -> Bool {
  identical(self, Operation { ..before, walk: @walk })
    and @walk.stage is :look
    and @walk.at == home
    and @walk.goal.unites(before.walk.goal, home)
    and @walk.exit_since(before.walk) is some(:shortcut(to, given))
    and to == home
    and given == cause
}

// Ends a round. Returns none if the operation needs another.
pub fn Operation.advance(edit self, round: Round, roll: Roll, edit replica: Replica) -> Report? {
  // A majority of the right configuration has answered, and the computer knows all that they said.
  proved require @is_asking(round.query) and @walk.at.is_majority(round.heard_from)
  proved require round.is_known_to(replica.knowledge)

  spec has_stored = old @walk.stage is :store and round.successors.is_empty()
  spec known = old replica.knowledge

  claim @continues(old self)
  claim @has_stepped(old self, round.successors)
  claim @has_heeded(old self, roll)
  claim if result is some(report) {
    has_stored
      and report.config == old @walk.at
      and identical(report.trail, old @walk.trail)
      and identical(report.slots, round.query.knowledge.slots)
      and (old self).may_end_with(report.outcome, round.query.knowledge)
  }

  // A store that finds no pointer ends a read or an edit. Other requests may need more than one.
  claim if has_stored and result is none {
    old @task is :checking(_, _) | :confirming(_, _) | :signing(_)
      or (@task is :applying(change) and not round.query.knowledge.home.has_change(change))
  }

  // An edit is stamped just before it's first stored, as newer than all that the computer knows.
  // Nothing else makes a new version of the roster.
  claim if old @task is :drafting(_) and @task is :writing(record) {
    @walk.stage is :store
      and known.record.stamp.is_older_than(record.stamp)
      and replica.knowledge.record == record
  } else {
    replica.knowledge.record == known.record
  }

  // A change is decided when its notice has been stored, on all that the computer knows by then.
  // If it has to wait for answers, it's decided again after a later store, without the notices.
  spec weighed = if old @task is :checking(_, _) { known.notices } else { Notices() }
  claim if old @task is :checking(change, earlier_notice) | :confirming(change, earlier_notice) {
    match @task {
      :applying(_) => has_stored and may_go_ahead(change, old @walk.at, weighed)
      :confirming(_, _) if has_stored => may_go_ahead(change, old @walk.at, weighed)
        and not roll.is_closed
        and not (old @walk.at).after(change).is_majority(roll.present)
      :withdrawing(reason) => has_stored
        and (is_grounds(reason, change, old @walk.at, weighed)
          or (reason is :too_few_answered and may_go_ahead(change, old @walk.at, weighed)))
        and every host: Name {
          replica.knowledge.notices.lists(@author, host) == earlier_notice.has(host)
        }
      else => not has_stored and identical(@task, old @task)
    }
  }

  // Only a refusal takes a notice back, and only the computer's own.
  claim replica.knowledge.notices.only_differ_for(known.notices, @author)
  claim (old @task is :checking(_, _) | :confirming(_, _) and @task is :withdrawing(_))
    or replica.knowledge.notices.agree_on(known.notices, @author)

  // A take or a free only moves on after a store, and only writes its own seat, and the giver's if
  // it's a handover that has just won. No other request writes one.
  claim if has_stored and result is none and old @task is :signing(before) {
    @task is :signing(signup)
      and signup.has_advanced(before, round.query.knowledge.slots, known.slots)
      and signup.has_written(known.slots, replica.knowledge.slots)
  } else {
    every seat: Seat {
      replica.knowledge.slots.standing(seat) == known.slots.standing(seat)
    } and if old @task is :signing(_) { identical(@task, old @task) }
  }

  // No take leaves a slot vacant that another held, and none gives it a second holder.
  claim if old @task is :signing(before) and before.phase is not :freeing {
    now = replica.knowledge.slots
    holds = now.standing(before.seat).status is :holding
    has_won = holds and known.slots.standing(before.seat).status is not :holding
    every other: Seat {
      if other != before.seat {
        if other.slot == before.seat.slot and has_won {
          now.standing(other).status is not :holding
        } else {
          now.standing(other) == known.slots.standing(other)
        }
      }
    }
  }

  // A configuration becomes home, where others may skip to, once the roster is stored there.
  claim if has_stored {
    replica.knowledge.home.unites(known.home, old @walk.at)
  } else {
    replica.knowledge.home == known.home
  }

  sent = round.query.knowledge
  if not @walk.advance(round.successors) {
    if @walk.stage is :store { @task.stamp_draft(@author, edit replica) }
    return none
  }

  replica.learn_home(@walk.at)
  outcome: Outcome = match @task {
    :reading => :read(sent.record)
    :drafting(_) => panic("an edit is stamped before it's stored")
    :writing(record) => :wrote(record)
    :checking(change, earlier_notice) | :confirming(change, earlier_notice) => {
      // Notices are only weighed once. Whoever gave one since then has had to allow for this one.
      notices = if @is_confirming() { Notices() } else { replica.knowledge.notices }
      if refusal(change, @walk.at, notices) is some(reason) {
        replica.give_notice(@author, copy earlier_notice)
        @task = :withdrawing(reason)
      } else if roll.has_most_of(@walk.at.after(change)) {
        @walk.propose(change)
        @task = :applying(change)
      } else if roll.is_closed {
        replica.give_notice(@author, copy earlier_notice)
        @task = :withdrawing(:too_few_answered)
      } else {
        @task = :confirming(copy change, copy earlier_notice)
      }

      return none
    }
    :withdrawing(reason) => :refused(reason)
    :applying(change) => {
      // The first store only moved the roster. Another has to spread the new home, so that there's
      // somebody to give directions after the old hosts have switched off.
      if not sent.home.has_change(change) { return none }
      :changed(change)
    }
    :signing(before) => {
      var signup = copy before
      verdict = signup.advance(sent.slots, replica.knowledge.slots) else {
        replica.put_standing(signup.seat, signup.standing)
        if signup.release() is some(release) { replica.put_standing(signup.givers_seat(), release) }
        @task = :signing(signup)
        return none
      }

      :slot(signup.seat.slot, verdict)
    }
  }

  Report { outcome, trail: @walk.trail, config: @walk.at, slots: sent.slots }
}

spec fn is_grounds(reason: Refusal, change: Change, current: Config, notices: Notices) -> Bool {
  match reason {
    :retired_for_good(name) => change.add.has(name) and current.retired.has(name)
    :never_a_host(name) => change.retire.has(name) and not current.added.has(name)
    :no_host_left => any name in change.retire { current.has_host(name) } and every name: Name {
      if current.has_host_after(change, name) { not notices.spares(name) }
    }
    :too_few_answered => false  // That depends on the roll, and comes after the other three.
  }
}

spec fn may_go_ahead(change: Change, current: Config, notices: Notices) -> Bool {
  every name in change.add { not current.retired.has(name) }
    and every name in change.retire { current.added.has(name) }
    and not is_grounds(:no_host_left, change, current, notices)
}

// Whichever of the notices that it saw are acted on, and whatever is added, a retirement that goes
// ahead leaves somebody to host the roster.
pub proof fn a_host_outlasts_a_retirement(
  change: Change,
  current: Config,
  notices: Notices,
  later: Config,
) {
  require may_go_ahead(change, current, notices)
  require any name in change.retire { current.has_host(name) }
  require later.includes(current), later.has_change(change)
  require every name in later.retired {
    current.retired.has(name) or change.retire.has(name) or not notices.spares(name)
  }

  claim any name in later.added { not later.retired.has(name) }
}

fn refusal(change: Change, current: Config, notices: Notices) -> Refusal? {
  claim (result is none) == may_go_ahead(change, current, notices)
  claim if result is some(reason) { is_grounds(reason, change, current, notices) }

  for name in change.add {
    if current.retired.has(name) { return :retired_for_good(name) }
  }

  for name in change.retire {
    if not current.added.has(name) { return :never_a_host(name) }
  }

  // Retiring a host again takes none away, and may be the only way to get it its farewell.
  if current.retired.has_all(change.retire) or notices.leave_a_host(current, change) {
    none
  } else {
    :no_host_left
  }
}

// An edit is stamped when the walk has seen every edit that was saved before it began. It keeps
// that stamp if the walk has to go on, since a reader may have seen it already.
fn Task.stamp_draft(edit self, author: Name, edit replica: Replica) {
  :drafting(roster) = self else return
  stamp = Stamp { count: replica.knowledge.record.stamp.count + 1, author }
  record = Record { stamp, roster }
  replica.learn(Knowledge { record, home: replica.knowledge.home })
  self = :writing(record)
}
