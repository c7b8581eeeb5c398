// One request, from its start to its outcome. It moves on each time that a majority has answered.
import ./config { Change, Config, Name }
import ./notices { Notices }
import ./proposal { Proposal, Refusal }
import ./replica { Knowledge, Query, Record, Replica, Stamp }
import ./roll { Roll }
import ./round { Round }
import ./signup { Phase, Signup, Verdict }
import ./slots { Seat, SlotName, Slots, Standing }
import ./walk { Cause, Visit, Walk }

pub type Request =
  | read
  | write(Text)
  | change(Change)
  | take_slot(SlotName, giver: Name?)  // With a giver, it's a handover.
  | free_slot(Seat)

pub type Outcome =
  | read(Record)
  | wrote(Record)
  | changed(Change)
  | refused(Refusal)
  | slot(SlotName, Verdict)

// How an operation ended, the configurations that it passed through, and the one it ended in.
pub data Report {
  outcome: Outcome,
  trail: List<Visit>,
  config: Config,
  slots: Slots = Slots(),  // What its last store carried, which is what a read shows.
}

type Task =
  | reading
  | drafting(Text)  // An edit that has no stamp yet.
  | writing(Record)
  | changing(Proposal)
  | signing(Signup)

pub type Operation { pub readonly author: Name, task: Task, pub readonly walk: Walk }
  claim if @task is :changing(proposal) and proposal.phase is :applying {
    @walk.goal.has_change(proposal.change)
  }
  claim if @task is :drafting(_) { @walk.stage is not :store }

pub fn Operation.new(author: Name, request: Request, edit replica: Replica) -> Operation {
  claim result.author == author and result.is_new_for(request)
  claim result.walk.at == old replica.knowledge.home and result.walk.goal == result.walk.at
  claim replica.knowledge.record == old replica.knowledge.record
  claim identical(replica.knowledge.slots, old replica.knowledge.slots)
  claim identical(replica.knowledge.home, old replica.knowledge.home)

  claim if result.task is :changing(proposal) {
    proposal.is_announced(author, old replica.knowledge.notices, replica.knowledge.notices)
  }

  claim replica.knowledge.notices.only_differ_for(old replica.knowledge.notices, author)
  claim request is :change(_) or identical(replica, old replica)

  task: Task = match request {
    :read => :reading
    :write(roster) => :drafting(roster)
    :change(change) => :changing(Proposal.announce(change, author, edit replica))
    :take_slot(slot, giver) => :signing(Signup.to_take(Seat { slot, member: author }, giver))
    :free_slot(seat) => :signing(Signup.to_free(seat))
  }

  Operation { author, task, walk: Walk(replica.knowledge.home) }
}

// What to ask the hosts next.
pub fn Operation.query(self, replica: Replica) -> Query {
  Query { config: @walk.at, successors: @walk.successors_to_leave(), knowledge: replica.knowledge }
}

pub fn Operation.is_calling(self, roll: Roll) -> Bool {
  @task is :changing(proposal) and proposal.is_calling(roll)
}

// The configuration that a change would leave, if its proposer has to hear from more of those hosts
// before another store could decide it.
pub fn Operation.awaited(self, roll: Roll) -> Config? {
  claim (result is not none) == @is_waiting_for(roll)

  :changing(proposal) = @task else return none
  if @walk.stage is :store { proposal.awaited(@walk.at, roll) } else { none }
}

pub fn Operation.skip_to(edit self, home: Config, cause: Cause) { @walk.skip_to(home, cause) }

// Ends a round. Returns none if the operation needs another.
pub fn Operation.advance(edit self, round: Round, roll: Roll, edit replica: Replica) -> Report? {
  // A majority of the right configuration has answered, and the computer knows all that they said.
  proved require @is_asking(round.query) and @walk.at.is_majority(round.heard_from)
  proved require round.is_known_to(replica.knowledge)

  spec has_stored = old @walk.stage is :store and round.successors.is_empty()
  spec before = old self
  spec known = old replica.knowledge
  spec carried = round.query.knowledge

  claim @continues(before)
  claim @has_stepped(before, round.successors)
  claim @has_heeded(before, roll)
  claim if result is some(report) { has_stored and before.may_report(report, carried) }
  claim if has_stored and result is none { before.may_store_again(carried) }

  // The computer forgets nothing, and what it knows only changes as its request allows.
  claim replica.remembers(old replica)
  claim @accounts_for_record(before, known.record, replica.knowledge.record)
  claim @accounts_for_proposal(before, has_stored, known.notices, roll)
  claim replica.knowledge.notices.only_differ_for(known.notices, @author)
  claim @accounts_for_notices(before, known.notices, replica.knowledge.notices)

  // Only a take or a free writes to the slots, and only after a store.
  claim if has_stored and result is none and before.task is :signing(earlier) {
    @task is :signing(signup)
      and signup.has_advanced(earlier, carried.slots, known.slots)
      and signup.has_written(known.slots, replica.knowledge.slots)
  } else {
    @leaves_slots_alone(before, known.slots, replica.knowledge.slots)
  }

  claim if before.task is :signing(signup) {
    signup.does_no_harm(known.slots, replica.knowledge.slots)
  }

  // A configuration becomes home, where others may skip to, once the roster is stored there.
  claim if has_stored {
    replica.knowledge.home.unites(known.home, before.walk.at)
  } else {
    replica.knowledge.home == known.home
  }

  sent = round.query.knowledge
  if not @walk.advance(round.successors) {
    if @walk.stage is :store { @task.stamp_draft(@author, edit replica) }
    return none
  }

  replica.learn_home(@walk.at)
  outcome = try @act_on_store(sent, roll, edit replica)
  Report { outcome, trail: @walk.trail, config: @walk.at, slots: sent.slots }
}

// Acts on a store that found no pointer. Returns none if the request needs another.
fn Operation.act_on_store(
  edit self,
  sent: Knowledge,
  roll: Roll,
  edit replica: Replica,
) -> Outcome? {
  match edit @task {
    :reading => :read(sent.record)
    :drafting(_) => panic("an edit is stamped before it's stored")
    :writing(record) => :wrote(record)
    :changing(proposal) => {
      if not proposal.advance(@author, sent, roll, edit @walk, edit replica) { return none }
      if proposal.phase is :withdrawing(reason) {
        :refused(reason)
      } else {
        :changed(proposal.change)
      }
    }
    :signing(signup) => {
      verdict = signup.advance(sent.slots, replica.knowledge.slots) else {
        signup.write_to(edit replica)
        return none
      }

      :slot(signup.seat.slot, verdict)
    }
  }
}

// An edit is stamped when the walk has seen every edit that was saved before it began. It keeps
// that stamp if the walk has to go on, since a reader may have seen it already.
fn Task.stamp_draft(edit self, author: Name, edit replica: Replica) {
  :drafting(roster) = self else return
  stamp = Stamp { count: replica.knowledge.record.stamp.count + 1, author }
  record = Record { stamp, roster }
  replica.learn(Knowledge { record, home: replica.knowledge.home })
  self = :writing(record)
}

// The rest of this file defines the words that the claims use, here and in node.stet.

pub spec fn Operation.is_new_for(self, request: Request) -> Bool {
  @walk.stage is :look and @walk.trail.is_empty() and match request {
    :read => @task is :reading
    :write(roster) => @task is :drafting(draft) and draft == roster
    :change(change) =>
      @task is :changing(proposal) and proposal.phase is :checking and proposal.change == change
    :take_slot(slot, giver) => @is_new_signup(:taking, Seat { slot, member: @author }, giver)
    :free_slot(seat) => @is_new_signup(:freeing, seat, none)
  }
}

spec fn Operation.is_new_signup(self, phase: Phase, seat: Seat, named: Name?) -> Bool {
  @task is :signing(signup)
    and signup.phase == phase
    and signup.seat == seat
    and if named == seat.member { signup.giver is none } else { signup.giver == named }
    and signup.standing == Standing {}
    and signup.givers_hold is none
}

// True if this is the same request as before. An edit that had a stamp still has that one.
pub spec fn Operation.continues(self, before: Operation) -> Bool {
  @author == before.author
    and (identical(@task, before.task) or match (before.task, @task) {
      (:drafting(roster), :writing(record)) =>
        record.roster == roster and record.stamp.author == @author
      (:changing(earlier), :changing(proposal)) => proposal.continues(earlier)
      (:signing(earlier), :signing(signup)) =>
        signup.seat == earlier.seat and signup.giver == earlier.giver
      else => false
    })
}

// The proposal, if it was still to be decided in `before`.
spec fn Operation.proposal_since(self, before: Operation) -> Proposal? {
  if before.task is :changing(earlier) and earlier.is_undecided() and @task is :changing(proposal) {
    proposal
  } else {
    none
  }
}

// The walk takes one step, and gains no change of its own unless that was just approved.
pub spec fn Operation.has_stepped(self, before: Operation, successors: [Config]) -> Bool {
  if @proposal_since(before) is some(proposal) and proposal.phase is :applying {
    @walk.has_proposed(before.walk, proposal.change)
  } else {
    @walk.has_advanced(before.walk, successors)
  }
}

pub spec fn Operation.has_heeded(self, before: Operation, roll: Roll) -> Bool {
  if @proposal_since(before) is some(proposal) { proposal.has_heeded(roll, before.walk.at) }
}

// True if this outcome is earned, once a majority has stored `sent` and has no pointer.
pub spec fn Operation.may_end_with(self, outcome: Outcome, sent: Knowledge) -> Bool {
  match outcome {
    // A read only returns a roster that it has just put where later reads will find it.
    :read(record) => @task is :reading and record == sent.record
    // An edit is saved once they have been given it, or a newer one.
    :wrote(record) => @task is :writing(written)
      and record == written
      and not sent.record.stamp.is_older_than(record.stamp)
    // A change completes in a configuration that has it, whose hosts were told that it's made.
    :changed(change) => @task is :changing(proposal)
      and proposal.phase is :applying
      and change == proposal.change
      and @walk.at.has_change(change)
      and sent.home.has_change(change)
    :refused(reason) => @task is :changing(proposal) and proposal.phase == :withdrawing(reason)
    // A take or a free ends once they have been given what it wrote, or something newer.
    :slot(slot, verdict) => @task is :signing(signup)
      and slot == signup.seat.slot
      and signup.may_end_with(verdict, sent.slots)
      and signup.is_written_in(sent.slots)
  }
}

// A report gives that outcome, the walk as it stands, and the slots that were stored.
spec fn Operation.may_report(self, report: Report, sent: Knowledge) -> Bool {
  report.config == @walk.at
    and identical(report.trail, @walk.trail)
    and identical(report.slots, sent.slots)
    and @may_end_with(report.outcome, sent)
}

// A store that finds no pointer ends a read or an edit. Other requests may need more than one.
spec fn Operation.may_store_again(self, sent: Knowledge) -> Bool {
  match @task {
    :reading | :drafting(_) | :writing(_) => false
    :changing(proposal) => proposal.is_undecided()
      or (proposal.phase is :applying and not sent.home.has_change(proposal.change))
    :signing(_) => true
  }
}

// An edit is stamped just before it's first stored, as newer than all that the computer knows.
// Nothing else makes a new version of the roster.
spec fn Operation.accounts_for_record(self, before: Operation, known: Record, now: Record) -> Bool {
  if before.task is :drafting(_) and @task is :writing(record) {
    @walk.stage is :store and known.stamp.is_older_than(record.stamp) and now == record
  } else {
    now == known
  }
}

// A change is only decided after a store, on all that the computer knows by then.
spec fn Operation.accounts_for_proposal(
  self,
  before: Operation,
  has_stored: Bool,
  known: Notices,
  roll: Roll,
) -> Bool {
  :changing(earlier) = before.task else return true
  :changing(proposal) = @task else return false
  if has_stored and earlier.is_undecided() {
    proposal.follows(earlier, before.walk.at, known, roll)
  } else {
    identical(proposal, earlier)
  }
}

// Only a refusal changes the computer's notice, and that puts it back as it was.
spec fn Operation.accounts_for_notices(
  self,
  before: Operation,
  known: Notices,
  now: Notices,
) -> Bool {
  if @proposal_since(before) is some(proposal) and proposal.phase is :withdrawing(_) {
    every host: Name {
      now.lists(@author, host) == proposal.earlier_notice.has(host)
    }
  } else {
    now.agree_on(known, @author)
  }
}

// True if no standing has changed, and no take or free has moved on.
spec fn Operation.leaves_slots_alone(self, before: Operation, known: Slots, now: Slots) -> Bool {
  every seat: Seat { now.standing(seat) == known.standing(seat) }
    and if before.task is :signing(_) { identical(@task, before.task) }
}

// True if the query is for the walk's current stage, and carries any edit or standing that the
// request has written.
pub spec fn Operation.is_asking(self, query: Query) -> Bool {
  identical(query.config, @walk.at)
    and match @walk.stage {
      :point(successors) => identical(query.successors, successors)
      else => query.successors.is_empty()
    }
    and @has_edit_in(query.knowledge)
}

pub spec fn Operation.has_edit_in(self, knowledge: Knowledge) -> Bool {
  match @task {
    :writing(record) => not knowledge.record.stamp.is_older_than(record.stamp)
    :signing(signup) => signup.is_written_in(knowledge.slots)
    else => true
  }
}

pub spec fn Operation.is_confirming(self) -> Bool {
  @task is :changing(proposal) and proposal.phase is :confirming
}

pub spec fn Operation.is_waiting_for(self, roll: Roll) -> Bool {
  @task is :changing(proposal)
    and proposal.phase is :confirming
    and @walk.stage is :store
    and not roll.is_closed
    and not @walk.at.after(proposal.change).is_majority(roll.present)
}

pub spec fn Operation.has_skipped(self, before: Operation, home: Config, cause: Cause) -> Bool {
  identical(self, Operation { ..before, walk: @walk })
    and @walk.stage is :look
    and @walk.at == home
    and @walk.goal.unites(before.walk.goal, home)
    and @walk.exit_since(before.walk) is some(:shortcut(to, given))
    and to == home
    and given == cause
}
