// One request, from its start to its outcome. It moves on each time that a majority has answered.
import ./config { Change, Config, Name }
import ./notices { Notices }
import ./replica { Knowledge, Query, Record, Replica, Stamp }
import ./walk { Visit, Walk }

pub type Request = read | write(Text) | change(Change)
pub type Outcome = read(Record) | wrote(Record) | changed(Change) | refused(Refusal)
pub type Refusal = never_a_host(Name) | retired_for_good(Name) | no_host_left

// How an operation ended, the configurations that it passed through, and the one it ended in.
pub data Report { outcome: Outcome, trail: List<Visit>, config: Config }

type Task =
  | reading
  | drafting(Text)  // An edit that has no stamp yet.
  | writing(Record)
  | checking(Change, earlier_notice: Set<Name>)  // Giving notice, and reading the others'.
  | applying(Change)
  | withdrawing(Refusal)  // Taking the notice back, so that it blocks nobody else.

pub type Operation { author: Name, task: Task, pub readonly walk: Walk }
  claim if @task is :applying(change) { @walk.goal.has_change(change) }

pub fn Operation.new(author: Name, request: Request, edit replica: Replica) -> Operation {
  task: Task = match request {
    :read => :reading
    :write(roster) => :drafting(roster)
    :change(change) => {
      earlier_notice = replica.knowledge.notices.given_by(author)
      replica.give_notice(author, earlier_notice.union(change.retire))
      :checking(change, earlier_notice)
    }
  }

  Operation { author, task, walk: Walk(replica.knowledge.home) }
}

// What to ask the hosts next.
pub fn Operation.query(self, replica: Replica) -> Query {
  Query { config: @walk.at, successors: @walk.successors_to_leave(), knowledge: replica.knowledge }
}

pub fn Operation.skip_to(edit self, home: Config) { @walk.skip_to(home) }

// Call this once a majority has answered a query that carried `sent`, and `replica` has learned
// what they know. Returns none if the operation needs another round.
pub fn Operation.advance(
  edit self,
  sent: Knowledge,
  successors: List<Config>,
  edit replica: Replica,
) -> Report? {
  // A read only returns a roster that it has just put at a majority, where later reads will find
  // it.
  claim if result is some(report) and report.outcome is :read(record) {
    record == sent.record and old @walk.stage is :store and successors.is_empty()
  }

  // A change completes only in a configuration that has it, once a majority there have been given
  // the roster and told that the change is made.
  claim if result is some(report) and report.outcome is :changed(change) {
    report.config == old @walk.at
      and report.config.has_change(change)
      and sent.home.has_change(change)
      and old @walk.stage is :store
      and successors.is_empty()
  }

  // A configuration doesn't become home, where others may skip to, before the roster is stored
  // there.
  claim (old @walk.stage is :store and successors.is_empty())
    or replica.knowledge.home == old replica.knowledge.home

  if not @walk.advance(successors) {
    if @walk.stage is :store { @stamp_draft(edit replica) }
    return none
  }

  replica.learn(Knowledge { home: @walk.at })
  outcome: Outcome = match @task {
    :reading => :read(sent.record)
    :drafting(_) => panic("an edit is stamped before it's stored")
    :writing(record) => :wrote(record)
    :checking(change, earlier_notice) => {
      if refusal(change, @walk.at, replica.knowledge.notices) is some(reason) {
        replica.give_notice(@author, earlier_notice)
        @task = :withdrawing(reason)
      } else {
        @walk.propose(change)
        @task = :applying(change)
      }

      return none
    }
    :withdrawing(reason) => :refused(reason)
    :applying(change) => {
      // The first store only moved the roster. Another has to spread the new home, so that there's
      // somebody to give directions after the old hosts have switched off.
      if not sent.home.has_change(change) { return none }
      :changed(change)
    }
  }

  Report { outcome, trail: @walk.trail, config: @walk.at }
}

fn refusal(change: Change, current: Config, notices: Notices) -> Refusal? {
  // A retirement only goes ahead if a host remains that nobody is known to be retiring.
  claim if result is none and any name in change.retire { current.has_host(name) } {
    any host in current.after(change).hosts() { notices.spares(host) }
  }

  for name in change.add {
    if current.retired.has(name) { return :retired_for_good(name) }
  }

  for name in change.retire {
    if not current.added.has(name) { return :never_a_host(name) }
  }

  // Retiring a host again takes none away, and may be the only way to get it its farewell.
  if current.retired.has_all(change.retire) or notices.leave_a_host(current, change) {
    none
  } else {
    :no_host_left
  }
}

// An edit is stamped when the walk has seen every edit that was saved before it began. It keeps
// that stamp if the walk has to go on, since a reader may have seen it already.
fn Operation.stamp_draft(edit self, edit replica: Replica) {
  :drafting(roster) = @task else return
  stamp = Stamp { count: replica.knowledge.record.stamp.count + 1, author: @author }
  record = Record { stamp, roster }
  replica.learn(Knowledge { record, home: replica.knowledge.home })
  @task = :writing(record)
}
