// One request, from its start to its outcome. It moves on each time that a majority has answered.
import ./config { Change, Config, Name }
import ./replica { Knowledge, Query, Record, Replica, Stamp }
import ./walk { Visit, Walk }

pub type Request = read | write(Text) | change(Change)
pub type Outcome = read(Record) | wrote(Record) | changed(Change) | refused(Refusal)
pub type Refusal = never_a_host(Name) | retired_for_good(Name)

// How an operation ended, the configurations that it passed through, and the one it ended in.
pub data Report { outcome: Outcome, trail: List<Visit>, config: Config }

type Task =
  | reading
  | drafting(Text)  // An edit that has no stamp yet.
  | writing(Record)
  | checking(Change)  // Finding the current hosts, to see whether the change makes sense.
  | applying(Change)

pub type Operation { author: Name, task: Task, pub readonly walk: Walk }
  claim if @task is :applying(change) { @walk.goal.has_change(change) }

pub fn Operation.new(author: Name, request: Request, replica: Replica) -> Operation {
  task: Task = match request {
    :read => :reading
    :write(roster) => :drafting(roster)
    :change(change) => :checking(change)
  }

  Operation { author, task, walk: Walk(replica.knowledge.home) }
}

// What to ask the hosts next.
pub fn Operation.query(self, replica: Replica) -> Query {
  Query { config: @walk.at, successors: @walk.successors_to_leave(), knowledge: replica.knowledge }
}

pub fn Operation.skip_to(edit self, home: Config) { @walk.skip_to(home) }

// Call this once a majority has answered a query that carried `sent`, and `replica` has learned
// what they know. Returns none if the operation needs another round.
pub fn Operation.advance(
  edit self,
  sent: Knowledge,
  successors: List<Config>,
  edit replica: Replica,
) -> Report? {
  // A read only returns a roster that it has just put at a majority, where later reads will find
  // it.
  claim if result is some(report) and report.outcome is :read(record) {
    record == sent.record and old @walk.stage is :store and successors.is_empty()
  }

  // A change completes only in a configuration that has it, once a majority there have been given
  // the roster and told that the change is made.
  claim if result is some(report) and report.outcome is :changed(change) {
    report.config == old @walk.at
      and report.config.has_change(change)
      and sent.home.has_change(change)
      and old @walk.stage is :store
      and successors.is_empty()
  }

  if not @walk.advance(successors) {
    if @walk.stage is :store { @stamp_draft(edit replica) }
    return none
  }

  replica.learn(Knowledge { home: @walk.at })
  outcome: Outcome = match @task {
    :reading => :read(sent.record)
    :drafting(_) => panic("an edit is stamped before it's stored")
    :writing(record) => :wrote(record)
    :checking(change) => {
      if refusal(change, @walk.at) is some(reason) { return @report(:refused(reason)) }
      @walk.propose(change)
      @task = :applying(change)
      return none
    }
    :applying(change) => {
      // The first store only moved the roster. Another has to spread the new home, so that there's
      // somebody to give directions after the old hosts have switched off.
      if not sent.home.has_change(change) { return none }
      :changed(change)
    }
  }

  @report(outcome)
}

fn Operation.report(self, take outcome: Outcome) -> Report {
  Report { outcome, trail: @walk.trail, config: @walk.at }
}

fn refusal(change: Change, current: Config) -> Refusal? {
  for name in change.add {
    if current.retired.has(name) { return :retired_for_good(name) }
  }

  for name in change.retire {
    if not current.added.has(name) { return :never_a_host(name) }
  }

  none
}

// An edit is stamped when the walk has seen every edit that was saved before it began. It keeps
// that stamp if the walk has to go on, since a reader may have seen it already.
fn Operation.stamp_draft(edit self, edit replica: Replica) {
  :drafting(roster) = @task else return
  stamp = Stamp { count: replica.knowledge.record.stamp.count + 1, author: @author }
  record = Record { stamp, roster }
  replica.learn(Knowledge { record, home: replica.knowledge.home })
  @task = :writing(record)
}
