// One request, from its start to its outcome. It moves on each time that a majority has answered.
import ./config { Config, Name }
import ./replica { Knowledge, Query, Record, Replica, Stamp }
import ./walk { Visit, Walk }

pub type Request = read | write(Text)
pub type Outcome = read(Record) | wrote(Record)

// How an operation ended, the configurations that it passed through, and the one it ended in.
pub data Report { outcome: Outcome, trail: List<Visit>, config: Config }

type Task =
  | reading
  | drafting(Text)  // An edit that has no stamp yet.
  | writing(Record)

pub type Operation { author: Name, task: Task, pub readonly walk: Walk }

pub fn Operation.new(author: Name, request: Request, replica: Replica) -> Operation {
  task: Task = match request {
    :read => :reading
    :write(roster) => :drafting(roster)
  }

  Operation { author, task, walk: Walk(replica.knowledge.home) }
}

// What to ask the hosts next.
pub fn Operation.query(self, replica: Replica) -> Query {
  Query { config: @walk.at, successors: @walk.successors_to_leave(), knowledge: replica.knowledge }
}

// Call this once a majority has answered a query that carried `sent`, and `replica` has learned
// what they know. Returns none if the operation needs another round.
pub fn Operation.advance(
  edit self,
  sent: Knowledge,
  successors: List<Config>,
  edit replica: Replica,
) -> Report? {
  // A read only returns a roster that it has just put at a majority, where later reads will find
  // it.
  claim if result is some(report) and report.outcome is :read(record) {
    record == sent.record and old @walk.stage is :store and successors.is_empty()
  }

  if not @walk.advance(successors) {
    if @walk.stage is :store { @stamp_draft(edit replica) }
    return none
  }

  replica.learn(Knowledge { home: @walk.at })
  outcome: Outcome = match @task {
    :reading => :read(sent.record)
    :drafting(_) => panic("an edit is stamped before it's stored")
    :writing(record) => :wrote(record)
  }

  Report { outcome, trail: @walk.trail, config: @walk.at }
}

// An edit is stamped when the walk has seen every edit that was saved before it began. It keeps
// that stamp if the walk has to go on, since a reader may have seen it already.
fn Operation.stamp_draft(edit self, edit replica: Replica) {
  :drafting(roster) = @task else return
  stamp = Stamp { count: replica.knowledge.record.stamp.count + 1, author: @author }
  record = Record { stamp, roster }
  replica.learn(Knowledge { record, home: replica.knowledge.home })
  @task = :writing(record)
}
