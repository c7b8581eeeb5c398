// The rules that every computer follows. Any of them may make requests, and those that are hosts
// also answer queries. A node has no clock and no socket: its driver passes it requests,
// messages and ticks, and delivers what it returns.
import ./config { Config, Name }
import ./operation { Operation, Report, Request }
import ./replica { Answer, Knowledge, Query, Replica }
import ./walk { Walk }

pub type Message =
  | query(round: Int, Query)
  | answer(round: Int, Answer)
  | ask_directions
  | directions(home: Config)
  | farewell  // Your removal has completed, so you may switch off.
  | farewell_heard

pub data Envelope { to: Name, message: Message }

// What a node does in response to one event.
pub data Output { sent: List<Envelope> = [], finished: Report? = none }

// One query to the hosts of a configuration, and what they have answered so far.
type Round {
  query: Query,
  heard_from: Set<Name> = Set(),
  successors: List<Config> = [],
  has_waited: Bool = false,
}

type Work { operation: Operation, round: Round }

pub type Node {
  name: Name,
  neighbors: List<Name>,  // The association's address book. It doesn't say who is a host.
  pub readonly replica: Replica,
  pub readonly round_number: Int = 0,  // Tells answers to the current round from late ones.
  work: Work? = none,
  pub readonly farewells_owed: Set<Name> = Set(),  // Hosts that it retired, who may not know yet.
  pub readonly may_switch_off: Bool = false,
}
  claim if @work is some(work) {
    work.operation.has_edit_in(work.round.query.knowledge)
      and @replica.knowledge.covers(work.round.query.knowledge)
  }

pub fn Node.new(name: Name, founding: Config, neighbors: List<Name>) -> Node {
  Node { name, neighbors, replica: Replica(founding) }
}

pub fn Node.is_busy(self) -> Bool { @work is not none }

pub fn Node.current_walk(self) -> Walk? { @work?.operation.walk }

// A node works on one request at a time.
pub fn Node.start(edit self, request: Request) -> Output {
  require not @is_busy()
  claim every envelope in result.sent { envelope.message is not :farewell }
  claim identical(@farewells_owed, old @farewells_owed) and @may_switch_off == old @may_switch_off

  @begin_round(Operation(@name, request, edit @replica))
}

pub fn Node.receive(edit self, from: Name, message: Message) -> Output {
  // A farewell is only sent, or noted for later, when the host's removal completes.
  claim every envelope in result.sent {
    if envelope.message is :farewell { completes_removal(result, envelope.to) }
  }

  claim every host in @farewells_owed {
    (old @farewells_owed).has(host) or completes_removal(result, host)
  }

  // Nothing else lets a computer switch off.
  claim @may_switch_off == (old @may_switch_off or message is :farewell)

  match message {
    :query(round, query) => reply(from, :answer(round, @replica.answer(query)))
    :answer(round, answer) => if round == @round_number { @hear(from, answer) } else { Output {} }
    :ask_directions => reply(from, :directions(@replica.knowledge.home))
    :directions(home) => {
      @replica.learn(Knowledge { home })
      Output {}
    }
    :farewell => {
      @may_switch_off = true
      reply(from, :farewell_heard)
    }
    :farewell_heard => {
      @farewells_owed.swap_remove(from)
      Output {}
    }
  }
}

// Call this at regular intervals, so that lost messages are sent again. Nothing but speed depends
// on the interval.
pub fn Node.tick(edit self) -> Output {
  claim every envelope in result.sent {
    if envelope.message is :farewell { (old @farewells_owed).has(envelope.to) }
  }

  claim identical(@farewells_owed, old @farewells_owed) and @may_switch_off == old @may_switch_off

  Output { sent: @chase_round() + farewells_to(@farewells_owed) }
}

// If a round has gone unanswered for a whole interval, either messages were lost or its hosts have
// switched off. Only a newer home can have made them do that, so the node asks around for one.
fn Node.chase_round(edit self) -> List<Envelope> {
  edit work = @work else return []
  if not replace(edit work.round.has_waited, true) { return [] }

  home = @replica.knowledge.home
  if not work.round.query.config.includes(home) {
    work.operation.skip_to(home)
    return @begin_round(work.operation).sent
  }

  work.round.unanswered_queries(@round_number)
    + @neighbors.map(neighbor => Envelope { to: neighbor, message: :ask_directions })
}

spec fn completes_removal(output: Output, host: Name) -> Bool {
  output.finished is some(report)
    and report.outcome is :changed(change)
    and change.retire.has(host)
    and report.config.retired.has(host)
}

fn reply(to: Name, take message: Message) -> Output { Output { sent: [Envelope { to, message }] } }

fn Node.hear(edit self, from: Name, answer: Answer) -> Output {
  var work = @work.take() else return Output {}
  @replica.learn(answer.knowledge)
  if not work.round.count(from, answer) {
    @work = work
    return Output {}
  }

  finished =
    work.operation.advance(work.round.query.knowledge, work.round.successors, edit @replica)
  report = finished else return @begin_round(work.operation)
  :changed(change) = report.outcome else return Output { finished: report }
  @farewells_owed.add_all(change.retire)
  Output { sent: farewells_to(change.retire), finished: report }
}

fn farewells_to(hosts: Set<Name>) -> List<Envelope> {
  hosts.keys().map(host => Envelope { to: host, message: :farewell })
}

fn Node.begin_round(edit self, take operation: Operation) -> Output {
  proved require operation.has_edit_in(@replica.knowledge)

  @round_number += 1
  round = Round { query: operation.query(@replica) }
  sent = round.unanswered_queries(@round_number)
  @work = Work { operation, round }
  Output { sent }
}

fn Round.unanswered_queries(self, number: Int) -> List<Envelope> {
  silent = @query.config.hosts().filter(host => not @heard_from.has(host))
  silent.map(host => Envelope { to: host, message: :query(number, @query) })
}

// Returns true once a majority has answered.
fn Round.count(edit self, from: Name, answer: Answer) -> Bool {
  // A host that answers twice counts once, and no pointer in an answer is overlooked.
  claim every name: Name {
    @heard_from.has(name) == ((old @heard_from).has(name) or name == from)
  }

  claim result == (old @query).config.is_majority(@heard_from)
  claim every successor in old @successors + answer.successors { @successors.has(successor) }

  @heard_from.add(from)
  for successor in answer.successors { @successors.push_unique(successor) }
  @query.config.is_majority(@heard_from)
}
