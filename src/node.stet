// The rules that every computer follows. Any of them may make requests, and those that are hosts
// also answer queries. A node has no clock and no socket: its driver passes it requests,
// messages and ticks, and delivers what it returns.
import ./config { Config, Name }
import ./operation { Operation, Report, Request }
import ./replica { Answer, Knowledge, Query, Replica }
import ./roll { Roll }
import ./round { Reply, Round }
import ./walk { Walk }

pub type Message =
  | query(round: Int, Query)
  | answer(round: Int, Answer)
  | roll_call(round: Int)  // Are you awake?
  | present(round: Int)
  | ask_directions
  | directions(home: Config)
  | farewell  // Your removal has completed, so you may switch off.
  | farewell_heard

pub data Envelope { to: Name, message: Message }

// What a node does in response to one event.
pub data Output { sent: List<Envelope> = [], finished: Report? = none }

type Work {
  operation: Operation,
  roll: Roll,
  round: Round,
  has_seen_tick: Bool = false,  // By its next tick, this round will have had a whole interval.
}

// A proposer puts off the store that will decide its change until enough hosts have answered, or
// its time is up. That store then shows whether the hosts changed while it waited.
fn Work.is_waiting_for_roll(self) -> Bool { @operation.awaited(@roll) is not none }

// Changes the roll, and sends the store that was put off if that ends the wait.
fn Work.update_roll(edit self, round_number: Int, update: fn(edit Roll)) -> Output {
  was_waiting = @is_waiting_for_roll()
  update(edit @roll)
  if was_waiting { Output { sent: @unanswered_queries(round_number) } } else { Output {} }
}

fn Work.is_calling_roll(self) -> Bool { @operation.is_calling(@roll) }

pub type Node {
  name: Name,
  neighbors: List<Name>,  // The association's address book. It doesn't say who is a host.
  pub readonly replica: Replica,
  pub readonly round_number: Int = 0,  // Tells answers to the current round from late ones.
  work: Work? = none,
  pub readonly farewells_owed: Set<Name> = Set(),  // Hosts that it retired, who may not know yet.
  pub readonly may_switch_off: Bool = false,
}
  // The round belongs to the operation's current stage, and no answer to it has been overlooked.
  claim if @work is some(work) {
    work.operation.author == @name
      and work.operation.is_asking(work.round.query)
      and work.round.is_known_to(@replica.knowledge)
      and work.roll.first_round <= @round_number
  }

  // A computer never forgets anything.
  claim every method { @replica.remembers(old @replica) }

  // A number stands for one query, so an answer with the current number is an answer to this one.
  // Each new round begins with no answers, and carries all that the computer knows.
  claim every method {
    @round_number >= old @round_number
      and if @work is some(work) {
        if @round_number > old @round_number {
          work.round.replies.is_empty()
            and identical(work.round.query.knowledge, @replica.knowledge)
        } else {
          old @work is some(before)
            and identical(work.operation, before.operation)
            and identical(work.round.query, before.round.query)
            and (work.has_seen_tick or not before.has_seen_tick)
        }
      }
  }

pub fn Node.new(name: Name, founding: Config, neighbors: List<Name>) -> Node {
  Node { name, neighbors, replica: Replica(founding) }
}

pub fn Node.is_busy(self) -> Bool { @work is not none }

pub fn Node.is_calling_roll(self) -> Bool { @work is some(work) and work.is_calling_roll() }

pub fn Node.current_walk(self) -> Walk? { @work?.operation.walk }

// A node works on one request at a time.
pub fn Node.start(edit self, request: Request) -> Output {
  require not @is_busy()
  claim @work is some(work)
    and work.operation.is_new_for(request)
    and work.operation.walk.at == old @replica.knowledge.home
  claim result.finished is none and @replica.knowledge.home == old @replica.knowledge.home
  claim identical(@replica.knowledge.slots, old @replica.knowledge.slots)
  claim every envelope in result.sent { envelope.message is :query(_, _) and @may_send(envelope) }
  claim @asks_silent_hosts(result)
  claim identical(@farewells_owed, old @farewells_owed) and @may_switch_off == old @may_switch_off

  // Nobody else has answered yet, and no answer to an earlier request will count.
  claim @work is some(work)
    and work.roll.first_round > old @round_number
    and not work.roll.is_closed
    and every name: Name { work.roll.present.has(name) == (name == @name) }

  // A proposer's notice goes out with its first round.
  claim @replica.knowledge.notices.only_differ_for(old @replica.knowledge.notices, @name)
  claim every host: Name {
    if (old @replica.knowledge.notices).lists(@name, host)
        or (request is :change(change) and change.retire.has(host)) {
      @replica.knowledge.notices.lists(@name, host)
    }
  }

  @begin_round(Operation(@name, request, edit @replica), Roll(@name, @round_number + 1))
}

pub fn Node.receive(edit self, from: Name, message: Message) -> Output {
  // A farewell is only sent when the host's removal completes.
  claim every envelope in result.sent {
    if envelope.message is :farewell { completes_removal(result, envelope.to) }
  }

  // It's then owed until that host has answered.
  claim every host: Name {
    @farewells_owed.has(host)
      == (completes_removal(result, host)
        or ((old @farewells_owed).has(host) and not (host == from and message is :farewell_heard)))
  }

  // A request moves on if a majority has now answered its round, and not otherwise.
  claim (result.finished is not none or @round_number != old @round_number)
    == (old self).has_majority_with(from, message)

  // It goes on until it has earned its outcome, in a store that no host answered with a pointer.
  claim match (old @work, result.finished) {
    (none, finished) => finished is none and @work is none
    (some(before), none) => @work is some(work) and work.operation.continues(before.operation)
    (some(before), some(report)) => @work is none
      and (old self).has_stored_with(from, message)
      and report.config == before.round.query.config
      and identical(report.trail, before.operation.walk.trail)
      and identical(report.slots, before.round.query.knowledge.slots)
      and before.operation.may_end_with(report.outcome, before.round.query.knowledge)
  }

  // Each new round is the walk's next step, given just the pointers that the majority answered
  // with.
  claim if @round_number != old @round_number {
    @work is some(work)
      and old @work is some(before)
      and message is :answer(_, answer)
      and work.follows(before, Reply { from, answer })
      and @asks_silent_hosts(result)
  }

  // The roll gains just those who answer this request in time, and a change is decided on it.
  claim if old @work is some(before) and @work is some(work) {
    work.has_marked(before, from, message)
      and work.operation.has_heeded(before.operation, work.roll)
  }

  // A store that was put off goes out as soon as the roll call has been answered.
  claim if old @work is some(before)
      and before.operation.is_waiting_for(before.roll)
      and message is :present(_) {
    @asks_silent_hosts(result)
  }

  // Its home gains all of somebody else's, and all of where it has just stored the roster itself.
  // Part of one would be a place where nobody has finished, and no safe end for a shortcut.
  claim Operation.skip_to never called
  claim if (old self).has_stored_with(from, message) and old @work is some(before) {
    any heard: Config {
      heard.unites(old @replica.knowledge.home, (old self).home_heard_in(message))
        and @replica.knowledge.home.unites(heard, before.operation.walk.at)
    }
  } else {
    @replica.knowledge.home.unites(old @replica.knowledge.home, (old self).home_heard_in(message))
  }

  // Only its operation writes a notice or a standing, and that claims when it may.
  claim never uses Replica.give_notice except [Operation.advance]
  claim never uses Replica.put_standing except [Operation.advance]

  // A query or a roll call gets one answer, under its own number.
  claim if message is :query(number, query) {
    result.sent is [Envelope { to, message: :answer(echoed, answer) }]
      and to == from
      and echoed == number
      and @replica.has_answered(old @replica, query, answer)
  } else if message is :roll_call(number) {
    result.sent is [Envelope { to, message: :present(echoed) }] and to == from and echoed == number
  } else {
    every envelope in result.sent { @may_send(envelope) }
  }

  // Any computer gives directions and answers a farewell, whatever else it's doing.
  claim if message is :ask_directions { result.sends(from, :directions(@replica.knowledge.home)) }
  claim if message is :farewell { result.sends(from, :farewell_heard) }

  // Only an answer to the current round is counted, and for the computer that sent it.
  claim before Round.count(_, host, counted) {
    message is :answer(number, answer)
      and number == old @round_number
      and host == from
      and identical(counted, answer)
  }

  // Nothing else lets a computer switch off.
  claim @may_switch_off == (old @may_switch_off or message is :farewell)

  match message {
    :query(round, query) => reply(from, :answer(round, @replica.answer(query)))
    :answer(round, answer) => if round == @round_number {
      @hear(from, answer)
    } else {
      @mark_present(from, round)
    }
    :roll_call(round) => reply(from, :present(round))
    :present(round) => @mark_present(from, round)
    :ask_directions => reply(from, :directions(@replica.knowledge.home))
    :directions(home) => {
      @replica.learn_home(home)
      Output {}
    }
    :farewell => {
      @may_switch_off = true
      reply(from, :farewell_heard)
    }
    :farewell_heard => {
      @farewells_owed.swap_remove(from)
      Output {}
    }
  }
}

// Call this at regular intervals, so that lost messages are sent again. Nothing but speed depends
// on the interval. The guides are whom it may ask for directions, which is everybody in the address
// book, unless the driver can tell that some have none to give.
pub fn Node.tick(edit self, guides: [Name]) -> Output {
  claim identical(@replica, old @replica) and result.finished is none
  claim every envelope in result.sent { @may_send(envelope) }

  // All that time can do to a request is to send it on to a home that it hasn't passed. It blames
  // the hosts just if they've had a whole interval to answer, and otherwise keeps to the pointers
  // if they've led it as far.
  claim match (old @work, @work) {
    (some(before), some(work)) => (identical(work.round, before.round)
        and @round_number == old @round_number)
      or if before.has_seen_tick {
        work.operation.has_skipped(before.operation, @replica.knowledge.home, :silence)
          and not before.operation.walk.at.includes(@replica.knowledge.home)
      } else {
        work.operation.has_skipped(before.operation, @replica.knowledge.home, :far_behind)
          and not before.operation.walk.goal.includes(@replica.knowledge.home)
      }
    (before, work) => before is none and work is none
  }

  // No request is left to retrace, one by one, changes that its computer already knows of.
  claim if @work is some(work) { work.operation.walk.goal.includes(@replica.knowledge.home) }

  // From its second tick on, a round is chased. The request takes any shortcut that the computer
  // knows, or else asks every guide for one.
  claim if old @work is some(before) and @work is some(work) {
    if before.has_seen_tick {
      @asks_silent_hosts(result)
        and work.operation.walk.at.includes(@replica.knowledge.home)
        and (@round_number != old @round_number
          or every guide in guides { result.sends(guide, :ask_directions) })
    } else if @round_number == old @round_number {
      work.has_seen_tick
    } else {
      @asks_silent_hosts(result)
    }
  }

  // A tick leaves the roll as it is, and calls everybody who's missing from it.
  claim if old @work is some(before) and @work is some(work) {
    identical(work.roll, before.roll) and every name in @neighbors {
      if before.operation.is_confirming()
          and not before.roll.is_closed
          and not work.roll.present.has(name) {
        result.sends(name, :roll_call(@round_number))
      }
    }
  }

  claim every host: Name { result.sends(host, :farewell) == @farewells_owed.has(host) }

  // Nothing is lost if a stalled node that has no guides misses a tick.
  claim every running: Set<Name> {
    if (old self).is_stalled(running) and guides.is_empty() {
      identical(self, old self) and every envelope in result.sent { not running.has(envelope.to) }
    }
  }

  claim identical(@farewells_owed, old @farewells_owed) and @may_switch_off == old @may_switch_off

  Output { sent: @chase_round(guides) + @call_roll() + farewells_to(@farewells_owed) }
}

// True if all that a tick would do, apart from asking for directions, is to repeat itself to
// computers that aren't running.
pub fn Node.is_stalled(self, running: Set<Name>) -> Bool {
  if @farewells_owed.any(host => running.has(host)) { return false }
  work = @work else return true
  work.has_seen_tick
    and not work.is_calling_roll()
    and not work.round.silent_hosts().any(host => running.has(host))
    and work.round.query.config.includes(@replica.knowledge.home)
}

// Call this when a node has been calling the roll for long enough. Its change is then decided on
// the answers that it has.
pub fn Node.close_roll(edit self) -> Output {
  require @is_calling_roll()
  claim identical(self, Node { ..old self, work: @work }) and result.finished is none
  claim every envelope in result.sent { envelope.message is :query(_, _) and @may_send(envelope) }
  claim old @work is some(before)
    and @work is some(work)
    and identical(work, Work { ..before, roll: work.roll })
    and work.roll.is_closed
    and identical(work.roll.present, before.roll.present)
    and if before.operation.is_waiting_for(before.roll) { @asks_silent_hosts(result) }

  edit work = @work else panic("only a request calls the roll")
  work.update_roll(@round_number, roll => roll.close())
}

// Everybody is asked, because other changes may make anybody a host before this one is decided.
fn Node.call_roll(self) -> List<Envelope> {
  work = @work else return []
  if work.is_calling_roll() { roll_calls(work.roll, @neighbors, @round_number) } else { [] }
}

fn Node.mark_present(edit self, from: Name, round: Int) -> Output {
  edit work = @work else return Output {}
  work.update_roll(@round_number, roll => roll.mark(from, round))
}

// If a round has gone unanswered for a whole interval, either messages were lost or its hosts have
// switched off. Only a newer home can have made them do that, so the node asks around for one.
//
// Hosts that do answer could lead a newcomer through every change since the founding. So a request
// also skips if a tick finds that the pointers haven't led it as far as its computer's home.
fn Node.chase_round(edit self, guides: [Name]) -> List<Envelope> {
  edit work = @work else return []
  is_overdue = replace(edit work.has_seen_tick, true)

  home = @replica.knowledge.home
  reach = if is_overdue { work.operation.walk.at } else { work.operation.walk.goal }
  if not reach.includes(home) {
    var operation = copy work.operation
    operation.skip_to(home, if is_overdue { :silence } else { :far_behind })
    return @begin_round(operation, copy work.roll).sent
  }

  if not is_overdue { return [] }
  work.unanswered_queries(@round_number)
    + guides.map(guide => Envelope { to: guide, message: :ask_directions })
}

// True if this message is the answer that gives the current round a majority of its hosts.
spec fn Node.has_majority_with(self, from: Name, message: Message) -> Bool {
  work = @work else return false
  hosts = work.operation.walk.at.hosts()
  message is :answer(number, _)
    and number == @round_number
    and hosts.count(host => host == from or work.round.heard_from.has(host)) > hosts.size / 2
}

// True if it also ends a store, and no host answered that with a pointer.
spec fn Node.has_stored_with(self, from: Name, message: Message) -> Bool {
  work = @work else return false
  @has_majority_with(from, message)
    and work.operation.walk.stage is :store
    and work.round.successors.is_empty()
    and message is :answer(_, answer)
    and answer.successors.is_empty()
}

// True if this is one step on from `before`, whose round has ended with this reply.
spec fn Work.follows(self, before: Work, last_reply: Reply) -> Bool {
  any ended: Round {
    identical(ended.replies, before.round.replies + [last_reply])
      and @operation.has_stepped(before.operation, ended.successors)
  }
}

spec fn Work.has_marked(self, before: Work, from: Name, message: Message) -> Bool {
  counts = message is :answer(number, _) | :present(number)
    and number >= before.roll.first_round
    and not before.roll.is_closed
  @roll.first_round == before.roll.first_round
    and @roll.is_closed == before.roll.is_closed
    and every name: Name {
      @roll.present.has(name) == (before.roll.present.has(name) or (counts and name == from))
    }
}

// The home that a message tells of, or the computer's own if there's none or the message is late.
spec fn Node.home_heard_in(self, message: Message) -> Config {
  match message {
    :query(_, query) => query.knowledge.home
    :answer(number, answer) if number == @round_number and @is_busy() => answer.knowledge.home
    :directions(home) => home
    :answer(_, _) | :roll_call(_) | :present(_) | :ask_directions | :farewell | :farewell_heard =>
      @replica.knowledge.home
  }
}

// What a computer may send, besides an answer. Farewells have their own claims.
spec fn Node.may_send(self, envelope: Envelope) -> Bool {
  match envelope.message {
    :query(number, query) => number == @round_number
      and @work is some(work)
      and identical(query, work.round.query)
      and not work.operation.is_waiting_for(work.roll)
    :roll_call(number) => number == @round_number
    :answer(_, _) | :present(_) => false
    :directions(home) => home == @replica.knowledge.home
    :ask_directions | :farewell | :farewell_heard => true
  }
}

spec fn Output.sends(self, to: Name, message: Message) -> Bool {
  any envelope in @sent { envelope.to == to and identical(envelope.message, message) }
}

// True if the current query goes to each of its hosts that hasn't answered, unless it's put off.
spec fn Node.asks_silent_hosts(self, output: Output) -> Bool {
  work = @work else return false
  work.operation.is_waiting_for(work.roll) or every host: Name {
    if work.round.query.config.has_host(host) and not work.round.heard_from.has(host) {
      output.sends(host, :query(@round_number, work.round.query))
    }
  }
}

spec fn completes_removal(output: Output, host: Name) -> Bool {
  output.finished is some(report)
    and report.outcome is :changed(change)
    and change.retire.has(host)
    and report.config.retired.has(host)
}

fn reply(to: Name, take message: Message) -> Output { Output { sent: [Envelope { to, message }] } }

fn Node.hear(edit self, from: Name, answer: Answer) -> Output {
  // `receive` claims these too, and its proof is much quicker with them here.
  claim every envelope in result.sent {
    @may_send(envelope)
      and if envelope.message is :farewell { completes_removal(result, envelope.to) }
  }

  claim if old @work is some(before) and @work is some(work) {
    work.has_marked(before, from, :answer(old @round_number, answer))
      and work.operation.has_heeded(before.operation, work.roll)
  }

  var work = @work.take() else return Output {}
  @replica.learn(answer.knowledge)
  work.round.count(from, answer)
  work.roll.mark(from, @round_number)
  if not work.round.has_majority() {
    @work = work
    return Output {}
  }

  report = work.operation.advance(work.round, work.roll, edit @replica)
    else return @begin_round(work.operation, work.roll)
  :changed(change) = report.outcome else return Output { finished: report }
  @farewells_owed.add_all(change.retire)
  Output { sent: farewells_to(change.retire), finished: report }
}

fn farewells_to(hosts: Set<Name>) -> List<Envelope> {
  hosts.keys().map(host => Envelope { to: host, message: :farewell })
}

fn Node.begin_round(edit self, take operation: Operation, take roll: Roll) -> Output {
  proved require operation.author == @name and operation.has_edit_in(@replica.knowledge)
  proved require roll.first_round <= @round_number + 1
  claim @asks_silent_hosts(result)

  @round_number += 1
  round = Round(operation.query(@replica))
  work = Work { operation, roll, round }
  sent = if work.operation.awaited(work.roll) is some(remaining) {
    roll_calls(work.roll, remaining.hosts(), @round_number)
  } else {
    work.unanswered_queries(@round_number)
  }

  @work = work
  Output { sent }
}

fn Work.unanswered_queries(self, number: Int) -> List<Envelope> {
  if @is_waiting_for_roll() { return [] }
  @round.silent_hosts().map(host => Envelope { to: host, message: :query(number, @round.query) })
}

fn roll_calls(roll: Roll, names: List<Name>, number: Int) -> List<Envelope> {
  roll.absent_among(names).map(name => Envelope { to: name, message: :roll_call(number) })
}
