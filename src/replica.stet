// What a computer stores. A host makes no decisions: it adds what it's told to what it has, and
// says what it now has. So a message may be late or repeated without doing any harm.
import ./config { Config, Name }
import ./notices { Notices }
import ./slots { Seat, Slots, Standing }

// Orders the edits. The author breaks a tie between concurrent ones. None is older than the
// default.
pub data Stamp { count: Int = 0, author: Name = "" } where count >= 0

pub fn Stamp.is_older_than(self, other: Stamp) -> Bool {
  @count < other.count or (@count == other.count and @author < other.author)
}

// Hosts can't disagree about which of two edits is the newer.
pub proof fn stamps_are_totally_ordered(first: Stamp, second: Stamp, third: Stamp) {
  claim if first.count < second.count { first.is_older_than(second) }
  claim if first != second { first.is_older_than(second) != second.is_older_than(first) }
  claim if first.is_older_than(second) and second.is_older_than(third) {
    first.is_older_than(third)
  }
}

// One version of the roster. The default is the blank one that nobody has edited.
pub data Record { stamp: Stamp = Stamp {}, roster: Text = "" }

// What travels from one configuration to the next.
pub data Knowledge {
  record: Record = Record {},
  slots: Slots = Slots(),
  notices: Notices = Notices(),

  // The newest configuration that an operation is known to have finished in. A majority of its
  // hosts have all that was saved in earlier ones, so the next operation can start there.
  home: Config,
}

// True if nothing that the other knows is news here.
pub spec fn Knowledge.covers(self, other: Knowledge) -> Bool {
  not @record.stamp.is_older_than(other.record.stamp)
    and @slots.cover(other.slots)
    and @notices.cover(other.notices)
    and @home.includes(other.home)
}

// True if this has the later of each thing that the two know, and nothing else.
pub spec fn Knowledge.merges(self, first: Knowledge, second: Knowledge) -> Bool {
  @covers(first)
    and @covers(second)
    and (@record == first.record or @record == second.record)
    and @slots.merge(first.slots, second.slots)
    and every proposer: Name {
      @notices.agree_on(first.notices, proposer) or @notices.agree_on(second.notices, proposer)
    }
    and @home.unites(first.home, second.home)
}

pub fn Knowledge.absorb(edit self, other: Knowledge) {
  claim @merges(old self, other)

  if @record.stamp.is_older_than(other.record.stamp) { @record = other.record }
  @slots.absorb(other.slots)
  @notices.absorb(other.notices)

  // Of any two homes, one includes the other, so this keeps the newer.
  @home.absorb(other.home)
}

// Says that somebody moved on from one configuration to a later one.
pub data Pointer { from: Config, to: Config }

// Asks a host of `config` to keep these pointers and this knowledge.
pub data Query { config: Config, successors: List<Config>, knowledge: Knowledge }

// All the successors of the query's configuration that the host has, and all that it knows.
pub data Answer { successors: List<Config>, knowledge: Knowledge }

pub type Replica { pub readonly knowledge: Knowledge, pub readonly pointers: List<Pointer> = [] }
  claim every method { @remembers(old self) }

pub spec fn Replica.remembers(self, before: Replica) -> Bool {
  @knowledge.covers(before.knowledge)
    and every pointer in before.pointers { @pointers.has(pointer) }
}

pub fn Replica.new(founding: Config) -> Replica {
  Replica { knowledge: Knowledge { home: founding } }
}

pub fn Replica.learn(edit self, knowledge: Knowledge) {
  claim @knowledge.merges(old @knowledge, knowledge)
  claim identical(@pointers, old @pointers)

  @knowledge.absorb(knowledge)
}

pub fn Replica.learn_home(edit self, home: Config) {
  claim @knowledge.home.unites(old @knowledge.home, home)
  claim identical(@knowledge, Knowledge { ..old @knowledge, home: @knowledge.home })
  claim identical(@pointers, old @pointers)

  @knowledge.home.absorb(home)
}

pub fn Replica.give_notice(edit self, proposer: Name, take hosts: Set<Name>) {
  claim every host: Name { @knowledge.notices.lists(proposer, host) == hosts.has(host) }
  claim @knowledge.notices.only_differ_for(old @knowledge.notices, proposer)
  claim identical(@knowledge, Knowledge { ..old @knowledge, notices: @knowledge.notices })
  claim identical(@pointers, old @pointers)

  @knowledge.notices.give(proposer, hosts)
}

pub fn Replica.put_standing(edit self, seat: Seat, standing: Standing) {
  claim @knowledge.slots.have_put(old @knowledge.slots, seat, standing)
  claim identical(@knowledge, Knowledge { ..old @knowledge, slots: @knowledge.slots })
  claim identical(@pointers, old @pointers)

  @knowledge.slots.put(seat, standing)
}

pub spec fn Replica.has_answered(self, before: Replica, query: Query, answer: Answer) -> Bool {
  // The host keeps the newer roster and notices, and answers with all that it then knows.
  @knowledge.merges(before.knowledge, query.knowledge)
    and identical(answer.knowledge, @knowledge)
    // It keeps the old pointers and the new, and makes none up.
    and every pointer in before.pointers { @pointers.has(pointer) }
    and every to in query.successors { @pointers.has(Pointer { from: query.config, to }) }
    and every pointer in @pointers {
      before.pointers.has(pointer)
        or (pointer.from == query.config and query.successors.has(pointer.to))
    }
    // It answers with just those that lead from the query's configuration.
    and every pointer in @pointers {
      if pointer.from == query.config { answer.successors.has(pointer.to) }
    }
    and every to in answer.successors { @pointers.has(Pointer { from: query.config, to }) }
}

// This has to be one step. If an edit and a pointer race to a host, then whichever comes second is
// answered with the first, so either the writer follows the pointer or the mover carries the edit.
pub fn Replica.answer(edit self, query: Query) -> Answer {
  claim @has_answered(old self, query, result)

  @knowledge.absorb(query.knowledge)
  for to in query.successors { @pointers.push_unique(Pointer { from: query.config, to }) }

  Answer {
    successors: @pointers
      .filter(pointer => pointer.from == query.config)
      .map(pointer => pointer.to),
    knowledge: @knowledge,
  }
}
