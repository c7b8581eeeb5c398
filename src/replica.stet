// What a computer stores. A host makes no decisions: it adds what it's told to what it has, and
// says what it now has. So a message may be late or repeated without doing any harm.
import ./config { Config, Name }
import ./notices { Notices }

// Orders the edits. The author breaks a tie between concurrent ones.
pub data Stamp { count: Int = 0, author: Name = "" }

pub fn Stamp.is_older_than(self, other: Stamp) -> Bool {
  @count < other.count or (@count == other.count and @author < other.author)
}

// Hosts can't disagree about which of two edits is the newer.
pub proof fn stamps_are_totally_ordered(first: Stamp, second: Stamp, third: Stamp) {
  claim if first.count < second.count { first.is_older_than(second) }
  claim if first != second { first.is_older_than(second) != second.is_older_than(first) }
  claim if first.is_older_than(second) and second.is_older_than(third) {
    first.is_older_than(third)
  }
}

// One version of the roster. The default is the blank one that nobody has edited.
pub data Record { stamp: Stamp = Stamp {}, roster: Text = "" }

// What travels from one configuration to the next.
pub data Knowledge {
  record: Record = Record {},
  notices: Notices = Notices(),

  // The newest configuration that an operation is known to have finished in. A majority of its
  // hosts have all that was saved in earlier ones, so the next operation can start there.
  home: Config,
}

pub fn Knowledge.absorb(edit self, other: Knowledge) {
  // The newer of the two rosters is kept.
  claim @record == old @record or @record == other.record
  claim not @record.stamp.is_older_than(old @record.stamp)
  claim not @record.stamp.is_older_than(other.record.stamp)

  if @record.stamp.is_older_than(other.record.stamp) { @record = other.record }
  @notices.absorb(other.notices)

  // Of any two homes, one includes the other, so this keeps the newer.
  @home.absorb(other.home)
}

// Says that somebody moved on from one configuration to a later one.
pub data Pointer { from: Config, to: Config }

// Asks a host of `config` to keep these pointers and this knowledge.
pub data Query { config: Config, successors: List<Config>, knowledge: Knowledge }

// All the successors of the query's configuration that the host has, and all that it knows.
pub data Answer { successors: List<Config>, knowledge: Knowledge }

pub type Replica { pub readonly knowledge: Knowledge, pub readonly pointers: List<Pointer> = [] }

pub fn Replica.new(founding: Config) -> Replica {
  Replica { knowledge: Knowledge { home: founding } }
}

pub fn Replica.learn(edit self, knowledge: Knowledge) {
  claim not @knowledge.record.stamp.is_older_than(old @knowledge.record.stamp)
  claim not @knowledge.record.stamp.is_older_than(knowledge.record.stamp)
  claim identical(@pointers, old @pointers)

  @knowledge.absorb(knowledge)
}

pub fn Replica.give_notice(edit self, proposer: Name, take hosts: Set<Name>) {
  claim @knowledge.record == old @knowledge.record and identical(@pointers, old @pointers)

  @knowledge.notices.give(proposer, hosts)
}

// This has to be one step. If an edit and a pointer race to a host, then whichever comes second is
// answered with the first, so either the writer follows the pointer or the mover carries the edit.
pub fn Replica.answer(edit self, query: Query) -> Answer {
  // The host keeps the newer roster, and answers with it.
  claim not @knowledge.record.stamp.is_older_than(old @knowledge.record.stamp)
  claim not @knowledge.record.stamp.is_older_than(query.knowledge.record.stamp)
  claim @knowledge.record == old @knowledge.record or @knowledge.record == query.knowledge.record
  claim result.knowledge.record == @knowledge.record

  // It forgets no pointer, keeps the new ones, and leaves none out of its answer.
  claim every pointer in old @pointers { @pointers.has(pointer) }
  claim every to in query.successors { @pointers.has(Pointer { from: query.config, to }) }
  claim every pointer in @pointers {
    if pointer.from == query.config { result.successors.has(pointer.to) }
  }

  @knowledge.absorb(query.knowledge)
  for to in query.successors { @pointers.push_unique(Pointer { from: query.config, to }) }

  Answer {
    successors: @pointers
      .filter(pointer => pointer.from == query.config)
      .map(pointer => pointer.to),
    knowledge: @knowledge,
  }
}
