// One query to the hosts of a configuration, and what they have answered so far.
import ./config { Config, Name }
import ./replica { Answer, Knowledge, Query }

pub spec data Reply { from: Name, answer: Answer }

pub type Round {
  pub readonly query: Query,
  pub readonly heard_from: Set<Name> = Set(),
  pub readonly successors: List<Config> = [],
  pub readonly replies: ProofOnly<List<Reply>> = proof_only([]),
}
  // It has heard from just those who answered, and has just the pointers in their answers.
  claim every name: Name {
    @heard_from.has(name) == any reply in @replies { reply.from == name }
  }
  claim every reply in @replies {
    every config in reply.answer.successors { @successors.has(config) }
  }
  claim every config in @successors {
    any reply in @replies { reply.answer.successors.has(config) }
  }

pub fn Round.new(take query: Query) -> Round { Round { query } }

pub fn Round.has_majority(self) -> Bool { @query.config.is_majority(@heard_from) }

// True if this knowledge has all that the query carried, and all that any host answered with.
pub spec fn Round.is_known_to(self, knowledge: Knowledge) -> Bool {
  knowledge.covers(@query.knowledge)
    and every reply in @replies { knowledge.covers(reply.answer.knowledge) }
}

pub fn Round.silent_hosts(self) -> List<Name> {
  claim every name: Name {
    result.has(name) == (@query.config.has_host(name) and not @heard_from.has(name))
  }

  @query.config.hosts().filter(host => not @heard_from.has(host))
}

// A host that answers twice counts once.
pub fn Round.count(edit self, from: Name, answer: Answer) {
  claim identical(@query, old @query)
  claim @successors.is_empty() == ((old @successors).is_empty() and answer.successors.is_empty())
  claim identical(@replies, old @replies + [Reply { from, answer }])

  @replies = proof_only(@replies + [Reply { from, answer }])
  @heard_from.add(from)
  for successor in answer.successors { @successors.push_unique(successor) }
}
