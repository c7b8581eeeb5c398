// How one operation finds its way through the configurations, as in DynaStore.
//
// Concurrent changes leave several pointers at one configuration, and walkers may see different
// sets of them. But all of them see the pointer that reached a majority first, because each puts a
// pointer at a majority before it collects. Those first pointers form one chain. Nobody can tell
// which they are, so a walk visits every configuration that it hears of, smallest first, and leads
// each branch to their union. It therefore misses no link of the chain, and can only end on it.
import ./config { Change, Config }

// Each stage is one exchange with a majority of the current configuration's hosts.
pub type Stage =
  | look                 // Has anyone moved on from here?
  | point(List<Config>)  // Put these pointers at a majority, so that nobody can miss them.
  | collect              // Fetch the pointers that this walk has to follow.
  | store                // Leave the roster here, and check that nobody has moved on meanwhile.

// A configuration that the walk has left, and where it led.
pub data Visit { config: Config, exit: Exit }

pub type Exit = pointers(List<Config>) | shortcut(Config)

pub type Walk {
  pub readonly at: Config,
  pub readonly stage: Stage = :look,
  pub readonly goal: Config,                 // The union of all the changes that the walk has met.
  pub readonly frontier: List<Config> = [],  // Heard of, and still to be visited.
  pub readonly trail: List<Visit> = [],
}
  // The roster is only stored in a configuration that has every change that the walk has met.
  claim if @stage is :store { @at == @goal }

pub fn Walk.new(start: Config) -> Walk { Walk { at: start, goal: start } }

// The pointers that the current stage leaves with the hosts.
pub fn Walk.successors_to_leave(self) -> List<Config> {
  if @stage is :point(successors) { successors } else { [] }
}

// Ends the current stage, given the successors that a majority answered with. Returns true if the
// walk has arrived. It may then store again, or be sent further.
pub fn Walk.advance(edit self, successors: List<Config>) -> Bool {
  claim result == (old @stage is :store and successors.is_empty())
  claim if result { identical(self, old self) }
  claim @goal.includes(old @goal)

  // A configuration is only left after pointers were put at a majority, and then collected.
  claim if old @stage is not :collect { identical(@at, old @at) }
  claim (@stage is :collect) == (old @stage is :point(_))
  claim if old @stage is :collect {
    every successor in successors {
      @goal.includes(successor) and (@at == successor or @frontier.has(successor))
    }
  }

  match @stage {
    :look | :store if not successors.is_empty() => @stage = :point(successors)
    :look => @stage = if @at == @goal { :store } else { :point([@goal]) }
    :point(_) => @stage = :collect
    :collect => @follow(successors)
    :store => return true
  }

  false
}

fn Walk.follow(edit self, successors: List<Config>) {
  claim @stage is :look and @goal.includes(old @goal)
  claim every successor in successors {
    @goal.includes(successor) and (@at == successor or @frontier.has(successor))
  }

  @stage = :look
  for index, successor in successors {
    invariant every done in successors[..index] { @goal.includes(done) and @frontier.has(done) }

    @goal.absorb(successor)
    @frontier.push_unique(successor)
  }

  smallest = @frontier.find_min_by(config => config.change_count())
    else panic("the majority that is collected from overlaps the one that was given a pointer")
  left = replace(edit @at, @frontier.remove(smallest))
  @trail.push(Visit { config: left, exit: :pointers(successors) })
}

// Makes the walk go on until it's in a configuration that has this change.
pub fn Walk.propose(edit self, change: Change) {
  claim @goal.includes(old @goal)
  claim @goal.has_change(change)
  claim @stage is :look and identical(@at, old @at)

  @stage = :look
  @goal = @goal.after(change)
}

// Skips to a configuration in which some operation has finished. This is how a walk gets past hosts
// that have switched off. It's safe because all that was saved before it has been carried there.
pub fn Walk.skip_to(edit self, home: Config) {
  claim @goal.includes(old @goal)
  claim @stage is :look and @at == home

  @stage = :look
  @trail.push(Visit { config: replace(edit @at, home), exit: :shortcut(home) })
  @goal.absorb(home)
  @frontier.clear()
}
