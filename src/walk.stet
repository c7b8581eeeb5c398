// How one operation finds its way through the configurations, as in DynaStore.
//
// Concurrent changes leave several pointers at one configuration, and walkers may see different
// sets of them. But all of them see the pointer that reached a majority first, because each puts a
// pointer at a majority before it collects. Those first pointers form one chain. Nobody can tell
// which they are, so a walk visits every configuration that it hears of, smallest first, and leads
// each branch to their union. It therefore misses no link of the chain, and can only end on it.
import ./config { Change, Config, a_part_is_smaller }

// Each stage is one exchange with a majority of the current configuration's hosts.
pub type Stage =
  | look                 // Has anyone moved on from here?
  | point(List<Config>)  // Put these pointers at a majority, so that nobody can miss them.
  | collect              // Fetch the pointers that this walk has to follow.
  | store                // Leave the roster here, and check that nobody has moved on meanwhile.

// A configuration that the walk has left, and where it led.
pub data Visit { config: Config, exit: Exit }

pub type Exit = pointers(List<Config>) | shortcut(Config, Cause)

// Why a walk took a shortcut.
pub type Cause =
  | silence     // No majority answered in time.
  | far_behind  // Its computer knew of changes that the pointers hadn't led it to yet.

pub type Walk {
  pub readonly at: Config,
  pub readonly stage: Stage = :look,
  pub readonly goal: Config,                 // The union of all the changes that the walk has met.
  pub readonly frontier: List<Config> = [],  // Heard of, and still to be visited.
  pub readonly trail: List<Visit> = [],
}
  // The roster is only stored in a configuration that has every change that the walk has met.
  claim if @stage is :store { @at == @goal }
  claim @goal.includes(@at) and every config in @frontier { @goal.includes(config) }

  // Smaller configurations are visited first.
  claim every config in @frontier { @at.change_count() <= config.change_count() }

// So a walk can't end while there's a configuration that it has heard of and not visited.
pub proof fn no_branch_is_left_unvisited(walk: Walk) {
  require walk.stage is :store
  claim every config in walk.frontier { config == walk.at }

  prove every config in walk.frontier { config == walk.at } by {
    a_part_is_smaller(config, walk.at)
  }
}

pub fn Walk.new(start: Config) -> Walk { Walk { at: start, goal: start } }

// The pointers that the current stage leaves with the hosts.
pub fn Walk.successors_to_leave(self) -> List<Config> {
  if @stage is :point(successors) { successors } else { [] }
}

// Ends the current stage, given the successors that a majority answered with. Returns true if the
// walk has arrived. It may then store again, or be sent further.
pub fn Walk.advance(edit self, successors: List<Config>) -> Bool {
  claim result == (old @stage is :store and successors.is_empty())
  claim if result { identical(self, old self) }
  claim @has_advanced(old self, successors)

  match @stage {
    :look | :store if not successors.is_empty() => @stage = :point(successors)
    :look => @stage = if @at == @goal { :store } else { :point([@goal]) }
    :point(_) => @stage = :collect
    :collect => @follow(successors)
    :store => return true
  }

  false
}

// True if this is what `before` has to become, when a majority answers it with these successors.
pub spec fn Walk.has_advanced(self, before: Walk, successors: [Config]) -> Bool {
  // A configuration is only left after pointers were put at a majority, and then collected.
  if before.stage is :collect { return @has_followed(before, successors) }
  if not identical(self, Walk { ..before, stage: @stage }) { return false }
  if before.stage is :point(_) { return @stage is :collect }

  // It only stores where it has looked and found no pointer, and has no further to go.
  if not successors.is_empty() {
    @stage is :point(left) and left == successors
  } else if @at != @goal {
    @stage is :point(left) and left == [@goal]
  } else {
    @stage is :store
  }
}

// The walk drops no configuration that it has heard of, and goes to one of them. Its goal gains the
// successors' changes, and no others.
spec fn Walk.has_followed(self, before: Walk, successors: [Config]) -> Bool {
  @stage is :look
    and every config in before.frontier { @is_bound_for(config) }
    and every config in successors { @is_bound_for(config) and @goal.includes(config) }
    and (before.frontier.has(@at) or successors.has(@at))
    and @goal.includes(before.goal)
    and @goal.is_drawn_from(before.goal, successors)
    and @exit_since(before) is some(:pointers(found))
    and found == successors
}

// How the walk left the place where `before` was, if its trail has gained just that visit.
pub spec fn Walk.exit_since(self, before: Walk) -> Exit? {
  visit = try @trail.last()
  if identical(@trail, before.trail + [visit]) and visit.config == before.at {
    visit.exit
  } else {
    none
  }
}

spec fn Walk.is_bound_for(self, config: Config) -> Bool { @at == config or @frontier.has(config) }

fn Walk.follow(edit self, successors: List<Config>) {
  claim @has_followed(old self, successors)

  @stage = :look
  for index, successor in successors {
    invariant every done in successors[..index] { @goal.includes(done) and @frontier.has(done) }
    invariant every config in old @frontier { @frontier.has(config) }
    invariant every config in @frontier {
      @goal.includes(config) and ((old @frontier).has(config) or successors.has(config))
    }

    invariant @goal.is_drawn_from(old @goal, successors)

    @goal.absorb(successor)
    @frontier.push_unique(successor)
  }

  smallest = @frontier.find_min_by(config => config.change_count())
    else panic("the majority that is collected from overlaps the one that was given a pointer")
  left = replace(edit @at, @frontier.remove(smallest))
  @trail.push(Visit { config: left, exit: :pointers(successors) })
}

// Makes the walk go on until it's in a configuration that has this change.
pub fn Walk.propose(edit self, change: Change) {
  claim @has_proposed(old self, change)

  @stage = :look
  @goal = @goal.after(change)
}

pub spec fn Walk.has_proposed(self, before: Walk, change: Change) -> Bool {
  @goal.unites(before.goal, Config(change.add, change.retire))
    and identical(self, Walk { ..before, stage: :look, goal: @goal })
}

// Skips to a configuration in which some operation has finished. This is how a walk gets past hosts
// that have switched off, or a long history. It's safe because all that was saved before it has
// been carried there.
pub fn Walk.skip_to(edit self, home: Config, cause: Cause) {
  claim @goal.unites(old @goal, home)
  claim @stage is :look and @at == home
  claim @exit_since(old self) is some(:shortcut(to, given)) and to == home and given == cause

  @stage = :look
  @trail.push(Visit { config: replace(edit @at, home), exit: :shortcut(home, cause) })
  @goal.absorb(home)
  @frontier.clear()
}
