// Makes up a scenario in which hosts keep coming and going. Its steps come in bursts, so that
// edits, sign-ups, departures and naps overlap.
import random
import ./config { Change, Name }
import ./network { Time }
import ./scenario { Action, Scenario, Step }
import ./slots { Seat, SlotName }

const first_names: List<Text> =
  "ann bob cy dee eve fay gus hal ivy jo kit lee max ned oz pam".words().map(word => copy word)

// Members who use the roster and never host it, so that their idea of the hosts goes out of date.
const onlookers: List<Name> = ["uma", "vic", "wes"]

// So few that takes compete for them.
const slot_names: List<SlotName> = ["March", "April", "May"]

const founder_count = 3
const max_hosts = 5

type Planner {
  rng: random.Rng,

  // Takes and frees are drawn apart, so that a change to how they're drawn leaves a seed's reads,
  // edits, changes and naps as they were. Merging the streams would change every seed's scenario.
  slot_rng: random.Rng,

  takers: Map<SlotName, Name> = Map(),  // Who is likeliest to hold each slot.
  hosts: List<Name> = [],
  newcomers: List<Name> = [],  // Added in this burst, so it's too early to retire them.
  names_used: Int = 0,
  steps: List<Step> = [],
}

pub fn scenario(bursts: Int, seed: Int) -> Scenario {
  // The network takes its choices from the same seed, so this uses separate streams.
  var planner = Planner { rng: random.stream(seed, 1), slot_rng: random.stream(seed, 2) }
  founders = List.filled_by(founder_count, _ => planner.new_name())
  planner.hosts = founders

  var time = 0
  for _ in 0..bursts {
    for _ in 0..planner.slot_rng.between(2, 4) { planner.add_slot_steps(time) }
    for _ in 0..planner.rng.between(3, 7) {
      planner.add_step(time)
      time += planner.rng.below(15)
    }

    planner.hosts.append(replace(edit planner.newcomers, []))
    time += planner.rng.between(500, 1500)
  }

  Scenario { founders, steps: planner.steps.sorted_by(step => step.time) }
}

fn Planner.new_name(edit self) -> Name {
  name = first_names[@names_used % first_names.size]
  lap = @names_used / first_names.size
  @names_used += 1
  if lap == 0 { name } else { "{name}{lap + 1}" }
}

fn Planner.add_step(edit self, time: Time) {
  members = @hosts + @newcomers + onlookers
  who = members[@rng.below(members.size)]
  action: Action = match @rng.below(10) {
    0..=1 => :request(:read)
    2..=4 => :request(:write("{who} reviews in week {@rng.between(1, 52)}"))
    5..=8 => :request(:change(@plan_change()))
    else => :sleep
  }

  @steps.push(Step { time, who, action })
  if action is :sleep {
    @steps.push(Step { time: time + @rng.between(20, 400), who, action: :wake })
  }
}

// Adds a free, a take or two rival takes to the burst that begins at this time. Some of the takes
// are handovers.
fn Planner.add_slot_steps(edit self, start: Time) {
  (who, other) = (@draw_member(), @draw_member())
  slot = slot_names[@slot_rng.below(slot_names.size)]
  time = start + @slot_rng.below(60)
  if @slot_rng.chance(0.5) {
    member = @draw_holder(slot, other)
    @steps.push(Step { time, who, action: :request(:free_slot(Seat { slot, member })) })
    return
  }

  giver: Name? = if @slot_rng.chance(0.4) { @draw_holder(slot, other) } else { none }
  action: Action = :request(:take_slot(slot, giver))
  _ = @takers.get_or_insert(slot, who)
  @steps.push(Step { time, who, action })
  if @slot_rng.chance(0.5) {
    @steps.push(Step { time: time + @slot_rng.below(30), who: other, action })
  }
}

// Whom a free or a handover names. That's usually the likeliest holder, who then no longer is.
fn Planner.draw_holder(edit self, slot: SlotName, other: Name) -> Name {
  if @slot_rng.chance(0.8) { @takers.swap_remove(slot) else other } else { other }
}

fn Planner.draw_member(edit self) -> Name {
  members = @hosts + onlookers
  members[@slot_rng.below(members.size)]
}

// Adds a host, retires one, or does both.
fn Planner.plan_change(edit self) -> Change {
  var change = Change {}
  host_count = @hosts.size + @newcomers.size
  if not @hosts.is_empty() and (host_count >= max_hosts or @rng.chance(0.7)) {
    change.retire.add(@hosts.swap_remove(@rng.below(@hosts.size)))
  }

  if change.retire.is_empty() or host_count <= 2 or @rng.chance(0.5) {
    newcomer = @new_name()
    change.add.add(newcomer)
    @newcomers.push(newcomer)
  }

  change
}
