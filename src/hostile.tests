// The simulated network soon spreads news to everyone, which can hide a missing step. These tests
// keep cutting it into small groups, and hold all other messages back for as long as they like.
import random
import ./audit
import ./bench { Bench, change }
import ./config { Name }
import ./helpers { names, trio }
import ./history { History }

fn Bench.play_hostile_schedule(edit self, seed: Int) {
  var rng = random.new(seed)
  everyone = @nodes.keys()
  for turn in 0..60 {
    name = everyone[rng.below(everyone.size)]
    if not @nodes[name].is_busy() {
      (founder, newcomer) = (everyone[rng.below(3)], everyone[3 + rng.below(3)])
      @start(name, match rng.below(6) {
        0 => :read
        1..=2 => :write("turn {turn}")
        3 => change("+{newcomer}")
        4 => change("-{everyone[rng.below(everyone.size)]}")
        else => change("+{newcomer} -{founder}")
      })
    }

    if rng.chance(0.3) { @apply(name, @nodes[name].tick()) }

    hosts = (@nodes[name].current_walk() else panic("it has a request")).at.hosts()
    expect not hosts.is_empty()
    group = (rng.sample(hosts, hosts.size / 2 + 1) + [name]).join(" ")
    for _ in 0..rng.below(30) {
      if @deliver_own(name, group) { @expect_newest_edit_is_safe() }
    }
  }
}

// Like deliver_one, but only for the queries of one computer and the answers to them.
fn Bench.deliver_own(edit self, name: Name, among: Str) -> Bool {
  group = names(among)
  index = @in_flight.find_last_where(((from, envelope)) => match envelope.message {
    :query(_, _) | :ask_directions => from == name and group.has(envelope.to)
    else => envelope.to == name and group.has(from)
  }) else return false

  @deliver(index)
  true
}

// Most hosts of the latest configuration have each roster that was saved or read, or a newer one.
fn Bench.expect_newest_edit_is_safe(self) {
  reports =
    @entries.filter_map(entry => if entry.event is :finished(report) { report } else { none })
  latest = reports.max_by(report => report.config.change_count()) else return
  hosts = latest.config.hosts()
  for report in reports {
    if report.outcome is :read(record) | :wrote(record) {
      behind =
        hosts.count(host => @nodes[host].replica.knowledge.record.stamp.is_older_than(record.stamp))
      expect 2 * behind < hosts.size
    }
  }
}

test "the rules hold under hostile schedules" {
  set_time_limit(120s)
  batch = each(0..4)
  for seed in 100 * batch..100 * (batch + 1) {
    var bench = Bench()
    bench.play_hostile_schedule(seed)
    bench.settle("ann bob cy dee eve fay")
    expect bench.nodes.all((_, node) => not node.is_busy())

    history = History {
      founding: trio(),
      entries: bench.entries,
      messages_sent: 0,
      messages_lost: 0,
    }

    expect audit.breaches(history) == []
  }
}
