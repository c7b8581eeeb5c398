// The command that drives the simulator.
import cli
import io
import system
import ./audit
import ./churn
import ./network { Percent, Weather }
import ./scenario
import ./simulation
import ./transcript

const rule_broken: u8 = 1
const bad_input: u8 = 2
const request_stuck: u8 = 3

// Simulates a shared roster whose hosts come and go.
data Options {
  command: Command,
  seed: Int = 1,         // fixes every random choice
  loss: Percent = 5,     // percent of messages that are lost
  repeats: Percent = 5,  // percent of messages that arrive twice
  late: Percent = 5,     // percent of messages that take up to 200 ms, and not 10
}

type Command =
  // play a scenario from a file or standard input, and print each graph
  | run(file: cli.File?, Run)
  | churn(Churn)  // print a random scenario in which departures overlap edits
  | soak(Soak)    // play many random scenarios, and check the rules in each

data Run {
  brief: Bool,  // print just what happened to each computer, with no times or graphs
}

data Churn {
  bursts: Count = 3,  // how many bursts of overlapping steps
}

data Soak {
  runs: Count = 1000,  // how many seeds to try, counting up from --seed
  bursts: Count = 3,   // how many bursts of overlapping steps in each
}

type Count = Int where it >= 1

Options is cli.Cli { command as "COMMAND" }
Run is cli.Cli
Churn is cli.Cli
Soak is cli.Cli

fn main() -> u8 {
  options = cli.read<Options>("roster") catch e { return cli.report(e) }
  weather = Weather { loss: options.loss, repeats: options.repeats, late: options.late }
  match options.command {
    :run(file, Run { brief }) => run(file?.path(), brief, weather, options.seed)
    :churn(Churn { bursts }) => {
      for line in churn.scenario(bursts, options.seed).lines() { Console.print(line) }
      0
    }
    :soak(plan) => soak(plan, weather, options.seed)
  }
}

fn run(path: Path?, is_brief: Bool, weather: Weather, seed: Int) -> u8 {
  bytes = io.reader_or_stdin(path).read_all() catch e { return io.report(bad_input, "roster: {e}") }
  text = bytes.utf8() else return io.report(bad_input, "roster: the scenario isn't UTF-8")
  plan = scenario.parse(text) catch e {
    message = system.unquoted_line(e.problem.message)
    return io.report(bad_input, "roster: line {e.line_number}: {message}")
  }

  history = simulation.run(plan, weather, seed)
  breaches = audit.breaches(history)
  lines = if is_brief {
    transcript.brief_lines(history, breaches)
  } else {
    transcript.lines(history, breaches)
  }

  for line in lines { Console.print(line) }
  if not breaches.is_empty() { return rule_broken }
  if history.has_stuck_request() { request_stuck } else { 0 }
}

// Stops at the first run that goes wrong. `churn` and `run` repeat it, given the same options.
fn soak(plan: Soak, weather: Weather, first_seed: Int) -> u8 {
  last_seed = first_seed.checked_add(plan.runs - 1)
    else return io.report(bad_input, "roster: --seed is too large for that many runs")

  var requests = 0, departures = 0
  for seed in first_seed..=last_seed {
    history = simulation.run(churn.scenario(plan.bursts, seed), weather, seed)
    if audit.breaches(history).first() is some(breach) {
      Console.print("seed {seed}: {transcript.breach_text(breach)}")
      return rule_broken
    }

    if history.has_stuck_request() {
      Console.print("seed {seed}: a request is stuck")
      return request_stuck
    }

    requests += history.entries.count(entry => entry.event is :finished(_))
    departures += history.entries.count(entry => entry.event is :switched_off)
  }

  Console.print(
    "Every rule held in {plan.runs.with_noun("run", "runs")}, with {requests.with_noun("request", "requests")} and {departures.with_noun("departure", "departures")}."
  )
  0
}
