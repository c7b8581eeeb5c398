// The command that drives the simulator.
import cli
import io
import system
import ./audit
import ./network { Percent, Weather }
import ./scenario
import ./simulation
import ./transcript

const rule_broken: u8 = 1
const bad_input: u8 = 2
const request_stuck: u8 = 3

// Simulates a shared roster whose hosts come and go.
data Options {
  command: Command,
  seed: Int = 1,         // fixes every random choice
  loss: Percent = 5,     // percent of messages that are lost
  repeats: Percent = 5,  // percent of messages that arrive twice
  late: Percent = 5,     // percent of messages that take up to 200 ms, and not 10
}

type Command =
  | run(file: cli.File?)  // play a scenario from a file or standard input, and print each graph

Options is cli.Cli { command as "COMMAND" }

fn main() -> u8 {
  options = cli.read<Options>("roster") catch e { return cli.report(e) }
  weather = Weather { loss: options.loss, repeats: options.repeats, late: options.late }
  match options.command {
    :run(file) => run(file?.path(), weather, options.seed)
  }
}

fn run(path: Path?, weather: Weather, seed: Int) -> u8 {
  bytes = io.reader_or_stdin(path).read_all() catch e { return io.report(bad_input, "roster: {e}") }
  text = bytes.utf8() else return io.report(bad_input, "roster: the scenario isn't UTF-8")
  plan = scenario.parse(text) catch e {
    message = system.unquoted_line(e.problem.message)
    return io.report(bad_input, "roster: line {e.line_number}: {message}")
  }

  history = simulation.run(plan, weather, seed)
  breaches = audit.breaches(history)
  for line in transcript.lines(history, breaches) { Console.print(line) }
  if not breaches.is_empty() { return rule_broken }
  if history.has_stuck_request() { request_stuck } else { 0 }
}
