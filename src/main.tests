// These tests run the real main on a simulated machine, and check what it prints and how it exits.
// main_hosts.tests and main_slots.tests play the roster's rules in the same way.
import server/scenarios { CommandResult, run_command }
import ./moves { Member, Move, step_of }

const fork: [u8] = embed "../examples/fork.txt"
const slots: [u8] = embed "../examples/slots.txt"
const readme: [u8] = embed "../README.md"
const fork_output: [u8] = embed "golden/fork.out"
const shortcuts_output: [u8] = embed "golden/shortcuts.out"
const crashed_handover_output: [u8] = embed "golden/crashed-handover.out"
const churn_output: [u8] = embed "golden/churn.out"
pub const calm = "--loss 0 --repeats 0 --late 0"

pub fn with_tool(scene: fn()) {
  scenarios.run(main, autostart: false, files: [("fork.txt", fork.utf8_lossy())], scene)
}

// A brief transcript shouldn't depend on the seed, so this tries several.
pub fn expect_brief(input: Str, output: Str, options: Str = "", exit_code: u8 = 0) {
  with_tool(() => {
    for seed in 1..=5 {
      expect run_command("run --brief --seed {seed} {options}", input: input)
        == CommandResult { exit_code, stdout: "{output}\n" }
    }
  })
}

// Full transcripts.

test "a run prints each operation's graph, the result and the audit" with scenarios {
  with_tool(() => {
    expect run_command("run fork.txt {calm}") == CommandResult { stdout: fork_output.utf8_lossy() }
  })
}

test "a seed fixes the times, graphs and message count of a run with shortcuts and an outage"
    with scenarios {
  input = """
    hosts ann bob cy
    0 ann write Reviews
    1000 dee change +dee -ann
    2000 eve change +eve -bob
    3000 uma take May
    4000 dee sleep
    4000 eve sleep
    5000 vic read
    """
  with_tool(() => {
    expect run_command("run {calm}", input: input)
      == CommandResult { exit_code: 3, stdout: shortcuts_output.utf8_lossy() }
  })
}

test "a seed fixes which messages are lost, in a run with a crashed handover" with scenarios {
  input = """
    hosts ann bob cy
    0 ann write Reviews
    0 dee change +dee -ann
    0 eve change +eve -bob
    3000 uma take May
    4000 vic take May from uma
    4001 vic sleep
    """
  with_tool(() => {
    expect run_command("run --seed 3 --loss 5", input: input)
      == CommandResult { exit_code: 3, stdout: crashed_handover_output.utf8_lossy() }
  })
}

test "a take prints its graph, and the final roster has the slots" with scenarios {
  with_tool(() => {
    lines =
      run_command("run", input: "hosts ann\n0 dee take May").stdout.lines().map(line => copy line)
    expect lines[2].ends_with("begins: take May") and lines[3].ends_with("has taken May")
    expect lines[4].trim() == "C0 [ann] finished here"
    expect lines.has("Final roster  the blank roster; May: dee")
  })
}

test "a handover begins with its whole request, and prints its graph" with scenarios {
  with_tool(() => {
    output =
      run_command("run", input: "hosts ann\n0 dee take May\n9000 eve take May from dee").stdout
    lines = output.lines()
    expect lines[5].ends_with("begins: take May from dee") and lines[6].ends_with("has taken May")
    expect lines[7].trim() == "C0 [ann] finished here"
  })
}

// Brief transcripts.

test "a brief run groups its events by computer, in byte order" with scenarios {
  expect_brief(
    """
      hosts bob ann Zed
      0 bob write first
      0 bob read
      3000 ann sleep
      4000 Zed read
      8000 ann wake
      """,
    """
      Zed: has read "first" (version 1, by bob)
      ann: falls asleep
      ann: wakes up
      bob: has saved "first" (version 1, by bob)
      bob: has read "first" (version 1, by bob)
      (visitor): has read "first" (version 1, by bob)
      Final hosts: Zed ann bob
      """,
  )
}

test "a file may have comments, steps out of order, any text, and sleeps and wakes that do nothing"
    with scenarios {
  input = """
    # Steps needn't be in order.
    hosts ann bob cy

    30000 bob write
    0 ann write Room #4: Zoë
    10000 cy wake
    10000 cy read
    20000 cy sleep
    21000 cy sleep
    40000 dee read
    """
  output = """
    ann: has saved "Room #4: Zoë" (version 1, by ann)
    bob: has saved "" (version 2, by bob)
    cy: has read "Room #4: Zoë" (version 1, by ann)
    cy: falls asleep
    dee: has read "" (version 2, by bob)
    (visitor): has read "" (version 2, by bob)
    Final hosts: ann bob cy
    """
  with_tool(() => {
    scenarios.write_file("plan.txt", "{input}\n")
    expect run_command("run plan.txt --brief") == CommandResult { stdout: "{output}\n" }
  })
}

// README.md.

test "README.md's examples run as shown" with scenarios {
  (name, scenario, options) = each(("fork", fork, calm), ("slots", slots, "--brief"))
  with_tool(() => {
    result = run_command("run {options}", input: scenario.utf8_lossy())
    expect result.exit_code == 0
    expect readme.contains("```\n{scenario.utf8_lossy()}```")
    expect readme.contains("tmp/main run examples/{name}.txt {options}")
    expect readme.contains("```\n{result.stdout}```")
  })
}

// Bad input.

test "a bad line, a missing file or a bad option exits with 2" with scenarios {
  with_tool(() => {
    expect run_command("run", input: "hosts ann\n0 ann change +bob -bob")
      == CommandResult { exit_code: 2, stderr: "roster: line 2: a computer is named twice\n" }
    expect run_command(
      "run --brief",
      input: "hosts ann bob cy\n0 dee take April\n10 dee free April\n",
    )
      == CommandResult {
        exit_code: 2,
        stderr: "roster: line 3: a free names a slot and one member, as in `free April dee`\n",
      }

    expect run_command("run missing")
      == CommandResult { exit_code: 2, stderr: "roster: \"missing\": no such file or folder\n" }
    expect run_command("run fork.txt --loss 101").exit_code == 2
  })
}

test "a bad line's number counts comments and blank lines" with scenarios {
  with_tool(() => {
    input = "# One host, and a slip.\nhosts ann\n\n0 ann write Reviews\n10 dee change +dee -dee\n"
    expect run_command("run", input: input)
      == CommandResult { exit_code: 2, stderr: "roster: line 5: a computer is named twice\n" }
  })
}

test "a handover with a word missing is bad input" with scenarios {
  with_tool(() => {
    input = "hosts ann bob cy\n0 dee take May\n10 eve take May from dee\n20 fay take May from\n"
    expect run_command("run --brief", input: input) == CommandResult {
      exit_code: 2,
      stderr: "roster: line 4: a handover names a slot and one member, as in `take April from dee`\n",
    }
  })
}

// Exit codes, when a request is left waiting.

test "a stuck request is shown where it waits, and exits with 3" with scenarios {
  with_tool(() => {
    result =
      run_command("run", input: "hosts ann\n0 ann change +bob\n3000 bob sleep\n4000 ann read")
    expect result.exit_code == 3
    expect result.stdout.contains("C1 [ann bob] waiting for a majority")
    expect result.stdout.contains("The roster can't be read until more hosts wake up.")
  })
}

test "a request whose own computer crashed doesn't blame the hosts" with scenarios {
  with_tool(() => {
    result = run_command("run", input: "hosts ann bob cy\n0 dee read\n1 dee sleep")
    expect result.exit_code == 3
    expect result.stdout.contains("C0 [ann bob cy] waiting for dee to wake up")
  })
}

test "a request that never began on a sleeping computer exits with 3" with scenarios {
  expect_brief(
    """
      hosts ann bob cy
      0 ann sleep
      1 ann write hi
      """,
    """
      ann: falls asleep
      ann: never begins: write hi
      (visitor): has read the blank roster
      Final hosts: ann bob cy
      """,
    exit_code: 3,
  )
}

test "a request to a computer that has switched off exits with 0, and so does a sleeper with none"
    with scenarios {
  expect_brief(
    """
      hosts ann bob cy
      0 dee sleep
      1 dee write hi
      1000 bob change -ann
      20000 ann sleep
      21000 ann read
      30000 dee wake
      40000 dee sleep
      """,
    """
      ann: is told that it may switch off
      ann: switches off
      ann: never begins: read
      bob: has completed -ann
      dee: falls asleep
      dee: wakes up
      dee: has saved "hi" (version 1, by dee)
      dee: falls asleep
      (visitor): has read "hi" (version 1, by dee)
      Final hosts: bob cy
      """,
  )
}

// The moves that decide whether a request is answered.
type ExitMove = Move where it is :read | :retire(_) | :sleep | :wake
type ExitMoves = List<(u8, Member, ExitMove)> where it.size <= 10

test "the exit code is 0 just if all who haven't switched off had every request answered" (
  moves: ExitMoves,
  is_hurried: Bool,
) with scenarios {
  var input = "hosts ann bob cy", asked: Map<Text, Int> = Map.of_pairs([("(visitor)", 1)])
  for (time, who, move) in moves {
    step = step_of(Int(time) * if is_hurried { 1 } else { 1000 }, "{who}", move)
    input.add("\n{step.line()}")
    if move is :read | :retire(_) { asked.increment("{who}") }
  }

  with_tool(() => {
    result = run_command("run --brief", input: input)
    is_all_answered = asked.all((who, count) => {
      answers = result.stdout.count("{who}: has ") + result.stdout.count("{who}: is refused")
      answers == count or result.stdout.contains("{who}: switches off")
    })

    expect result.exit_code == if is_all_answered { 0 } else { 3 }
  })
}

// churn and soak.

test "a seed fixes the scenario that churn prints" with scenarios {
  with_tool(() => {
    expect run_command("churn --seed 7 --bursts 2")
      == CommandResult { stdout: churn_output.utf8_lossy() }
  })
}

test "a seed fixes what a soak counts" with scenarios {
  with_tool(() => {
    expect run_command("soak --seed 7 --runs 20") == CommandResult {
      stdout: "Every rule held in 20 runs, with 514 requests and 82 departures.\n",
    }
  })
}

test "churn and run repeat a soak's run" with scenarios {
  with_tool(() => {
    played = run_command("run --seed 7", input: run_command("churn --seed 7").stdout).stdout
    requests = played.count("finished here")
    departures = played.count("switches off")
    expect run_command("soak --seed 7 --runs 1") == CommandResult {
      stdout: "Every rule held in 1 run, with {requests} requests and {departures} departures.\n",
    }
  })
}

test "a soak can use the last seed, but can't go past it" with scenarios {
  with_tool(() => {
    expect run_command("soak --seed {Int.max_value()} --runs 1").exit_code == 0
    expect run_command("soak --seed {Int.max_value()} --runs 2").exit_code == 2
  })
}
