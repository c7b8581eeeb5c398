// These tests run the real main on a simulated machine.
import server/scenarios { CommandResult, run_command }
import ./moves { Member, Move, step_of }

const fork: [u8] = embed "../examples/fork.txt"
const fork_output: [u8] = embed "golden/fork.out"
const shortcuts_output: [u8] = embed "golden/shortcuts.out"
const crashed_handover_output: [u8] = embed "golden/crashed-handover.out"
const churn_output: [u8] = embed "golden/churn.out"
const fair = "--loss 0 --repeats 0 --late 0"

fn with_tool(scene: fn()) {
  scenarios.run(main, autostart: false, files: [("fork.txt", fork.utf8_lossy())], scene)
}

test "a run prints each operation's graph, the result and the audit" with scenarios {
  with_tool(() => {
    expect run_command("run fork.txt {fair}") == CommandResult { stdout: fork_output.utf8_lossy() }
  })
}

test "a refusal says why" with scenarios {
  with_tool(() => {
    input = "hosts ann bob\n0 cy change -dee\n0 cy change -ann\n0 cy change +ann\n0 cy change -bob"
    result = run_command("run", input: input)
    expect result.exit_code == 0
    expect result.stdout.contains("is refused: dee isn't a host")
    expect result.stdout.contains("is refused: ann was retired")
    expect result.stdout.contains("no host would be left")
  })
}

test "a stuck request is shown where it waits, and exits with 3" with scenarios {
  with_tool(() => {
    result =
      run_command("run", input: "hosts ann\n0 ann change +bob\n3000 bob sleep\n4000 ann read")
    expect result.exit_code == 3
    expect result.stdout.contains("C1 [ann bob] waiting for a majority")
    expect result.stdout.contains("The roster can't be read until more hosts wake up.")
  })
}

test "a request whose own computer crashed doesn't blame the hosts" with scenarios {
  with_tool(() => {
    result = run_command("run", input: "hosts ann bob cy\n0 dee read\n1 dee sleep")
    expect result.exit_code == 3
    expect result.stdout.contains("C0 [ann bob cy] waiting for dee to wake up")
  })
}

test "bad input exits with 2" with scenarios {
  with_tool(() => {
    expect run_command("run", input: "hosts ann\n0 ann change +bob -bob")
      == CommandResult { exit_code: 2, stderr: "roster: line 2: a computer is named twice\n" }
    expect run_command(
      "run --brief",
      input: "hosts ann bob cy\n0 dee take April\n10 dee free April\n",
    )
      == CommandResult {
        exit_code: 2,
        stderr: "roster: line 3: a free names a slot and one member, as in `free April dee`\n",
      }

    expect run_command("run missing")
      == CommandResult { exit_code: 2, stderr: "roster: \"missing\": no such file or folder\n" }
    expect run_command("run fork.txt --loss 101").exit_code == 2
  })
}

test "churn and run repeat a soak's run" with scenarios {
  with_tool(() => {
    played = run_command("run --seed 7", input: run_command("churn --seed 7").stdout).stdout
    requests = played.count("finished here")
    departures = played.count("switches off")
    expect run_command("soak --seed 7 --runs 1") == CommandResult {
      stdout: "Every rule held in 1 run, with {requests} requests and {departures} departures.\n",
    }
  })
}

test "a soak can use the last seed, but can't go past it" with scenarios {
  with_tool(() => {
    expect run_command("soak --seed {Int.max_value()} --runs 1").exit_code == 0
    expect run_command("soak --seed {Int.max_value()} --runs 2").exit_code == 2
  })
}

// A brief transcript shouldn't depend on the seed, so this tries several.
fn expect_brief(input: Str, output: Str, options: Str = "", exit_code: u8 = 0) {
  with_tool(() => {
    for seed in 1..=5 {
      expect run_command("run --brief --seed {seed} {options}", input: input)
        == CommandResult { exit_code, stdout: "{output}\n" }
    }
  })
}

test "a brief run groups its events by computer, in byte order" with scenarios {
  expect_brief(
    """
      hosts bob ann Zed
      0 bob write first
      0 bob read
      3000 ann sleep
      4000 Zed read
      8000 ann wake
      """,
    """
      Zed: has read "first" (version 1, by bob)
      ann: falls asleep
      ann: wakes up
      bob: has saved "first" (version 1, by bob)
      bob: has read "first" (version 1, by bob)
      (visitor): has read "first" (version 1, by bob)
      Final hosts: Zed ann bob
      """,
  )
}

test "a change is stuck without a majority of the current hosts, and no final hosts are shown"
    with scenarios {
  expect_brief(
    """
      hosts ann bob cy
      0 bob sleep
      0 cy sleep
      1000 ann change -bob -cy
      """,
    """
      ann: is stuck
      bob: falls asleep
      cy: falls asleep
      (visitor): is stuck
      """,
    exit_code: 3,
  )
}

test "a retired proposer doesn't wait for good, and the host that it missed can be retired again"
    with scenarios {
  expect_brief(
    """
      hosts ann bob cy
      100 cy sleep
      1000 dee change +dee -cy
      10000 eve change +eve -dee
      20000 dee read
      30000 cy wake
      40000 cy read
      50000 ann change -cy
      """,
    """
      ann: has completed -cy
      cy: falls asleep
      cy: wakes up
      cy: has read the blank roster
      cy: is told that it may switch off
      cy: switches off
      dee: has completed +dee -cy
      dee: is told that it may switch off
      dee: switches off
      dee: never begins: read
      eve: has completed +eve -dee
      (visitor): has read the blank roster
      Final hosts: ann bob eve
      """,
  )
}

test "a retired proposer waits for a host that soon wakes up" with scenarios {
  expect_brief(
    """
      hosts ann bob cy
      0 cy sleep
      1000 ann change -ann -cy
      5000 cy wake
      """,
    """
      ann: has completed -ann -cy
      ann: is told that it may switch off
      ann: switches off
      cy: falls asleep
      cy: wakes up
      cy: is told that it may switch off
      cy: switches off
      (visitor): has read the blank roster
      Final hosts: bob
      """,
  )
}

test "a change that would leave too few hosts awake is refused, and the roster goes on"
    with scenarios {
  expect_brief(
    """
      hosts ann bob cy
      0 ann write March: Ann
      1000 cy sleep
      2000 bob change -ann
      4000 dee read
      20000 eve change +eve -cy
      """,
    """
      ann: has saved "March: Ann" (version 1, by ann)
      bob: is refused: too few of the remaining hosts answered
      cy: falls asleep
      dee: has read "March: Ann" (version 1, by ann)
      eve: has completed +eve -cy
      (visitor): has read "March: Ann" (version 1, by ann)
      Final hosts: ann bob eve
      """,
  )
}

test "the other reasons for refusal come first, and a refusal blocks no retirement" with scenarios {
  expect_brief(
    """
      hosts ann bob cy
      0 cy sleep
      1000 bob change -ann
      20000 ann change -bob -zed
      40000 ann change -ann -bob -cy
      60000 ann change -bob -cy
      """,
    """
      ann: is refused: zed isn't a host
      ann: is refused: counting retirements under way, no host would be left
      ann: has completed -bob -cy
      bob: is refused: too few of the remaining hosts answered
      bob: is told that it may switch off
      bob: switches off
      cy: falls asleep
      (visitor): has read the blank roster
      Final hosts: ann
      """,
  )
}

test "a refused change can be asked for again, even on the worst network" with scenarios {
  expect_brief(
    """
      hosts ann
      0 dee sleep
      1000 ann change +dee
      60000 dee wake
      61000 ann change +dee
      """,
    """
      ann: is refused: too few of the remaining hosts answered
      ann: has completed +dee
      dee: falls asleep
      dee: wakes up
      (visitor): has read the blank roster
      Final hosts: ann dee
      """,
    options: "--loss 100",
  )
}

test "a change waits for a host to wake up, and only needs most of them" with scenarios {
  expect_brief(
    """
      hosts ann
      0 bob sleep
      0 cy sleep
      1000 ann change +bob
      5000 bob wake
      20000 ann change +cy
      """,
    """
      ann: has completed +bob
      ann: has completed +cy
      bob: falls asleep
      bob: wakes up
      cy: falls asleep
      (visitor): has read the blank roster
      Final hosts: ann bob cy
      """,
  )
}

test "a proposer's sleep doesn't count, and it follows the hosts that changed meanwhile"
    with scenarios {
  expect_brief(
    """
      hosts ann
      0 dee sleep
      100 fay change +dee
      1000 fay sleep
      2000 dee wake
      3000 eve change +eve -ann
      20000 fay wake
      """,
    """
      ann: is told that it may switch off
      ann: switches off
      dee: falls asleep
      dee: wakes up
      eve: has completed +eve -ann
      fay: falls asleep
      fay: wakes up
      fay: has completed +dee
      (visitor): has read the blank roster
      Final hosts: dee eve
      """,
    options: "--loss 0 --late 0",
  )
}

test "takes of different slots and an edit, all at once, are all kept" with scenarios {
  expect_brief(
    """
      hosts ann bob cy
      0 ann write Reviews
      5000 dee take April
      5000 eve take May
      5000 bob write Reviews for 2027
      20000 cy read
      """,
    """
      ann: has saved "Reviews" (version 1, by ann)
      bob: has saved "Reviews for 2027" (version 2, by bob)
      cy: has read "Reviews for 2027" (version 2, by bob); April: dee, May: eve
      dee: has taken April
      eve: has taken May
      (visitor): has read "Reviews for 2027" (version 2, by bob); April: dee, May: eve
      Final hosts: ann bob cy
      """,
  )
}

test "a take prints its graph, and the final roster has the slots" with scenarios {
  with_tool(() => {
    lines =
      run_command("run", input: "hosts ann\n0 dee take May").stdout.lines().map(line => copy line)
    expect lines[2].ends_with("begins: take May") and lines[3].ends_with("has taken May")
    expect lines[4].trim() == "C0 [ann] finished here"
    expect lines.has("Final roster  the blank roster; May: dee")
  })
}

test "of two takes at once, each may be refused in the other's name" with scenarios {
  with_tool(() => {
    result =
      run_command("run --brief {fair}", input: "hosts ann bob cy\n0 dee take May\n0 eve take May")
    expect result.stdout.starts_with("dee: is refused: eve is also signing up for May\n")
  })
}

test "a slot is only freed from the member who is named, and then anyone can take it"
    with scenarios {
  expect_brief(
    """
      hosts ann bob cy
      0 dee take May
      5000 eve take May
      10000 dee take May
      15000 ann free May eve
      20000 ann free June eve
      25000 bob free May dee
      30000 eve take May
      35000 bob free May dee
      40000 eve take april
      40000 eve take April
      40000 eve take 2027-12
      40000 eve write Done
      """,
    """
      ann: is refused: May is taken by dee
      ann: has freed June
      bob: has freed May
      bob: is refused: May is taken by eve
      dee: has taken May
      dee: has taken May
      eve: is refused: May is taken by dee
      eve: has taken May
      eve: has taken april
      eve: has taken April
      eve: has taken 2027-12
      eve: has saved "Done" (version 1, by eve)
      (visitor): has read "Done" (version 1, by eve); 2027-12: eve, April: eve, May: eve, april: eve
      Final hosts: ann bob cy
      """,
  )
}

test "slots move with the roster, and a member keeps them when its computer goes" with scenarios {
  expect_brief(
    """
      hosts ann bob cy
      0 ann take 2027-03
      5000 dee change +dee -ann
      5000 eve change +eve -bob
      5000 uma take 2027-04
      5005 vic take 2027-05
      20000 fay change +fay -cy
      40000 wes take 2027-03
      45000 ann free 2027-03 ann
      50000 wes free 2027-03 ann
      60000 wes take 2027-03
      """,
    """
      ann: has taken 2027-03
      ann: is told that it may switch off
      ann: switches off
      ann: never begins: free 2027-03 ann
      bob: is told that it may switch off
      bob: switches off
      cy: is told that it may switch off
      cy: switches off
      dee: has completed +dee -ann
      eve: has completed +eve -bob
      fay: has completed +fay -cy
      uma: has taken 2027-04
      vic: has taken 2027-05
      wes: is refused: 2027-03 is taken by ann
      wes: has freed 2027-03
      wes: has taken 2027-03
      (visitor): has read the blank roster; 2027-03: wes, 2027-04: uma, 2027-05: vic
      Final hosts: dee eve fay
      """,
  )
}

test "a take whose member slept through a free is judged afresh" with scenarios {
  expect_brief(
    """
      hosts ann bob cy
      1000 dee take April
      1000 dee sleep
      1000 fay take May
      1000 fay sleep
      5000 ann free April dee
      5000 bob free May fay
      10000 eve take April
      15000 cy read
      20000 dee wake
      20000 fay wake
      """,
    """
      ann: has freed April
      bob: has freed May
      cy: has read the blank roster; April: eve
      dee: falls asleep
      dee: wakes up
      dee: is refused: April is taken by eve
      eve: has taken April
      fay: falls asleep
      fay: wakes up
      fay: has taken May
      (visitor): has read the blank roster; April: eve, May: fay
      Final hosts: ann bob cy
      """,
    options: "--loss 0 --late 0 --repeats 0",
  )
}

test "a host that missed a take or a free doesn't bring back the old state" with scenarios {
  expect_brief(
    """
      hosts ann bob cy
      0 dee take April
      5000 cy sleep
      10000 bob free April dee
      15000 ann sleep
      15000 cy wake
      20000 cy read
      25000 dee take April
      30000 bob sleep
      30000 ann wake
      35000 ann read
      """,
    """
      ann: falls asleep
      ann: wakes up
      ann: has read the blank roster; April: dee
      bob: has freed April
      bob: falls asleep
      cy: falls asleep
      cy: wakes up
      cy: has read the blank roster
      dee: has taken April
      dee: has taken April
      (visitor): has read the blank roster; April: dee
      Final hosts: ann bob cy
      """,
  )
}

test "takes and frees finish on the worst network" with scenarios {
  expect_brief(
    """
      hosts ann
      0 dee sleep
      1000 ann change +dee
      2000 eve take week_1
      200000 bob take week_1
      400000 eve free week_1 eve
      600000 bob take week_1
      """,
    """
      ann: is refused: too few of the remaining hosts answered
      bob: is refused: week_1 is taken by eve
      bob: has taken week_1
      dee: falls asleep
      eve: has taken week_1
      eve: has freed week_1
      (visitor): has read the blank roster; week_1: bob
      Final hosts: ann
      """,
    options: "--loss 100",
  )
}

test "a take needs a majority, even if the slot is the taker's own" with scenarios {
  expect_brief(
    """
      hosts ann bob cy
      0 ann take April
      5000 bob sleep
      5000 cy sleep
      10000 ann take April
      11000 ann free April ann
      """,
    """
      ann: has taken April
      ann: is stuck
      ann: never begins: free April ann
      bob: falls asleep
      cy: falls asleep
      (visitor): is stuck
      """,
    exit_code: 3,
  )
}

test "a handover gives the taker one of the giver's slots" with scenarios {
  expect_brief(
    """
      hosts ann bob cy
      0 ann write Reviews
      0 dee take April
      0 dee take May
      10000 eve take May from dee
      20000 cy read
      """,
    """
      ann: has saved "Reviews" (version 1, by ann)
      cy: has read "Reviews" (version 1, by ann); April: dee, May: eve
      dee: has taken April
      dee: has taken May
      eve: has taken May
      (visitor): has read "Reviews" (version 1, by ann); April: dee, May: eve
      Final hosts: ann bob cy
      """,
  )
}

test "a handover is an ordinary take unless the giver holds the slot" with scenarios {
  expect_brief(
    """
      hosts ann bob cy
      0 eve take May
      10000 fay take May from dee
      20000 fay take May from fay
      30000 eve take May from dee
      40000 eve take May from eve
      50000 fay take June from nobody
      60000 ann take July from ann
      """,
    """
      ann: has taken July
      eve: has taken May
      eve: has taken May
      eve: has taken May
      fay: is refused: May is taken by eve
      fay: is refused: May is taken by eve
      fay: has taken June
      (visitor): has read the blank roster; July: ann, June: fay, May: eve
      Final hosts: ann bob cy
      """,
  )
}

test "a slot that was handed over can be taken back, handed on and freed" with scenarios {
  expect_brief(
    """
      hosts ann bob cy
      0 dee take May
      10000 eve take May from dee
      20000 dee take May
      30000 ann free May dee
      40000 dee take May from eve
      50000 bob read
      60000 fay take May from dee
      70000 ann free May fay
      80000 bob read
      90000 eve take May
      """,
    """
      ann: is refused: May is taken by eve
      ann: has freed May
      bob: has read the blank roster; May: dee
      bob: has read the blank roster
      dee: has taken May
      dee: is refused: May is taken by eve
      dee: has taken May
      eve: has taken May
      eve: has taken May
      fay: has taken May
      (visitor): has read the blank roster; May: eve
      Final hosts: ann bob cy
      """,
  )
}

test "a giver may be asleep or retired, while the hosts change" with scenarios {
  expect_brief(
    """
      hosts ann bob cy
      0 ann take April
      0 uma take May
      10000 uma sleep
      10000 dee change +dee -ann
      30000 eve change +eve -bob
      30000 fay change +fay -cy
      30000 vic take April from ann
      30005 wes take May from uma
      60000 uma wake
      60000 uma read
      """,
    """
      ann: has taken April
      ann: is told that it may switch off
      ann: switches off
      bob: is told that it may switch off
      bob: switches off
      cy: is told that it may switch off
      cy: switches off
      dee: has completed +dee -ann
      eve: has completed +eve -bob
      fay: has completed +fay -cy
      uma: has taken May
      uma: falls asleep
      uma: wakes up
      uma: has read the blank roster; April: vic, May: wes
      vic: has taken April
      wes: has taken May
      (visitor): has read the blank roster; April: vic, May: wes
      Final hosts: dee eve fay
      """,
  )
}

test "two members can swap slots, even on the worst network" with scenarios {
  expect_brief(
    """
      hosts ann bob cy
      0 dee take April
      0 eve take May
      200000 dee take May from eve
      200000 eve take April from dee
      """,
    """
      dee: has taken April
      dee: has taken May
      eve: has taken May
      eve: has taken April
      (visitor): has read the blank roster; April: eve, May: dee
      Final hosts: ann bob cy
      """,
    options: "--loss 100",
  )
}

test "a slot or a member may be called `from`" with scenarios {
  expect_brief(
    """
      hosts ann
      0 from take from
      10000 ann take from from from
      20000 from take from
      """,
    """
      ann: has taken from
      from: has taken from
      from: is refused: from is taken by ann
      (visitor): has read the blank roster; from: ann
      Final hosts: ann
      """,
  )
}

test "a handover needs a majority, and waits its turn" with scenarios {
  expect_brief(
    """
      hosts ann bob cy
      0 dee take April
      10000 bob sleep
      10000 cy sleep
      20000 eve take April from dee
      21000 eve take May from ann
      """,
    """
      bob: falls asleep
      cy: falls asleep
      dee: has taken April
      eve: is stuck
      eve: never begins: take May from ann
      (visitor): is stuck
      """,
    exit_code: 3,
  )
}

test "a handover begins with its whole request, and prints its graph" with scenarios {
  with_tool(() => {
    output =
      run_command("run", input: "hosts ann\n0 dee take May\n9000 eve take May from dee").stdout
    lines = output.lines()
    expect lines[5].ends_with("begins: take May from dee") and lines[6].ends_with("has taken May")
    expect lines[7].trim() == "C0 [ann] finished here"
  })
}

test "a handover with a word missing is bad input" with scenarios {
  with_tool(() => {
    input = "hosts ann bob cy\n0 dee take May\n10 eve take May from dee\n20 fay take May from\n"
    expect run_command("run --brief", input: input) == CommandResult {
      exit_code: 2,
      stderr: "roster: line 4: a handover names a slot and one member, as in `take April from dee`\n",
    }
  })
}

test "a request that never began on a sleeping computer exits with 3" with scenarios {
  expect_brief(
    """
      hosts ann bob cy
      0 ann sleep
      1 ann write hi
      """,
    """
      ann: falls asleep
      ann: never begins: write hi
      (visitor): has read the blank roster
      Final hosts: ann bob cy
      """,
    exit_code: 3,
  )
}

test "a request to a computer that has switched off doesn't, and nor does a sleeper without one"
    with scenarios {
  expect_brief(
    """
      hosts ann bob cy
      0 dee sleep
      1 dee write hi
      1000 bob change -ann
      20000 ann sleep
      21000 ann read
      30000 dee wake
      40000 dee sleep
      """,
    """
      ann: is told that it may switch off
      ann: switches off
      ann: never begins: read
      bob: has completed -ann
      dee: falls asleep
      dee: wakes up
      dee: has saved "hi" (version 1, by dee)
      dee: falls asleep
      (visitor): has read "hi" (version 1, by dee)
      Final hosts: bob cy
      """,
  )
}

// The moves that decide whether a request is answered.
type ExitMove = Move where it is :read | :retire(_) | :sleep | :wake
type ExitMoves = List<(u8, Member, ExitMove)> where it.size <= 10

test "the exit code is 0 just if all who haven't switched off had every request answered" (
  moves: ExitMoves,
  is_hurried: Bool,
) with scenarios {
  var input = "hosts ann bob cy", asked: Map<Text, Int> = Map.of_pairs([("(visitor)", 1)])
  for (time, who, move) in moves {
    step = step_of(Int(time) * if is_hurried { 1 } else { 1000 }, "{who}", move)
    input.add("\n{step.line()}")
    if move is :read | :retire(_) { asked.increment("{who}") }
  }

  with_tool(() => {
    result = run_command("run --brief", input: input)
    is_all_answered = asked.all((who, count) => {
      answers = result.stdout.count("{who}: has ") + result.stdout.count("{who}: is refused")
      answers == count or result.stdout.contains("{who}: switches off")
    })

    expect result.exit_code == if is_all_answered { 0 } else { 3 }
  })
}

test "a change that's asked for during the wait for farewells has five seconds of its own"
    with scenarios {
  expect_brief(
    """
      hosts ann bob cy
      0 cy sleep
      0 zed sleep
      1000 ann change -ann -cy
      5000 ann change +zed
      9000 zed wake
      """,
    """
      ann: has completed -ann -cy
      ann: is told that it may switch off
      ann: has completed +zed
      ann: switches off
      cy: falls asleep
      zed: falls asleep
      zed: wakes up
      (visitor): has read the blank roster
      Final hosts: bob zed
      """,
  )
}

// Members m1, m2 and so on each take their own week, a minute apart.
fn weekly_takes(count: Int, start: Int) -> Text {
  List
    .filled_by(count, index => index + 1)
    .map(n => "\n{start + 60000 * n} m{n} take week-{n}")
    .join("")
}

// A line for each of those members' numbers, in the order of a brief transcript.
fn in_byte_order(count: Int, line: fn(Text) -> Text) -> List<Text> {
  List.filled_by(count, index => index + 1).map(n => "{n}").sorted().map(line)
}

fn weeks_taken(count: Int) -> Text {
  in_byte_order(count, n => "m{n}: has taken week-{n}").join("\n")
}

fn weeks_held(count: Int) -> Text { in_byte_order(count, n => "week-{n}: m{n}").join(", ") }

const outage = "hosts ann bob cy\n0 ann sleep\n0 bob sleep"

test "a hundred sign-ups wait out a day's outage" with scenarios {
  expect_brief(
    "{outage}{weekly_takes(100, 0)}\n86400000 ann wake",
    """
      ann: falls asleep
      ann: wakes up
      bob: falls asleep
      {weeks_taken(100)}
      (visitor): has read the blank roster; {weeks_held(100)}
      Final hosts: ann bob cy
      """,
  )
}

test "they're all stuck if the hosts never wake" with scenarios {
  stuck = in_byte_order(100, n => "m{n}: is stuck").join("\n")
  expect_brief(
    "{outage}{weekly_takes(100, 0)}",
    "ann: falls asleep\nbob: falls asleep\n{stuck}\n(visitor): is stuck",
    exit_code: 3,
  )
}

test "waiting members get directions from a host that wakes, even on the worst network"
    with scenarios {
  expect_brief(
    "hosts ann\n0 zed change +zed -ann\n600000 zed sleep{weekly_takes(12, 600000)}\n86400000 zed wake",
    """
      ann: is told that it may switch off
      ann: switches off
      {weeks_taken(12)}
      zed: has completed +zed -ann
      zed: falls asleep
      zed: wakes up
      (visitor): has read the blank roster; {weeks_held(12)}
      Final hosts: zed
      """,
    options: "--loss 100",
  )
}

test "a file may have comments, steps out of order, any text, and sleeps and wakes that do nothing"
    with scenarios {
  input = """
    # Steps needn't be in order.
    hosts ann bob cy

    30000 bob write
    0 ann write Room #4: Zoë
    10000 cy wake
    10000 cy read
    20000 cy sleep
    21000 cy sleep
    40000 dee read
    """
  output = """
    ann: has saved "Room #4: Zoë" (version 1, by ann)
    bob: has saved "" (version 2, by bob)
    cy: has read "Room #4: Zoë" (version 1, by ann)
    cy: falls asleep
    dee: has read "" (version 2, by bob)
    (visitor): has read "" (version 2, by bob)
    Final hosts: ann bob cy
    """
  with_tool(() => {
    scenarios.write_file("plan.txt", "{input}\n")
    expect run_command("run plan.txt --brief") == CommandResult { stdout: "{output}\n" }
  })
}

test "a change may repeat an earlier one, but is refused whole if it brings a retired host back"
    with scenarios {
  expect_brief(
    """
      hosts ann bob cy
      0 uma change -cy
      20000 uma change +ann
      40000 uma change -cy
      60000 uma change +dee +cy
      80000 uma change -dee
      """,
    """
      cy: is told that it may switch off
      cy: switches off
      uma: has completed -cy
      uma: has completed +ann
      uma: has completed -cy
      uma: is refused: cy was retired, and can only return under a new name
      uma: is refused: dee isn't a host
      (visitor): has read the blank roster
      Final hosts: ann bob
      """,
  )
}

test "a crashed handover blocks later ones, until the holder and then the taker are freed"
    with scenarios {
  // With this seed, eve falls asleep just after her bid has gone out.
  input = """
    hosts ann bob cy
    0 dee take May
    1000 eve take May from dee
    1030 eve sleep
    5000 fay take May from dee
    6000 ann free May eve
    7000 ann free May dee
    8000 ann free May eve
    9000 fay take May
    10000 eve wake
    """
  output = """
    ann: is refused: May is taken by dee
    ann: has freed May
    ann: has freed May
    dee: has taken May
    eve: falls asleep
    eve: wakes up
    eve: is refused: May is taken by fay
    fay: is refused: eve is also signing up for May
    fay: has taken May
    (visitor): has read the blank roster; May: fay
    Final hosts: ann bob cy
    """
  with_tool(() => {
    expect run_command("run --brief --seed 1 {fair}", input: input)
      == CommandResult { stdout: "{output}\n" }
  })
}

test "a bad line's number counts comments and blank lines" with scenarios {
  with_tool(() => {
    input = "# One host, and a slip.\nhosts ann\n\n0 ann write Reviews\n10 dee change +dee -dee\n"
    expect run_command("run", input: input)
      == CommandResult { exit_code: 2, stderr: "roster: line 5: a computer is named twice\n" }
  })
}

test "a seed fixes the times, graphs and message count of a run with shortcuts and an outage"
    with scenarios {
  input = """
    hosts ann bob cy
    0 ann write Reviews
    1000 dee change +dee -ann
    2000 eve change +eve -bob
    3000 uma take May
    4000 dee sleep
    4000 eve sleep
    5000 vic read
    """
  with_tool(() => {
    expect run_command("run {fair}", input: input)
      == CommandResult { exit_code: 3, stdout: shortcuts_output.utf8_lossy() }
  })
}

test "a seed fixes which messages are lost, in a run with a crashed handover" with scenarios {
  input = """
    hosts ann bob cy
    0 ann write Reviews
    0 dee change +dee -ann
    0 eve change +eve -bob
    3000 uma take May
    4000 vic take May from uma
    4001 vic sleep
    """
  with_tool(() => {
    expect run_command("run --seed 3 --loss 5", input: input)
      == CommandResult { exit_code: 3, stdout: crashed_handover_output.utf8_lossy() }
  })
}

test "a seed fixes the scenario that churn prints" with scenarios {
  with_tool(() => {
    expect run_command("churn --seed 7 --bursts 2")
      == CommandResult { stdout: churn_output.utf8_lossy() }
  })
}

test "a seed fixes what a soak counts" with scenarios {
  with_tool(() => {
    expect run_command("soak --seed 7 --runs 20") == CommandResult {
      stdout: "Every rule held in 20 runs, with 514 requests and 82 departures.\n",
    }
  })
}
