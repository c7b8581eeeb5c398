// Scenarios in which hosts are added, retired or down, played by the real main.
import server/scenarios { run_command }
import ./main { expect_brief, with_tool }

// Which changes are refused.

test "a refused change says why" with scenarios {
  with_tool(() => {
    input = "hosts ann bob\n0 cy change -dee\n0 cy change -ann\n0 cy change +ann\n0 cy change -bob"
    result = run_command("run", input: input)
    expect result.exit_code == 0
    expect result.stdout.contains("is refused: dee isn't a host")
    expect result.stdout.contains("is refused: ann was retired")
    expect result.stdout.contains("no host would be left")
  })
}

test "a change may repeat an earlier one, but is refused whole if it brings a retired host back"
    with scenarios {
  expect_brief(
    """
      hosts ann bob cy
      0 uma change -cy
      20000 uma change +ann
      40000 uma change -cy
      60000 uma change +dee +cy
      80000 uma change -dee
      """,
    """
      cy: is told that it may switch off
      cy: switches off
      uma: has completed -cy
      uma: has completed +ann
      uma: has completed -cy
      uma: is refused: cy was retired, and can only return under a new name
      uma: is refused: dee isn't a host
      (visitor): has read the blank roster
      Final hosts: ann bob
      """,
  )
}

test "a change that would leave too few hosts awake is refused, and the roster goes on"
    with scenarios {
  expect_brief(
    """
      hosts ann bob cy
      0 ann write March: Ann
      1000 cy sleep
      2000 bob change -ann
      4000 dee read
      20000 eve change +eve -cy
      """,
    """
      ann: has saved "March: Ann" (version 1, by ann)
      bob: is refused: too few of the remaining hosts answered
      cy: falls asleep
      dee: has read "March: Ann" (version 1, by ann)
      eve: has completed +eve -cy
      (visitor): has read "March: Ann" (version 1, by ann)
      Final hosts: ann bob eve
      """,
  )
}

test "too few answers is the last reason for refusal, and a refusal blocks no retirement"
    with scenarios {
  expect_brief(
    """
      hosts ann bob cy
      0 cy sleep
      1000 bob change -ann
      20000 ann change -bob -zed
      40000 ann change -ann -bob -cy
      60000 ann change -bob -cy
      """,
    """
      ann: is refused: zed isn't a host
      ann: is refused: counting retirements under way, no host would be left
      ann: has completed -bob -cy
      bob: is refused: too few of the remaining hosts answered
      bob: is told that it may switch off
      bob: switches off
      cy: falls asleep
      (visitor): has read the blank roster
      Final hosts: ann
      """,
  )
}

test "a refused change can be asked for again, even on the worst network" with scenarios {
  expect_brief(
    """
      hosts ann
      0 dee sleep
      1000 ann change +dee
      60000 dee wake
      61000 ann change +dee
      """,
    """
      ann: is refused: too few of the remaining hosts answered
      ann: has completed +dee
      dee: falls asleep
      dee: wakes up
      (visitor): has read the blank roster
      Final hosts: ann dee
      """,
    options: "--loss 100",
  )
}

// Waiting for enough answers.

test "a change waits for a host to wake up, and only needs most of them" with scenarios {
  expect_brief(
    """
      hosts ann
      0 bob sleep
      0 cy sleep
      1000 ann change +bob
      5000 bob wake
      20000 ann change +cy
      """,
    """
      ann: has completed +bob
      ann: has completed +cy
      bob: falls asleep
      bob: wakes up
      cy: falls asleep
      (visitor): has read the blank roster
      Final hosts: ann bob cy
      """,
  )
}

test "a proposer's sleep doesn't count, and it follows the hosts that changed meanwhile"
    with scenarios {
  expect_brief(
    """
      hosts ann
      0 dee sleep
      100 fay change +dee
      1000 fay sleep
      2000 dee wake
      3000 eve change +eve -ann
      20000 fay wake
      """,
    """
      ann: is told that it may switch off
      ann: switches off
      dee: falls asleep
      dee: wakes up
      eve: has completed +eve -ann
      fay: falls asleep
      fay: wakes up
      fay: has completed +dee
      (visitor): has read the blank roster
      Final hosts: dee eve
      """,
    options: "--loss 0 --late 0",
  )
}

test "a change is stuck without a majority of the current hosts, and no final hosts are shown"
    with scenarios {
  expect_brief(
    """
      hosts ann bob cy
      0 bob sleep
      0 cy sleep
      1000 ann change -bob -cy
      """,
    """
      ann: is stuck
      bob: falls asleep
      cy: falls asleep
      (visitor): is stuck
      """,
    exit_code: 3,
  )
}

// Waiting for farewells.

test "a retired proposer waits for a host that soon wakes up" with scenarios {
  expect_brief(
    """
      hosts ann bob cy
      0 cy sleep
      1000 ann change -ann -cy
      5000 cy wake
      """,
    """
      ann: has completed -ann -cy
      ann: is told that it may switch off
      ann: switches off
      cy: falls asleep
      cy: wakes up
      cy: is told that it may switch off
      cy: switches off
      (visitor): has read the blank roster
      Final hosts: bob
      """,
  )
}

test "a retired proposer doesn't wait for good, and the host that it missed can be retired again"
    with scenarios {
  expect_brief(
    """
      hosts ann bob cy
      100 cy sleep
      1000 dee change +dee -cy
      10000 eve change +eve -dee
      20000 dee read
      30000 cy wake
      40000 cy read
      50000 ann change -cy
      """,
    """
      ann: has completed -cy
      cy: falls asleep
      cy: wakes up
      cy: has read the blank roster
      cy: is told that it may switch off
      cy: switches off
      dee: has completed +dee -cy
      dee: is told that it may switch off
      dee: switches off
      dee: never begins: read
      eve: has completed +eve -dee
      (visitor): has read the blank roster
      Final hosts: ann bob eve
      """,
  )
}

test "a change that's asked for during the wait for farewells has five seconds of its own"
    with scenarios {
  expect_brief(
    """
      hosts ann bob cy
      0 cy sleep
      0 zed sleep
      1000 ann change -ann -cy
      5000 ann change +zed
      9000 zed wake
      """,
    """
      ann: has completed -ann -cy
      ann: is told that it may switch off
      ann: has completed +zed
      ann: switches off
      cy: falls asleep
      zed: falls asleep
      zed: wakes up
      (visitor): has read the blank roster
      Final hosts: bob zed
      """,
  )
}

// Outages.

const outage = "hosts ann bob cy\n0 ann sleep\n0 bob sleep"

// Members m1, m2 and so on each take their own week, a minute apart.
fn weekly_takes(count: Int, start: Int) -> Text {
  List
    .filled_by(count, index => index + 1)
    .map(n => "\n{start + 60000 * n} m{n} take week-{n}")
    .join("")
}

// A line for each of those members' numbers, in the order of a brief transcript.
fn in_byte_order(count: Int, line: fn(Text) -> Text) -> List<Text> {
  List.filled_by(count, index => index + 1).map(n => "{n}").sorted().map(line)
}

fn weeks_taken(count: Int) -> Text {
  in_byte_order(count, n => "m{n}: has taken week-{n}").join("\n")
}

fn weeks_held(count: Int) -> Text { in_byte_order(count, n => "week-{n}: m{n}").join(", ") }

test "a hundred sign-ups wait out a day's outage" with scenarios {
  expect_brief(
    "{outage}{weekly_takes(100, 0)}\n86400000 ann wake",
    """
      ann: falls asleep
      ann: wakes up
      bob: falls asleep
      {weeks_taken(100)}
      (visitor): has read the blank roster; {weeks_held(100)}
      Final hosts: ann bob cy
      """,
  )
}

test "a hundred sign-ups are all stuck if an outage never ends" with scenarios {
  stuck = in_byte_order(100, n => "m{n}: is stuck").join("\n")
  expect_brief(
    "{outage}{weekly_takes(100, 0)}",
    "ann: falls asleep\nbob: falls asleep\n{stuck}\n(visitor): is stuck",
    exit_code: 3,
  )
}

test "waiting members get directions from a host that wakes, even on the worst network"
    with scenarios {
  expect_brief(
    "hosts ann\n0 zed change +zed -ann\n600000 zed sleep{weekly_takes(12, 600000)}\n86400000 zed wake",
    """
      ann: is told that it may switch off
      ann: switches off
      {weeks_taken(12)}
      zed: has completed +zed -ann
      zed: falls asleep
      zed: wakes up
      (visitor): has read the blank roster; {weeks_held(12)}
      Final hosts: zed
      """,
    options: "--loss 100",
  )
}
