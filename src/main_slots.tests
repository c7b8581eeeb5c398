// Scenarios in which members take, free and hand over slots, played by the real main.
import server/scenarios { CommandResult, run_command }
import ./main { calm, expect_brief, with_tool }

// Takes and frees.

test "a slot is only freed from the member who is named, and then anyone can take it"
    with scenarios {
  expect_brief(
    """
      hosts ann bob cy
      0 dee take May
      5000 eve take May
      10000 dee take May
      15000 ann free May eve
      20000 ann free June eve
      25000 bob free May dee
      30000 eve take May
      35000 bob free May dee
      40000 eve take april
      40000 eve take April
      40000 eve take 2027-12
      40000 eve write Done
      """,
    """
      ann: is refused: May is taken by dee
      ann: has freed June
      bob: has freed May
      bob: is refused: May is taken by eve
      dee: has taken May
      dee: has taken May
      eve: is refused: May is taken by dee
      eve: has taken May
      eve: has taken april
      eve: has taken April
      eve: has taken 2027-12
      eve: has saved "Done" (version 1, by eve)
      (visitor): has read "Done" (version 1, by eve); 2027-12: eve, April: eve, May: eve, april: eve
      Final hosts: ann bob cy
      """,
  )
}

test "takes of different slots and an edit, all at once, are all kept" with scenarios {
  expect_brief(
    """
      hosts ann bob cy
      0 ann write Reviews
      5000 dee take April
      5000 eve take May
      5000 bob write Reviews for 2027
      20000 cy read
      """,
    """
      ann: has saved "Reviews" (version 1, by ann)
      bob: has saved "Reviews for 2027" (version 2, by bob)
      cy: has read "Reviews for 2027" (version 2, by bob); April: dee, May: eve
      dee: has taken April
      eve: has taken May
      (visitor): has read "Reviews for 2027" (version 2, by bob); April: dee, May: eve
      Final hosts: ann bob cy
      """,
  )
}

test "of two takes at once, each may be refused in the other's name" with scenarios {
  with_tool(() => {
    result =
      run_command("run --brief {calm}", input: "hosts ann bob cy\n0 dee take May\n0 eve take May")
    expect result.stdout.starts_with("dee: is refused: eve is also signing up for May\n")
  })
}

test "slots move with the roster, and a member keeps them when its computer goes" with scenarios {
  expect_brief(
    """
      hosts ann bob cy
      0 ann take 2027-03
      5000 dee change +dee -ann
      5000 eve change +eve -bob
      5000 uma take 2027-04
      5005 vic take 2027-05
      20000 fay change +fay -cy
      40000 wes take 2027-03
      45000 ann free 2027-03 ann
      50000 wes free 2027-03 ann
      60000 wes take 2027-03
      """,
    """
      ann: has taken 2027-03
      ann: is told that it may switch off
      ann: switches off
      ann: never begins: free 2027-03 ann
      bob: is told that it may switch off
      bob: switches off
      cy: is told that it may switch off
      cy: switches off
      dee: has completed +dee -ann
      eve: has completed +eve -bob
      fay: has completed +fay -cy
      uma: has taken 2027-04
      vic: has taken 2027-05
      wes: is refused: 2027-03 is taken by ann
      wes: has freed 2027-03
      wes: has taken 2027-03
      (visitor): has read the blank roster; 2027-03: wes, 2027-04: uma, 2027-05: vic
      Final hosts: dee eve fay
      """,
  )
}

test "a host that missed a take or a free doesn't bring back the old state" with scenarios {
  expect_brief(
    """
      hosts ann bob cy
      0 dee take April
      5000 cy sleep
      10000 bob free April dee
      15000 ann sleep
      15000 cy wake
      20000 cy read
      25000 dee take April
      30000 bob sleep
      30000 ann wake
      35000 ann read
      """,
    """
      ann: falls asleep
      ann: wakes up
      ann: has read the blank roster; April: dee
      bob: has freed April
      bob: falls asleep
      cy: falls asleep
      cy: wakes up
      cy: has read the blank roster
      dee: has taken April
      dee: has taken April
      (visitor): has read the blank roster; April: dee
      Final hosts: ann bob cy
      """,
  )
}

test "a take whose member slept through a free is judged afresh" with scenarios {
  expect_brief(
    """
      hosts ann bob cy
      1000 dee take April
      1000 dee sleep
      1000 fay take May
      1000 fay sleep
      5000 ann free April dee
      5000 bob free May fay
      10000 eve take April
      15000 cy read
      20000 dee wake
      20000 fay wake
      """,
    """
      ann: has freed April
      bob: has freed May
      cy: has read the blank roster; April: eve
      dee: falls asleep
      dee: wakes up
      dee: is refused: April is taken by eve
      eve: has taken April
      fay: falls asleep
      fay: wakes up
      fay: has taken May
      (visitor): has read the blank roster; April: eve, May: fay
      Final hosts: ann bob cy
      """,
    options: calm,
  )
}

test "takes and frees finish on the worst network" with scenarios {
  expect_brief(
    """
      hosts ann
      0 dee sleep
      1000 ann change +dee
      2000 eve take week_1
      200000 bob take week_1
      400000 eve free week_1 eve
      600000 bob take week_1
      """,
    """
      ann: is refused: too few of the remaining hosts answered
      bob: is refused: week_1 is taken by eve
      bob: has taken week_1
      dee: falls asleep
      eve: has taken week_1
      eve: has freed week_1
      (visitor): has read the blank roster; week_1: bob
      Final hosts: ann
      """,
    options: "--loss 100",
  )
}

test "a take needs a majority, even if the slot is the taker's own" with scenarios {
  expect_brief(
    """
      hosts ann bob cy
      0 ann take April
      5000 bob sleep
      5000 cy sleep
      10000 ann take April
      11000 ann free April ann
      """,
    """
      ann: has taken April
      ann: is stuck
      ann: never begins: free April ann
      bob: falls asleep
      cy: falls asleep
      (visitor): is stuck
      """,
    exit_code: 3,
  )
}

// Handovers.

test "a handover gives the taker one of the giver's slots" with scenarios {
  expect_brief(
    """
      hosts ann bob cy
      0 ann write Reviews
      0 dee take April
      0 dee take May
      10000 eve take May from dee
      20000 cy read
      """,
    """
      ann: has saved "Reviews" (version 1, by ann)
      cy: has read "Reviews" (version 1, by ann); April: dee, May: eve
      dee: has taken April
      dee: has taken May
      eve: has taken May
      (visitor): has read "Reviews" (version 1, by ann); April: dee, May: eve
      Final hosts: ann bob cy
      """,
  )
}

test "a handover is an ordinary take unless the giver holds the slot" with scenarios {
  expect_brief(
    """
      hosts ann bob cy
      0 eve take May
      10000 fay take May from dee
      20000 fay take May from fay
      30000 eve take May from dee
      40000 eve take May from eve
      50000 fay take June from nobody
      60000 ann take July from ann
      """,
    """
      ann: has taken July
      eve: has taken May
      eve: has taken May
      eve: has taken May
      fay: is refused: May is taken by eve
      fay: is refused: May is taken by eve
      fay: has taken June
      (visitor): has read the blank roster; July: ann, June: fay, May: eve
      Final hosts: ann bob cy
      """,
  )
}

test "a slot that was handed over can be taken back, handed on and freed" with scenarios {
  expect_brief(
    """
      hosts ann bob cy
      0 dee take May
      10000 eve take May from dee
      20000 dee take May
      30000 ann free May dee
      40000 dee take May from eve
      50000 bob read
      60000 fay take May from dee
      70000 ann free May fay
      80000 bob read
      90000 eve take May
      """,
    """
      ann: is refused: May is taken by eve
      ann: has freed May
      bob: has read the blank roster; May: dee
      bob: has read the blank roster
      dee: has taken May
      dee: is refused: May is taken by eve
      dee: has taken May
      eve: has taken May
      eve: has taken May
      fay: has taken May
      (visitor): has read the blank roster; May: eve
      Final hosts: ann bob cy
      """,
  )
}

test "a slot or a member may be called `from`" with scenarios {
  expect_brief(
    """
      hosts ann
      0 from take from
      10000 ann take from from from
      20000 from take from
      """,
    """
      ann: has taken from
      from: has taken from
      from: is refused: from is taken by ann
      (visitor): has read the blank roster; from: ann
      Final hosts: ann
      """,
  )
}

test "a giver may be asleep or retired, while the hosts change" with scenarios {
  expect_brief(
    """
      hosts ann bob cy
      0 ann take April
      0 uma take May
      10000 uma sleep
      10000 dee change +dee -ann
      30000 eve change +eve -bob
      30000 fay change +fay -cy
      30000 vic take April from ann
      30005 wes take May from uma
      60000 uma wake
      60000 uma read
      """,
    """
      ann: has taken April
      ann: is told that it may switch off
      ann: switches off
      bob: is told that it may switch off
      bob: switches off
      cy: is told that it may switch off
      cy: switches off
      dee: has completed +dee -ann
      eve: has completed +eve -bob
      fay: has completed +fay -cy
      uma: has taken May
      uma: falls asleep
      uma: wakes up
      uma: has read the blank roster; April: vic, May: wes
      vic: has taken April
      wes: has taken May
      (visitor): has read the blank roster; April: vic, May: wes
      Final hosts: dee eve fay
      """,
  )
}

test "a crashed handover blocks later ones, until the holder and then the taker are freed"
    with scenarios {
  // With this seed, eve falls asleep just after her bid has gone out.
  input = """
    hosts ann bob cy
    0 dee take May
    1000 eve take May from dee
    1030 eve sleep
    5000 fay take May from dee
    6000 ann free May eve
    7000 ann free May dee
    8000 ann free May eve
    9000 fay take May
    10000 eve wake
    """
  output = """
    ann: is refused: May is taken by dee
    ann: has freed May
    ann: has freed May
    dee: has taken May
    eve: falls asleep
    eve: wakes up
    eve: is refused: May is taken by fay
    fay: is refused: eve is also signing up for May
    fay: has taken May
    (visitor): has read the blank roster; May: fay
    Final hosts: ann bob cy
    """
  with_tool(() => {
    expect run_command("run --brief --seed 1 {calm}", input: input)
      == CommandResult { stdout: "{output}\n" }
  })
}

test "two members can swap slots, even on the worst network" with scenarios {
  expect_brief(
    """
      hosts ann bob cy
      0 dee take April
      0 eve take May
      200000 dee take May from eve
      200000 eve take April from dee
      """,
    """
      dee: has taken April
      dee: has taken May
      eve: has taken May
      eve: has taken April
      (visitor): has read the blank roster; April: eve, May: dee
      Final hosts: ann bob cy
      """,
    options: "--loss 100",
  )
}

test "a handover needs a majority, and waits its turn" with scenarios {
  expect_brief(
    """
      hosts ann bob cy
      0 dee take April
      10000 bob sleep
      10000 cy sleep
      20000 eve take April from dee
      21000 eve take May from ann
      """,
    """
      bob: falls asleep
      cy: falls asleep
      dee: has taken April
      eve: is stuck
      eve: never begins: take May from ann
      (visitor): is stuck
      """,
    exit_code: 3,
  )
}
