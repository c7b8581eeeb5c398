# roster: a register on changing hosts

A neighborhood association keeps its review roster on members' computers, which come and go. Anyone may
read the roster, edit it, sign up on it, or change which computers keep it. They may all do so at once,
and no computer is in charge. This program has the rules that each computer follows, which are based on
the DynaStore algorithm, and it plays them on a simulated network. You write down what the members do,
and it prints what happened and checks that nothing was lost.

## How it works

The *roster* is one line of text, and any number of *slots*, such as `May`, that a member can hold. The
computers that keep it are its *hosts*, and the first hosts are the *founders*. Any computer, host or
not, may make a *request*, such as a read or an edit. That needs answers from a *majority*, which is
more than half of the hosts.

A *change* is a request that adds or retires hosts, and the computer that makes it is its *proposer*.
Each change leads to a new set of hosts, called a *configuration*, and leaves the old hosts with a
*pointer* to it. A request follows the pointers and carries the newest roster along. If two changes were
made at once, it visits both of their configurations, and then one that has both changes. When a change
is complete, its proposer sends each retired host a *farewell*, which says that it may switch off.

## Running it

A *scenario* names the founders, and says what each computer does at which millisecond. This one is
examples/fork.txt:

```
# Two volunteers each take over from a founder at the same moment, while cy edits the roster.
hosts ann bob cy
0 dee change +dee -ann
0 eve change +eve -bob
40 cy write March: Ann, April: Dee
```

Build the program, and play the scenario on a *calm* network, which loses, repeats and holds up nothing:

```
stet build
tmp/main run examples/fork.txt --loss 0 --repeats 0 --late 0
```

```
Founded as C0 [ann bob cy]

     0 ms  dee        begins: change +dee -ann
     0 ms  eve        begins: change +eve -bob
    40 ms  cy         begins: write March: Ann, April: Dee
   155 ms  dee        has completed +dee -ann
                        C0 [ann bob cy] ─┬─> C1 +eve -bob
                                         └─> C2 +dee -ann
                        C1 [ann cy eve] ───> C3 +dee -ann
                        C2 [bob cy dee] ───> C3 +eve -bob
                        C3 [cy dee eve] finished here
   157 ms  eve        has completed +eve -bob
                        C0 [ann bob cy] ─┬─> C1 +eve -bob
                                         └─> C2 +dee -ann
                        C1 [ann cy eve] ───> C3 +dee -ann
                        C2 [bob cy dee] ───> C3 +eve -bob
                        C3 [cy dee eve] finished here
   161 ms  bob        is told that it may switch off
   161 ms  bob        switches off
   163 ms  ann        is told that it may switch off
   163 ms  ann        switches off
   171 ms  cy         has saved "March: Ann, April: Dee" (version 1, by cy)
                        C0 [ann bob cy] ─┬─> C1 +eve -bob
                                         └─> C2 +dee -ann
                        C1 [ann cy eve] ───> C3 +dee -ann
                        C2 [bob cy dee] ───> C3 +eve -bob
                        C3 [cy dee eve] finished here
   200 ms  (visitor)  begins: read
   280 ms  (visitor)  has read "March: Ann, April: Dee" (version 1, by cy)
                        C0 [ann bob cy] ···> C3 shortcut, as it learned of later changes
                        C3 [cy dee eve] finished here

Final hosts   C3 [cy dee eve]
Final roster  "March: Ann, April: Dee" (version 1, by cy)
Messages      254 sent, 0 lost

ok      no saved edit was lost, and no read was stale
ok      every completed change is in the membership, and no refused one
ok      no host was told to switch off before its removal and the roster's move
ok      the roster always had a host
ok      no request was stuck while a majority was awake
ok      no slot had two holders, no take or free was lost, and no refused one counted
ok      every refused take or free had grounds
```

Under each request is a graph of the configurations that it visited, in order. A solid arrow is a
pointer. A dotted arrow is a *shortcut* to a configuration where another request had finished, and its
line says why it was taken: `no majority answered in time`, or `it learned of later changes`. At the end,
a *visitor* who knows only the founders reads the roster. The last seven lines are the *audit*, which
checks the run against rules 1 to 8 in NOTES.md, and says `BROKEN` in place of `ok` if one didn't hold.

`--loss`, `--repeats` and `--late` are the percentages of messages that are lost, arrive twice, or take
up to 200 ms and not 10. Each is 5 by default. The same `--seed` always gives the same run.

Two more commands make up scenarios. If `soak` reports a seed, then `churn` and `run` repeat that run,
given the same options.

```
tmp/main churn --seed 7 | tmp/main run    # print a random scenario, and play it
tmp/main soak --runs 1000 --loss 30       # play many, and only check the rules
```

| Exit code | Meaning |
|-|-|
| 0 | Every request was answered, apart from those to computers that had switched off. |
| 1 | A rule was broken. |
| 2 | The scenario or an option is wrong. |
| 3 | A request, begun or not, was left waiting for a majority or for its own computer to wake up. |

## Scenarios

The first line names the founders. Each other line is a time from 0 to 10^12 ms, a computer and an
action, and they're played in order of time. Lines that begin with `#` are comments. A computer works on
one request at a time, and the rest wait their turn.

| Action | What it does |
|-|-|
| `read` | Reads the text, which is blank at first, and the slots that are held, in byte order. |
| `write TEXT` | Replaces all of the text, and no slot. Of two edits at once, either may win. |
| `change +NAME -NAME` | Adds and retires any number of hosts. |
| `take SLOT` | Signs this computer's member up for a slot. |
| `take SLOT from NAME` | Takes a slot straight from NAME, which is called a *handover*. |
| `free SLOT NAME` | Ends NAME's hold on a slot. Anyone may ask for that. |
| `sleep`, `wake` | A sleeping computer misses every message, and keeps what it has. One that never wakes has *crashed*. |

This is examples/slots.txt:

```
# dee replaces ann while bob sleeps. Then May passes from eve to fay, and is freed.
hosts ann bob cy
0 ann write Reviews for 2027
1000 bob sleep
2000 dee change +dee -ann
4000 bob wake
6000 eve take May
8000 fay take May
10000 fay take May from eve
12000 eve read
14000 cy free May fay
```

`tmp/main run examples/slots.txt --brief` plays it with no times or graphs. It groups the events by
computer in byte order, with the visitor last. Then come the final hosts, if the visitor finished, and
any `BROKEN` lines.

```
ann: has saved "Reviews for 2027" (version 1, by ann)
ann: is told that it may switch off
ann: switches off
bob: falls asleep
bob: wakes up
cy: has freed May
dee: has completed +dee -ann
eve: has taken May
eve: has read "Reviews for 2027" (version 1, by ann); May: fay
fay: is refused: May is taken by eve
fay: has taken May
(visitor): has read "Reviews for 2027" (version 1, by ann)
Final hosts: bob cy dee
```

### Changes

A change is made whole or refused whole, and a refused one can be asked for again. Adding a current host
or retiring a retired one succeeds. A change is refused if:
- it retires a computer that was never added, as far as its proposer can tell;
- it adds a retired computer, which can only return under a new name;
- it might leave no host, counting the retirements that are under way, so two at once may both be refused;
- its proposer has asked for five waking seconds, and hasn't heard from more than half of the hosts that
  it would leave, counting itself if it's one.

After its farewell, a computer finishes its own requests. Then it switches off for good, as soon as any
hosts that it retired have answered its own farewells, and after five waking seconds regardless.

### Slots

A slot's name is one word of ASCII letters, digits, `-` and `_`, and case matters. A slot needn't be
declared, and is vacant or has one holder. A slot or a member may be called `from`.

| Request | The slot is | Outcome |
|-|-|-|
| `dee take May` | vacant, or dee's | `has taken May` |
| | eve's | `is refused: May is taken by eve` |
| | vacant, and eve is taking it too | maybe `is refused: eve is also signing up for May` |
| `dee take May from fay` | fay's | `has taken May` |
| | fay's, and eve is taking it too | maybe `is refused: eve is also signing up for May` |
| | anything else | as for `dee take May` |
| `ann free May dee` | vacant, or dee's | `has freed May` |
| | eve's | `is refused: May is taken by eve` |

In a handover, no read shows the slot vacant in between, and nobody else can take it. As with a free, the
member who is named isn't asked, and may be asleep or switched off. That member keeps its other slots,
and can take this one back in the same way. A refused handover leaves the slot as it was.

## Limits

No computer loses its disk or lies. The rest of these limits come from having nobody in charge, and from
not being able to tell a crashed computer from a slow one.

**The roster can be left without a majority,** although a proposer hears from the remaining hosts first.
Requests then wait until enough hosts wake up, which is for good if they have crashed.
- A host may fail after it has answered, even if it's the only one that's left.
- Answers don't expire. A proposer that sleeps for a week may go ahead on those that it had before.
- Two changes at once may together leave too few hosts awake, though the second would be refused if it
  came later.

**A sound request can be refused.**
- Heavy loss may keep a proposer from hearing enough answers.
- Nobody takes over a crashed proposer's change, so the hosts that it named count as leaving for good.
  Retiring another may then be refused for leaving no host. To get past that, add a host that it didn't
  name.
- Members who take a slot at once may all be refused, each in another's name. The slot stays as it was,
  and they can ask again.
- If dee crashes in the middle of a take, others may be told that dee is also signing up.
  `free May dee` gets that take out of the way for as long as dee sleeps, but `take May from dee` doesn't.
- While fay holds the slot, dee's unfinished take or handover may get every handover from fay refused,
  and `free May dee` is refused too. To get past that before dee wakes, free the slot from fay and then
  from dee, which does leave it vacant.

**A request can take effect, or be reported, late.** Nobody is warned when that happens.
- An edit may take effect at any time until it's reported. So one whose computer slept for a week may
  replace all the edits that were saved meanwhile.
- The same goes for a free. So `free May dee` may take the slot from dee, even if dee took it after that
  was asked.
- If dee sleeps through a free of its take, the take is judged afresh when dee wakes, unless it had
  already been decided. So dee may be told `has taken` for a slot that's now vacant or somebody else's,
  though it never displaces a later holder.

**A retired host can miss its farewell,** if its proposer crashes or switches off first. It then stays on
until somebody retires it again.

## What's proved, and what's only tested

The proofs are about the steps that **one computer** takes, whatever messages it gets and in whatever
order. What the computers achieve together is **only tested**. That includes all the rules in NOTES.md,
such as that no saved edit is lost, that no slot has two holders, and that a handover leaves no vacancy.

These are proved for one computer:
- A request only moves on when a majority has answered it, or by a shortcut. Any two majorities of a
  configuration share a host.
- Unless it takes a shortcut, a request collects a majority's pointers before it leaves a configuration,
  and visits everywhere that they lead before it finishes.
- A host never forgets a pointer, and never goes back to an older version of the roster.
- An edit, a take or a free is only reported once a majority has been given what it wrote, or something
  newer. A read only gives what it has itself left with a majority.
- A take never makes its member the holder beside another that the computer knows of. A handover ends the
  named member's hold in the same step that writes its own.
- A refused free changes no slot. A refused take doesn't make its member the holder, or end anybody
  else's hold.
- A change only goes ahead once more than half of the hosts that it would leave have answered. One that
  retires a current host must first find a host that none of the retirements it knows of would remove.
- A computer only sends a farewell once it has completed that host's removal, and has left the roster
  with a majority of the remaining hosts.

The proofs cover the calls that return. They don't say that others' messages are true, that a message
arrives, or that a request ends. The steps from one computer to all of them are only argued in prose, in
the comments of walk.stet, notices.stet and signup.stet. The parser, the simulator, the audit and the
printing are only tested, and so are both five-second waits, which the simulator times.
`stet prove --list-claims` lists all that's claimed.

The tests play races whose messages are ordered by hand, generated scenarios and networks, and hostile
schedules that hold messages back for as long as they like. They also compare the slots with a slow model,
which serves one request at a time and tries every order. To run everything, use `stet prove --thorough`
and `stet test --thorough --scripts`.

The audit checks every run, but it only sees the history, so it gives some benefit of the doubt:
- It accepts "no host would be left" if each host was named by a retirement that overlapped the request.
- It accepts "too few answered" after five waking seconds if half of the remaining hosts had sleeps that
  spanned four seconds of the request, or the proposer slept, or the run lost messages while something
  else was going on.
- It compares a slot's outcomes in pairs, so it may let one long free or handover explain two changes of
  holder, which the slow model doesn't.
- If the visitor is stuck, there's no final roster to check, and `ok` only covers what was seen.

## How long a run takes

Every message carries all the slots and the whole history of changes, so long runs slow down. The program
is meant for runs of the sizes below. These are times for `run` with `--seed 1`, from `sh slow/sizes.sh` on
one machine, where they vary by up to half from one try to the next. The memory is the most that any of
the columns used, and `--brief` makes little difference to either.

| Scenario | Defaults | Calm | `--late 100` | `--loss 100` | Memory |
|-|-:|-:|-:|-:|-:|
| An outage | 0.1 s | 0.1 s | 0.3 s | 0.7 s | 30 MB |
| An outage that never ends | 0.1 s | 0.1 s | 0.2 s | 0.5 s | 5 MB |
| An outage after 300 replacements | 3 s | 3 s | 7 s | 25 s | 100 MB |
| 300 replacements | 0.3 s | 0.3 s | 0.6 s | 2 s | 35 MB |
| 850 replacements | 2 s | 2 s | 5 s | 13 s | 280 MB |
| `churn --bursts 200` (300 departures) | 1 s | 1 s | 12 s | 55 s | 45 MB |
| `churn --bursts 600` (850 departures) | 7 s | 6 s | over 7 minutes | not run | 300 MB |
| Weekly sign-ups | 0.1 s | 0.1 s | 0.1 s | 0.1 s | 10 MB |
| Weekly sign-ups and replacements | 0.6 s | 0.5 s | 0.8 s | 2 s | 60 MB |
| Weekly races to take a slot | 4 s | 4 s | 7 s | 4 s | 920 MB |
| Weekly races to take one over | 5 s | 5 s | 7 s | 5 s | 950 MB |
| 30 founders replaced at once | 1.5 s | 1.5 s | 2.5 s | 1.5 s | 5 MB |
| 30 additions at once | 0.1 s | 0.1 s | 0.4 s | 0.3 s | 5 MB |
| 100 additions at once | 10 s | 17 s | not run | not run | 30 MB |

There are three founders, except where it says 30.
- In an *outage*, two of the three hosts sleep while 260 members each take a different slot, a minute
  apart. One host wakes after a day. Reads and edits take no longer. How long the outage lasts doesn't
  matter, since the simulator leaves out retries that couldn't help.
- In a *replacement*, a newcomer asks to take the third host's place. There's one each week.
- The *weekly* runs last five years, with a new slot each week. In a *race*, ten members ask at once.
- In the last three, each newcomer proposes its own change at time 0, such as `change +n1 -h1` or
  `change +n1`.
- On a slow or lossy network, `churn`'s bursts overlap, so changes pile up as they do in those three.

Reads that sleep through many handovers of one slot are slow too. Runs with 260 of each, all by different
members, have taken 10 to 25 s, and one with 520 took 7 minutes.

## The code

The code is in src/. The rules that a computer follows use no clock or network, and are best read in
this order:

| Module | What it's about |
|-|-|
| `config` | Configurations and changes. |
| `slots` | Who holds each slot, or is trying to. |
| `notices` | Keeping the last host. |
| `replica` | What a host stores. |
| `walk` | Following the pointers. |
| `round`, `roll` | Counting the answers to one question, and who has answered during one request. |
| `proposal`, `signup` | Deciding a change, and deciding a take or a free. |
| `operation` | One request, from its start to its outcome. |
| `node` | One computer, and its messages. |

`scenario` parses a scenario, and `churn` makes one up. `simulation` plays it, with `network` and `ticker`,
and produces a `history`. `audit` and `slot_audit` check that, with `rules` and `naps`, and `transcript`
and `graph` print it. The audits, the spec functions and the tests' slow models repeat some of the rules
on purpose, so don't merge them with the code that they check.
