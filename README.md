# roster: a register on changing hosts

A neighborhood keeps its review roster on members' computers, which come and go. Anyone may read it,
edit it, sign up for its slots, or add and retire hosts, all at once and with no leader. As in
DynaStore, a change leaves a pointer at a majority of the old hosts, and every operation follows the
pointers, merges the branches and carries the newest roster forward. This program runs those rules on
a simulated network.

## Running it

    stet build                                # writes tmp/main
    tmp/main run examples/fork.txt --loss 0 --repeats 0 --late 0
    tmp/main churn --seed 7 | tmp/main run    # a random scenario
    tmp/main soak --runs 1000 --loss 30       # many of them, checking only the rules

`run` prints what happened, with the configurations that each operation visited, in order. Here cy's
edit meets two concurrent changes:

       171 ms  cy         has saved "March: Ann, April: Dee" (version 1, by cy)
                            C0 [ann bob cy] ─┬─> C1 +eve -bob
                                             └─> C2 +dee -ann
                            C1 [ann cy eve] ───> C3 +dee -ann
                            C2 [bob cy dee] ───> C3 +eve -bob
                            C3 [cy dee eve] finished here

A dotted arrow is a shortcut, by which the operation skipped to a configuration where another had
finished. Its line says why: either `no majority answered in time`, or `it learned of later changes`
than the pointers had led it to. At the end, a visitor who knows only the founders reads the roster,
and the whole run is checked against rules 1 to 5 and 9 to 12 in NOTES.md.

`run --brief` plays the same run, and prints no times, graphs or "begins". Each event is a line such as
`bob: switches off`, grouped by computer in byte order, with the visitor last. Then come the final
hosts, if the visitor finished, and any BROKEN lines.

`--loss`, `--repeats` and `--late` are percentages of messages, 5 by default. The same `--seed` gives
the same run, so `churn` and `run` repeat any seed that `soak` reports, given the same options. The
exit code is 1 if a rule was broken, 2 for bad input, and 3 if a request was left stuck, waiting for a
majority or for its own computer to wake up, whether or not it had begun. So 0 means that every
request was answered, apart from those to computers that had switched off.

## Scenarios

The first line names the founding hosts. Each other line is a time in milliseconds, a computer and an
action. Lines that begin with `#` are comments. There are more in examples/.

    hosts ann bob cy
    0 ann write March: Ann, April: Bob
    10 dee change +dee -ann
    10 bob sleep
    500 bob wake
    600 eve read
    700 eve take May
    800 fay take May from eve
    900 ann free May fay

## Slots

Beside its line of text, the roster has slots. A slot's name is one word of ASCII letters, digits, `-`
and `_`, and case matters. It needn't be declared, and is vacant or has one holder.

| Request | The slot is | Outcome |
|-|-|-|
| `dee take May` | vacant, or dee's | `has taken May` |
| | eve's | `is refused: May is taken by eve` |
| | vacant, and eve is taking it too | maybe `is refused: eve is also signing up for May` |
| `dee take May from fay` | fay's | `has taken May` |
| | fay's, and eve is taking it too | maybe `is refused: eve is also signing up for May` |
| | anything else | as for `dee take May` |
| `ann free May dee` | vacant, or dee's | `has freed May` |
| | eve's | `is refused: May is taken by eve` |

With no leader to pick a winner, overlapping takes may all be refused, and can be asked for again. A
read, and the `Final roster` line, end with any slots that are held, in byte order:
`has read the blank roster; April: dee, May: eve`. `churn` and `soak` draw all three requests.

`take SLOT from NAME` is a *handover*. The slot goes straight from NAME to the taker, so no read shows
it vacant in between and nobody else can take it. As with a free, NAME isn't asked, and may be asleep
or switched off. It keeps its other slots, and can take this one back in the same way. A refused
handover leaves the slot as it was. A slot or a member may be called `from`.

## When computers crash

A change only goes ahead once its proposer has heard from more than half of the hosts that it would
leave, counting itself if it's one. After five waking seconds of asking, it `is refused: too few of the
remaining hosts answered`. That changes nothing, and it can be asked for again. The check has limits:
- A host may fail after it has answered.
- Concurrent changes may together leave too few hosts awake.
- Heavy loss may get a sound change refused.

After either of the first two, requests wait until enough hosts wake up.

A retired computer that has been told, and has finished its own requests, switches off as soon as the
hosts that it retired have answered its farewells, and after five waking seconds regardless. A host
that so misses its farewell stays on until somebody retires it again.

Nobody takes over a crashed proposer's change, so the hosts that it named count as leaving for good.
To get past one, add a host that it didn't name, and retire again any host that got no farewell.

If dee crashes in the middle of a take, others may be told that dee is also signing up. Then
`free May dee` gets that take out of the way, for as long as dee sleeps. This has limits:
- If dee wakes, its take is judged afresh, unless it had already been decided. So dee may report
  `has taken` for a slot that was freed meanwhile, but it never displaces a later holder.
- Like an edit, a free may take effect at any time until it's reported. So one whose own computer
  fell asleep may yet free the slot from dee, even if dee took it later.
- While fay holds the slot, dee's unfinished take or handover may get handovers from fay refused, and
  `free May dee` is refused too. fay keeps the slot. To get past that before dee wakes, free it from
  fay and then from dee, which does leave it vacant.
- `take May from dee` doesn't get dee's unfinished take of a vacant slot out of the way.

## What's proved, and what's tested

The proofs are about the steps that **one computer** takes, whatever messages it gets and in whatever
order. What the computers achieve together is **only tested**. That includes all the rules in NOTES.md,
such as that no saved edit is lost, that no slot has two holders, and that a handover leaves no vacancy.

The list below uses these words:
- A *configuration* is a set of hosts, and a *pointer* leads from one to a later one.
- In a *round*, a request asks the hosts of one configuration and waits for most of them.
- To *store* something is to send it in a round that finds no pointer, in a configuration that has
  every change that the request has met.
- A computer's *home* is the latest configuration where it knows the roster to have been stored.
- A *notice* says which hosts a proposer means to retire. A *bid* says that a member is taking a slot.

**Proved,** for one computer:
- *Majorities.* Apart from shortcuts, a request only moves on when most hosts have answered its current
  round, and the computer has taken in each answer that it counted. Each round carries all that the
  computer knew when it began. Any two majorities of a configuration share a host. That no answer goes
  uncounted is only tested.
- *Hosts.* A host answers with its roster, slots, notices and home, and with all its pointers from the
  configuration that's asked about. It forgets no pointer, and never goes back to an older version of
  the rest.
- *Following changes.* Apart from shortcuts, a request only leaves a configuration after it has left
  pointers there and collected the others', and it visits every branch before it stores. It only stores
  where it has already looked and found no pointer, and it makes no change up. A shortcut only leads to
  the computer's home. That only grows by merging with another's home, or with a configuration where the
  computer has itself stored the roster.
- *Graphs.* A request reports each configuration that it left, in order, with the pointers that it
  collected there or the shortcut that it took, and the true cause of that.
- *Edits and reads.* An edit gets one version, newer than any that the computer knows. It's only
  reported as saved once it, or a newer edit, has been stored. A read gives just the text and the
  holders that it has itself stored.
- *Takes.* A take first stores the slots as it finds them. If they show a holder or a rival's bid, it
  ends there. Otherwise it stores a bid, and then wins exactly if the computer knows of no other holder
  or bid. If it has learned by then that a free cancelled its bid, it starts again.
- *Refused takes.* A refusal names another member who holds the slot or, if none does, one who is
  bidding for it. A refused take hasn't made its member the holder, and leaves no bid behind.
- *Handovers.* A handover is a take that doesn't count the named member's hold. If it wins, it ends
  that hold in the same step that makes the taker the only holder. If that hold was freed meanwhile,
  it doesn't end a later one. It touches no other slot. Before it bids for a slot that the named member
  holds, it stores a *mark* (a new term, in the code). A free that names the taker, and was decided
  without knowing of that mark, can't undo the handover.
- *Frees.* A free also first stores the slots as it finds them. It's refused, and changes nothing,
  exactly if they show another holder. Otherwise it cancels the named member's hold or bid, even one
  that it hasn't seen. It spares just those made after this free, or after another free or a handover's
  mark that it hadn't stored.
- *Slots.* A take or a free is only reported once what it wrote, or something newer, has been stored.
  It leaves the text alone, and writes for one member on one slot, or for two if it wins a handover. No
  other request writes to a slot.
- *Changes.* A proposer stores its notice, and then checks its change against all the notices that it
  knows. The change fails exactly if it adds a retired computer, retires one that was never added, or
  retires a current host and would leave none that isn't under notice. So a retirement that goes ahead
  leaves a host, whichever of those notices are acted on. A computer writes no notice but its own, and
  only takes one back when it's refused.
- *Enough answers.* A change that passes that check goes ahead exactly if most of the hosts that it
  would leave have answered during this request, counting the proposer. Otherwise it waits, and is
  checked again after a later store, without the notices. It's only refused for too few answers if it
  still lacks them when its time is up, and no answer counts after that. A proposer never starts to
  carry out a change that's then refused.
- *Farewells.* A computer only tells a host to switch off once it has itself completed that host's
  removal. By then it has stored its roster, and word of the removal, in a configuration without that
  host. It repeats the farewell on every tick of its clock until the host answers.
- *Retries.* Each round goes to all of its hosts, unless a proposer is waiting for enough answers. That
  proposer calls everyone who hasn't answered, on every tick. From a round's second tick on, the request
  takes a shortcut if its home has a change that its configuration lacks. Otherwise it asks the silent
  hosts again, unless it's waiting, and asks for directions from each *guide* that the simulator names.
  A computer always gives directions, and always answers a proposer's call and a farewell.
- *Catching up.* On a round's first tick, the request takes a shortcut exactly if its home has a change
  that it hasn't met. So after any tick it's bound for its home, or somewhere later.
- *Outages.* If a computer calls itself stalled and has no guide, a tick would change nothing in it, and
  send nothing to any computer that's running. The simulator skips such ticks. That it names as guides
  all who know of a later home, and skips no other tick, is only tested.

The proofs cover the calls that return. They don't say that others' messages are true, that a message
arrives, or that a request ends. Four steps from one computer to all of them are only argued in prose,
in walk.stet, notices.stet and signup.stet:
- Requests all finish on one chain of configurations, so a shortcut misses no edit.
- The last proposer to give notice sees all the others', so a host is always left.
- The later of two bids meets the earlier, so a slot has one holder.
- A free that knows of a handover's mark also knows of the hold that's being taken over, so a slow free
  can't leave that slot vacant.

Both five-second waits are timed by the simulator, so they're only tested. So is the promise that no
change is refused for too few answers when everybody is awake and nothing is lost.

The rules in NOTES.md are tested:
- on hand-ordered races, and on generated scenarios and networks. Those also check the exit code, that
  waiting costs no messages, that requests go on after any outage, and that graphs stay short;
- on hostile message schedules. In some, each farewell is checked against what the remaining hosts
  hold, and its host goes the moment that it's sent;
- against a slow model of a slot, which serves one request at a time and tries every order.

Rules 1 to 5 and 9 to 12 are also **checked at the end of each run,** by the audit. Its line on edits
includes that none took effect twice, and its line on changes that each was made or refused with
grounds. It sees the history and not the notices, so it accepts "no host would be left" if each host
was named by some retirement that overlapped the request. It accepts "too few answered" if the proposer
was awake for five seconds, and either half of the remaining hosts had sleeps that spanned four seconds
of the request, or the proposer slept, or the run lost messages and something else was going on. If the
visitor is stuck, there's no final roster or membership to check, and `ok` only covers what was seen.

For slots, the audit checks that no request ends on an older state than one that had finished when it
began, that the remaining hosts have them at each farewell, and that each refusal had grounds. Where two
outcomes show different holders, it looks for the frees, takes and handovers in between, and a handover
never explains a vacancy. It compares outcomes in pairs, so it may let one long free or handover
explain two changes of holder, which the slow model doesn't.
The audit, the parser, the simulator and the printing are only tested.

## How long a run takes

Every message carries all the slots and the whole history of changes, so long runs slow down. These
are times for `run` with `--seed 1`, from `sh slow/sizes.sh` on one machine, where they vary by up to
half from one try to the next. *Calm* is `--loss 0 --late 0 --repeats 0`. The memory is the most that
any of the columns used, and `--brief` makes little difference to either.

| Scenario | Defaults | Calm | `--late 100` | `--loss 100` | Memory |
|-|-:|-:|-:|-:|-:|
| An outage | 0.1 s | 0.1 s | 0.3 s | 0.7 s | 30 MB |
| An outage that never ends | 0.1 s | 0.1 s | 0.2 s | 0.5 s | 5 MB |
| An outage after 300 replacements | 3 s | 3 s | 7 s | 25 s | 100 MB |
| 300 replacements | 0.3 s | 0.3 s | 0.6 s | 2 s | 35 MB |
| 850 replacements | 2 s | 2 s | 5 s | 13 s | 280 MB |
| `churn --bursts 200` (300 departures) | 1 s | 1 s | 12 s | 55 s | 45 MB |
| `churn --bursts 600` (850 departures) | 7 s | 6 s | over 7 minutes | not run | 300 MB |
| Weekly sign-ups | 0.1 s | 0.1 s | 0.1 s | 0.1 s | 10 MB |
| Weekly sign-ups and replacements | 0.6 s | 0.5 s | 0.8 s | 2 s | 60 MB |
| Weekly races to take a slot | 4 s | 4 s | 7 s | 4 s | 920 MB |
| Weekly races to take one over | 5 s | 5 s | 7 s | 5 s | 950 MB |
| 30 founders replaced at once | 1.5 s | 1.5 s | 2.5 s | 1.5 s | 5 MB |
| 30 additions at once | 0.1 s | 0.1 s | 0.4 s | 0.3 s | 5 MB |
| 100 additions at once | 10 s | 17 s | not run | not run | 30 MB |

There are three founders, except where it says 30.
- In an *outage*, two of the three hosts sleep while 260 members each take a different slot, a minute
  apart. One host wakes after a day. Reads and edits take no longer. How long the outage lasts doesn't
  matter, since the simulator leaves out retries that couldn't help.
- In a *replacement*, a newcomer asks to take the third host's place. There's one each week.
- The *weekly* runs last five years, with a new slot each week. In a *race*, ten members ask at once.
- In the last three, each newcomer proposes its own change at time 0, such as `change +n1 -h1` or
  `change +n1`.
- On a slow or lossy network, `churn`'s bursts overlap, so changes pile up as they do in those three.

## The code

The nodes' rules are in src/: `config`, `slots` (who holds or bids for what), `replica` (what a host
stores), `walk` (following pointers), `notices` (keeping the last host), `round` (counting answers),
`roll` (who is awake), `signup` (taking, handing over and freeing), `operation` and `node`, which are
best read in that order. They use no clock or network. The other modules simulate, audit and print.
